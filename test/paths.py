#!/usr/bin/env python3
"""Runs the built program on a real disk, with a habit's file and the picture named in many ways.

No run may change a habit's file. One is refused just when the two names lead to the same file.
"""
import itertools
import os
import pathlib
import subprocess
import tempfile

RULES = {"keep.txt": "Keep\nfollow missed\n", "mine/keep.txt": "Mine\ngather\n",
         "first.txt": "First\n", "last.txt": "Last\n"}
LINKS = {"link": "keep.txt", "chain": "link", "mine/up": "../keep.txt", "here": ".",
         "deep": "mine/inner", "supper.svg": "keep.txt"}

# As "deep" is a link, the last of these is mine/keep.txt, though it doesn't look it.
NAMES = ["keep.txt", "./keep.txt", "mine/../keep.txt", "{folder}/keep.txt", "link", "chain",
         "mine/up", "here/here/keep.txt", "hard", "supper.svg", "mine//keep.txt", "deep/../keep.txt"]

# None of these can be saved, but each would be keep.txt if it were tidied.
BROKEN = ["keep.txt/", "keep.txt/.", "nowhere/../keep.txt", "first.txt/../keep.txt"]


def check(habit, out, place):
    os.makedirs("mine/inner")
    for name, text in RULES.items():
        pathlib.Path(name).write_text(text)
    for name, target in LINKS.items():
        os.symlink(target, name)
    os.link("keep.txt", "hard")
    before = set(pathlib.Path().rglob("*"))

    habits = ["first.txt", "last.txt"]
    habits.insert(place, habit)
    options = [f"--habit={name}" for name in habits] + ([f"--out={out}"] if out else [])
    picture = out or "supper.svg"
    is_same = os.path.exists(picture) and os.path.samefile(habit, picture)
    texts = [pathlib.Path(name).read_text() for name in habits]
    run = subprocess.run([os.environ["PROGRAM"], *options], capture_output=True, encoding="utf-8")

    assert [pathlib.Path(name).read_text() for name in habits] == texts, f"{options} changed a habit"
    assert run.returncode == (2 if is_same else 1 if out in BROKEN else 0), (options, run.stderr)
    if run.returncode == 0:
        assert pathlib.Path(picture).read_text(encoding="utf-8").startswith("<svg ")
    else:
        assert run.stdout == "" and run.stderr.count("\n") == 1 and ("--out" in run.stderr) == is_same
        assert set(pathlib.Path().rglob("*")) == before


top = os.getcwd()
outs = [*NAMES, *BROKEN, "", "new.svg", "mine/new.svg"]
for count, (habit, out) in enumerate(itertools.product(NAMES, outs)):
    with tempfile.TemporaryDirectory(dir=top) as folder:
        os.chdir(folder)
        check(habit.format(folder=folder), out.format(folder=folder), place=count % 3)
        os.chdir(top)
