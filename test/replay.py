#!/usr/bin/env python3
"""Runs the built program, and referees the match again from nothing but the SVG that it saves.

The houses' animation says where everyone stopped. From that, this works out who should have had
supper, and compares the lantern trails, the scores, the verdict and the notes. It also adds up the
league again from the printed results, and checks that the picture and the print agree.
Some seasons have three entrants with rules made up at random, and watch habits picked at random.
Others have more or less hay than usual.
"""
import collections
import functools
import math
import os
import random
import re
import statistics
import subprocess
import xml.etree.ElementTree as xml

SVG = "{http://www.w3.org/2000/svg}"
SLIPPERS = dict(bakery=120, widower=95, library=105, post=140, twins=125, lighthouse=100,
                astronomer=115, beekeeper=110)
SLIPPERS_PERCENT = dict(fine=100, warm=100, cold=100, fog=90, rain=80)
NUMBERS = "no one two three four five six seven eight nine ten eleven twelve".split()
DAYS, HOURS, PASTURE, HAY = 12, 8, 1300, 6
ENTRANTS = ["W" * 29, "Tea & <toast>", "-亀 🐢 \"é\""]

# A day of the replay, in milliseconds. The paper slides along, and then the town walks, settles and
# strolls to supper.
DAY_MS, SLIDE_MS, HOUR_MS, SETTLE_MS, STROLL_MS = 6000, 700, 320, 400, 900

# By this far into a day, every trail has been whole for a while.
LATE_EVENING_MS = 5000


def time_of(day, hour):
    return day * DAY_MS + SLIDE_MS + hour * HOUR_MS


def suppertime(day):
    return time_of(day, HOURS) + SETTLE_MS + STROLL_MS


@functools.lru_cache
def read_keys(animation):
    loop = int(animation.get("dur").removesuffix("ms"))
    times = [round(float(time) * loop / 10) * 10 for time in animation.get("keyTimes").split(";")]
    values = [[float(n) for n in value.split()] for value in animation.get("values").split(";")]
    return times, values


def value_at(animation, ms):
    times, values = read_keys(animation)
    at = max(index for index, time in enumerate(times) if time <= ms)
    share = (ms - times[at]) / (times[at + 1] - times[at])
    return tuple(a + (b - a) * share for a, b in zip(values[at], values[at + 1]))


def having(element, attribute):
    return element.findall(f".//*[@{attribute}]")


def reach(pair, weather):
    return max(SLIPPERS[who] for who in pair) * SLIPPERS_PERCENT[weather] // 100


def read_patches(page):
    """Each patch's ground, middle and radius. The wobbles in its outline cancel out."""
    for outline in page.find(".//*[@id='ground']").findall(SVG + "polygon[@fill]"):
        corners = [[float(n) for n in corner.split(",")] for corner in outline.get("points").split()]
        middle = [round(statistics.mean(axis)) for axis in zip(*corners)]
        radius = round(statistics.mean(math.dist(middle, corner) for corner in corners))
        yield outline.get("fill")[len("url(#"):-1], middle, radius


class Town:
    def __init__(self, sheet, friendships, weather, patches, is_entrant, hay_store):
        self.hay_store = hay_store
        self.is_entrant = is_entrant
        self.weather = weather
        self.patches = patches
        self.houses = {house.get("data-house"): house for house in having(sheet, "data-house")}
        self.frost = having(sheet, "data-frost")[0][0]
        nights = having(sheet, "data-night")
        self.days = len(nights)
        self.suppers = [
            {pair for pair in friendships if self.gap(pair, day) <= reach(pair, weather[day])}
            for day in range(self.days)
        ]

        # The picture can't show which steps were whims, but in these seasons none gets a town that
        # stands still as far as the pasture.
        has_hay_lasted = self.hay(self.days - 1) >= 0
        self.is_short_of_pasture = has_hay_lasted and not self.in_pasture(DAYS - 1)
        self.is_out = not has_hay_lasted or self.is_short_of_pasture
        assert self.hay(self.days - 2) >= 0 and (self.is_out or self.days == DAYS)
        stamps = [text.text for text in sheet.findall(".//*[@class='stamp']")]
        words = "short of the pasture" if self.is_short_of_pasture else "out of grazing"
        assert stamps == [words] * self.is_out
        for day, night in enumerate(nights):
            self.check_trails(day, night)
            left, top, width, height = value_at(sheet[0], time_of(day, HOURS))
            for x, y in (self.spot(who, day) for who in self.houses):
                assert left < x < left + width and top < y < top + height, "a house is out of view"

    def check_trails(self, day, night):
        doors = {self.spot(who, day): who for who in self.houses}
        trails = [value_at(trail[0], day * DAY_MS + LATE_EVENING_MS) for trail in night]
        drawn = [frozenset([doors[points[:2]], doors[points[-2:]]]) for points in trails]
        assert len(drawn) == len(self.suppers[day]) and set(drawn) == self.suppers[day]

    def spot(self, who, day, hour=HOURS):
        return value_at(self.houses[who][0], time_of(day, hour))

    def steps(self, who, day):
        """Where each hour began and ended."""
        return [(self.spot(who, day, hour), self.spot(who, day, hour + 1)) for hour in range(HOURS)]

    def hours_in(self, ground, who, day):
        return sum(all(math.dist(middle, spot) <= radius for spot in step)
                   for kind, middle, radius in self.patches if kind == ground
                   for step in self.steps(who, day))

    def gap(self, pair, day):
        return math.dist(*(self.spot(who, day) for who in pair))

    def score(self, nights):
        return sum(len(suppers) for suppers in self.suppers[:nights])

    def caught(self, day):
        frost = value_at(self.frost, time_of(day, HOURS))[0]
        return sum(self.spot(who, day)[0] < frost for who in self.houses)

    def hay(self, day):
        return self.hay_store - sum(self.caught(earlier) for earlier in range(day + 1))

    def is_out_by(self, day):
        return self.is_out and day >= self.days - 1

    def in_pasture(self, day):
        return [who for who in self.houses if self.spot(who, day)[0] >= PASTURE]

    def has_waited(self, who, other, day):
        def is_waiting(hour):
            here = self.spot(who, day, hour)
            # Only an entrant can wait for a house that isn't behind.
            has_cause = self.is_entrant or self.spot(other, day, hour)[0] < here[0]
            return here == self.spot(who, day, hour + 1) and has_cause

        return sum(is_waiting(hour) for hour in range(HOURS)) >= 2


def counted(count, noun):
    """In words up to twelve, and then in figures."""
    number = NUMBERS[count] if 0 <= count <= 12 else count
    return f"{number} {noun}" if count == 1 else f"{number} {noun}s"


def is_true(fact, day, town, rival):
    """Reads every word of a note, so that none can say more than is checked here."""
    def says(wording):
        pattern = wording.format(who=f"(?:the )?(?:{'|'.join(SLIPPERS)})(?: office)?",
                                 n=f"(?:{'|'.join(NUMBERS)})")
        return re.fullmatch(pattern, fact, re.I)

    names = re.findall("|".join(SLIPPERS), fact.lower())
    pair = frozenset(names)
    numbers = [NUMBERS.index(word) for word in re.findall(r"\w+", fact) if word in NUMBERS]
    dined = "".join("s" if pair in night else "-" for night in town.suppers[:day + 1])
    company = [set().union(*night) for night in town.suppers[:day + 1]]
    if says("{who} waited for {who}( again)?"):
        before = any(town.has_waited(*names, earlier) for earlier in range(day))
        return town.has_waited(*names, day) and (before or "again" not in fact)
    if says(r"\w+ had ideas, and took {who} (north|south) all morning"):
        drifts = [end[1] - start[1] for start, end in town.steps(names[0], day)[:4]]
        return all(drift > 0 if "south" in fact else drift < 0 for drift in drifts)
    if says("{who} steered by {who} most of the day"):
        # The picture shows that it walked, but not what it steered by.
        return sum(start != end for start, end in town.steps(names[0], day)) > HOURS / 2
    if says(r"{who} spent a good {n} hours in the \w+"):
        return numbers == [town.hours_in(fact.split()[-1], names[0], day)]
    if says("{who} slept in the winter pasture before the rest of the town"):
        slept = [(night, who) for night in range(day + 1) for who in town.in_pasture(night)]
        return slept == [(day, names[0])]
    if says("No company for {who}, {n} nights running"):
        return day + 1 >= numbers[0] and all(names[0] not in night for night in company[-numbers[0]:])
    if says("{who} and {who} had their first supper together"):
        return dined == "-" * day + "s"
    if says("{who} and {who} dined after {n} nights apart"):
        return dined.endswith("s" + "-" * numbers[0] + "s")
    if says("{who} and {who} have dined {n} nights running"):
        return ("-" + dined).endswith("-" + "s" * numbers[0])
    if says("{who} and {who} missed supper by {n} paces?"):
        return math.ceil(town.gap(pair, day)) - reach(pair, town.weather[day]) == numbers[0]
    if says("Only the rain kept {who} from {who}"):
        is_between = reach(pair, "rain") < town.gap(pair, day) <= reach(pair, "fine")
        return town.weather[day] == "rain" and is_between
    if says("Nobody in the town ate alone"):
        return company[day] == set(SLIPPERS)
    if says(r"Into the lead, \d+ suppers to \d+"):
        if town.is_out_by(day) or rival.is_out_by(day):
            return False
        mine, theirs = town.score(day + 1), rival.score(day + 1)
        was_behind = town.score(day) < rival.score(day)
        return fact.endswith(f" {mine} suppers to {theirs}") and mine > theirs and was_behind
    if says(r"Frost caught {n} houses?\. Hay left: \w+ bales?"):
        houses, bales = counted(town.caught(day), "house"), counted(town.hay(day), "bale")
        return town.hay(day) >= 0 and fact == f"Frost caught {houses}. Hay left: {bales}"
    if says("The grazing has run out"):
        return town.is_out_by(day) and not town.is_short_of_pasture
    if says("No house is in the pasture, so the grazing has run out"):
        return day == DAYS - 1 and town.is_short_of_pasture
    if says("I counted {n} suppers?"):
        return numbers == [len(town.suppers[day])]
    return False


def read_results(printed):
    """Each match as two (habit, suppers, ran out), with blue first."""
    lines = re.findall(r"^(.+?) +(\d+)(\*?)  v  (\d+)(\*?) +(.+)$", printed, re.M)
    return [((blue, int(blues), bool(blue_out)), (red, int(reds), bool(red_out)))
            for blue, blues, blue_out, reds, red_out, red in lines]


def add_up(results):
    """Each habit's won, drew, lost, ran out, suppers and points."""
    table = collections.defaultdict(collections.Counter)
    for match in results:
        for (habit, suppers, is_out), (_, theirs, are_they_out) in [match, match[::-1]]:
            won = not is_out and (are_they_out or suppers > theirs)
            drew = not is_out and not are_they_out and suppers == theirs
            table[habit].update(won=int(won), drew=int(drew), lost=int(not won and not drew),
                                out=int(is_out), suppers=suppers, points=2 * won + drew)
    return table


def check_standings(results, printed, page, count):
    table = add_up(results)
    pairings = {frozenset([blue[0], red[0]]) for blue, red in results}
    assert len(table) == count and len(results) == len(pairings) == math.comb(count, 2)

    lines = [re.split(" {2,}", line) for line in printed.split("\n\n")[1].splitlines()[1:]]
    order = [line[0] for line in lines]
    merits = [(table[habit]["points"], table[habit]["suppers"]) for habit in order]
    assert sorted(order) == sorted(table) and merits == sorted(merits, reverse=True)

    columns = ["won", "drew", "lost", "out", "suppers", "points"]
    rows = [[habit, *(str(table[habit][column]) for column in columns)] for habit in order]
    assert lines == rows
    drawn = page.find(".//*[@id='standings']").findall(SVG + "g")[1:]
    assert [[cell.text for cell in row] for row in drawn] == rows


def heading(page, side):
    return page.find(f".//*[@id='{side}-sheet']/../..").find(f"{SVG}g/{SVG}text").text


def check_hay(page, side, town):
    groups = page.find(f".//*[@id='{side}-sheet']/../..")[0].findall(SVG + "g")
    # Day -1 stands for the start of the replay, before any hay is eaten.
    for day in range(-1, town.days):
        moment = suppertime(day) if day >= 0 else 0
        shown = [group[1] for group in groups if value_at(group[0], moment) == (1,)]
        bales = sum(mark.get("href") == "#bale" for mark in shown)
        figures = [int(mark.text) for mark in shown if (mark.text or "").isdigit()]
        left = max(town.hay(day), 0)
        assert (bales, figures) == ((left, []) if town.hay_store <= 6 else (0, [left]))


def run(seed, options, hay):
    options = options if hay == HAY else [*options, f"--hay={hay}"]
    command = [os.environ["PROGRAM"], "--seed", str(seed), "--out", "replay.svg", *options]
    return subprocess.run(command, check=True, capture_output=True, encoding="utf-8").stdout


def distance_from_dead_heat(match):
    (_, blues, is_blue_out), (_, reds, is_red_out) = match
    return is_blue_out + is_red_out, abs(blues - reds)


def verdict_for(habits, blue, red):
    low, high = sorted([blue.score(DAYS), red.score(DAYS)])
    if blue.is_out and red.is_out:
        return "Both towns run out of grazing, and nobody wins."
    if blue.is_out or red.is_out:
        return f"“{habits[blue.is_out]}” wins, as the other town runs out of grazing."
    if low == high:
        return f"A dead heat, at {high} suppers each."
    return f"“{habits[red.score(DAYS) == high]}” wins, by {high} suppers to {low}."


def check_animations(page):
    for animation in having(page, "keyTimes"):
        times = [float(time) for time in animation.get("keyTimes").split(";")]
        assert times == sorted(times) and times[0] == 0 and times[-1] == 1
        assert len(times) == len(animation.get("values").split(";"))


def texts_on(page):
    return [text.text or "" for text in page.iter(SVG + "text")]


def read_towns(page, habits, hay):
    """Blue and then red. Reading a town also checks its own sheet."""
    friendships = [frozenset([arc.get("data-one"), arc.get("data-other")])
                   for arc in having(page, "data-one")]
    weather = [text.split()[1] for text in texts_on(page) if re.fullmatch(r"\d+, \w+", text)]
    patches = list(read_patches(page))
    return [Town(page.find(f".//*[@id='{side}-sheet']"), friendships, weather, patches,
                 habit in ENTRANTS, hay) for side, habit in zip(["blue", "red"], habits)]


def check_totals(page, blue, red):
    totals = [int(text.text.split()[0]) for text in having(page, "data-total")]
    assert totals == [town.score(nights) for town in [blue, red] for nights in range(town.days + 1)]


def check_verdict(page, printed, habits, blue, red):
    verdict = page.find(".//*[@id='verdict']").text
    assert verdict == verdict_for(habits, blue, red) + " " and verdict in printed


def check_choice(results, watched, habits, blue, red):
    """The sheets are headed with the habits that really scored what those sheets show, and none of
    the watched habits' matches was closer."""
    shown = (habits[0], blue.score(DAYS), blue.is_out), (habits[1], red.score(DAYS), red.is_out)
    choices = [match for match in results if set(watched) <= {match[0][0], match[1][0]}]
    assert shown in choices
    assert distance_from_dead_heat(shown) == min(map(distance_from_dead_heat, choices))


def check_captions(page, printed, habits, watched, seed):
    kind, caption = ("chosen", "A chosen") if watched else ("closest", "The closest")
    assert f"The {kind} match: “{habits[0]}” (blue) v “{habits[1]}” (red)" in printed
    assert f"{caption} match of season {seed}." in texts_on(page)


def check_notes(page, printed, blue, red):
    notes = having(page, "data-note")
    assert len(notes) == max(blue.days, red.days)
    for day, note in enumerate(notes):
        words = " ".join(line.text for line in note.iter(SVG + "text"))
        # A note is a date, a fact and perhaps a remark. Only the fact about hay takes two sentences.
        date, fact = re.split(r"\. (?!Hay left:)", words.rstrip("."))[:2]
        towns = (blue, red) if note.get("class") == "blue" else (red, blue)
        assert date == f"Day {NUMBERS[day + 1]}" and f"  {note.get('class'):4}  {words}\n" in printed
        assert day < towns[0].days and is_true(fact, day, *towns), words


def referee(seed, files=(), watched=(), hay=HAY):
    """Runs one season, checks all that it prints and draws, and returns its results."""
    options = [f"--habit={file}" for file in files] + [f"--watch={name}" for name in watched]
    printed = run(seed, options, hay)
    results = read_results(printed)
    page = xml.parse("replay.svg").getroot()
    check_animations(page)

    habits = heading(page, "blue"), heading(page, "red")
    blue, red = read_towns(page, habits, hay)
    check_hay(page, "blue", blue)
    check_hay(page, "red", red)
    check_totals(page, blue, red)
    check_verdict(page, printed, habits, blue, red)
    check_standings(results, printed, page, 7 + len(files))
    check_choice(results, watched, habits, blue, red)
    check_captions(page, printed, habits, watched, seed)
    check_notes(page, printed, blue, red)
    return results


def make_up_rule(dice):
    house = dice.choice(list(SLIPPERS)).replace("post", "post office")

    def who():
        return dice.choice(["hindmost", "neighbour", "missed", "friend", house])

    def condition():
        facts = ["morning", dice.choice(list(SLIPPERS_PERCENT)), house,
                 f"{who()} behind {dice.randrange(200)}", f"frost within {dice.randrange(300)}"]
        return dice.choice(["", "not "]) + dice.choice(facts)

    action = dice.choice(["march", "rest", "gather", f"follow {who()}", f"wait for {who()}"])
    conditions = " and ".join(condition() for _ in range(dice.randrange(4)))
    return f"if {conditions}: {action}" if conditions else action


def referee_entrants(seed, rule_count, hay=HAY):
    dice = random.Random(seed)
    files = ["one.txt", "two.txt", "three.txt"]
    for file, name in zip(files, ENTRANTS):
        with open(file, "w", encoding="utf-8") as habit:
            habit.write("\n".join([name, *(make_up_rule(dice) for _ in range(rule_count))]))

    watched = dice.sample([*ENTRANTS, "Keep the slowest in sight"], dice.choice([1, 2]))
    results = referee(seed, files, watched, hay)

    # Neither the last entrant nor the watching changed an earlier match.
    assert read_results(run(seed, [f"--habit={file}" for file in files[:2]], hay)) == results[:36]
    assert read_results(run(seed, [], hay)) == results[:21]


for seed in [*range(50), 104, 2**64 - 1]:
    print("seed", seed)
    referee(seed)

for seed in range(40):
    print("seed", seed, "with entrants")
    referee_entrants(seed, rule_count=seed % 6)

for seed, hay in enumerate([0, 1, 5, 7, 8, 13, 20, 40, 70, 79, 81, 99]):
    print("seed", seed, "with", hay, "bales")
    referee(seed, hay=hay)
    referee(seed, watched=["Seek whoever you miss most", "Stay where it's nice"], hay=hay)
    referee_entrants(seed, rule_count=seed % 6, hay=hay)

print("long files")
referee_entrants(104, rule_count=100_000)
