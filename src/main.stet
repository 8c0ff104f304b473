import cli
import io
import system
import ./entry
import ./journey { Bales, usual_hay }
import ./league { League }
import ./notebook
import ./page
import ./report
import ./watch

// Plays every pairing of herding habits, prints the standings, and draws the closest match.
data Options {
  seed: u64 = 104,         // chooses the friendships, the ground and the weather
  hay: Bales = usual_hay,  // the bales that every town starts with
  out: cli.File?,          // where to save the picture (default: supper.svg)
  habit: HabitFiles,       // enters a habit of your own, up to three in all
  watch: WatchTexts,       // replays a match of the habit with TEXT in its name, or of two
}

type HabitFiles = List<cli.File> where it.size <= 3, "can only be given three times"
type WatchTexts = List<cli.AnyText> where it.size <= 2, "can only be given twice"

Options is cli.Cli {
  seed as "-s --seed", out as "-o --out", habit as "--habit FILE", watch as "--watch TEXT"
}

// Nothing is written but the picture, and only once it's known not to be any file that was read.
claim never uses files except [io.read_text, io.is_same_file, io.save]

claim before io.save(picture, _, _) {
  every io.read_text(file, _) returned _ { io.is_same_file(file, picture) returned false }
}

fn main() -> u8 {
  options = cli.read<Options>("supper") catch e { return cli.report(e) }
  var played = League(options.seed, options.hay)
  for file in options.habit {
    text = io.read_text(file.path()) catch e { return io.report(1, "supper: {e}") }
    entrant = entry.read(text, played.habits) catch mistake {
      line = if mistake.line is some(number) { ":{number}" } else { "" }
      return refuse("{file.text()}{line}: {mistake.reason}")
    }

    played.enter(:entered(entrant))
  }

  watched = watch.watched(played.habits, options.watch.map(text => text.text())) catch refusal {
    return refuse("--watch: {refusal.reason}")
  }

  path: Path = if options.out is some(file) { file.path() } else { "supper.svg" }
  for file in options.habit {
    is_same = io.is_same_file(file.path(), path) catch e { return io.report(1, "supper: {e}") }
    if is_same {
      return refuse("--out: the picture would replace the habit in {file.text()}")
    }
  }

  is_chosen = not watched.is_empty()
  matches = played.matches
  standings = league.standings(played.habits, matches)
  closest = league.closest(matches, watched)
  book = notebook.write(closest)

  picture = page.draw(closest, book, standings, options.seed, is_chosen)
  io.save(path, picture) catch e { return io.report(1, "supper: {e}") }

  sections = [
    report.results(matches),
    report.standings(standings),
    report.closest(closest, book, is_chosen),
  ]
  Console.print(sections.join("\n"))
  Console.print("The replay is in {options.out?.text() else "supper.svg"}.")
  0
}

fn refuse(reason: Str) -> u8 { io.report(2, "supper: {system.unquoted_line(reason)}") }
