import cli
import io
import ./league { League }
import ./notebook
import ./page
import ./report

// Plays every pairing of herding habits, prints the standings, and draws the closest match.
data Options {
  seed: u64 = 104,  // chooses the friendships, the ground and the weather
  out: cli.File?,   // where to save the picture (default: supper.svg)
}

Options is cli.Cli { seed as "-s --seed", out as "-o --out" }

fn main() -> u8 {
  options = cli.read<Options>("supper") catch e { return cli.report(e) }
  played = League(options.seed)
  matches = played.matches
  standings = league.standings(played.habits, matches)
  closest = league.closest(matches)
  book = notebook.write(closest)

  path: Path = if options.out is some(file) { file.path() } else { "supper.svg" }
  picture = page.draw(closest, book, standings, options.seed)
  io.save(path, picture) catch e { return io.report(1, "supper: {e}") }

  sections = [report.results(matches), report.standings(standings), report.closest(closest, book)]
  Console.print(sections.join("\n"))
  Console.print("The replay is in {options.out?.text() else "supper.svg"}.")
  0
}
