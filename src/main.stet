import cli
import ./league
import ./notebook
import ./report

// Plays every pairing of herding habits, and prints the standings and the closest match.
data Options {
  seed: u64 = 1,  // chooses the friendships, the ground and the weather
}

Options is cli.Cli { seed as "-s --seed" }

fn main() -> u8 {
  options = cli.read<Options>("supper") catch e { return cli.report(e) }
  matches = league.play_all(options.seed)
  standings = league.standings(matches)
  closest = league.closest(matches)
  book = notebook.write(closest)
  sections = [report.results(matches), report.standings(standings), report.closest(closest, book)]
  Console.print(sections.join("\n").trim_end())
  0
}
