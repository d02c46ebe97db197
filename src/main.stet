import cli
import io
import system
import ./parser
import ./report
import ./simulation

const built_in_scenario: [u8] = embed "../examples/beamtime.txt"

// Simulates readers who choose among lagging replicas, and prints the promise that each answer met.
data Options {
  scenario: cli.FileOrDash?,  // what to simulate, or else a night shift at a synchrotron
  seed: u64 = 1,              // chooses the random losses and delays
}

Options is cli.Cli { scenario as "SCENARIO" }

fn complain(message: Str) -> u8 { io.report(2, "fresh: {system.unquoted_line(message)}") }

fn main() -> u8 {
  options = cli.read<Options>("fresh") catch e { return cli.report(e) }
  var source = copy built_in_scenario
  if options.scenario is some(file) {
    source = io.reader_or_stdin(file.path()).read_all() catch e { return complain("{e}") }
  }

  text = source.utf8() else return complain("the scenario isn't UTF-8")
  plan = parser.parse(text) catch mistake {
    line = mistake.line else return complain(mistake.message)
    return complain("line {line}: {mistake.message}")
  }

  _ = simulation.run(plan, options.seed, entry => Console.print(report.line(plan, entry)))
  0
}
