import cli
import io
import system
import ./mishaps
import ./parser
import ./report
import ./scenario { Percent }
import ./simulation
import ./totals { Totals }

const built_in_scenario: [u8] = embed "../examples/beamtime.txt"

// Simulates readers who choose among lagging replicas, and prints the promise that each answer met.
data Options {
  scenario: cli.FileOrDash?,  // what to simulate, or else a night shift at a synchrotron
  seed: u64 = 1,  // chooses the random losses, delays and crashes
  loss: Percent?,  // lose this percentage of messages, in place of the scenario's setting
  crashes: u32 = 0,  // add this many crashes at random sites and times
  quiet: Bool,  // print only the totals
}

Options is cli.Cli { scenario as "SCENARIO", quiet as "-q --quiet" }

fn complain(message: Str) -> u8 { io.report(2, "fresh: {system.unquoted_line(message)}") }

fn main() -> u8 {
  options = cli.read<Options>("fresh") catch e { return cli.report(e) }
  var source = copy built_in_scenario
  if options.scenario is some(file) {
    source = io.reader_or_stdin(file.path()).read_all() catch e { return complain("{e}") }
  }

  text = source.utf8() else return complain("the scenario isn't UTF-8")
  var plan = parser.parse(text) catch mistake {
    line = mistake.line else return complain(mistake.message)
    return complain("line {line}: {mistake.message}")
  }

  if options.loss is some(loss) { plan.settings.loss = loss }
  mishaps.add_crashes(edit plan, options.crashes, options.seed)

  var counted = Totals.new(plan)
  traffic = simulation.run(plan, options.seed, entry => {
    counted.add(entry)
    if not options.quiet { Console.print(report.line(plan, entry)) }
  })

  if not options.quiet { Console.print("") }
  Console.print(counted.summary(plan, traffic))

  // A read that fails is an honest result. Only a false label makes the run a failure.
  if counted.false_labels > 0 { 1 } else { 0 }
}
