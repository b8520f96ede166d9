// The command line. README.md describes it.
import cli
import io
import system
import ./generator
import ./narration
import ./parser
import ./report
import ./scenario { NodeCount }
import ./simulation { Simulation }

// Simulates grocery orders that commit across three services by Paxos Commit.
type Command =
  | run(scenario: cli.File?, RunOptions)  // run a scenario from a file or standard input
  | generate(GenerateOptions)             // print a random scenario with many failures

data RunOptions {
  seed: u64?,   // use this seed in place of the scenario's
  trace: Bool,  // first print every message, timeout and failure
}

data GenerateOptions {
  orders: generator.OrderCount = 12,  // how many orders to place
  acceptors: NodeCount = 3,           // how many acceptors record each vote
  coordinators: NodeCount = 3,        // how many coordinators there are
  seed: u64 = 1,                      // the same seed gives the same scenario
}

Command is cli.Cli
GenerateOptions is cli.Cli
RunOptions is cli.Cli

const left_waiting: u8 = 1
const bad_input: u8 = 2
const output_lost: u8 = 3

fn run_scenario(file: cli.File?, options: RunOptions) -> u8 {
  input = io.reader_or_stdin(file?.path()).read_all() catch e { return complain(bad_input, "{e}") }
  text = input.utf8() else return complain(bad_input, "the scenario isn't UTF-8")
  var plan = parser.parse(text) catch e { return complain(bad_input, "line {e.line}: {e.message}") }
  if options.seed is some(seed) { plan.seed = seed }

  var run = Simulation.new(plan)
  io.with_stdout(add => {
    while run.step() is some(step) {
      if options.trace { add(narration.line(run, step)) }
    }

    if options.trace { add("\n") }
    report.write(run, add)
  }) catch e {
    return complain(output_lost, "the output is incomplete: {e}")
  }

  if report.is_settled(run) { 0 } else { left_waiting }
}

fn generate(options: GenerateOptions) -> u8 {
  GenerateOptions { orders, acceptors, coordinators, seed } = options
  shape = generator.Shape { orders, acceptors, coordinators, seed }
  io.with_stdout(add => generator.write(shape, add)) catch e {
    return complain(output_lost, "the output is incomplete: {e}")
  }

  0
}

fn complain(exit_code: u8, message: Str) -> u8 {
  io.report(exit_code, "checkout: {system.unquoted_line(message)}")
}

pub fn main() -> u8 {
  command = cli.read<Command>("checkout") catch e { return cli.report(e) }
  match command {
    :run(file, options) => run_scenario(file, options)
    :generate(options) => generate(options)
  }
}
