// Helpers for the tests that run a scenario without the command.
import tasks
import ./basket { Service }
import ./mail { Node }
import ./narration
import ./parser
import ./report
import ./scenario { Scenario }
import ./simulation { Simulation }

// A shop with just enough for alice's order.
pub const shop = "item milk 2\ncourier ana 1\ncoupon SAVE5 1\n"
pub const alice = "at 0ms order alice: 2 milk, courier ana, coupon SAVE5\n"

// The same, for an order with no coupon.
pub const one_order = "item milk 1\ncourier ana 1\nat 0ms order alice: 1 milk, courier ana\n"

// The nodes that an order's outcome is for.
pub const waiters: List<Node> = [Node.storefront] + Service.all.map(each => Node.service(each))

pub fn coordinators(count: Size) -> List<Node> { List.filled_by(count, id => Node.coordinator(id)) }

pub fn acceptors(count: Size) -> List<Node> { List.filled_by(count, id => Node.acceptor(id)) }

// A run that has yet to take a step.
pub fn start(text: Str) -> Simulation { Simulation.new(parser.parse(text)) }

// A run that has no steps left. Its orders may still be unfinished.
pub fn run_to_end(text: Str) -> Simulation { run_plan_to_end(parser.parse(text)) }

pub fn run_plan_to_end(plan: Scenario) -> Simulation {
  var run = Simulation.new(plan)
  while run.step() is not none {}
  run
}

// The lines of the trace that contain `words`.
pub fn traced(text: Str, words: Str) -> List<Text> {
  var run = start(text), lines = List<Text>()
  while run.step() is some(step) {
    line = narration.line(run, step)
    if line.contains(words) { lines.push(line.trim()) }
  }

  lines
}

// The report, if the run were to stop here.
pub fn printed(run: Simulation) -> Text {
  var text = List<u8>()
  report.write(run, piece => text.extend(piece))
  text.utf8_lossy()
}

// Returns whether every order finished, and fails if the run needs more than the limits allow.
pub fn settles(scenario: Str, limits: tasks.Limits) -> Bool {
  plan = parser.parse(scenario)
  tasks.isolated(limits: limits, () => report.is_settled(run_plan_to_end(plan)))
}
