// Runs scenarios at the limits that README.md gives, in a bounded amount of time and memory.
import tasks
import ./parser
import ./report
import ./simulation { Simulation }

const one_order = "item milk 1\ncourier ana 1\nat 0ms order alice: 1 milk, courier ana\n"

// Returns whether every order finished, and fails if the run needs more than the limits allow.
fn settles(scenario: Str, limits: tasks.Limits) -> Bool {
  plan = parser.parse(scenario)
  tasks.isolated(limits: limits, () => {
    var run = Simulation.new(plan)
    while run.step() is not none {}
    report.is_settled(run)
  })
}

test "a takeover with the most acceptors is quick" {
  set_time_limit(120s)
  scenario = "acceptors 65535\n{one_order}at 15ms crash coordinator-1"
  expect settles(scenario, tasks.Limits { cpu: :total(10s) })
}

test "an order with the most acceptors and the most coordinators fits in memory" {
  set_time_limit(120s)
  scenario = "acceptors 65535\ncoordinators 65535\n{one_order}at 15ms crash coordinator-1"
  expect settles(scenario, tasks.Limits { memory: 512 << 20 })
}
