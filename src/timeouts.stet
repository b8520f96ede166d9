// How long each node waits before it tries again. Only progress depends on these, and safety
// doesn't. search.stet has the waits of a search.
import random { Rng }
import ./mail { Node }
import ./scenario { Scenario }

// A ballot takes four messages in a row, so it fits in this unless one of them is late or lost.
pub fn unit(plan: Scenario) -> Int { 5 * plan.weather.delay.high }

// The wait after a node's latest try. A healthy coordinator is done in three units, so the services
// wait for four. The storefront waits longer, as it only matters if no service holds anything.
pub fn wait(plan: Scenario, node: Node, tries: Size, is_pressing: Bool, edit rng: Rng) -> Int {
  (units, tries_per_pause) = match node {
    :storefront => (8, plan.coordinators + 1)
    :service(_) => (4, plan.coordinators + 1)
    :coordinator(_) => (1, 1)
    :acceptor(_) => panic("an acceptor never waits")
  }

  // Once it has tried everyone, it backs off by a random time, so that rival coordinators stop
  // interrupting each other. The more rivals there can be, the longer that has to be able to get.
  // A coordinator that's pressing doesn't, so that its ballot fits in its rivals' pauses.
  usual = units * unit(plan)
  if is_pressing or tries < 3 or tries % tries_per_pause != 0 { return usual }
  doubled = 1 << min(tries / tries_per_pause, 32)
  usual + rng.below(min(doubled, longest_backoff(plan)) * unit(plan))
}

// In units.
pub fn longest_backoff(plan: Scenario) -> Int { 32 * plan.coordinators }

// How long the storefront waits to place an order again, when it has done that `retries` times.
pub fn retry_wait(plan: Scenario, retries: Size) -> Int {
  setting = plan.retry else panic("only a scenario with `retry` has retries")
  setting.wait << retries
}

// When to give up on a run in which somebody is still waiting, unless a retry puts that off.
pub fn stop_time(plan: Scenario) -> Int {
  stop_time_after(plan, plan.script.map(((at, _)) => at).max() else 0)
}

// The same, given the time of the last `at` line or retry.
pub fn stop_time_after(plan: Scenario, last_event: Int) -> Int {
  if plan.stop is some(stop) { return stop }
  patience = (5000 + 500 * plan.coordinators) * unit(plan)
  last_event + min(patience, end_of_time - last_event)
}

// Only retries can get a run this far, with delays of months and thousands of coordinators. It
// leaves the clock room for one more wait.
const end_of_time = 250_000_000 * scenario.max_millis
