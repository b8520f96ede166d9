// The search: how a coordinator that can't decide an attempt gets the outcome from the others. A
// *turn* is a timeout at which it asks all of them. With N coordinators, a search goes like this:
//
// 1. It begins at a coordinator that keeps being asked for the outcome, but can't reach the
//    acceptors. After 2N timeouts, that one starts to take regular turns (`take_regular_turn`).
// 2. Each coordinator that's asked remembers who asked (`note_question`). If it has the outcome, it
//    answers at once (`Stage.react`).
// 3. If it doesn't, it owes the first asker an extra turn. An idle coordinator becomes a *helper*,
//    which tries the acceptors, and takes that turn after a short wait (`wait_to_pass_on`). One
//    that's already at work takes it as soon, in place of its backoff (`replaces_backoff`).
// 4. A helper asks again now and then (`helper_wait` and `is_helpers_turn`), in case a message was
//    lost or a link is mended. Once a majority of the acceptors answers it, it goes on at the usual
//    pace and decides (`Stage.note_answer`).
// 5. Whoever decides or is told the outcome tells the askers that it remembers, so the outcome goes
//    back along the chain (`Checkout.coordinator_hears` and `Checkout.coordinator_is_told`).
//
// A search can make each of the N ask all the others, and call on the acceptors twice. It begins so
// late, and helpers try so rarely, to keep that from costing more than the wait itself.
//
// `Checkout.take_search_turn` sends the questions, and `Simulation.set_timer` and
// `Simulation.hurry_search` set the clock by the waits here. claims/search.stet says what's proved.
import random { Rng }
import ./mail { Node }
import ./scenario { Scenario }
import ./timeouts { longest_backoff, unit }

// This is every other coordinator if there are 20. With thousands, remembering them all would take
// memory for each pair. One that isn't remembered gets the outcome when it next asks.
const remembered_askers = 19

// Timeouts are at least a unit apart, so by this one a coordinator has worked alone for ten.
const earliest_turn = 10

// One coordinator's part in the search for one attempt's outcome. A crash loses this.
pub type Search {
  pub readonly askers: List<Size> = [],  // The first coordinators that asked.
  pub readonly is_wanted: Bool = false,  // Whether anyone has asked since its last regular turn.
  // Whether the first of the `askers` has asked, and it has yet to pass that question on.
  pub readonly owes_turn: Bool = false,
}

pub fn Search.new() -> Search { Search {} }

pub spec fn Search.is_blank(self) -> Bool {
  @askers.is_empty() and not @is_wanted and not @owes_turn
}

pub fn Search.note_question(edit self, from: Node) {
  @is_wanted = true
  :coordinator(asker) = from else return
  if @askers.is_empty() { @owes_turn = true }
  if @askers.size < remembered_askers { @askers.push_unique(asker) }
}

// Returns whether to ask all the others at this timeout, which is the coordinator's `tries`th.
pub fn Search.take_turn(edit self, tries: Size, coordinators: Size, is_helping: Bool) -> Bool {
  // The turn that it owes is extra, since the gaps between the others would add up along a chain.
  if @owes_turn and (is_helping or tries >= earliest_turn) {
    @owes_turn = false
    return true
  }

  if is_helping { return is_helpers_turn(tries, coordinators) }
  @take_regular_turn(tries, coordinators)
}

// These are spaced so that it asks fewer than three coordinators for each timeout. A question from
// a service or the storefront only counts toward the next, even if that comes too soon to be taken.
fn Search.take_regular_turn(edit self, tries: Size, coordinators: Size) -> Bool {
  if tries % coordinators.ceil_div(3) != 0 { return false }

  is_needed = @is_wanted or not @askers.is_empty()
  @is_wanted = false
  is_needed and tries >= max(earliest_turn, 2 * coordinators)
}

// These are spaced so that a helper asks fewer than ten coordinators for each timeout.
fn is_helpers_turn(tries: Size, coordinators: Size) -> Bool {
  (tries - 1) % coordinators.ceil_div(10) == 0
}

// How long a search waits at a coordinator before that asks the others. It's short, so that the
// search gets along a chain. The random part keeps them from all sending at once.
pub fn wait_to_pass_on(plan: Scenario, edit rng: Rng) -> Int {
  10 * unit(plan) + rng.below(plan.coordinators * unit(plan))
}

// Whether a coordinator that's already at work when a search reaches it times out as soon as a
// helper would. There's no need if it isn't backing off, or if it's too soon for it to ask anyone.
pub fn replaces_backoff(tries: Size, is_pressing: Bool) -> Bool {
  not is_pressing and tries >= earliest_turn
}

// The wait after a helper's latest try. It asks the others at its first timeout. After that it
// pauses for the usual ceiling times the number of coordinators, so that all the helpers together
// try less often than one other coordinator.
pub fn helper_wait(plan: Scenario, tries: Size, edit rng: Rng) -> Int {
  if tries == 1 { return wait_to_pass_on(plan, edit rng) }
  longest_backoff(plan) * plan.coordinators * unit(plan) + rng.below(plan.coordinators * unit(plan))
}
