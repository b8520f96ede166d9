// The rules by which a coordinator that can't decide an attempt asks the other coordinators, and
// passes the outcome back along the chain of those that asked it.
//
// A search can make each of N coordinators ask all the others, and call on the acceptors twice. To
// keep that from costing more than the wait itself, it only starts after 2N timeouts, and those
// that it wakes retry rarely (`timeouts.helper_wait`).
import ./mail { Node }

// This is every other coordinator if there are 20. With thousands, remembering them all would take
// memory for each pair. One that isn't remembered gets the outcome when it next asks.
const remembered_askers = 19

// Timeouts are at least a unit apart, so by this one a coordinator has worked alone for ten.
pub const earliest_turn = 10

// A coordinator's memory of who needs an attempt's outcome from it. A crash loses this.
pub type Relay {
  pub readonly askers: List<Size> = [],  // The first coordinators that asked.
  pub readonly is_wanted: Bool = false,  // Whether anyone has asked since its last turn to ask.
  // Whether the first of the `askers` has asked, and it has yet to pass that question on.
  pub readonly owes_turn: Bool = false,
}

pub fn Relay.new() -> Relay { Relay {} }

pub spec fn Relay.is_blank(self) -> Bool {
  @askers.is_empty() and not @is_wanted and not @owes_turn
}

pub fn Relay.note_question(edit self, from: Node) {
  @is_wanted = true
  :coordinator(id) = from else return
  if @askers.is_empty() { @owes_turn = true }
  if @askers.size < remembered_askers { @askers.push_unique(id) }
}

// Returns whether to ask all the others at this timeout, which is the coordinator's `tries`th.
// Its turns are spaced so that it asks fewer than three for each timeout, or a helper fewer than
// ten. The one that it owes is extra, since those gaps would add up along a chain.
pub fn Relay.take_turn(edit self, tries: Size, coordinators: Size, is_helping: Bool) -> Bool {
  if (is_helping or tries >= earliest_turn) and replace(edit @owes_turn, false) { return true }
  if is_helping { return (tries - 1) % coordinators.ceil_div(10) == 0 }
  if tries % coordinators.ceil_div(3) != 0 { return false }
  is_needed = replace(edit @is_wanted, false) or not @askers.is_empty()
  is_needed and tries >= max(earliest_turn, 2 * coordinators)
}
