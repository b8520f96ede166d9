// The rules that a coordinator follows for a whole attempt. The first coordinator and a replacement
// follow the same ones. proposer.stet has those for each vote, and search.stet for the search.
import ./basket { Outcome }
import ./mail { Node }
import ./paxos { Vote }

// This is only in memory, so a coordinator that restarts is idle.
//
// When many messages are lost, a ballot takes many tries, and a rival that outbids it wastes them
// all. So a coordinator with open ballots takes turns at two things. While it's probing, it backs
// off and outbids nobody. Once a majority has answered, it knows that it can finish, so it outbids
// its rivals and presses on without backing off, to be done before one of them does the same.
//
// One that only other coordinators have called on is helping a search. That's like probing, but
// with far longer pauses, so that waking every coordinator for an attempt that can't finish costs
// little.
pub type Stage =
  | idle
  | helping(answered: Set<Node>)
  | requested
  | reminded
  | probing(answered: Set<Node>)  // The acceptors that it has heard from in this stage.
  | pressing(tries_left: Size)
  | done(Outcome)

// This is enough for most ballots at 70% loss. Without a limit, a coordinator would press on all
// through an outage of the acceptors.
const pressing_tries = 64

// A question from a service is `asked`, and one from another coordinator is `searched`.
pub type Prompt = placed | asked | searched | timed_out

pub type Action =
  | wait
  | request_votes
  | pursue_ballots  // Repeat the open ballots, or open the first ones.
  | outbid_rivals   // The same, but replace those that a rival has outbid.
  | reply(Outcome)

// A coordinator that has the basket gives each service two chances to vote. One that a service
// calls on opens ballots at once, since goods are already tied up.
pub fn Stage.react(edit self, prompt: Prompt, acceptors: Size, is_outbid: Bool) -> Action {
  (next, action): (Stage, Action) = match (self, prompt) {
    (:idle, :placed) => (:requested, :request_votes)
    (:requested, :timed_out) => (:reminded, :request_votes)
    (:idle, :asked) | (:helping(_), :placed | :asked) | (:reminded, :timed_out) =>
      (:probing(Set()), :pursue_ballots)
    (:idle, :searched) => (:helping(Set()), :pursue_ballots)
    (:probing(answered), :timed_out) if paxos.is_majority(answered.size, acceptors) =>
      (:pressing(pressing_tries), :outbid_rivals)
    (:helping(_) | :probing(_), :timed_out) => return :pursue_ballots
    (:pressing(tries_left), :timed_out) if tries_left > 1 and not is_outbid =>
      (:pressing(tries_left - 1), :pursue_ballots)
    (:pressing(_), :timed_out) => (:probing(Set()), :pursue_ballots)
    (:done(outcome), :placed | :asked | :searched) => return :reply(outcome)
    (:requested | :reminded | :probing(_) | :pressing(_), :placed | :asked | :searched) =>
      return :wait
    (:helping(_), :searched) => return :wait
    (:idle | :done(_), :timed_out) => return :wait
  }

  self = next
  action
}

// Any answer shows that an acceptor can be reached, even a refusal. A helper that reaches a
// majority can finish the attempt, so it goes on at the usual pace.
pub fn Stage.note_answer(edit self, acceptor: Node, acceptors: Size) {
  if edit self is :helping(answered) | :probing(answered) { answered.add(acceptor) }
  if self is :helping(answered) and paxos.is_majority(answered.size, acceptors) {
    self = :probing(copy answered)
  }
}

pub fn Stage.is_waiting(self) -> Bool { self is not :idle | :done(_) }

// An idle coordinator has to take an attempt up when it's called on, and a waiting one has to go on
// with it when it times out.
pub spec fn Stage.should_act(self, prompt: Prompt) -> Bool {
  if prompt is :timed_out { self is not :idle | :done(_) } else { self is :idle }
}

// Returns the outcome once every service's vote has been learned.
pub fn decide(learned: [Vote?; 3]) -> Outcome? {
  claim (result is none) == any vote in learned { vote is none }
  claim (result == :committed) == every vote in learned { vote == :yes }

  if learned.any(vote => vote is none) { return none }
  if learned.any(vote => vote == :no) { :aborted } else { :committed }
}

test decide {
  [:yes, :yes, :yes] => :committed
  [:yes, :yes, :no]  => :aborted
  [:no, :yes, :yes]  => :aborted
  [:yes, none, :yes] => none
  [:no, none, :no]   => none
}

test "the services get two chances, and then ballots are pursued until they succeed" {
  var stage = Stage.idle
  expect stage.react(:placed, 3, false) == :request_votes
  expect stage.react(:placed, 3, false) == :wait and stage.react(:asked, 3, false) == :wait
  expect stage.react(:timed_out, 3, false) == :request_votes
  for _ in 0..2 {
    expect stage.react(:timed_out, 3, false) == :pursue_ballots and stage.is_waiting()
  }
}

test "a replacement that a service calls on opens ballots at once" {
  var stage = Stage.idle
  expect stage.react(:asked, 3, false) == :pursue_ballots
}

test "a coordinator that another calls on helps, until a majority answers or someone else calls" {
  var stage = Stage.idle
  expect stage.react(:searched, 3, false) == :pursue_ballots
  expect stage.react(:searched, 3, false) == :wait
  stage.note_answer(:acceptor(0), 3)
  expect stage.react(:timed_out, 3, true) == :pursue_ballots and stage is :helping(_)

  var called = copy stage
  expect called.react(each(:placed, :asked), 3, true) == :pursue_ballots and called is :probing(_)

  stage.note_answer(:acceptor(1), 3)
  expect stage.react(:timed_out, 3, true) == :outbid_rivals
}

test "rivals are outbid only once a majority of different acceptors has answered" {
  var stage = Stage.probing(Set())
  for _ in 0..2 {
    stage.note_answer(:acceptor(0), 3)
    expect stage.react(:timed_out, 3, is_outbid: true) == :pursue_ballots
  }

  stage.note_answer(:acceptor(2), 3)
  expect stage.react(:timed_out, 3, is_outbid: true) == :outbid_rivals and stage is :pressing(_)
}

test "a coordinator presses on until it's outbid or out of tries, and then needs new answers" {
  (is_outbid, tries) = each((true, 1), (false, pressing_tries))
  var stage = Stage.pressing(pressing_tries)
  for _ in 0..tries {
    stage.note_answer(:acceptor(0), 1)
    expect stage is :pressing(_) and stage.react(:timed_out, 1, is_outbid) == :pursue_ballots
  }

  expect stage == :probing(Set())
}
