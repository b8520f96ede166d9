// The rules that a coordinator follows for a whole order. The first coordinator and a replacement
// follow the same ones. proposer.stet has those for each vote.
import ./basket { Outcome }
import ./paxos { Vote }

// This is only in memory, so a coordinator that restarts is idle.
pub type Stage = idle | requested | reminded | settling | done(Outcome)

pub type Prompt = placed | asked | timed_out
pub type Action = wait | request_votes | pursue_ballots | reply(Outcome)

// A coordinator that has the basket gives each service two chances to vote. One that a service
// calls on opens ballots at once, since goods are already tied up.
pub fn Stage.react(edit self, prompt: Prompt) -> Action {
  (next, action): (Stage, Action) = match (self, prompt) {
    (:idle, :placed) => (:requested, :request_votes)
    (:requested, :timed_out) => (:reminded, :request_votes)
    (:idle, :asked) | (:reminded | :settling, :timed_out) => (:settling, :pursue_ballots)
    (:done(outcome), :placed | :asked) => (self, :reply(outcome))
    (:requested | :reminded | :settling, :placed | :asked) | (:idle | :done(_), :timed_out) =>
      (self, :wait)
  }

  self = next
  action
}

pub fn Stage.is_waiting(self) -> Bool { self is :requested | :reminded | :settling }

// Returns the outcome once every service's vote has been learned.
pub fn decide(learned: [Vote?; 3]) -> Outcome? {
  claim (result is none) == any vote in learned { vote is none }
  claim (result == :committed) == every vote in learned { vote == :yes }

  if learned.any(vote => vote is none) { return none }
  if learned.any(vote => vote == :no) { :aborted } else { :committed }
}

test decide {
  [:yes, :yes, :yes] => :committed
  [:yes, :yes, :no]  => :aborted
  [:no, :yes, :yes]  => :aborted
  [:yes, none, :yes] => none
  [:no, none, :no]   => none
}

test "the services get two chances, and then ballots are pursued until they succeed" {
  var stage = Stage.idle
  expect stage.react(:placed) == :request_votes
  expect stage.react(:placed) == :wait and stage.react(:asked) == :wait
  expect stage.react(:timed_out) == :request_votes
  for _ in 0..2 {
    expect stage.react(:timed_out) == :pursue_ballots and stage.is_waiting()
  }
}

test "a replacement that a service calls on opens ballots at once" {
  var stage = Stage.idle
  expect stage.react(:asked) == :pursue_ballots
}
