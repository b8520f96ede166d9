// The messages of the majority agreement that records one service's vote on one attempt.

pub type Vote = yes | no

// Round 0 belongs to the service whose vote this is. Every later ballot belongs to the coordinator
// that it names, so no two nodes ever use the same one.
pub data Ballot { round: Size, coordinator: Size }

pub const own_ballot = Ballot { round: 0, coordinator: 0 }

pub fn Ballot.is_before(self, other: Ballot) -> Bool {
  @round < other.round or (@round == other.round and @coordinator < other.coordinator)
}

pub data Proposal { ballot: Ballot, vote: Vote }

// An acceptor's word that it will accept nothing before `ballot`, with the last thing it accepted.
pub data Promise { acceptor: Size, ballot: Ballot, last: Proposal? }

pub type Message =
  | prepare(Ballot)                     // phase 1a, from a coordinator
  | promise(Promise)                    // phase 1b, from an acceptor
  | propose(Proposal)                   // phase 2a, from the service or a coordinator
  | accepted(acceptor: Size, Proposal)  // phase 2b, from an acceptor
  | refused(promised: Ballot)           // from an acceptor that has promised a later ballot

// How a service casts its vote.
pub spec fn own_proposal(vote: Vote) -> Message { :propose(Proposal { ballot: own_ballot, vote }) }

// Whether it's for an acceptor. The rest are an acceptor's replies.
pub spec fn Message.is_request(self) -> Bool { self is :prepare(_) | :propose(_) }

pub fn is_majority(count: Size, acceptors: Size) -> Bool {
  claim result == (2 * count > acceptors)

  count > acceptors / 2
}

test is_majority {
  1, 1 => true
  1, 2 => false
  2, 3 => true
  2, 4 => false
  3, 4 => true
}
