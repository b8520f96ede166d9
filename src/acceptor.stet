// The rules that an acceptor follows for one vote.
import ./paxos { Ballot, Message, Promise, Proposal }

// All of this is on the acceptor's disk before it replies, so a crash loses none of it.
pub type Acceptor {
  pub readonly id: Size,
  pub readonly promised: Ballot = paxos.own_ballot,
  pub readonly last: Proposal? = none,
}

pub fn Acceptor.new(id: Size) -> Acceptor { Acceptor { id } }

// Returns the reply, or none if the message isn't meant for an acceptor.
pub fn Acceptor.receive(edit self, message: Message) -> Message? {
  // An acceptor never goes back on a promise.
  claim not @promised.is_before(old @promised)
  claim if result is some(:accepted(_, proposal)) { not proposal.ballot.is_before(old @promised) }

  match message {
    :prepare(ballot) => {
      if ballot.is_before(@promised) { return :refused(@promised) }
      @promised = ballot
      :promise(Promise { acceptor: @id, ballot, last: @last })
    }
    :propose(proposal) => {
      if proposal.ballot.is_before(@promised) { return :refused(@promised) }
      @promised = proposal.ballot
      @last = proposal
      :accepted(@id, proposal)
    }
    :promise(_) | :accepted(_, _) | :refused(_) => none
  }
}
