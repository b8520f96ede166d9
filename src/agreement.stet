// One service's vote on one order: what each node remembers of it, and every message sent about it.
//
// The methods are the steps that the network and the clock can cause, in any order. A message that
// has been sent can be delivered to any node, any number of times, or never.
import ./acceptor { Acceptor }
import ./paxos { Message, Proposal, Vote }
import ./proposer { Proposer }

pub type Agreement {
  // What the service itself has voted, which may not be chosen.
  pub readonly own_vote: Vote? = none,
  pub readonly acceptors: List<Acceptor>,
  pub readonly proposers: List<Proposer>,  // One for each coordinator.
  // No node reads this. It's how an observer tells what has been chosen.
  pub readonly sent: Set<Message> = Set(),
}

pub fn Agreement.new(acceptors: Size, coordinators: Size) -> Agreement {
  Agreement {
    acceptors: List.filled_by(acceptors, id => Acceptor.new(id)),
    proposers: List.filled_by(coordinators, id => Proposer.new(id, acceptors)),
  }
}

// The service proposes its vote in its own ballot. It may repeat it, but it can't change it.
pub fn Agreement.cast(edit self, vote: Vote) -> Message {
  require @own_vote is none or @own_vote == vote

  message: Message = :propose(Proposal { ballot: paxos.own_ballot, vote })
  @own_vote = vote
  @sent.add(message)
  message
}

pub fn Agreement.open_ballot(edit self, coordinator: Size) -> Message {
  message = @proposers[coordinator].open_ballot()
  @sent.add(message)
  message
}

pub fn Agreement.deliver_to_acceptor(edit self, id: Size, message: Message) -> Message? {
  require @sent.has(message)

  reply = try @acceptors[id].receive(message)
  @sent.add(reply)
  reply
}

pub fn Agreement.deliver_to_coordinator(edit self, id: Size, message: Message) -> Message? {
  require @sent.has(message)

  reply: Message = :propose(try @proposers[id].receive(message))
  @sent.add(reply)
  reply
}

pub fn Agreement.crash(edit self, coordinator: Size) { @proposers[coordinator].crash() }

// Returns the first proposal that a majority accepted, whether or not any node knows that they did.
pub fn Agreement.chosen(self) -> Proposal? {
  for message in @sent {
    :propose(proposal) = message else continue
    var count = 0
    for id in 0..@acceptors.size {
      if @sent.has(:accepted(id, proposal)) { count += 1 }
    }

    if paxos.is_majority(count, @acceptors.size) { return proposal }
  }

  none
}
