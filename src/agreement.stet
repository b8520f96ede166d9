// One service's vote on one attempt: what each node remembers of it, and every message sent about
// it.
//
// The methods are the steps that the network and the clock can cause, in any order. A message that
// has been sent can be delivered to any node, any number of times, or never.
import ./acceptor { Acceptor }
import ./paxos { Message, Promise, Proposal, Vote }
import ./proposer { Proposer }

part proofs/agreement

// How many acceptors have accepted each proposal, until the first one has a majority.
type Tally = open(Map<Proposal, Int>) | won(Proposal)

pub type Agreement {
  // What the service itself has voted, which may not be chosen.
  pub readonly own_vote: Vote? = none,
  pub readonly acceptors: List<Acceptor>,
  pub readonly proposers: List<Proposer>,  // One for each coordinator.
  // No node reads these two. They're how an observer tells what has been chosen.
  pub readonly sent: Set<Message> = Set(),
  tally: Tally = :open(Map()),
}
  // These hold after every step, and proofs/agreement.stet explains them.
  claim is_well_formed(@acceptors, @proposers)
  claim acceptors_remember(@acceptors, @sent)
  claim promises_are_kept(@acceptors, @sent)
  claim proposers_heard(@proposers, @sent)
  claim ballots_are_owned(@own_vote, @proposers, @sent)
  claim one_vote_per_ballot(@sent)
  claim yes_is_genuine(@own_vote, @sent)
  claim rivals_are_blocked(@acceptors, @sent)
  claim learned_is_chosen(@acceptors, @proposers, @sent)
  claim tally_is_right(@acceptors, @sent, @tally)

  // No node comes or goes.
  claim every method {
    @acceptors.size == (old @acceptors).size and @proposers.size == (old @proposers).size
  }

  // A message that has been sent can still be delivered, however late.
  claim every method { keeps_messages(old self, self) }

  // A chosen vote stays chosen.
  claim every method {
    every kept: Vote {
      if (old self).is_chosen(kept) { @is_chosen(kept) }
    }
  }

  // The ballot that it was first chosen in never changes, though others may get a majority too.
  claim every method {
    (old self).chosen() is none or @chosen() == (old self).chosen()
  }

pub spec fn keeps_messages(was: Agreement, now: Agreement) -> Bool {
  every message: Message {
    if was.sent.has(message) { now.sent.has(message) }
  }
}

// More than half of the acceptors have accepted this proposal.
pub spec fn has_majority(acceptors: [Acceptor], sent: Set<Message>, proposal: Proposal) -> Bool {
  opaque
  2 * acceptors.count(each => sent.has(:accepted(each.id, proposal))) > acceptors.size
}

pub spec fn is_chosen_by(acceptors: [Acceptor], sent: Set<Message>, vote: Vote) -> Bool {
  opaque
  any proposal: Proposal {
    proposal.vote == vote and has_majority(acceptors, sent, proposal)
  }
}

pub spec fn Agreement.is_chosen(self, vote: Vote) -> Bool { is_chosen_by(@acceptors, @sent, vote) }

pub proof fn one_vote_is_chosen(agreement: Agreement) {
  // Yes and no are never both chosen.
  claim not (agreement.is_chosen(:yes) and agreement.is_chosen(:no))

  // A yes is chosen only if the service itself voted yes.
  claim if agreement.is_chosen(:yes) { agreement.own_vote == :yes }

  spec acceptors = agreement.acceptors
  spec sent = agreement.sent

  // If two chosen proposals differed, the earlier would be blocked. But any two majorities share an
  // acceptor, and it can't have both accepted a proposal and passed over it.
  prove every a: Proposal {
    every b: Proposal {
      if has_majority(acceptors, sent, a) and has_majority(acceptors, sent, b) { a.vote == b.vote }
    }
  }
}

pub fn Agreement.new(acceptors: Size, coordinators: Size) -> Agreement {
  claim result.acceptors.size == acceptors and result.proposers.size == coordinators
  claim result.own_vote is none and result.sent.is_empty() and result.chosen() is none

  Agreement {
    acceptors: List.filled_by(acceptors, id => Acceptor.new(id)),
    proposers: List.filled_by(coordinators, id => Proposer.new(id, acceptors)),
  }
}

// The service proposes its vote in its own ballot. It may repeat it, but it can't change it.
pub fn Agreement.cast(edit self, vote: Vote) -> Message {
  require @own_vote is none or @own_vote == vote

  claim @sent.has(result) and result.is_request()

  message: Message = :propose(Proposal { ballot: paxos.own_ballot, vote })
  @own_vote = vote
  @sent.add(message)
  proof verdicts_last(old @acceptors, old @sent, @acceptors, @sent)
  proof backers_grow(old @acceptors, old @sent, @acceptors, @sent, message)
  message
}

pub fn Agreement.pursue(edit self, coordinator: Size, may_outbid: Bool = false) -> Message {
  claim @sent.has(result) and result.is_request()

  message = @proposers[coordinator].pursue(may_outbid)
  @sent.add(message)
  proof verdicts_last(old @acceptors, old @sent, @acceptors, @sent)
  proof backers_grow(old @acceptors, old @sent, @acceptors, @sent, message)
  message
}

pub fn Agreement.deliver_to_acceptor(edit self, id: Size, message: Message) -> Message? {
  // The program's calls are proved to meet this. A test's aren't, so it's also checked as it runs.
  require @sent.has(message)
  proved require @sent.has(message)

  claim if result is some(reply) { @sent.has(reply) and not reply.is_request() }

  reply = try @acceptors[id].receive(message)
  is_new = @sent.add(reply)
  if is_new and reply is :accepted(_, proposal) { @tally.add(proposal, @acceptors.size) }
  proof verdicts_last(old @acceptors, old @sent, @acceptors, @sent)
  proof backers_grow(old @acceptors, old @sent, @acceptors, @sent, reply)
  reply
}

pub fn Agreement.deliver_to_coordinator(edit self, id: Size, message: Message) -> Message? {
  // The program's calls are proved to meet this. A test's aren't, so it's also checked as it runs.
  require @sent.has(message)
  proved require @sent.has(message)

  claim if result is some(request) { @sent.has(request) and request.is_request() }
  claim identical(@proposers, (old @proposers).with_item_at(id, @proposers[id]))

  // A coordinator doesn't forget what it has learned, and learns nothing in a step that proposes.
  claim if (old @proposers)[id].learned is not none { @proposers[id].learned is not none }
  claim result is none or @proposers[id].learned == (old @proposers)[id].learned

  outgoing = @proposers[id].receive(message)
  proof if message is :accepted(acceptor, heard) {
    counts_move((old @proposers)[id], @proposers[id], acceptor)
    tally_is_majority(@acceptors, @sent, @proposers[id], heard)
  }

  proposal = try outgoing
  proof if message is :promise(promise) and (old @proposers)[id].phase is :preparing(promises, _) {
    spec majority = promises.with_item_at(promise.acceptor, promise)
    proposal_is_safe(@acceptors, @sent, majority, proposer.latest_accepted(majority), proposal)
  }

  reply: Message = :propose(proposal)
  @sent.add(reply)
  proof verdicts_last(old @acceptors, old @sent, @acceptors, @sent)
  proof backers_grow(old @acceptors, old @sent, @acceptors, @sent, reply)
  reply
}

pub fn Agreement.crash(edit self, coordinator: Size) { @proposers[coordinator].crash() }

// Returns the first proposal that a majority accepted, whether or not any node knows that they did.
pub fn Agreement.chosen(self) -> Proposal? {
  claim every vote: Vote { (result?.vote == vote) == @is_chosen(vote) }
  claim if result is some(first) { has_majority(@acceptors, @sent, first) }

  proof one_vote_is_chosen(self)
  if @tally is :won(first) { first } else { none }
}

// Counts one more acceptor for this proposal.
fn Tally.add(edit self, proposal: Proposal, acceptors: Size) {
  :open(counts) = edit self else return
  counts.increment(proposal)
  if paxos.is_majority(counts[proposal], acceptors) { self = :won(proposal) }
}
