// The rules that a coordinator follows for one vote: it learns the vote from the acceptors, or gets
// it settled in a ballot of its own.
import ./paxos { Ballot, Message, Promise, Proposal, Vote }

// How far a coordinator's latest ballot has come.
pub type Phase =
  | closed
  | preparing(List<Promise?>, count: Size)  // Each acceptor's promise, and how many have come.
  | proposing(Vote)

pub type Proposer {
  pub readonly id: Size,
  pub readonly acceptor_count: Size,
  // The round of the last ballot that it opened. Only this is on disk, so that a coordinator that
  // has restarted can't propose a second vote in the same ballot.
  pub readonly round: Size = 0,
  pub readonly phase: Phase = :closed,
  pub readonly rival: Ballot = paxos.own_ballot,  // The latest that it has been refused for.
  // The latest that each acceptor is known to have accepted.
  pub readonly accepted: Map<Size, Proposal> = Map(),
  pub readonly counts: Map<Proposal, Int> = Map(),  // How often each proposal is in `accepted`.
  pub readonly learned: Vote? = none,
}

pub fn Proposer.new(id: Size, acceptor_count: Size) -> Proposer { Proposer { id, acceptor_count } }

pub fn Proposer.ballot(self) -> Ballot { Ballot { round: @round, coordinator: @id } }

pub fn Proposer.is_outbid(self) -> Bool { @ballot().is_before(@rival) }

// What its open ballot needs of the acceptors next.
pub spec fn Proposer.request(self) -> Message? {
  match @phase {
    :closed => none
    :preparing(_, _) => :prepare(@ballot())
    :proposing(vote) => :propose(Proposal { ballot: @ballot(), vote })
  }
}

// Returns the request to send to the acceptors. It stays with an open ballot, so that answers add
// up over several tries when many messages are lost, unless it's outbid and may outbid in turn.
pub fn Proposer.pursue(edit self, may_outbid: Bool = false) -> Message {
  if not (may_outbid and @is_outbid()) {
    match @phase {
      :preparing(_, _) => return :prepare(@ballot())
      :proposing(vote) => return :propose(Proposal { ballot: @ballot(), vote })
      :closed => {}
    }
  }

  @round = max(@round, @rival.round) + 1
  @phase = :preparing(List.filled(@acceptor_count, none), 0)
  :prepare(@ballot())
}

// Returns the proposal to send to the acceptors, if this message completes a majority of promises.
pub fn Proposer.receive(edit self, message: Message) -> Proposal? {
  match message {
    :promise(promise) => return @note_promise(promise)
    :accepted(acceptor, proposal) => @note_accepted(acceptor, proposal)
    :refused(promised) => if @rival.is_before(promised) { @rival = promised }
    :prepare(_) | :propose(_) => {}
  }

  none
}

// It has kept its last round, and knows nothing else.
pub spec fn Proposer.is_restart_of(self, was: Proposer) -> Bool {
  @id == was.id
    and @acceptor_count == was.acceptor_count
    and @round == was.round
    and @phase is :closed
    and @rival == paxos.own_ballot
    and @learned is none
    and identical(@accepted, Map())
    and identical(@counts, Map())
}

pub fn Proposer.crash(edit self) {
  self = Proposer { ..Proposer.new(@id, @acceptor_count), round: @round }
}

fn Proposer.note_promise(edit self, promise: Promise) -> Proposal? {
  if promise.ballot != @ballot() { return none }
  :preparing(promises, count) = edit @phase else return none
  if promises[promise.acceptor] is none { count += 1 }
  promises[promise.acceptor] = promise
  if not paxos.is_majority(count, promises.size) { return none }

  // The latest vote that this majority has accepted may have been chosen, so it has to be kept. If
  // there's none, the service's vote can no longer be chosen in its own ballot, and it counts as
  // no.
  vote = latest_accepted(promises)?.vote else :no
  @phase = :proposing(vote)
  Proposal { ballot: @ballot(), vote }
}

fn Proposer.note_accepted(edit self, acceptor: Size, proposal: Proposal) {
  if @accepted.get(acceptor) is some(known) {
    if proposal.ballot.is_before(known.ballot) { return }
    @counts[known] -= 1
  }

  @accepted[acceptor] = proposal
  @counts.increment(proposal)
  if paxos.is_majority(@counts[proposal], @acceptor_count) { @learned = proposal.vote }
}

// `latest` is the proposal with the latest ballot that these promises report, or none if they
// report nothing.
pub spec fn is_latest(promises: [Promise?], latest: Proposal?) -> Bool {
  (latest is none or any promise in promises { promise?.last == latest })
    and every promise in promises {
      if promise?.last is some(last) {
        latest is some(top) and not top.ballot.is_before(last.ballot)
      }
    }
}

pub fn latest_accepted(promises: [Promise?]) -> Proposal? {
  claim is_latest(promises, result)

  var latest: Proposal? = none
  for promise in promises {
    last = promise?.last else continue
    if latest is some(known) and last.ballot.is_before(known.ballot) { continue }
    latest = last
  }

  latest
}
