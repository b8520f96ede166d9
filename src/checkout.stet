// One attempt at an order, as the storefront, the coordinators and the acceptors remember it. To
// the coordinators and the acceptors, each attempt is an order of its own.
//
// Each method is one node's step. It reads only that node's memory, and returns the mail that the
// node sends. locality.stet proves that.
import ./agreement { Agreement }
import ./basket { Outcome, Service }
import ./coordinator { Prompt, Stage }
import ./mail { Body, Envelope, Node }
import ./paxos { Message, Vote }
import ./proposer { Proposer }
import ./relay { Relay }

part proofs/checkout

pub type Checkout {
  pub readonly votes: [Agreement; 3],     // In the order of `Service.all`.
  pub readonly stages: List<Stage>,       // One for each coordinator.
  pub readonly relays: List<Relay>,       // The same.
  pub readonly receipt: Outcome? = none,  // What the storefront has heard.
  pub readonly outcome: Outcome? = none,  // What any coordinator has announced. No node reads this.
}
  // The same acceptors and coordinators take part in all three votes.
  claim every vote in @votes {
    vote.acceptors.size == @votes[0].acceptors.size and vote.proposers.size == @stages.size
  }
  claim @relays.size == @stages.size
  claim every each in @relays {
    every asker in each.askers { asker < @stages.size }
  }

  // An order commits exactly when every service's chosen vote is yes.
  claim if @outcome is some(outcome) {
    (outcome == :committed) == every vote in @votes { vote.is_chosen(:yes) }
  }
  claim if @outcome is some(outcome) {
    (outcome == :aborted) == any vote in @votes { vote.is_chosen(:no) }
  }

  // Every coordinator that decides, and the storefront, has that same outcome.
  claim every stage in @stages {
    if stage is :done(outcome) { @outcome == outcome }
  }
  claim @receipt is none or @receipt == @outcome

  // A coordinator that has learned all three votes has the outcome, so none sits on them.
  claim every id, stage in @stages {
    if @knows_votes(id) { stage is :done(_) }
  }

  claim every method { upholds(old self, self) }
  claim every method { @has_nodes((old self).acceptor_count(), (old @stages).size) }
  claim every method { keeps_messages(old self, self) }
  claim every method except [crash] { keeps_coordinators(old self, self) }

pub fn Checkout.acceptor_count(self) -> Size { @votes[0].acceptors.size }

pub spec fn Checkout.has_nodes(self, acceptors: Size, coordinators: Size) -> Bool {
  @acceptor_count() == acceptors and @stages.size == coordinators
}

pub spec fn Checkout.knows_votes(self, id: Size) -> Bool {
  every vote in @votes { vote.proposers[id].learned is not none }
}

// No node knows of the order yet.
pub spec fn Checkout.is_fresh(self) -> Bool {
  @outcome is none
    and @receipt is none
    and (every stage in @stages { stage is :idle })
    and (every each in @relays { each.is_blank() })
    and every vote in @votes { vote.own_vote is none and vote.sent.is_empty() }
}

// Neither an outcome, a chosen vote nor the ballot that it was chosen in has been overturned.
pub spec fn upholds(was: Checkout, now: Checkout) -> Bool {
  (was.outcome is none or now.outcome == was.outcome) and every at in 0..3 {
    (was.votes[at].chosen() is none or now.votes[at].chosen() == was.votes[at].chosen())
      and every vote: Vote {
        if was.votes[at].is_chosen(vote) { now.votes[at].is_chosen(vote) }
      }
  }
}

// Each coordinator that has decided since `was`, or been told, tells everyone in this mail,
// including the coordinators whose questions it remembers. The order has no outcome unless one did.
pub spec fn announces_decisions(was: Checkout, now: Checkout, outbox: [Envelope]) -> Bool {
  (every id, stage in now.stages {
    if stage is :done(outcome) and was.stages.get(id) is not some(:done(_)) {
      mail.announces(outbox, outcome)
        and mail.tells_coordinators(outbox, now.relays[id].askers, outcome)
    }
  }) and if was.outcome is none and now.outcome is some(outcome) { mail.announces(outbox, outcome) }
}

// Each coordinator that has got the outcome since `was` has learned all three votes itself.
pub spec fn decides_by_votes(was: Checkout, now: Checkout) -> Bool {
  every id, stage in now.stages {
    stage is not :done(_) or was.stages.get(id) is some(:done(_)) or now.knows_votes(id)
  }
}

// No coordinator has dropped the order, gone back on its decision, or forgotten one that asked it.
pub spec fn keeps_coordinators(was: Checkout, now: Checkout) -> Bool {
  every id, before in was.stages {
    now.stages.get(id) is some(stage)
      and match before {
        :idle => true
        :done(_) => stage == before
        else => stage is not :idle
      }
      and every asker in was.relays[id].askers { now.relays[id].askers.has(asker) }
  }
}

// The coordinator has forgotten everything but its last ballot numbers.
pub spec fn has_restarted(was: Checkout, now: Checkout, id: Size) -> Bool {
  now.stages[id] is :idle and now.relays[id].is_blank() and every at, vote in now.votes {
    vote.proposers[id].is_restart_of(was.votes[at].proposers[id])
  }
}

// Whether this could be in the network: it's a kind of mail that its sender sends to its recipient,
// both of those exist, and any vote or outcome in it was really sent.
pub spec fn Checkout.is_genuine(self, from: Node, envelope: Envelope) -> Bool {
  @has_node(from) and @has_node(envelope.to) and match (from, envelope.to, envelope.body) {
    (:storefront, :coordinator(_), :place) => true
    (:service(_) | :coordinator(_), :coordinator(_), :ask) => true
    (:coordinator(id), :service(_), :check(asker)) => asker == id
    (:service(_) | :coordinator(_), :acceptor(_), :vote(service, asker, message)) =>
      asker < @stages.size and message.is_request() and @votes[Int(service)].sent.has(message)
    (:acceptor(_), :coordinator(_), :vote(service, _, message)) =>
      not message.is_request() and @votes[Int(service)].sent.has(message)
    (:coordinator(_), :coordinator(_) | :service(_) | :storefront, :decided(outcome)) =>
      @outcome == outcome
    else => false
  }
}

pub spec fn Checkout.are_genuine(self, from: Node, outbox: [Envelope]) -> Bool {
  every envelope in outbox { @is_genuine(from, envelope) }
}

pub spec fn Checkout.has_node(self, node: Node) -> Bool {
  match node {
    :coordinator(id) => id < @stages.size
    :acceptor(id) => id < @acceptor_count()
    :storefront | :service(_) => true
  }
}

// Whoever calls on a coordinator exists, and can be sent the outcome.
pub spec fn Checkout.can_prompt(self, prompt: Prompt, from: Node) -> Bool {
  prompt is :timed_out or (@has_node(from) and from is not :acceptor(_))
}

pub spec fn keeps_messages(was: Checkout, now: Checkout) -> Bool {
  every at in 0..3 { agreement.keeps_messages(was.votes[at], now.votes[at]) }
}

// Whether the node remembers the same about this order in both.
pub spec fn remembers_same(a: Checkout, b: Checkout, node: Node) -> Bool {
  match node {
    :storefront => a.receipt == b.receipt
    :service(me) => a.votes[Int(me)].own_vote == b.votes[Int(me)].own_vote
    :acceptor(me) => every at in 0..3 {
      identical(a.votes[at].acceptors.get(me), b.votes[at].acceptors.get(me))
    }
    :coordinator(me) => identical(a.stages.get(me), b.stages.get(me))
      and identical(a.relays.get(me), b.relays.get(me))
      and every at in 0..3 {
        identical(a.votes[at].proposers.get(me), b.votes[at].proposers.get(me))
      }
  }
}

pub spec fn changes_only(was: Checkout, now: Checkout, node: Node) -> Bool {
  every other: Node { other == node or remembers_same(was, now, other) }
}

// Whether this mail takes the same body to every acceptor.
pub spec fn reaches_all(outbox: [Envelope], acceptors: Size, body: Body) -> Bool {
  every id in 0..acceptors { outbox.has(Envelope { to: :acceptor(id), body }) }
}

// Whether this mail asks for the vote, from its service or else from every acceptor.
pub spec fn Checkout.chases(self, id: Size, service: Service, outbox: [Envelope]) -> Bool {
  outbox.has(Envelope { to: :service(service), body: :check(id) })
    or (@votes[Int(service)].proposers[id].request() is some(request)
      and reaches_all(outbox, @acceptor_count(), :vote(service, id, request)))
}

pub spec fn Checkout.chases_missing_votes(self, id: Size, outbox: [Envelope]) -> Bool {
  id < @stages.size and every service: Service {
    @votes[Int(service)].proposers[id].learned is not none or @chases(id, service, outbox)
  }
}

pub fn Checkout.new(acceptors: Size, coordinators: Size) -> Checkout {
  claim result.has_nodes(acceptors, coordinators) and result.is_fresh()

  fresh = Agreement.new(acceptors, coordinators)
  Checkout {
    votes: [fresh, fresh, fresh],
    stages: List.filled(coordinators, :idle),
    relays: List.filled(coordinators, Relay.new()),
  }
}

// A service sends its vote to the acceptors, for the coordinator that asked for it.
pub fn Checkout.cast(edit self, service: Service, vote: Vote, asker: Size) -> List<Envelope> {
  proved require asker < @stages.size

  claim changes_only(old self, self, :service(service))
  claim @are_genuine(:service(service), result)
  claim @votes[Int(service)].own_vote == vote
  claim result == to_acceptors(@acceptor_count(), service, asker, paxos.own_proposal(vote))

  message = @votes[Int(service)].cast(vote)
  to_acceptors(@acceptor_count(), service, asker, message)
}

pub fn Checkout.acceptor_hears(
  edit self,
  id: Size,
  service: Service,
  asker: Size,
  message: Message,
) -> List<Envelope> {
  proved require asker < @stages.size and @votes[Int(service)].sent.has(message)

  claim changes_only(old self, self, :acceptor(id))
  claim @are_genuine(:acceptor(id), result)

  reply = @votes[Int(service)].deliver_to_acceptor(id, message)
  proof all_votes_are_sound(@votes)
  [Envelope { to: :coordinator(asker), body: :vote(service, asker, reply else return []) }]
}

pub fn Checkout.coordinator_hears(
  edit self,
  id: Size,
  from: Node,
  service: Service,
  message: Message,
) -> List<Envelope> {
  proved require @votes[Int(service)].sent.has(message)

  claim changes_only(old self, self, :coordinator(id))
  claim @are_genuine(:coordinator(id), result)
  claim announces_decisions(old self, self, result)
  claim decides_by_votes(old self, self)
  claim not mail.has_question(result)

  // A coordinator that has restarted may still get replies about an order that it has forgotten. If
  // it learned every vote from those, it would later have nothing to ask for, and never decide.
  if not @stages[id].is_waiting() { return [] }

  @stages[id].note_answer(from, @acceptor_count())
  proposal = @votes[Int(service)].deliver_to_coordinator(id, message)
  proof all_votes_are_sound(@votes)
  if proposal is some(next) { return to_acceptors(@acceptor_count(), service, id, next) }

  outcome = coordinator.decide(learned_by(@votes, id)) else return []
  @stages[id] = :done(outcome)
  @outcome = outcome
  announce(outcome, @relays[id].askers)
}

// Another coordinator passes the outcome on to this one, which does the same if it's news.
pub fn Checkout.coordinator_is_told(edit self, id: Size, outcome: Outcome) -> List<Envelope> {
  require @outcome == outcome
  proved require @outcome == outcome

  claim changes_only(old self, self, :coordinator(id))
  claim @are_genuine(:coordinator(id), result)
  claim announces_decisions(old self, self, result)
  claim @stages[id] == :done(outcome) and not mail.has_question(result)

  if @stages[id] is :done(_) { return [] }
  @stages[id] = :done(outcome)
  announce(outcome, @relays[id].askers)
}

// After a coordinator's `tries`th timeout, it asks the others for the outcome if that's due.
pub fn Checkout.consult(edit self, id: Size, tries: Size) -> List<Envelope> {
  claim changes_only(old self, self, :coordinator(id))
  claim @are_genuine(:coordinator(id), result)
  claim identical(self, Checkout { ..old self, relays: @relays })

  is_due = @relays[id].take_turn(tries, @stages.size, @stages[id] is :helping(_))
  if is_due { ask_others(id, @stages.size) } else { [] }
}

// `from` is the node that placed the order or asked about it, or the coordinator if it timed out.
pub fn Checkout.prompt(edit self, id: Size, prompt: Prompt, from: Node) -> List<Envelope> {
  proved require @can_prompt(prompt, from)

  claim changes_only(old self, self, :coordinator(id))
  claim @are_genuine(:coordinator(id), result)
  claim announces_decisions(old self, self, result)
  claim @outcome == old @outcome and (@stages[id] is :done(_)) == ((old @stages)[id] is :done(_))
  claim not mail.has_question(result)
  claim if (old @stages)[id] is :done(outcome) {
    @stages[id] == :done(outcome) and (prompt is :timed_out or mail.tells(result, from, outcome))
  }

  claim if (old @stages)[id].should_act(prompt) {
    @stages[id].is_waiting() and @chases_missing_votes(id, result)
  }

  if prompt is not :timed_out { @relays[id].note_question(from) }
  is_outbid = is_outbid_in(@votes, id)
  action = @stages[id].react(prompt, @acceptor_count(), is_outbid)
  match action {
    :wait => []
    :reply(outcome) => [Envelope { to: from, body: :decided(outcome) }]
    :request_votes => request_votes(learned_by(@votes, id), id)
    :pursue_ballots | :outbid_rivals => {
      may_outbid = action is :outbid_rivals
      var outbox = @pursue(id, :depot, may_outbid)
      outbox.append(@pursue(id, :courier, may_outbid))
      outbox.append(@pursue(id, :promotion, may_outbid))
      outbox
    }
  }
}

pub fn Checkout.storefront_hears(edit self, outcome: Outcome) {
  require @outcome == outcome
  proved require @outcome == outcome

  claim changes_only(old self, self, :storefront)

  @receipt = outcome
}

pub fn Checkout.crash(edit self, id: Size) {
  claim changes_only(old self, self, :coordinator(id))
  claim has_restarted(old self, self, id)

  for edit vote in @votes { vote.crash(id) }
  @stages[id] = :idle
  @relays[id] = Relay.new()
}

// Sends nothing if the coordinator has already learned this vote.
fn Checkout.pursue(edit self, id: Size, service: Service, may_outbid: Bool) -> List<Envelope> {
  claim changes_only(old self, self, :coordinator(id))
  claim @are_genuine(:coordinator(id), result)
  claim identical(@stages, old @stages) and identical(@relays, old @relays)
  claim not mail.has_question(result)
  claim identical(@votes, (old @votes).with_item_at(Int(service), @votes[Int(service)]))
  claim (@votes[Int(service)].proposers[id], result) == after_pursuit(
    (old @votes)[Int(service)].proposers[id],
    @acceptor_count(),
    service,
    may_outbid,
  )

  claim @votes[Int(service)].proposers[id].learned is not none or @chases(id, service, result)

  if @votes[Int(service)].proposers[id].learned is not none { return [] }
  request = @votes[Int(service)].pursue(id, may_outbid)
  to_acceptors(@acceptor_count(), service, id, request)
}

fn learned_by(votes: [Agreement; 3], id: Size) -> [Vote?; 3] {
  [votes[0].proposers[id].learned, votes[1].proposers[id].learned, votes[2].proposers[id].learned]
}

fn is_outbid_in(votes: [Agreement; 3], id: Size) -> Bool {
  needs_outbidding(votes[0].proposers[id])
    or needs_outbidding(votes[1].proposers[id])
    or needs_outbidding(votes[2].proposers[id])
}

fn needs_outbidding(each: Proposer) -> Bool { each.learned is none and each.is_outbid() }

fn request_votes(learned: [Vote?; 3], asker: Size) -> List<Envelope> {
  claim every service: Service {
    learned[Int(service)] is not none
      or result.has(Envelope { to: :service(service), body: :check(asker) })
  }

  unknown = Service.all.filter(service => learned[Int(service)] is none)
  unknown.map(service => Envelope { to: :service(service), body: :check(asker) })
}

fn to_acceptors(count: Size, service: Service, asker: Size, message: Message) -> List<Envelope> {
  claim reaches_all(result, count, :vote(service, asker, message))

  body: Body = :vote(service, asker, message)
  List.filled_by(count, id => Envelope { to: :acceptor(id), body })
}

fn ask_others(id: Size, coordinators: Size) -> List<Envelope> {
  claim mail.asks_others(result, id, coordinators)

  var outbox =
    List.filled_by(coordinators, other => Envelope { to: :coordinator(other), body: :ask })
  _ = outbox.remove(id)
  outbox
}

fn announce(outcome: Outcome, askers: [Size]) -> List<Envelope> {
  claim mail.announces(result, outcome) and mail.tells_coordinators(result, askers, outcome)

  listeners = Service.all.map(each => Node.service(each))
    + [Node.storefront]
    + askers.map(each => Node.coordinator(each))
  listeners.map(to => Envelope { to, body: :decided(outcome) })
}

proof fn all_votes_are_sound(votes: [Agreement; 3]) {
  claim every vote in votes { not (vote.is_chosen(:yes) and vote.is_chosen(:no)) } by {
    agreement.one_vote_is_chosen(vote)
  }
}
