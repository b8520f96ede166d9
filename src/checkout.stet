// One attempt at an order, as the storefront, the coordinators and the acceptors remember it. The
// coordinators and the acceptors don't know which attempts belong to the same order.
//
// Each method is one node's step. It reads only that node's memory, and returns the mail that the
// node sends. claims/locality.stet proves that.
//
// A `coordinator` or an `asker` is a number that indexes `stages`, `searches` and a vote's
// `proposers`. An `acceptor` indexes a vote's `acceptors`.
import ./agreement { Agreement }
import ./basket { Outcome, Service }
import ./coordinator { Prompt, Stage, decide }
import ./mail { Body, Envelope, Node }
import ./paxos { Message, Vote }
import ./proposer { Proposer }
import ./search { Search }

part proofs/checkout

pub type Checkout {
  pub readonly votes: [Agreement; 3],     // In the order of `Service.all`.
  pub readonly stages: List<Stage>,       // One for each coordinator.
  pub readonly searches: List<Search>,    // The same.
  pub readonly receipt: Outcome? = none,  // What the storefront has heard.
  pub readonly outcome: Outcome? = none,  // What any coordinator has announced. No node reads this.
}
  // The same acceptors and coordinators take part in all three votes.
  claim every vote in @votes {
    vote.acceptors.size == @votes[0].acceptors.size and vote.proposers.size == @stages.size
  }
  claim @searches.size == @stages.size
  claim every each in @searches {
    every asker in each.askers { asker < @stages.size }
  }

  // An attempt commits exactly when every service's chosen vote is yes.
  claim if @outcome is some(outcome) {
    (outcome == :committed) == every vote in @votes { vote.is_chosen(:yes) }
  }
  claim if @outcome is some(outcome) {
    (outcome == :aborted) == any vote in @votes { vote.is_chosen(:no) }
  }

  // Every coordinator that decides, and the storefront, has that same outcome.
  claim every stage in @stages {
    if stage is :done(outcome) { @outcome == outcome }
  }
  claim @receipt is none or @receipt == @outcome

  // A coordinator that has learned all three votes has the outcome, so none sits on them.
  claim every coordinator, stage in @stages {
    if @knows_votes(coordinator) { stage is :done(_) }
  }

  claim every method { upholds(old self, self) }
  claim every method { @has_nodes((old self).acceptor_count(), (old @stages).size) }
  claim every method { keeps_messages(old self, self) }
  claim every method except [crash] { keeps_coordinators(old self, self) }

pub fn Checkout.acceptor_count(self) -> Size { @votes[0].acceptors.size }

pub spec fn Checkout.has_nodes(self, acceptors: Size, coordinators: Size) -> Bool {
  @acceptor_count() == acceptors and @stages.size == coordinators
}

pub spec fn Checkout.knows_votes(self, coordinator: Size) -> Bool {
  every vote in @votes { vote.proposers[coordinator].learned is not none }
}

// No node knows of the attempt yet.
pub spec fn Checkout.is_fresh(self) -> Bool {
  @outcome is none
    and @receipt is none
    and (every stage in @stages { stage is :idle })
    and (every each in @searches { each.is_blank() })
    and every vote in @votes { vote.own_vote is none and vote.sent.is_empty() }
}

// Neither an outcome, a chosen vote nor the ballot that it was chosen in has been overturned.
pub spec fn upholds(was: Checkout, now: Checkout) -> Bool {
  (was.outcome is none or now.outcome == was.outcome) and every at in 0..3 {
    (was.votes[at].chosen() is none or now.votes[at].chosen() == was.votes[at].chosen())
      and every vote: Vote {
        if was.votes[at].is_chosen(vote) { now.votes[at].is_chosen(vote) }
      }
  }
}

// Each coordinator that has decided since `was`, or been told, tells everyone in this mail,
// including the askers that it remembers. The attempt has no outcome unless one did.
pub spec fn announces_decisions(was: Checkout, now: Checkout, outbox: [Envelope]) -> Bool {
  (every coordinator, stage in now.stages {
    if stage is :done(outcome) and was.stages.get(coordinator) is not some(:done(_)) {
      mail.announces(outbox, outcome)
        and mail.tells_coordinators(outbox, now.searches[coordinator].askers, outcome)
    }
  }) and if was.outcome is none and now.outcome is some(outcome) { mail.announces(outbox, outcome) }
}

// Each coordinator that has got the outcome since `was` has learned all three votes itself.
pub spec fn decides_by_votes(was: Checkout, now: Checkout) -> Bool {
  every coordinator, stage in now.stages {
    stage is not :done(_)
      or was.stages.get(coordinator) is some(:done(_))
      or now.knows_votes(coordinator)
  }
}

// No coordinator has dropped the attempt, gone back on its decision, or forgotten an asker.
pub spec fn keeps_coordinators(was: Checkout, now: Checkout) -> Bool {
  every coordinator, before in was.stages {
    now.stages.get(coordinator) is some(stage)
      and match before {
        :idle => true
        :done(_) => stage == before
        else => stage is not :idle
      }
      and every asker in was.searches[coordinator].askers {
        now.searches[coordinator].askers.has(asker)
      }
  }
}

// The coordinator has forgotten everything but its last ballot numbers.
pub spec fn has_restarted(was: Checkout, now: Checkout, coordinator: Size) -> Bool {
  now.stages[coordinator] is :idle
    and now.searches[coordinator].is_blank()
    and every at, vote in now.votes {
      vote.proposers[coordinator].is_restart_of(was.votes[at].proposers[coordinator])
    }
}

// Whether this could be in the network: it's a kind of mail that its sender sends to its recipient,
// both of those exist, and any vote or outcome in it was really sent.
pub spec fn Checkout.is_genuine(self, from: Node, envelope: Envelope) -> Bool {
  @has_node(from) and @has_node(envelope.to) and match (from, envelope.to, envelope.body) {
    (:storefront, :coordinator(_), :place) => true
    (:service(_) | :coordinator(_), :coordinator(_), :ask) => true
    (:coordinator(coordinator), :service(_), :check(asker)) => asker == coordinator
    (:service(_) | :coordinator(_), :acceptor(_), :vote(service, asker, message)) =>
      asker < @stages.size and message.is_request() and @votes[Int(service)].sent.has(message)
    (:acceptor(_), :coordinator(_), :vote(service, _, message)) =>
      not message.is_request() and @votes[Int(service)].sent.has(message)
    (:coordinator(_), :coordinator(_) | :service(_) | :storefront, :decided(outcome)) =>
      @outcome == outcome
    else => false
  }
}

pub spec fn Checkout.are_genuine(self, from: Node, outbox: [Envelope]) -> Bool {
  every envelope in outbox { @is_genuine(from, envelope) }
}

pub spec fn Checkout.has_node(self, node: Node) -> Bool {
  match node {
    :coordinator(coordinator) => coordinator < @stages.size
    :acceptor(acceptor) => acceptor < @acceptor_count()
    :storefront | :service(_) => true
  }
}

// Whoever calls on a coordinator exists, and can be sent the outcome.
pub spec fn Checkout.can_prompt(self, prompt: Prompt, from: Node) -> Bool {
  prompt is :timed_out or (@has_node(from) and from is not :acceptor(_))
}

pub spec fn keeps_messages(was: Checkout, now: Checkout) -> Bool {
  every at in 0..3 { agreement.keeps_messages(was.votes[at], now.votes[at]) }
}

// Whether the node remembers the same about this attempt in both.
pub spec fn remembers_same(a: Checkout, b: Checkout, node: Node) -> Bool {
  match node {
    :storefront => a.receipt == b.receipt
    :service(me) => a.votes[Int(me)].own_vote == b.votes[Int(me)].own_vote
    :acceptor(me) => every at in 0..3 {
      identical(a.votes[at].acceptors.get(me), b.votes[at].acceptors.get(me))
    }
    :coordinator(me) => identical(a.stages.get(me), b.stages.get(me))
      and identical(a.searches.get(me), b.searches.get(me))
      and every at in 0..3 {
        identical(a.votes[at].proposers.get(me), b.votes[at].proposers.get(me))
      }
  }
}

pub spec fn changes_only(was: Checkout, now: Checkout, node: Node) -> Bool {
  every other: Node { other == node or remembers_same(was, now, other) }
}

// Whether this mail takes the same body to every acceptor.
pub spec fn reaches_all(outbox: [Envelope], acceptors: Size, body: Body) -> Bool {
  every acceptor in 0..acceptors { outbox.has(Envelope { to: :acceptor(acceptor), body }) }
}

// Whether this mail asks for the vote, from its service or else from every acceptor.
pub spec fn Checkout.chases(self, coordinator: Size, service: Service, outbox: [Envelope]) -> Bool {
  outbox.has(Envelope { to: :service(service), body: :check(coordinator) })
    or (@votes[Int(service)].proposers[coordinator].request() is some(request)
      and reaches_all(outbox, @acceptor_count(), :vote(service, coordinator, request)))
}

pub spec fn Checkout.chases_missing_votes(self, coordinator: Size, outbox: [Envelope]) -> Bool {
  coordinator < @stages.size and every service: Service {
    @votes[Int(service)].proposers[coordinator].learned is not none
      or @chases(coordinator, service, outbox)
  }
}

pub fn Checkout.new(acceptors: Size, coordinators: Size) -> Checkout {
  claim result.has_nodes(acceptors, coordinators) and result.is_fresh()

  fresh = Agreement.new(acceptors, coordinators)
  Checkout {
    votes: [fresh, fresh, fresh],
    stages: List.filled(coordinators, :idle),
    searches: List.filled(coordinators, Search.new()),
  }
}

// A service sends its vote to the acceptors, for the coordinator that asked for it.
pub fn Checkout.cast(edit self, service: Service, vote: Vote, asker: Size) -> List<Envelope> {
  proved require asker < @stages.size

  claim changes_only(old self, self, :service(service))
  claim @are_genuine(:service(service), result)
  claim @votes[Int(service)].own_vote == vote
  claim result == to_acceptors(@acceptor_count(), service, asker, paxos.own_proposal(vote))

  message = @votes[Int(service)].cast(vote)
  to_acceptors(@acceptor_count(), service, asker, message)
}

pub fn Checkout.acceptor_hears(
  edit self,
  acceptor: Size,
  service: Service,
  asker: Size,
  message: Message,
) -> List<Envelope> {
  proved require asker < @stages.size and @votes[Int(service)].sent.has(message)

  claim changes_only(old self, self, :acceptor(acceptor))
  claim @are_genuine(:acceptor(acceptor), result)

  reply = @votes[Int(service)].deliver_to_acceptor(acceptor, message)
  proof all_votes_are_sound(@votes)
  [Envelope { to: :coordinator(asker), body: :vote(service, asker, reply else return []) }]
}

pub fn Checkout.coordinator_hears(
  edit self,
  coordinator: Size,
  from: Node,
  service: Service,
  message: Message,
) -> List<Envelope> {
  proved require @votes[Int(service)].sent.has(message)

  claim changes_only(old self, self, :coordinator(coordinator))
  claim @are_genuine(:coordinator(coordinator), result)
  claim announces_decisions(old self, self, result)
  claim decides_by_votes(old self, self)
  claim not mail.has_question(result)

  // A coordinator that has restarted may still get replies about an attempt that it has forgotten.
  // If it learned every vote from those, it would later have nothing to ask for, and never decide.
  if not @stages[coordinator].is_waiting() { return [] }

  @stages[coordinator].note_answer(from, @acceptor_count())
  proposal = @votes[Int(service)].deliver_to_coordinator(coordinator, message)
  proof all_votes_are_sound(@votes)
  if proposal is some(next) {
    return to_acceptors(@acceptor_count(), service, coordinator, next)
  }

  outcome = decide(learned_by(@votes, coordinator)) else return []
  @stages[coordinator] = :done(outcome)
  @outcome = outcome
  announce(outcome, @searches[coordinator].askers)
}

// Another coordinator passes the outcome on to this one, which does the same if it's news.
pub fn Checkout.coordinator_is_told(
  edit self,
  coordinator: Size,
  outcome: Outcome,
) -> List<Envelope> {
  // The program's calls are proved to meet this. A test's aren't, so it's also checked as it runs.
  require @outcome == outcome
  proved require @outcome == outcome

  claim changes_only(old self, self, :coordinator(coordinator))
  claim @are_genuine(:coordinator(coordinator), result)
  claim announces_decisions(old self, self, result)
  claim @stages[coordinator] == :done(outcome) and not mail.has_question(result)

  if @stages[coordinator] is :done(_) { return [] }
  @stages[coordinator] = :done(outcome)
  announce(outcome, @searches[coordinator].askers)
}

// After a coordinator's `tries`th timeout, it asks the others for the outcome if it's its turn.
pub fn Checkout.take_search_turn(edit self, coordinator: Size, tries: Size) -> List<Envelope> {
  claim changes_only(old self, self, :coordinator(coordinator))
  claim @are_genuine(:coordinator(coordinator), result)
  claim identical(self, Checkout { ..old self, searches: @searches })

  is_due =
    @searches[coordinator].take_turn(tries, @stages.size, @stages[coordinator] is :helping(_))
  if is_due { ask_others(coordinator, @stages.size) } else { [] }
}

// `from` is the node that placed the attempt or asked about it, or the coordinator if it timed out.
pub fn Checkout.prompt(edit self, coordinator: Size, prompt: Prompt, from: Node) -> List<Envelope> {
  proved require @can_prompt(prompt, from)

  claim changes_only(old self, self, :coordinator(coordinator))
  claim @are_genuine(:coordinator(coordinator), result)
  claim announces_decisions(old self, self, result)
  claim @outcome == old @outcome
    and (@stages[coordinator] is :done(_)) == ((old @stages)[coordinator] is :done(_))
  claim not mail.has_question(result)
  claim if (old @stages)[coordinator] is :done(outcome) {
    @stages[coordinator] == :done(outcome)
      and (prompt is :timed_out or mail.tells(result, from, outcome))
  }

  claim if (old @stages)[coordinator].should_act(prompt) {
    @stages[coordinator].is_waiting() and @chases_missing_votes(coordinator, result)
  }

  if prompt is not :timed_out { @searches[coordinator].note_question(from) }
  is_outbid = is_outbid_in(@votes, coordinator)
  action = @stages[coordinator].react(prompt, @acceptor_count(), is_outbid)
  match action {
    :wait => []
    :reply(outcome) => [Envelope { to: from, body: :decided(outcome) }]
    :request_votes => request_votes(learned_by(@votes, coordinator), coordinator)
    :pursue_ballots | :outbid_rivals => {
      may_outbid = action is :outbid_rivals
      var outbox = @pursue(coordinator, :depot, may_outbid)
      outbox.append(@pursue(coordinator, :courier, may_outbid))
      outbox.append(@pursue(coordinator, :promotion, may_outbid))
      outbox
    }
  }
}

pub fn Checkout.storefront_hears(edit self, outcome: Outcome) {
  // The program's calls are proved to meet this. A test's aren't, so it's also checked as it runs.
  require @outcome == outcome
  proved require @outcome == outcome

  claim changes_only(old self, self, :storefront)

  @receipt = outcome
}

pub fn Checkout.crash(edit self, coordinator: Size) {
  claim changes_only(old self, self, :coordinator(coordinator))
  claim has_restarted(old self, self, coordinator)

  for edit vote in @votes { vote.crash(coordinator) }
  @stages[coordinator] = :idle
  @searches[coordinator] = Search.new()
}

// Sends nothing if the coordinator has already learned this vote.
fn Checkout.pursue(
  edit self,
  coordinator: Size,
  service: Service,
  may_outbid: Bool,
) -> List<Envelope> {
  claim changes_only(old self, self, :coordinator(coordinator))
  claim @are_genuine(:coordinator(coordinator), result)
  claim identical(@stages, old @stages) and identical(@searches, old @searches)
  claim not mail.has_question(result)
  claim identical(@votes, (old @votes).with_item_at(Int(service), @votes[Int(service)]))
  claim (@votes[Int(service)].proposers[coordinator], result) == after_pursuit(
    (old @votes)[Int(service)].proposers[coordinator],
    @acceptor_count(),
    service,
    may_outbid,
  )

  claim @votes[Int(service)].proposers[coordinator].learned is not none
    or @chases(coordinator, service, result)

  if @votes[Int(service)].proposers[coordinator].learned is not none { return [] }
  request = @votes[Int(service)].pursue(coordinator, may_outbid)
  to_acceptors(@acceptor_count(), service, coordinator, request)
}

fn learned_by(votes: [Agreement; 3], coordinator: Size) -> [Vote?; 3] {
  [
    votes[0].proposers[coordinator].learned,
    votes[1].proposers[coordinator].learned,
    votes[2].proposers[coordinator].learned,
  ]
}

fn is_outbid_in(votes: [Agreement; 3], coordinator: Size) -> Bool {
  needs_outbidding(votes[0].proposers[coordinator])
    or needs_outbidding(votes[1].proposers[coordinator])
    or needs_outbidding(votes[2].proposers[coordinator])
}

fn needs_outbidding(each: Proposer) -> Bool { each.learned is none and each.is_outbid() }

fn request_votes(learned: [Vote?; 3], asker: Size) -> List<Envelope> {
  claim every service: Service {
    learned[Int(service)] is not none
      or result.has(Envelope { to: :service(service), body: :check(asker) })
  }

  unknown = Service.all.filter(service => learned[Int(service)] is none)
  unknown.map(service => Envelope { to: :service(service), body: :check(asker) })
}

fn to_acceptors(count: Size, service: Service, asker: Size, message: Message) -> List<Envelope> {
  claim reaches_all(result, count, :vote(service, asker, message))

  body: Body = :vote(service, asker, message)
  List.filled_by(count, acceptor => Envelope { to: :acceptor(acceptor), body })
}

fn ask_others(coordinator: Size, coordinators: Size) -> List<Envelope> {
  claim mail.asks_others(result, coordinator, coordinators)

  var outbox =
    List.filled_by(coordinators, other => Envelope { to: :coordinator(other), body: :ask })
  _ = outbox.remove(coordinator)
  outbox
}

fn announce(outcome: Outcome, askers: [Size]) -> List<Envelope> {
  claim mail.announces(result, outcome) and mail.tells_coordinators(result, askers, outcome)

  listeners = Service.all.map(each => Node.service(each))
    + [Node.storefront]
    + askers.map(each => Node.coordinator(each))
  listeners.map(to => Envelope { to, body: :decided(outcome) })
}

proof fn all_votes_are_sound(votes: [Agreement; 3]) {
  claim every vote in votes { not (vote.is_chosen(:yes) and vote.is_chosen(:no)) } by {
    agreement.one_vote_is_chosen(vote)
  }
}
