// Every node's memory of every attempt. This hands each message or timeout to the rules of the node
// that it's for. The caller plays the network and the clock, and may do anything but make up mail.
//
// An `order` is a number that indexes `orders` and `customers`. An `attempt` indexes `attempts`,
// `checkouts` and a service's `records`, and its entry in `attempts` is called its `details`.
import ./agreement
import ./basket { Attempt, Goods, Order, Outcome, Restock, Service }
import ./checkout { Checkout }
import ./coordinator
import ./mail { Body, Envelope, Node }
import ./participant { Participant, Record }
import ./paxos
import ./storefront { Customer }

// These have the spec functions that the claims below name.
part claims/invariants, claims/steps, claims/search, claims/attempts, claims/locality

pub type Cluster {
  pub readonly orders: List<Order>,
  pub readonly retries: Size,               // How many each order may have.
  pub readonly attempts: List<Attempt>,     // An order's first attempt has the order's own number.
  pub readonly checkouts: List<Checkout>,   // One for each attempt.
  pub readonly services: [Participant; 3],  // In the order of `Service.all`.
  pub readonly customers: List<Customer>,   // One for each order.
}
  claim @customers.size == @orders.size
  claim @checkouts.size == @attempts.size
  claim every service in @services { service.records.size == @attempts.size }
  claim every details in @attempts { details.order < @orders.size }

  // The vote that a service sends is the one in its records.
  claim every attempt in 0..@attempts.size {
    every at in 0..3 {
      @checkouts[attempt].votes[at].own_vote == @services[at].records[attempt].vote()
    }
  }

  // A service only ever holds its part of the basket. It sells that only if the attempt committed,
  // and releases it only if the attempt aborted.
  claim every attempt in 0..@attempts.size {
    every at in 0..3 {
      follows(
        @services[at].records[attempt],
        @orders[@attempts[attempt].order].basket[at],
        @checkouts[attempt].outcome,
      )
    }
  }

  // claims/attempts.stet explains these, and draws the conclusions.
  claim lists_earlier(@attempts)
  claim earlier_have_aborted(@attempts, @checkouts)
  claim customers_are_current(@attempts, @checkouts, @customers, @retries)
  claim every service in @services { earlier_have_ended(@attempts, service) }
  claim every at in 0..3 {
    every attempt, details in @attempts {
      if @services[at].records[attempt] is :refused(_, :sold_out) {
        is_gone(@attempts, @services[at], details.order, @orders[details.order].basket[at])
      }
    }
  }
  claim every order, customer in @customers {
    if customer.is_sold_out {
      any at in 0..3 {
        is_gone(@attempts, @services[at], order, @orders[order].basket[at])
      }
    }
  }

  claim every method except [retry] { identical(@attempts, old @attempts) }
  claim every method except [restock] { has_same_shipments(old self, self) }
  claim every method { upholds(old self, self) }
  claim every method { has_same_setup(old self, self) }
  claim every method { keeps_mail_genuine(old self, self) }

  // Goods that were used or released are never held again, and a receipt is never lost.
  claim every method { keeps_endings(old self, self) }

  // Only a crash makes a coordinator drop an attempt, or forget its outcome.
  claim every method except [forget] {
    every attempt, was in old @checkouts { checkout.keeps_coordinators(was, @checkouts[attempt]) }
  }

pub fn Cluster.new(
  acceptors: Size,
  coordinators: Size,
  stock: [Goods; 3],
  orders: [Order],
  retries: Size = 0,
  restocks: [List<Restock>; 3] = [[], [], []],
) -> Cluster {
  claim result.is_set_up_with(acceptors, coordinators, stock, orders, retries)
  claim result.has_restocks(restocks) and result.is_fresh()

  Cluster {
    orders,
    retries,
    attempts: List.filled_by(orders.size, order => Attempt {
      order,
      first_coordinator: orders[order].first_coordinator,
    }),
    checkouts: List.filled(orders.size, Checkout.new(acceptors, coordinators)),
    services: [
      Participant.new(stock[0], orders.size, restocks[0]),
      Participant.new(stock[1], orders.size, restocks[1]),
      Participant.new(stock[2], orders.size, restocks[2]),
    ],
    customers: List.filled_by(orders.size, order => Customer.new(order, retries)),
  }
}

// ---- The steps

// The storefront has waited long enough to place this order again. Returns the new attempt's
// number.
pub fn Cluster.retry(edit self, order: Size) -> Size {
  proved require @customers.get(order)?.retry_via is not none

  // There's one more attempt, which no other node knows of, and it starts where the storefront
  // chose.
  claim result == (old @attempts).size and @attempts.size == result + 1
  claim @attempts[result].order == order and @checkouts[result].is_fresh()
  claim (old @customers)[order].retry_via == @attempts[result].first_coordinator
  claim @checkouts[result].has_nodes(
    @checkouts[order].acceptor_count(),
    @checkouts[order].stages.size,
  )
  claim @customers[order].retry_via is none and not (old @customers)[order].is_sold_out
  claim adds_only(old self, self, order)

  (previous, attempt) = (@customers[order].latest, @attempts.size)
  first_coordinator = @customers[order].retry(attempt)
  earlier = @attempts[previous].earlier + [previous]
  @attempts.push(Attempt { order, earlier, first_coordinator })
  (acceptors, coordinators) = (@checkouts[order].acceptor_count(), @checkouts[order].stages.size)
  @checkouts.push(Checkout.new(acceptors, coordinators))
  for edit service in @services { service.add_attempt() }
  attempt
}

// A service takes in one of its restocks.
pub fn Cluster.restock(edit self, service: Service, number: Size) {
  claim participant.has_taken_in((old @services)[Int(service)], @services[Int(service)], number)

  // No other node's memory changes.
  claim identical(self, Cluster { ..old self, services: @services })
  claim every at in 0..3 {
    at == Int(service) or identical(@services[at], (old @services)[at])
  }

  @services[Int(service)].take_in(number)
}

// Delivers a message about the attempt, and returns the mail that its recipient sends in turn.
pub fn Cluster.deliver(edit self, attempt: Size, from: Node, envelope: Envelope) -> List<Envelope> {
  // The network doesn't make up mail, and nor does the recipient.
  proved require @is_genuine(attempt, from, envelope)
  claim every reply in result { @is_genuine(attempt, envelope.to, reply) }

  // What it leaves alone.
  claim changes_only(old self, self, attempt, envelope.to, reach_of(envelope.body))
  claim spares_later_attempts(old self, self, attempt)

  // How an outcome comes about, and who's told.
  claim gets_outcome_soundly(old self, self, attempt, envelope)
  claim checkout.announces_decisions((old @checkouts)[attempt], @checkouts[attempt], result)

  // What each kind of recipient does.
  claim coordinator_responds(old self, self, attempt, from, envelope, result)
  claim acceptor_responds(envelope, result)
  claim service_responds(old self, self, attempt, envelope, result)
  claim storefront_responds(old self, self, attempt, from, envelope)

  // The search. Only a timeout makes a node ask, so no question sets off a flood of others.
  claim notes_question(old self, self, attempt, from, envelope)
  claim not mail.has_question(result)

  match (envelope.to, envelope.body) {
    (:coordinator(me), :place) => @checkouts[attempt].prompt(me, :placed, from)
    (:coordinator(me), :ask) if from is :coordinator(_) =>
      @checkouts[attempt].prompt(me, :searched, from)
    (:coordinator(me), :ask) => @checkouts[attempt].prompt(me, :asked, from)
    (:coordinator(me), :decided(outcome)) => @checkouts[attempt].coordinator_is_told(me, outcome)
    (:coordinator(me), :vote(service, _, message)) =>
      @checkouts[attempt].coordinator_hears(me, from, service, message)
    (:acceptor(me), :vote(service, asker, message)) =>
      @checkouts[attempt].acceptor_hears(me, service, asker, message)
    (:service(me), :check(asker)) => @check(attempt, me, asker)
    (:service(me), :decided(outcome)) => {
      @finish(attempt, me, outcome)
      []
    }
    (:storefront, :decided(_) | :sold_out) => {
      @storefront_hears(attempt, from, envelope.body)
      []
    }
    else => {
      prove false  // Every kind of genuine mail has a rule above.
      panic("no node sends this message to this kind of node")
    }
  }
}

// A waiting node acts, having tried `tries` times before. The storefront and the services go to
// each coordinator in turn, and the storefront's first try is what places the attempt.
pub fn Cluster.try_again(edit self, attempt: Size, node: Node, tries: Size) -> List<Envelope> {
  claim every envelope in result { @is_genuine(attempt, node, envelope) }
  claim changes_only(old self, self, attempt, node, :this_attempt)

  // Votes and outcomes.
  claim keeps_chasing_votes(old self, self, attempt, node, result)
  claim gets_no_outcome(old self, self, attempt)
  claim checkout.announces_decisions((old @checkouts)[attempt], @checkouts[attempt], result)

  // The search.
  claim asks_no_sooner(old self, attempt, node, tries, result)
  claim takes_owed_turn(old self, self, attempt, node, tries, result)
  claim takes_other_turns(old self, attempt, node, tries, result)

  first = @attempts[attempt].first_coordinator
  count = @checkouts[attempt].stages.size
  match node {
    :storefront => [Envelope { to: :coordinator((first + tries) % count), body: :place }]
    :service(_) => [Envelope { to: :coordinator((first + tries) % count), body: :ask }]
    :coordinator(me) => {
      var outbox = @checkouts[attempt].prompt(me, :timed_out, node)
      outbox.append(@checkouts[attempt].take_search_turn(me, tries))
      outbox
    }
    :acceptor(_) => panic("an acceptor never waits")
  }
}

// A node loses what it had in memory about the attempt. Only a coordinator keeps anything there.
pub fn Cluster.forget(edit self, attempt: Size, node: Node) {
  claim if attempt < @attempts.size { changes_only(old self, self, attempt, node, :this_attempt) }
  claim if node is :coordinator(me) {
    checkout.has_restarted((old @checkouts)[attempt], @checkouts[attempt], me)
  } else {
    identical(self, old self)
  }

  if node is :coordinator(me) { @checkouts[attempt].crash(me) }
}

// ---- The parts of a delivery

fn Cluster.check(edit self, attempt: Size, service: Service, asker: Size) -> List<Envelope> {
  proved require attempt < @checkouts.size and asker < @checkouts[attempt].stages.size

  claim every envelope in result { @is_genuine(attempt, :service(service), envelope) }
  claim changes_only(old self, self, attempt, :service(service), :earlier_too)
  claim decides_vote(old self, self, attempt, service)
  claim @sends_vote(attempt, service, asker, result)
  claim not mail.has_question(result)

  spec was = @services[Int(service)]
  spec part = @orders[@attempts[attempt].order].basket[Int(service)]
  @abandon_earlier(attempt, service)

  // An earlier attempt's hold was this same part, so releasing it is enough for a yes.
  prove identical(@services[Int(service)].records[attempt], was.records[attempt])
  prove participant.covers(@services[Int(service)].free, part)
    == (participant.covers(was.free, part)
      or any earlier in @attempts[attempt].earlier { was.records[earlier] is :holding(_) })

  var outbox = @vote(attempt, service, asker)
  if @retries > 0 and @services[Int(service)].records[attempt] is :refused(_, :sold_out) {
    outbox.push(Envelope { to: :storefront, body: :sold_out })
  }

  outbox
}

// An order never competes with itself. The service may not have heard that the earlier attempts
// aborted, but there'd be no later one if they hadn't.
fn Cluster.abandon_earlier(edit self, attempt: Size, service: Service) {
  proved require attempt < @attempts.size

  claim changes_only(old self, self, attempt, :service(service), :earlier_too)
  claim identical(@checkouts, old @checkouts)
  claim participant.has_abandoned(
    (old @services)[Int(service)],
    @services[Int(service)],
    @attempts[attempt].earlier,
  )

  @services[Int(service)].abandon(@attempts[attempt].earlier)
}

fn Cluster.vote(edit self, attempt: Size, service: Service, asker: Size) -> List<Envelope> {
  proved require attempt < @checkouts.size and asker < @checkouts[attempt].stages.size
  proved require every earlier in @attempts[attempt].earlier {
    @services[Int(service)].records[earlier] is not :unasked | :holding(_)
  }

  claim changes_only(old self, self, attempt, :service(service), :this_attempt)
  claim @checkouts[attempt].are_genuine(:service(service), result)
  claim every envelope in result { envelope.body is :vote(_, _, _) }
  claim @services[Int(service)].records[attempt] is not :unasked
  claim if (old @services)[Int(service)].records[attempt] is :unasked {
    spec (was, record) = ((old @services)[Int(service)], @services[Int(service)].records[attempt])
    spec part = @orders[@attempts[attempt].order].basket[Int(service)]
    record.vote() == (if participant.covers(was.free, part) { :yes } else { :no })
      and (record is :refused(_, :sold_out)) == not participant.covers(was.unsold, part)
  }

  claim if @services[Int(service)].records[attempt].vote() is some(cast) {
    checkout.reaches_all(
      result,
      @checkouts[attempt].acceptor_count(),
      :vote(service, asker, paxos.own_proposal(cast)),
    )
  }

  at = Int(service)
  vote = @services[at].vote(attempt, @orders[@attempts[attempt].order].basket[at]) else return []
  outbox = @checkouts[attempt].cast(service, vote, asker)

  // The other services' votes are as they were. Saying so keeps the proof short.
  prove every other in 0..3 {
    @checkouts[attempt].votes[other].own_vote == @services[other].records[attempt].vote()
  }

  outbox
}

fn Cluster.finish(edit self, attempt: Size, service: Service, outcome: Outcome) {
  // The program's calls are proved to meet this. A test's aren't, so it's also checked as it runs.
  require @checkouts[attempt].outcome == outcome
  proved require attempt < @checkouts.size and @checkouts[attempt].outcome == outcome

  claim changes_only(old self, self, attempt, :service(service), :this_attempt)

  proof committed_orders_have_their_goods(self, attempt, Int(service))
  @services[Int(service)].finish(attempt, outcome)
}

fn Cluster.storefront_hears(edit self, attempt: Size, from: Node, body: Body) {
  proved require @is_genuine(attempt, from, Envelope { to: :storefront, body })

  claim changes_only(old self, self, attempt, :storefront, :this_attempt)
  claim plans_retry(old self, self, attempt, from, body)

  order = @attempts[attempt].order
  if body is :decided(outcome) and from is :coordinator(teller) {
    is_news = @checkouts[attempt].receipt is none
    @checkouts[attempt].storefront_hears(outcome)
    if is_news and outcome is :aborted { @customers[order].hear_abort(teller) }
  } else {
    prove body is :sold_out  // Nothing else is sent to the storefront.
    @customers[order].hear_sold_out()
  }
}

// ---- What the run and the report ask

// What people call the attempt.
pub fn Cluster.label(self, attempt: Size) -> Text {
  details = @attempts[attempt]
  @orders[details.order].label(details.earlier.size)
}

// Whether a node that knows of the attempt needs to hear more about it.
pub fn Cluster.is_waiting(self, attempt: Size, node: Node) -> Bool {
  match node {
    :storefront => @checkouts[attempt].receipt is none
    :coordinator(me) => @checkouts[attempt].stages[me].is_waiting()
    :service(me) => @services[Int(me)].records[attempt] is :holding(_)
    :acceptor(_) => false
  }
}

// Whether nobody needs anything more of the attempt. A late request for a vote can undo this, by
// starting a hold. Only the run asks this, and never a node.
pub fn Cluster.is_finished(self, attempt: Size) -> Bool {
  @checkouts[attempt].receipt is not none
    and not @services.any(service => service.records[attempt].holds_goods())
}

// Whether a waiting node should try again without backing off.
pub fn Cluster.is_pressing(self, attempt: Size, node: Node) -> Bool {
  node is :coordinator(me) and @checkouts[attempt].stages[me] is :pressing(_)
}

// Whether a waiting node only works on the attempt for other coordinators, and so tries rarely.
pub fn Cluster.is_helping(self, attempt: Size, node: Node) -> Bool {
  node is :coordinator(me) and @checkouts[attempt].stages[me] is :helping(_)
}

// Whether a waiting node has another coordinator's search to pass on.
pub fn Cluster.owes_turn(self, attempt: Size, node: Node) -> Bool {
  node is :coordinator(me) and @checkouts[attempt].searches[me].owes_turn
}
