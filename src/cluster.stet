// Every node's memory of every order. This hands each message or timeout to the rules of the node
// that it's for. The caller plays the network and the clock, and may do anything but make up mail.
import ./agreement
import ./basket { Attempt, Goods, Order, Outcome, Service }
import ./checkout { Checkout }
import ./coordinator
import ./mail { Envelope, Node }
import ./participant { Participant, Record }
import ./paxos
import ./storefront { Customer }

part locality

pub type Cluster {
  pub readonly orders: List<Order>,
  pub readonly retries: Size,               // How many each order may have.
  pub readonly attempts: List<Attempt>,     // An order's first attempt has the order's own number.
  pub readonly checkouts: List<Checkout>,   // One for each attempt.
  pub readonly services: [Participant; 3],  // In the order of `Service.all`.
  pub readonly customers: List<Customer>,   // One for each order.
}
  claim @customers.size == @orders.size
  claim @checkouts.size == @attempts.size
  claim every service in @services { service.records.size == @attempts.size }
  claim every attempt in @attempts { attempt.order < @orders.size }

  // The vote that a service sends is the one in its records.
  claim every id in 0..@attempts.size {
    every at in 0..3 {
      @checkouts[id].votes[at].own_vote == @services[at].records[id].vote()
    }
  }

  // A service only ever holds its part of the basket. It sells that only if the order committed,
  // and releases it only if the order aborted.
  claim every id in 0..@attempts.size {
    every at in 0..3 {
      follows(
        @services[at].records[id],
        @orders[@attempts[id].order].basket[at],
        @checkouts[id].outcome,
      )
    }
  }

  claim every method { upholds(old self, self) }
  claim every method { has_same_setup(old self, self) }
  claim every method { keeps_mail_genuine(old self, self) }

  // Goods that were used or released are never held again, and a receipt is never lost.
  claim every method { keeps_endings(old self, self) }

  // Only a crash makes a coordinator drop an order, or forget its outcome.
  claim every method except [forget] {
    every id, was in old @checkouts { checkout.keeps_coordinators(was, @checkouts[id]) }
  }

// Neither an outcome nor a chosen vote has been overturned.
pub spec fn upholds(was: Cluster, now: Cluster) -> Bool {
  now.checkouts.size == was.checkouts.size
    and every id, before in was.checkouts { checkout.upholds(before, now.checkouts[id]) }
}

// The storefront and each service stay as they are with every order that they've finished.
pub spec fn keeps_endings(was: Cluster, now: Cluster) -> Bool {
  (every id, before in was.checkouts {
    before.receipt is none or now.checkouts[id].receipt == before.receipt
  })
    and every at in 0..3 {
      every id, before in was.services[at].records {
        before is :unasked | :holding(_) or identical(now.services[at].records[id], before)
      }
    }
}

pub spec fn Cluster.is_genuine(self, id: Size, from: Node, envelope: Envelope) -> Bool {
  id < @checkouts.size and @checkouts[id].is_genuine(from, envelope)
}

// Mail that's on its way can still be delivered, however late and however often.
pub spec fn keeps_mail_genuine(was: Cluster, now: Cluster) -> Bool {
  every id: Size {
    every from: Node {
      every envelope: Envelope {
        if was.is_genuine(id, from, envelope) { now.is_genuine(id, from, envelope) }
      }
    }
  }
}

// Whether the cluster has these nodes and orders, and its services started with this stock.
pub spec fn Cluster.is_set_up_with(
  self,
  acceptors: Size,
  coordinators: Size,
  stock: [Goods; 3],
  orders: [Order],
) -> Bool {
  identical(@orders, orders)
    and (every at in 0..3 { identical(@services[at].stock, stock[at]) })
    and every each in @checkouts { each.has_nodes(acceptors, coordinators) }
}

// Nothing has happened yet, so all of the stock is free.
pub spec fn Cluster.is_fresh(self) -> Bool {
  (every each in @checkouts { each.is_fresh() }) and every service in @services {
    identical(service.free, service.stock)
      and every record in service.records { record is :unasked }
  }
}

pub spec fn has_same_setup(a: Cluster, b: Cluster) -> Bool {
  identical(a.orders, b.orders)
    and (every at in 0..3 { identical(a.services[at].stock, b.services[at].stock) })
    and every id, each in a.checkouts {
      b.checkouts[id].has_nodes(each.acceptor_count(), each.stages.size)
    }
}

pub spec fn follows(record: Record, part: Goods, outcome: Outcome?) -> Bool {
  match record {
    :unasked | :refused(_, _) => true
    :holding(goods) => identical(goods, part)
    :sold(goods) => identical(goods, part) and outcome == :committed
    :released(goods) => identical(goods, part) and outcome == :aborted
    :skipped => outcome == :aborted
  }
}

// No customer is told that an order has committed unless all of its basket is set aside or sold.
pub proof fn committed_orders_have_their_goods(cluster: Cluster, id: Size, at: Size) {
  require id < cluster.attempts.size, at < 3

  claim if cluster.checkouts[id].outcome == :committed {
    cluster.services[at].records[id] is :holding(goods) | :sold(goods)
      and identical(goods, cluster.orders[cluster.attempts[id].order].basket[at])
  }
}

pub fn Cluster.new(
  acceptors: Size,
  coordinators: Size,
  stock: [Goods; 3],
  orders: [Order],
  retries: Size = 0,
) -> Cluster {
  claim result.is_set_up_with(acceptors, coordinators, stock, orders)
  claim result.is_fresh()

  Cluster {
    orders,
    retries,
    attempts: List.filled_by(orders.size, order => Attempt {
      order,
      first_coordinator: orders[order].first_coordinator,
    }),
    checkouts: List.filled(orders.size, Checkout.new(acceptors, coordinators)),
    services: [
      Participant.new(stock[0], orders.size),
      Participant.new(stock[1], orders.size),
      Participant.new(stock[2], orders.size),
    ],
    customers: List.filled_by(orders.size, order => Customer.new(order, retries)),
  }
}

// The storefront has waited long enough to place this order again. Returns the new attempt's
// number.
pub fn Cluster.retry(edit self, order: Size) -> Size {
  (previous, id) = (@customers[order].latest, @attempts.size)
  first_coordinator = @customers[order].retry(id)
  earlier = @attempts[previous].earlier + [previous]
  @attempts.push(Attempt { order, earlier, first_coordinator })
  (acceptors, coordinators) = (@checkouts[order].acceptor_count(), @checkouts[order].stages.size)
  @checkouts.push(Checkout.new(acceptors, coordinators))
  for edit service in @services { service.add_attempt() }
  id
}

// Delivers a message about attempt `id`, and returns the mail that its recipient sends in turn.
pub fn Cluster.deliver(edit self, id: Size, from: Node, envelope: Envelope) -> List<Envelope> {
  // The network doesn't make up mail, and nor does the recipient.
  proved require @is_genuine(id, from, envelope)
  claim every reply in result { @is_genuine(id, envelope.to, reply) }

  claim changes_only(old self, self, id, envelope.to)

  // A service that hears an order's outcome is no longer holding anything for it.
  claim if envelope.to is :service(service) and envelope.body is :decided(_) {
    @services[Int(service)].records[id] is not :holding(_)
  }

  // The storefront keeps the outcome that it hears.
  claim if envelope.to is :storefront and envelope.body is :decided(outcome) {
    @checkouts[id].receipt == outcome
  }

  // A coordinator only gets the outcome by learning all three votes, or by being told. Being told
  // is never an order's first decision, and it keeps what it's told.
  claim if envelope.to is :coordinator(me) and envelope.body is :decided(outcome) {
    (old @checkouts)[id].outcome == outcome and @checkouts[id].stages[me] == :done(outcome)
  } else {
    checkout.decides_by_votes((old @checkouts)[id], @checkouts[id])
  }

  // It then tells every service, the storefront, and the coordinators whose questions it remembers.
  claim checkout.announces_decisions((old @checkouts)[id], @checkouts[id], result)

  // It notes that it has been asked, and by which coordinator unless it already remembers nine.
  claim if envelope.to is :coordinator(me) and envelope.body is :ask | :place {
    @checkouts[id].relays[me].is_wanted
  }

  claim if envelope.to is :coordinator(me)
      and envelope.body is :ask
      and from is :coordinator(asker) {
    (old @checkouts)[id].relays[me].askers.size >= 9 or @checkouts[id].relays[me].askers.has(asker)
  }

  // Only a timeout makes a node ask for the outcome, so no question sets off a flood of others.
  claim not mail.has_question(result)

  // It also answers whoever asks later, or places the order again.
  claim if envelope.to is :coordinator(me)
      and envelope.body is :ask | :place
      and (old @checkouts)[id].stages.get(me) is some(:done(outcome)) {
    mail.tells(result, from, outcome)
  }

  // One that doesn't know the order takes it up, and asks for the votes that it lacks.
  claim if envelope.to is :coordinator(me)
      and envelope.body is :ask | :place
      and (old @checkouts)[id].stages.get(me) is some(:idle) {
    @checkouts[id].stages[me].is_waiting() and @checkouts[id].chases_missing_votes(me, result)
  }

  // A service that's asked sends its vote to every acceptor, unless it heard of an abort first.
  claim if envelope.to is :service(me) and envelope.body is :check(asker) {
    spec record = @services[Int(me)].records[id]
    record is :skipped
      or (record.vote() is some(vote)
        and checkout.reaches_all(
          result,
          @checkouts[id].acceptor_count(),
          :vote(me, asker, paxos.own_proposal(vote)),
        ))
  }

  // The first time, it says yes exactly when its whole part of the basket is free.
  claim if envelope.to is :service(me)
      and envelope.body is :check(_)
      and (old @services)[Int(me)].records[id] is :unasked {
    spec is_free = every name, count in @orders[@attempts[id].order].basket[Int(me)] {
      count <= basket.amount((old @services)[Int(me)].free, name)
    }

    @services[Int(me)].records[id].vote() == if is_free { :yes } else { :no }
  }

  // An acceptor answers every request, to the coordinator that it names.
  claim if envelope.to is :acceptor(_) and envelope.body is :vote(service, asker, _) {
    result.size == 1
      and result[0].to == :coordinator(asker)
      and result[0].body is :vote(about, _, _)
      and about == service
  }

  match (envelope.to, envelope.body) {
    (:coordinator(me), :place) => @checkouts[id].prompt(me, :placed, from)
    (:coordinator(me), :ask) if from is :coordinator(_) =>
      @checkouts[id].prompt(me, :consulted, from)
    (:coordinator(me), :ask) => @checkouts[id].prompt(me, :asked, from)
    (:coordinator(me), :decided(outcome)) => @checkouts[id].coordinator_is_told(me, outcome)
    (:coordinator(me), :vote(service, _, message)) =>
      @checkouts[id].coordinator_hears(me, from, service, message)
    (:acceptor(me), :vote(service, asker, message)) =>
      @checkouts[id].acceptor_hears(me, service, asker, message)
    (:service(me), :check(asker)) => @check(id, me, asker)
    (:service(me), :decided(outcome)) => {
      @finish(id, me, outcome)
      []
    }
    (:storefront, :decided(outcome)) => {
      is_news = @checkouts[id].receipt is none
      @checkouts[id].storefront_hears(outcome)
      if is_news and outcome is :aborted and from is :coordinator(teller) {
        @customers[@attempts[id].order].hear_abort(teller)
      }

      []
    }
    (:storefront, :sold_out) => {
      @customers[@attempts[id].order].hear_sold_out()
      []
    }
    else => {
      prove false  // Every kind of genuine mail has a rule above.
      panic("no node sends this message to this kind of node")
    }
  }
}

// What people call attempt `id`.
pub fn Cluster.label(self, id: Size) -> Text {
  attempt = @attempts[id]
  @orders[attempt.order].label(attempt.earlier.size)
}

// Whether a node that knows of attempt `id` needs to hear more about it.
pub fn Cluster.is_waiting(self, id: Size, node: Node) -> Bool {
  match node {
    :storefront => @checkouts[id].receipt is none
    :coordinator(me) => @checkouts[id].stages[me].is_waiting()
    :service(me) => @services[Int(me)].records[id] is :holding(_)
    :acceptor(_) => false
  }
}

// Whether a waiting node should try again without backing off.
pub fn Cluster.is_pressing(self, id: Size, node: Node) -> Bool {
  node is :coordinator(me) and @checkouts[id].stages[me] is :pressing(_)
}

// Whether a waiting node only works on the order for other coordinators, and so tries rarely.
pub fn Cluster.is_helping(self, id: Size, node: Node) -> Bool {
  node is :coordinator(me) and @checkouts[id].stages[me] is :helping(_)
}

// A waiting node acts, having tried `tries` times before. The storefront and the services go to
// each coordinator in turn, and the storefront's first try is what places the order.
pub fn Cluster.try_again(edit self, id: Size, node: Node, tries: Size) -> List<Envelope> {
  claim checkout.announces_decisions((old @checkouts)[id], @checkouts[id], result)
  claim every envelope in result { @is_genuine(id, node, envelope) }
  claim changes_only(old self, self, id, node)

  // A coordinator never gives up on a vote that it hasn't learned.
  claim if node is :coordinator(me) and (old @checkouts)[id].stages[me].is_waiting() {
    @checkouts[id].stages[me].is_waiting() and @checkouts[id].chases_missing_votes(me, result)
  }

  // Waiting never gives an outcome to an order or a coordinator, however long it goes on.
  claim @checkouts[id].outcome == (old @checkouts)[id].outcome
  claim every me, stage in @checkouts[id].stages {
    (stage is :done(_)) == ((old @checkouts)[id].stages[me] is :done(_))
  }

  // A coordinator only turns to the others from its tenth timeout on, unless it's a helper.
  claim if node is :coordinator(_) and mail.has_question(result) {
    tries >= 10 or (old self).is_helping(id, node)
  }

  // One that's being asked goes on asking all of the others, for as long as it waits.
  claim if node is :coordinator(me) {
    spec was = (old @checkouts)[id]
    spec total = was.stages.size
    spec is_turn = if was.stages[me] is :helping(_) {
      (tries - 1) % total.ceil_div(10) == 0
    } else {
      (was.relays[me].is_wanted or was.relays[me].askers.size > 0)
        and tries >= max(10, 2 * total)
        and tries % total.ceil_div(3) == 0
    }

    if is_turn { mail.asks_others(result, me, total) }
  }

  first = @attempts[id].first_coordinator
  count = @checkouts[id].stages.size
  match node {
    :storefront => [Envelope { to: :coordinator((first + tries) % count), body: :place }]
    :service(_) => [Envelope { to: :coordinator((first + tries) % count), body: :ask }]
    :coordinator(me) => {
      var outbox = @checkouts[id].prompt(me, :timed_out, node)
      outbox.append(@checkouts[id].consult(me, tries))
      outbox
    }
    :acceptor(_) => panic("an acceptor never waits")
  }
}

// A node loses what it had in memory about attempt `id`. Only a coordinator keeps anything there.
pub fn Cluster.forget(edit self, id: Size, node: Node) {
  claim if id < @attempts.size { changes_only(old self, self, id, node) }
  claim if node is :coordinator(me) {
    checkout.has_restarted((old @checkouts)[id], @checkouts[id], me)
  } else {
    identical(self, old self)
  }

  if node is :coordinator(me) { @checkouts[id].crash(me) }
}

fn Cluster.check(edit self, id: Size, service: Service, asker: Size) -> List<Envelope> {
  proved require id < @checkouts.size and asker < @checkouts[id].stages.size

  claim @checkouts[id].are_genuine(:service(service), result)

  // An order never competes with itself. The service may not have heard that the earlier attempts
  // aborted, but there'd be no later one if they hadn't.
  at = Int(service)
  @services[at].abandon(@attempts[id].earlier)
  vote = @services[at].vote(id, @orders[@attempts[id].order].basket[at]) else return []
  var outbox = @checkouts[id].cast(service, vote, asker)
  if @retries > 0 and @services[at].records[id] is :refused(_, true) {
    outbox.push(Envelope { to: :storefront, body: :sold_out })
  }

  outbox
}

fn Cluster.finish(edit self, id: Size, service: Service, outcome: Outcome) {
  require @checkouts[id].outcome == outcome
  proved require id < @checkouts.size and @checkouts[id].outcome == outcome

  proof committed_orders_have_their_goods(self, id, Int(service))
  @services[Int(service)].finish(id, outcome)
}
