import ./mail

fn one(name: Str) -> Goods { Map.of_pairs([(copy name, 1)]) }

// Two orders that both want the only milk, courier and coupon.
fn rivals() -> Cluster {
  basket = [one("milk"), one("ana"), one("SAVE5")]
  orders = ["a", "b"].map(name => Order { name, basket, first_coordinator: 0 })
  Cluster.new(3, 2, basket, orders)
}

// Has a node try again, and delivers all the mail that follows, except what's sent to `dead`.
fn Cluster.run(edit self, attempt: Size, node: Node, tries: Size, dead: [Node] = []) {
  var queue = @try_again(attempt, node, tries).map(envelope => (node, envelope))
  while not queue.is_empty() {
    (from, envelope) = queue.remove(0)
    if dead.has(envelope.to) { continue }
    queue.append(@deliver(attempt, from, envelope).map(next => (envelope.to, next)))
  }
}

test "the first order gets the goods, and the second is refused" {
  var cluster = rivals()
  for attempt in 0..2 { cluster.run(attempt, :storefront, 0) }
  expect cluster.checkouts[0].receipt == :committed and cluster.checkouts[1].receipt == :aborted
  for service in cluster.services {
    expect service.records[0] is :sold(_) and service.records[1] is :refused(_, _)
  }
}

test "a service calls on the next coordinator, and the abort frees the goods for another order" {
  var cluster = rivals()
  cluster.run(0, :storefront, 0, dead: [:service(:promotion)])
  cluster.forget(0, :coordinator(0))
  expect cluster.is_waiting(0, :service(:depot)) and cluster.is_waiting(0, :storefront)

  cluster.run(0, :service(:depot), 1, dead: [:coordinator(0)])
  expect cluster.checkouts[0].receipt == :aborted
  expect not cluster.is_waiting(0, :service(:depot))
  expect cluster.services[1].records[0] == :released(one("ana"))

  cluster.run(1, :storefront, 0)
  expect cluster.checkouts[1].receipt == :committed
}

test "mail about an earlier attempt that comes after a later one's request changes nothing" {
  basket = [one("milk"), one("ana"), one("SAVE5")]
  var cluster = Cluster.new(3, 2, basket, [Order { name: "a", basket, first_coordinator: 0 }], 2)
  (depot, promotion) = (Node.service(:depot), Node.service(:promotion))

  // The depot holds goods for the first attempt, and hears nothing more until the third. The
  // promotion service hears of neither of the first two.
  cluster.run(0, :storefront, 0, dead: [promotion])
  cluster.run(0, depot, 1, dead: [depot, promotion])
  expect cluster.retry(0) == 1 and cluster.is_waiting(0, depot)
  cluster.run(1, :storefront, 0, dead: [depot, promotion])
  cluster.run(1, :service(:courier), 1, dead: [depot, promotion])
  expect cluster.retry(0) == 2
  cluster.run(2, :storefront, 0)
  expect cluster.services[0].records == [:released(one("milk")), :skipped, :sold(one("milk"))]
  expect cluster.services[2].records == [:skipped, :skipped, :sold(one("SAVE5"))]

  before = copy cluster.services
  late = Envelope {
    to: each(depot, promotion),
    body: each(mail.Body.check(0), mail.Body.decided(:aborted)),
  }

  _ = cluster.deliver(each(0, 1), :coordinator(0), late)
  expect cluster.services == before
}

test "the storefront and the services go round the coordinators, from the order's first" {
  (node, body) = each((Node.storefront, mail.Body.place), (Node.service(:depot), mail.Body.ask))
  basket = [one("milk"), one("ana"), one("SAVE5")]
  var cluster = Cluster.new(3, 3, basket, [Order { name: "a", basket, first_coordinator: 1 }])
  for tries, id in [1, 2, 0, 1] {
    expect cluster.try_again(0, node, tries) == [Envelope { to: :coordinator(id), body }]
  }
}
