// Runs scenarios at the limits that README.md gives, in a bounded amount of time and memory.
import tasks
import ./mail { Envelope, Node }
import ./network { Parcel }
import ./runs { settles, start }

const one_order = "item milk 1\ncourier ana 1\nat 0ms order alice: 1 milk, courier ana\n"

test "a takeover with the most acceptors is quick" {
  set_time_limit(120s)
  scenario = "acceptors 65535\n{one_order}at 15ms crash coordinator-1"
  expect settles(scenario, tasks.Limits { cpu: :total(10s) })
}

test "an order with the most acceptors and the most coordinators fits in memory" {
  set_time_limit(120s)
  scenario = "acceptors 65535\ncoordinators 65535\n{one_order}at 15ms crash coordinator-1"
  expect settles(scenario, tasks.Limits { memory: 512 << 20 })
}

// Anything that's done or kept for each pair of nodes or orders would go far over these limits.
test "a run's time and memory are in proportion to its orders times its nodes" {
  set_time_limit(120s)
  (acceptors, coordinators, orders) =
    each((8000, 2, 1), (3, 8000, 1), (2000, 2000, 1), (3, 2, 2000))
  trouble = each("", "duplicates 50%", "at 0ms crash depot", "at 15ms crash coordinator-1")
  var scenario = "acceptors {acceptors}\ncoordinators {coordinators}\n{trouble}\n"
  scenario.add("item milk {orders}\ncourier ana {orders}\n")
  for id in 0..orders { scenario.add("at 0ms order o{id}: 1 milk, courier ana\n") }

  size = orders * (acceptors + coordinators)
  expect settles(scenario, tasks.Limits { cpu: :total(50us * size), memory: 8000 * size })
}

// These are the limits above for one attempt of each order, or for all eleven.
test "time and memory go by the attempts that are made, and not by those allowed" {
  set_time_limit(120s)
  (trouble, attempts) = each(("", 1), ("at 0ms crash depot", 11))
  var scenario = "retry 10 1h\n{trouble}\nitem milk 1000\ncourier ana 1000\n"
  for id in 0..1000 { scenario.add("at 0ms order o{id}: 1 milk, courier ana\n") }

  size = 1000 * attempts * (3 + 2)
  expect settles(scenario, tasks.Limits { cpu: :total(50us * size), memory: 8000 * size })
}

// Most of the acceptors are down for good. The search is every message between coordinators, and
// all the steps of those that only coordinators have called on. The rest would happen without it.
test "for an order that can't finish, the search takes fewer steps than the rest of the run" {
  set_time_limit(120s)
  (acceptors, coordinators, stop) =
    each((3, 2, ""), (1, 10, ""), (15, 10, ""), (3, 20, ""), (3, 40, "stop 3h"), (3, 100, ""))
  (dead, is_behind_one) = each(
    (0, false),
    (3, false),
    (3, true),   // Only the storefront waits, and it has to wake the others through coordinator-1.
    (4, false),  // Nobody waits.
  )
  var scenario = "acceptors {acceptors}\ncoordinators {coordinators}\n{stop}\n{one_order}"
  for id in acceptors / 2..acceptors { scenario.add("at 0ms crash acceptor-{id + 1}\n") }
  for name in ["depot", "courier", "promotion", "storefront"].first_items(dead) {
    scenario.add("at 25ms crash {name}\n")
  }

  for id in 2..=coordinators {
    if is_behind_one { scenario.add("at 0ms cut storefront coordinator-{id}\n") }
  }

  var run = start(scenario), called = Set<Node>(), search = 0, rest = 0
  while run.step() is some(step) {
    is_search = match step {
      :scripted(_) | :retry_due(_) => continue
      :timed_out(_, node) => node is :coordinator(_) and not called.has(node)
      :arrived(Parcel { from, envelope: Envelope { to, .. }, .. }, fate) => match (from, to) {
        (:coordinator(_), :coordinator(_)) => true
        (:coordinator(_), :acceptor(_)) => not called.has(from)
        (:acceptor(_), _) => not called.has(to)
        else => {
          if fate is :delivered { called.add(to) }
          false
        }
      }
    }

    if is_search { search += 1 } else { rest += 1 }
  }

  expect run.cluster.checkouts[0].outcome is none
  expect search < rest and (dead < 4 or search == 0)
}

// When a coordinator was first asked by another, and how many steps the run took after that.
fn search_cost(scenario: Str) -> (Int, Int) {
  var run = start(scenario), began: Int? = none, steps = 0
  while run.step() is some(step) {
    if began is some(at) {
      if run.now > at { steps += 1 }
    } else if step is :arrived(Parcel { from: :coordinator(_), envelope, .. }, :delivered)
        and envelope.body is :ask {
      began = run.now
    }
  }

  expect run.cluster.checkouts[0].outcome is none
  (began else panic("there's a search"), steps)
}

// Only the storefront waits, and it can only reach coordinator-1, so that one begins the search.
test "a search that outlives the coordinator that began it costs no more than if that had lived" {
  set_time_limit(120s)
  (acceptors, coordinators) = each((1, 2), (3, 2), (15, 2), (1, 10), (15, 20), (3, 40))
  var scenario = "stop 6h\nacceptors {acceptors}\ncoordinators {coordinators}\n{one_order}"
  for id in acceptors / 2..acceptors { scenario.add("at 0ms crash acceptor-{id + 1}\n") }
  for id in 2..=coordinators { scenario.add("at 0ms cut storefront coordinator-{id}\n") }
  for name in ["depot", "courier", "promotion"] {
    scenario.add("at 0ms cut {name} coordinator-1\n")
  }

  // The same goes for a search that outlives everyone who waited.
  (began, alive) = search_cost(scenario)
  for name in ["coordinator-1", "storefront"] {
    (_, dead) = search_cost("{scenario}at {began + 1}ms crash {name}")
    expect dead <= alive
  }
}
