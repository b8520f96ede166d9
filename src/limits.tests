// Runs scenarios at the limits that README.md gives, in a bounded amount of time and memory.
import tasks
import ./runs { one_order, settles }

test "a takeover with the most acceptors is quick" {
  set_time_limit(120s)
  scenario = "acceptors 65535\n{one_order}at 15ms crash coordinator-1"
  expect settles(scenario, tasks.Limits { cpu: :total(10s) })
}

test "an order with the most acceptors and the most coordinators fits in memory" {
  set_time_limit(120s)
  scenario = "acceptors 65535\ncoordinators 65535\n{one_order}at 15ms crash coordinator-1"
  expect settles(scenario, tasks.Limits { memory: 512 << 20 })
}

// Anything that's done or kept for each pair of nodes or orders would go far over these limits.
test "a run's time and memory are in proportion to its orders times its nodes" {
  set_time_limit(120s)
  (acceptors, coordinators, orders) =
    each((8000, 2, 1), (3, 8000, 1), (2000, 2000, 1), (3, 2, 2000))
  trouble = each("", "duplicates 50%", "at 0ms crash depot", "at 15ms crash coordinator-1")
  var scenario = "acceptors {acceptors}\ncoordinators {coordinators}\n{trouble}\n"
  scenario.add("item milk {orders}\ncourier ana {orders}\n")
  for id in 0..orders { scenario.add("at 0ms order o{id}: 1 milk, courier ana\n") }

  size = orders * (acceptors + coordinators)
  expect settles(scenario, tasks.Limits { cpu: :total(50us * size), memory: 8000 * size })
}

// These are the limits above for one attempt of each order, or for all eleven.
test "time and memory go by the attempts that are made, and not by those allowed" {
  set_time_limit(120s)
  (trouble, attempts) = each(("", 1), ("at 0ms crash depot", 11))
  var scenario = "retry 10 1h\n{trouble}\nitem milk 1000\ncourier ana 1000\n"
  for id in 0..1000 { scenario.add("at 0ms order o{id}: 1 milk, courier ana\n") }

  size = 1000 * attempts * (3 + 2)
  expect settles(scenario, tasks.Limits { cpu: :total(50us * size), memory: 8000 * size })
}
