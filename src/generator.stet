// Makes up a busy scenario, with scarce stock, bad weather and many failures.
//
// The first coordinator dies for good halfway through, if there's another. Every other failure is
// repaired, so every order can finish.
import random { Rng }
import ./basket { Service }
import ./mail { Node }
import ./scenario { NodeCount }

// More orders than this wouldn't fit before the latest time that a scenario can name.
pub type OrderCount = Int where 0 <= it <= 100_000_000

pub data Shape { orders: OrderCount, acceptors: NodeCount, coordinators: NodeCount, seed: u64 }

const items: List<Text> = ["apples", "bread", "coffee", "eggs", "milk", "rice"]
const couriers: List<Text> = ["ana", "ben", "chi"]
const coupons: List<Text> = ["SAVE5", "WELCOME"]
const order_interval = 100  // In milliseconds.

pub fn write<E>(shape: Shape, add: fn([u8]) fails E) {
  add("acceptors {shape.acceptors}\ncoordinators {shape.coordinators}\nseed {shape.seed}\n")
  add("delay 2ms 20ms\nloss 3%\nduplicates 3%\nlate 2%\n\n")

  // Each of these runs out near the end.
  for name in items { add("item {name} {shape.orders / 2 + 1}\n") }
  for name in couriers { add("courier {name} {shape.orders / 4 + 1}\n") }
  for name in coupons { add("coupon {name} {shape.orders / 8 + 1}\n") }
  add("\n")

  // The simulation draws from the same seed, so this takes another stream of it.
  var rng = random.stream(shape.seed, 1)
  for number in 0..shape.orders {
    at = number * order_interval
    if number == shape.orders / 2 and shape.coordinators > 1 {
      add("at {at + 15}ms crash coordinator-1\n")
    }

    first = Node.coordinator(rng.below(shape.coordinators))
    add("at {at}ms order web-{number + 1} via {first.label()}: {draw_basket(edit rng)}\n")
    if rng.below(4) == 0 { add(draw_failure(shape, at, edit rng)) }
  }
}

fn draw_basket(edit rng: Rng) -> Text {
  kinds = rng.between(1, 3)
  var parts = rng.sample(items, kinds).map(name => "{rng.between(1, 3)} {name}")
  parts.push("courier {couriers[rng.below(couriers.size)]}")
  if rng.below(3) == 0 { parts.push("coupon {coupons[rng.below(coupons.size)]}") }
  parts.join(", ")
}

// Returns the lines for a failure that strikes while the order placed at `at` is under way, and for
// its repair.
fn draw_failure(shape: Shape, at: Int, edit rng: Rng) -> Text {
  start = at + rng.below(60)
  end = start + rng.between(10, 1000)

  // The first coordinator is left out, so that no repair brings it back.
  coordinator =
    Node.coordinator(rng.between(min(1, shape.coordinators - 1), shape.coordinators - 1))
  acceptor = Node.acceptor(rng.below(shape.acceptors))
  service = Node.service(Service.all[rng.below(3)])
  nodes = rng.sample([coordinator.label(), acceptor.label(), service.label()], 2)
  if rng.below(3) == 0 {
    "at {start}ms cut {nodes[0]} {nodes[1]}\nat {end}ms mend {nodes[0]} {nodes[1]}\n"
  } else {
    "at {start}ms crash {nodes[0]}\nat {end}ms restart {nodes[0]}\n"
  }
}
