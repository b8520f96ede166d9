// Small scenarios for generated tests, in which a few orders compete for scarce goods while nodes
// and links fail. Nothing is repaired unless that's drawn too.
import ./mail { Node }
import ./parser
import ./runs { acceptors, coordinators, waiters }
import ./scenario { Scenario }
import ./simulation { Simulation }

type UpToThree = Int where 1 <= it <= 3
pub type TwoToFour = Int where 2 <= it <= 4
pub type UpToFive = Int where 1 <= it <= 5
pub type Chance = Int where 0 <= it <= 30

pub fn all_nodes(coordinator_count: Size, acceptor_count: Size) -> List<Node> {
  coordinators(coordinator_count) + waiters + acceptors(acceptor_count)
}

// The name of the node that a drawn number stands for.
pub fn pick(nodes: [Node], number: u8) -> Text { nodes[number % nodes.size].label() }

pub data Purchase { at: u8, via: u8, milk: UpToFive, has_eggs: Bool, has_coupon: Bool }
type Purchases = List<Purchase> where 1 <= it.size <= 4

// The lines that order milk, eggs, the courier ana and the coupon SAVE5.
pub fn order_lines(purchases: [Purchase], coordinator_count: Size) -> Text {
  var text = ""
  for order, purchase in purchases {
    first = pick(coordinators(coordinator_count), purchase.via)
    eggs = if purchase.has_eggs { ", 6 eggs" } else { "" }
    coupon = if purchase.has_coupon { ", coupon SAVE5" } else { "" }
    basket = "{purchase.milk} milk{eggs}, courier ana{coupon}"
    text.add("at {purchase.at}ms order o{order} via {first}: {basket}\n")
  }

  text
}

// Each number picks a node.
pub type Failure =
  | crash(u8)
  | restart(u8)
  | reboot(u8, after: u8)
  | cut(u8, u8)
  | mend(u8, u8)
  | break_off(u8, u8, for_ms: u8)

type Failures = List<(u8, Failure)> where it.size <= 12

pub fn failure_lines(failures: [(u8, Failure)], nodes: [Node]) -> Text {
  var text = ""
  for (at, failure) in failures {
    match failure {
      :crash(a) => text.add("at {at}ms crash {pick(nodes, a)}\n")
      :restart(a) => text.add("at {at}ms restart {pick(nodes, a)}\n")
      :reboot(a, after) => {
        text.add("at {at}ms crash {pick(nodes, a)}\n")
        text.add("at {Int(at) + after}ms restart {pick(nodes, a)}\n")
      }
      :cut(a, b) => text.add("at {at}ms cut {pick(nodes, a)} {pick(nodes, b)}\n")
      :mend(a, b) => text.add("at {at}ms mend {pick(nodes, a)} {pick(nodes, b)}\n")
      :break_off(a, b, for_ms) => {
        text.add("at {at}ms cut {pick(nodes, a)} {pick(nodes, b)}\n")
        text.add("at {Int(at) + for_ms}ms mend {pick(nodes, b)} {pick(nodes, a)}\n")
      }
    }
  }

  text
}

pub data Van { at: u8, name: u8, count: UpToThree }
pub type Vans = List<Van> where it.size <= 4

// The lines that restock milk, the courier ana and the coupon SAVE5.
pub fn restock_lines(vans: Vans) -> Text {
  names: List<Text> = ["item milk", "courier ana", "coupon SAVE5"]
  vans.map(van => "at {van.at}ms restock {names[van.name % 3]} {van.count}\n").join("")
}

pub data Sketch {
  seed: u64,
  acceptors: UpToThree,
  coordinators: UpToThree,
  loss: Chance,
  purchases: Purchases,
  failures: Failures,
  vans: Vans,
}

// The scenario, with `settings` before it and `ending` after it. A timeout unit is 40ms.
pub fn Sketch.plan(self, settings: Str, ending: Str = "") -> Scenario {
  var text = """
    {settings}
    seed {@seed}
    acceptors {@acceptors}
    coordinators {@coordinators}
    delay 1ms 8ms
    loss {@loss}%
    late 5%
    duplicates 10%
    item milk 5
    item eggs 12
    courier ana 3
    coupon SAVE5 2

    """
  text.add(order_lines(@purchases, @coordinators))
  text.add(failure_lines(@failures, @nodes()))
  parser.parse(text + restock_lines(@vans) + ending)
}

pub fn Sketch.nodes(self) -> List<Node> { all_nodes(@coordinators, @acceptors) }

// Whether the attempt is finished, worked out apart from the code under test.
pub fn is_finished(run: Simulation, attempt: Size) -> Bool {
  basket = run.plan.orders[run.cluster.attempts[attempt].order].basket
  run.cluster.checkouts[attempt].receipt is not none
    and [0, 1, 2].all(
      at => basket[at].is_empty() or run.cluster.services[at].records[attempt] is not :holding(_)
    )
}
