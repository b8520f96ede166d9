// Small scenarios for generated tests, in which a few orders compete for scarce goods while nodes
// and links fail. Nothing is repaired unless that's drawn too.
import ./parser
import ./scenario { Scenario }
import ./simulation { Simulation }

type Few = Int where 1 <= it <= 3
type Chance = Int where 0 <= it <= 30

data Purchase { at: u8, via: u8, milk: Few, has_eggs: Bool, has_coupon: Bool }
type Purchases = List<Purchase> where 1 <= it.size <= 4

// Each number picks a node.
type Failure =
  | crash(u8)
  | restart(u8)
  | reboot(u8, after: u8)
  | cut(u8, u8)
  | break_off(u8, u8, for_ms: u8)

type Failures = List<(u8, Failure)> where it.size <= 12

pub data Van { at: u8, name: u8, count: Few }
pub type Vans = List<Van> where it.size <= 4

// The lines that restock milk, the courier ana and the coupon SAVE5.
pub fn restock_lines(vans: Vans) -> Text {
  names: List<Text> = ["item milk", "courier ana", "coupon SAVE5"]
  vans.map(van => "at {van.at}ms restock {names[van.name % 3]} {van.count}\n").join("")
}

pub data Sketch {
  seed: u64,
  acceptors: Few,
  coordinators: Few,
  loss: Chance,
  purchases: Purchases,
  failures: Failures,
  vans: Vans,
}

// The scenario, with `settings` before it and `ending` after it. A timeout unit is 40ms.
pub fn Sketch.plan(self, settings: Str, ending: Str = "") -> Scenario {
  var text = """
    {settings}
    seed {@seed}
    acceptors {@acceptors}
    coordinators {@coordinators}
    delay 1ms 8ms
    loss {@loss}%
    late 5%
    duplicates 10%
    item milk 5
    item eggs 12
    courier ana 3
    coupon SAVE5 2

    """
  for id, purchase in @purchases {
    first = "coordinator-{purchase.via % @coordinators + 1}"
    eggs = if purchase.has_eggs { ", 6 eggs" } else { "" }
    coupon = if purchase.has_coupon { ", coupon SAVE5" } else { "" }
    basket = "{purchase.milk} milk{eggs}, courier ana{coupon}"
    text.add("at {purchase.at}ms order o{id} via {first}: {basket}\n")
  }

  for (at, failure) in @failures {
    text.add(match failure {
      :crash(a) => "at {at}ms crash {@node(a)}\n"
      :restart(a) => "at {at}ms restart {@node(a)}\n"
      :reboot(a, after) => "at {at}ms crash {@node(a)}\nat {Int(at) + after}ms restart {@node(a)}\n"
      :cut(a, b) => "at {at}ms cut {@node(a)} {@node(b)}\n"
      :break_off(a, b, for_ms) =>
        "at {at}ms cut {@node(a)} {@node(b)}\nat {Int(at) + for_ms}ms mend {@node(b)} {@node(a)}\n"
    })
  }

  parser.parse(text + restock_lines(@vans) + ending)
}

pub fn Sketch.nodes(self) -> List<Text> {
  List.filled_by(@coordinators, id => "coordinator-{id + 1}")
    + ["storefront", "depot", "courier", "promotion"]
    + List.filled_by(@acceptors, id => "acceptor-{id + 1}")
}

fn Sketch.node(self, number: u8) -> Text {
  nodes = @nodes()
  nodes[number % nodes.size]
}

// Whether the attempt is finished, worked out apart from the code under test.
pub fn is_finished(run: Simulation, attempt: Size) -> Bool {
  basket = run.plan.orders[run.cluster.attempts[attempt].order].basket
  run.cluster.checkouts[attempt].receipt is not none
    and [0, 1, 2].all(
      at => basket[at].is_empty() or run.cluster.services[at].records[attempt] is not :holding(_)
    )
}
