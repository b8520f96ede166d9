// Checks rule 6 in NOTES.md on networks whose links stay cut, so that an outcome often has to go
// through a long chain of coordinators. Who should hear it is worked out from the links alone.
import random { Rng }
import ./drawn { UpToFive }
import ./mail { Node }
import ./network { Parcel }
import ./report
import ./runs { acceptors, coordinators, run_to_end, start, waiters }
import ./simulation { Simulation }

// Which nodes are down, and whether each of the coordinators' links works.
pub data Layout { down: Set<Node> = Set(), links: Map<(Node, Node), Bool> = Map() }

// The coordinators stand in a line, with those who wait at one end and the acceptors at the other.
// A few of those links are missing, there may be others, and a few nodes are down.
fn draw_layout(take line: List<Node>, voters: [Node], edit rng: Rng) -> Layout {
  rng.shuffle(edit line)
  (gaps, shortcuts) = ([0, 0, 10][rng.below(3)], [0, 0, 5, 30][rng.below(4)])
  var layout = Layout {}
  for at, coordinator in line {
    for other in waiters + voters + line[at + 1..] {
      is_in_line = match other {
        :coordinator(_) => other == line[at + 1]
        :acceptor(id) => at == line.size - 1 or id < voters.size / 2
        :storefront | :service(_) => at == 0
      }

      chance = if is_in_line { 100 - gaps } else { shortcuts }
      layout.links[(coordinator, other)] = rng.below(100) < chance
    }
  }

  for node in waiters + voters + line {
    if rng.below(100) < gaps { layout.down.add(node) }
  }

  layout
}

// The scenario's lines for changing to this layout, while some of the nodes reboot.
fn Layout.lines(self, at: Int, nodes: [Node], edit rng: Rng) -> Text {
  var text = ""
  for (a, b), works in @links {
    text.add("at {at}ms {if works { "mend" } else { "cut" }} {a.label()} {b.label()}\n")
  }

  for node in nodes {
    if @down.has(node) or rng.below(5) == 0 { text.add("at {at}ms crash {node.label()}\n") }
    if not @down.has(node) { text.add("at {at}ms restart {node.label()}\n") }
  }

  text
}

fn Layout.connects(self, a: Node, b: Node) -> Bool {
  not @down.has(a)
    and not @down.has(b)
    and (@links.get((a, b)) == true or @links.get((b, a)) == true)
}

// The running coordinators that this node is linked to, directly or through others.
fn Layout.chained_to(self, node: Node, all: [Node]) -> List<Node> {
  var found = all.filter(each => @connects(node, each)), next = 0
  while next < found.size {
    for each in all {
      if @connects(found[next], each) { found.push_unique(each) }
    }

    next += 1
  }

  found
}

// The layout changes up to three times: as the order is placed, soon after, and much later.
pub fn draw_run(settings: Str, count: Size, seed: u64) -> (Simulation, Layout) {
  var rng = random.stream(seed, 1), layout = Layout {}
  (line, voters) = (coordinators(count), acceptors(rng.between(1, 3)))
  var text = """
    {settings}
    seed {seed}
    coordinators {count}
    acceptors {voters.size}
    delay 1ms 8ms
    item milk 1
    courier ana 1
    at 0ms order a via {line[rng.below(count)].label()}: {rng.between(1, 2)} milk, courier ana

    """
  for at in [rng.below(30), 30 + rng.below(2000), 300_000].first_items(rng.between(1, 3)) {
    layout = draw_layout(line, voters, edit rng)

    // An outage of the acceptors keeps the order open until the last layout.
    if at < 300_000 and rng.below(2) == 0 { layout.down.extend(voters) }
    text.add(layout.lines(at, waiters + voters + line, edit rng))
  }

  (start(text), layout)
}

fn expect_rule_6(take run: Simulation, layout: Layout) {
  // The first to have the outcome is the one that's named, and only an acceptor can give it that.
  var decided: (Int, Node)? = none
  while run.step() is some(step) {
    if decided is none and run.cluster.checkouts[0].outcome is not none {
      :arrived(Parcel { from: :acceptor(_), envelope, .. }, :delivered) = step else panic("made up")
      decided = (run.now, envelope.to)
    }
  }

  expect run.timelines[0].decided == decided
  order = run.cluster.checkouts[0]
  chosen = order.votes.map(vote => vote.chosen()?.vote)
  if order.outcome is some(outcome) {
    expect not chosen.has(none) and (outcome == :aborted) == chosen.has(:no)
  }

  if drawn.is_finished(run, 0) { return }
  for waiter in waiters {
    is_waiting = match waiter {
      :service(service) => run.cluster.services[Int(service)].records[0] is :holding(_)
      else => order.receipt is none
    }

    if not is_waiting { continue }
    for coordinator in layout.chained_to(waiter, coordinators(run.plan.coordinators)) {
      :coordinator(id) = coordinator else panic("a chain has only coordinators")
      reached = acceptors(run.plan.acceptors).count(each => layout.connects(coordinator, each))
      expect order.stages[id] is not :done(_) and 2 * reached <= run.plan.acceptors
    }
  }
}

type UpToTen = Int where 1 <= it <= 10

test "with no loss, nobody who's chained to an answer still waits at the default stop time" (
  seed: u64,
  count: UpToTen,
) {
  set_time_limit(120s)
  (run, layout) = draw_run(each("", "late 50%\nduplicates 20%"), count, seed)
  expect_rule_6(run, layout)
}

test "with loss, nobody who's chained to an answer waits for good" (seed: u64, count: UpToFive) {
  set_time_limit(120s)
  (run, layout) = draw_run("loss 30%\nlate 5%\nduplicates 10%\nstop 30m", count, seed)
  expect_rule_6(run, layout)
}

// Links that never change. The coordinators are numbered from 1 here, as they are in a scenario.
pub data Network {
  count: Size,
  links: List<(Int, Int)>,
  contacts: List<List<Int>>,  // The coordinators that each of the `waiters` is linked to.
  decider: Int,               // The only one that's linked to the acceptors.
}

// Every other link is cut at this time. An order is placed at 0ms, and has no coupon.
pub fn Network.scenario(self, first: Int, cut_at: Int = 25) -> Text {
  var text = "coordinators {@count}\nitem milk 1\ncourier ana 1\n"
  text.add("at 0ms order a via coordinator-{first}: 1 milk, courier ana\n")
  for own in 1..=@count {
    for other in coordinators(@count)[own..] + acceptors(3) + waiters {
      is_linked = match other {
        :coordinator(id) => @links.has((own, id + 1)) or @links.has((id + 1, own))
        :acceptor(_) => own == @decider
        else => @contacts[waiters.find(other) else panic("it's a waiter")].has(own)
      }

      if not is_linked {
        text.add("at {cut_at}ms cut coordinator-{own} {other.label()}\n")
      }
    }
  }

  text
}

// Nine coordinators branch off coordinator-10. So do 11 and 12 in a line, and 13 to 20 in another.
pub fn branching(take contacts: List<List<Int>>) -> Network {
  links = List.filled_by(9, at => (at + 1, 10))
    + [(10, 11), (11, 12), (10, 13)]
    + List.filled_by(7, at => (at + 13, at + 14))
  Network { count: 20, links, contacts, decider: 20 }
}

fn expect_sale(text: Str) {
  run = run_to_end(text)
  expect report.is_settled(run) and run.cluster.services[0].records[0] is :sold(_)
}

test "the depot hears by the default stop time, on a branch of a chain of 20" {
  set_time_limit(120s)
  network = branching([[1], [12], [1], [1]])
  expect_sale("seed {each(1..=100)}\n{network.scenario(first: 1)}")
}

pub const all_twenty: List<Int> = List.filled_by(20, id => id + 1)

// If coordinator-1 is first, it can't decide. The depot and the courier desk then call on every
// coordinator before they hear, so none is a helper when the storefront's search comes along.
test "so does the storefront, wherever the order starts" {
  set_time_limit(120s)
  network = branching([[12], all_twenty, all_twenty, [1]])
  expect_sale("seed {each(1..=10)}\n{network.scenario(first: each(20, 1))}")
}

// A tree of any shape from a line to a star. Each waiter is linked to one coordinator, or to all.
fn draw_network(count: Size, edit rng: Rng) -> Network {
  var ids = List.filled_by(count, id => id + 1)
  rng.shuffle(edit ids)
  (hub, spokes) = (rng.below(count), [0, 30, 70, 100][rng.below(4)])
  links = List.filled_by(count - 1, at => {
    parent = if rng.below(100) < spokes { min(hub, at) } else { at }
    (ids[parent], ids[at + 1])
  })

  contacts = waiters.map(_ => if rng.below(4) == 0 { copy ids } else { [ids[rng.below(count)]] })
  Network { count, links, contacts, decider: ids[rng.below(count)] }
}

type UpToTwenty = Int where 1 <= it <= 20

// When a search starts is up to one coordinator's luck, and not the network's shape. After that, a
// link may take 40 units of 50ms, where one pause of a coordinator can take 640, or 12,800.
test "with up to 20 coordinators, a search doesn't pause on its way, whatever the shape" (
  seed: u64,
  drawn_count: UpToTwenty,
) {
  set_time_limit(120s)
  var rng = random.stream(seed, 2)
  count = each(drawn_count, 20)
  network = draw_network(count, edit rng)
  text = network.scenario(first: rng.between(1, count), cut_at: 25 * rng.below(2))
  var run = start("seed {seed}\nstop 1h\n{text}")
  var began: List<Int?> = List.filled(waiters.size, none)
  var timeouts = Map<Node, Int>(), is_too_soon = false, held_until = 0
  while run.step() is some(step) {
    // Only a helper may ask the others before its tenth timeout, so the search can wait for that.
    if is_too_soon { held_until = run.now }
    if step is :timed_out(_, node) { timeouts.increment(node) }
    is_too_soon = coordinators(count).any(
      node => run.cluster.is_waiting(0, node)
        and not run.cluster.is_helping(0, node)
        and (timeouts.get(node) else 0) < 10
    )

    :arrived(Parcel { from: :coordinator(id), envelope, .. }, _) = step else continue
    for at, waiter in waiters {
      if drawn.is_finished(run, 0) or not run.cluster.is_waiting(0, waiter) { continue }
      if began[at] is some(since) {
        expect run.now <= max(since, held_until) + count * 40 * 50
      } else if envelope.body is :ask and network.contacts[at].has(id + 1) {
        began[at] = run.now
      }
    }
  }

  expect report.is_settled(run)
}
