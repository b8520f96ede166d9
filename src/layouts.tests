// Networks whose links stay cut, so that an outcome has to go along a chain of coordinators.
import random { Rng }
import ./drawn
import ./mail { Node }
import ./runs { acceptors, coordinators, start, waiters }
import ./simulation { Simulation }

pub data Layout {
  coordinator_count: Size,
  acceptor_count: Size,
  cuts: Set<(Node, Node)> = Set(),  // The first of each pair is a coordinator.
  down: Set<Node> = Set(),
}

// `is_linked` is given a coordinator's id, which counts from 0, and each of the `waiters`, the
// acceptors and the coordinators with higher ids.
pub fn Layout.new(
  coordinator_count: Size,
  acceptor_count: Size,
  is_linked: fn(Size, Node) -> Bool,
) -> Layout {
  var layout = Layout { coordinator_count, acceptor_count }
  for id in 0..coordinator_count {
    for other in coordinators(coordinator_count)[id + 1..] + acceptors(acceptor_count) + waiters {
      if not is_linked(id, other) { layout.cuts.add((:coordinator(id), other)) }
    }
  }

  layout
}

// The scenario's lines that cut these links.
pub fn Layout.cut_lines(self, at: Int) -> Text { @link_lines("cut", at) }

fn Layout.link_lines(self, verb: Str, at: Int) -> Text {
  @cuts.map(((a, b)) => "at {at}ms {verb} {a.label()} {b.label()}\n").join("")
}

// A whole scenario. Its one order is placed at 0ms with coordinator-`first`, and has no coupon.
pub fn Layout.scenario(self, first: Int, cut_at: Int = 25) -> Text {
  """
    coordinators {@coordinator_count}
    acceptors {@acceptor_count}
    item milk 1
    courier ana 1
    at 0ms order a via coordinator-{first}: 1 milk, courier ana
    {@cut_lines(cut_at)}
    """
}

pub fn Layout.connects(self, a: Node, b: Node) -> Bool {
  not (@down.has(a) or @down.has(b) or @cuts.has((a, b)) or @cuts.has((b, a)))
}

// The running coordinators that this node is linked to, directly or through others.
pub fn Layout.chained_to(self, node: Node) -> List<Node> {
  all = coordinators(@coordinator_count)
  var found = all.filter(each => @connects(node, each)), next = 0
  while next < found.size {
    for each in all {
      if @connects(found[next], each) { found.push_unique(each) }
    }

    next += 1
  }

  found
}

// The storefront can only reach coordinator-1, which can reach none of the three acceptors.
pub fn behind_one(count: Size) -> Layout {
  Layout.new(count, 3, (id, other) => match other {
    :storefront => id == 0
    :acceptor(_) => id != 0
    :coordinator(_) | :service(_) => true
  })
}

// The same, but the coordinators stand in a line, and only the last can reach a majority.
pub fn line_behind_one(count: Size) -> Layout {
  Layout.new(count, 3, (id, other) => match other {
    :storefront => id == 0
    :acceptor(acceptor) => id != 0 and (acceptor == 2 or id == count - 1)
    :coordinator(next) => next == id + 1
    :service(_) => true
  })
}

// The coordinators are numbered from 1 here, as they are in a scenario. `contacts` has those that
// each of the `waiters` is linked to, and only `decider` is linked to the three acceptors.
fn tree(count: Size, links: [(Int, Int)], contacts: [List<Int>], decider: Int) -> Layout {
  Layout.new(count, 3, (id, other) => match other {
    :coordinator(peer) => links.has((id + 1, peer + 1)) or links.has((peer + 1, id + 1))
    :acceptor(_) => id + 1 == decider
    else => contacts[waiters.find(other) else panic("it's a waiter")].has(id + 1)
  })
}

pub const all_twenty: List<Int> = List.filled_by(20, id => id + 1)

// Nine coordinators branch off coordinator-10. So do 11 and 12 in a line, and 13 to 20 in another.
pub fn branching(contacts: [List<Int>]) -> Layout {
  links = List.filled_by(9, at => (at + 1, 10))
    + [(10, 11), (11, 12), (10, 13)]
    + List.filled_by(7, at => (at + 13, at + 14))
  tree(20, links, contacts, decider: 20)
}

// A tree of any shape from a line to a star. Each waiter is linked to one coordinator, or to all.
pub fn draw_tree(count: Size, edit rng: Rng) -> Layout {
  var ids = List.filled_by(count, id => id + 1)
  rng.shuffle(edit ids)
  (hub, spokes) = (rng.below(count), [0, 30, 70, 100][rng.below(4)])
  links = List.filled_by(count - 1, at => {
    parent = if rng.below(100) < spokes { min(hub, at) } else { at }
    (ids[parent], ids[at + 1])
  })

  contacts = waiters.map(_ => if rng.below(4) == 0 { copy ids } else { [ids[rng.below(count)]] })
  tree(count, links, contacts, decider: ids[rng.below(count)])
}

// The coordinators stand in a line, with those who wait at one end and the acceptors at the other.
// A few of those links are missing, there may be others, and a few nodes are down.
fn draw_line(count: Size, acceptor_count: Size, edit rng: Rng) -> Layout {
  var places = List.filled_by(count, place => place)
  rng.shuffle(edit places)
  (gaps, shortcuts) = ([0, 0, 10][rng.below(3)], [0, 0, 5, 30][rng.below(4)])
  var layout = Layout.new(count, acceptor_count, (id, other) => {
    is_in_line = match other {
      :coordinator(peer) => (places[peer] - places[id]).abs() == 1
      :acceptor(acceptor) => places[id] == count - 1 or acceptor < acceptor_count / 2
      :storefront | :service(_) => places[id] == 0
    }

    chance = if is_in_line { 100 - gaps } else { shortcuts }
    rng.below(100) < chance
  })

  for node in drawn.all_nodes(count, acceptor_count) {
    if rng.below(100) < gaps { layout.down.add(node) }
  }

  layout
}

// The scenario's lines for changing to this layout, while some of the nodes reboot.
fn Layout.change_lines(self, before: Layout, at: Int, edit rng: Rng) -> Text {
  var text = before.link_lines("mend", at) + @cut_lines(at)
  for node in drawn.all_nodes(@coordinator_count, @acceptor_count) {
    if @down.has(node) or rng.below(5) == 0 { text.add("at {at}ms crash {node.label()}\n") }
    if not @down.has(node) { text.add("at {at}ms restart {node.label()}\n") }
  }

  text
}

// A run of one order, and its last layout. That changes up to three times: as the order is placed,
// soon after, and much later.
pub fn draw_run(settings: Str, count: Size, seed: u64) -> (Simulation, Layout) {
  var rng = random.stream(seed, 1)
  acceptor_count = rng.between(1, 3)
  var layout = Layout { coordinator_count: count, acceptor_count }
  var text = """
    {settings}
    seed {seed}
    coordinators {count}
    acceptors {acceptor_count}
    delay 1ms 8ms
    item milk 1
    courier ana 1
    at 0ms order a via coordinator-{rng.between(1, count)}: {rng.between(1, 2)} milk, courier ana

    """
  for at in [rng.below(30), 30 + rng.below(2000), 300_000].first_items(rng.between(1, 3)) {
    before = replace(edit layout, draw_line(count, acceptor_count, edit rng))

    // An outage of the acceptors keeps the order open until the last layout.
    if at < 300_000 and rng.below(2) == 0 { layout.down.extend(acceptors(acceptor_count)) }
    text.add(layout.change_lines(before, at, edit rng))
  }

  (start(text), layout)
}
