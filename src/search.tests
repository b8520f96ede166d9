// The search, by which an outcome gets along a chain of coordinators.
import server/scenarios { CommandResult }
import ./basket { Service }
import ./commands { expect_report, run_tool }
import ./drawn { TwoToFour, UpToFive }
import ./layouts { Layout, all_twenty, behind_one, branching, draw_run, draw_tree, line_behind_one }
import ./mail { Envelope }
import ./network { Parcel }
import ./report
import ./runs { acceptors, alice, coordinators, run_to_end, shop, start, waiters }
import ./scenario { Delay, Weather }
import ./simulation { Simulation }
import ./soundness { expect_sound_steps }

// ---- When one coordinator takes its turns

// The timeouts, of the first 30, at which it asks the others.
fn turns(coordinators: Size, asker: Node, asked_until: Size) -> List<Int> {
  var search = Search.new(), taken = List<Int>()
  for tries in 1..=30 {
    if tries <= asked_until { search.note_question(asker) }
    if search.take_turn(tries, coordinators, is_helping: false) { taken.push(tries) }
  }

  taken
}

test turns {
  2, :storefront, 12       => [10, 11, 12]
  2, :service(:depot), 9   => []
  10, :service(:depot), 21 => [20, 24]
  10, :coordinator(3), 1   => [10, 20, 24, 28]
  16, :storefront, 30      => []
}

test "the first coordinator to ask gets one extra turn, at the next timeout" {
  is_helping = each(false, true)
  var search = Search.new()
  for tries in 12..=13 {
    search.note_question(:coordinator(tries))
    expect search.take_turn(tries, 50, is_helping) == (tries == 12)
  }
}

test "a helper asks at its first timeout, and then at one in every tenth of the coordinators" {
  (coordinators, expected): (Size, List<Int>) = each((10, [1, 2, 3, 4]), (21, [1, 4]), (5000, [1]))
  var search = Search.new()
  for tries in 1..=4 {
    expect search.take_turn(tries, coordinators, is_helping: true) == expected.has(tries)
  }
}

test "the first 19 coordinators that ask are remembered, once each" {
  var search = Search.new()
  for id in [30, 30, 1] { search.note_question(:coordinator(id)) }
  for id in 1..30 { search.note_question(:coordinator(id)) }
  expect search.askers == [30] + List.filled_by(18, id => id + 1)
}

// A unit is 35ms here.
test "a helper works alone for ten units, and then pauses for 32 times the coordinators squared" {
  (tries, units) = each((1, 10), (2, 288), (1000, 288))
  three = Scenario { coordinators: 3, weather: Weather { delay: Delay { low: 2, high: 7 } } }
  var rng = random.new(1)
  drawn = Set.of(List.filled_by(20, _ => helper_wait(three, tries, edit rng)))
  expect drawn.size > 1 and drawn.all(each => units * 35 <= each < (units + 3) * 35)
}

// ---- Small cases, through the command

test "a hold ends by way of a coordinator that can't reach the acceptors" with scenarios {
  input = """
    item milk 1
    courier ana 1
    at 0ms order a: 1 milk, courier ana
    at 15ms cut coordinator-1 acceptor-1
    at 15ms cut coordinator-1 acceptor-2
    at 15ms cut depot coordinator-2
    """
  result = run_tool("run", input)
  lines = result.stdout.lines()
  expect lines[0] == "order a: committed at 270ms by coordinator-2"
  expect lines[1].starts_with("  depot      voted yes  chosen yes  sold 1 milk at ")
  expect result.exit_code == 0
}

const milk_sold_at_50ms = """
    depot      voted yes  chosen yes  sold 1 milk at 50ms
    courier    voted yes  chosen yes  booked courier ana at 50ms
    promotion  voted yes  chosen yes  held nothing

               stock  free  held  used
  item milk        1     0     0     1
  courier ana      1     0     0     1

  1 committed, 0 aborted, 0 undecided, 0 holds still open

  """

// Only coordinator-1 hears the votes, and the storefront loses its link to that one.
const out_of_touch = """
  item milk 1
  courier ana 1
  at 0ms order a: 1 milk, courier ana
  at 15ms cut storefront coordinator-1

  """

const second_is_cut_off =
  "at 0ms cut coordinator-2 acceptor-1\nat 0ms cut coordinator-2 acceptor-2\n"

test "the storefront hears through another coordinator, and the first decision is named"
    with scenarios {
  input = each(
    "{out_of_touch}{second_is_cut_off}",
    out_of_touch + [1, 2, 3].map(id => "at 45ms crash acceptor-{id}\n").join(""),

    // The decider dies, and coordinator-3 has never heard of the order.
    """
      coordinators 3
      {out_of_touch}{second_is_cut_off}
      at 0ms cut storefront coordinator-3
      at 45ms crash coordinator-1
      """,
  )
  expected = "order a: committed at 40ms by coordinator-1\n{milk_sold_at_50ms}"
  expect_report(input, expected)
}

test "an abort is passed along a chain of coordinators" with scenarios {
  input = """
    coordinators 3
    {out_of_touch.replace("1 milk", "2 milk")}{second_is_cut_off}
    at 0ms cut coordinator-3 acceptor-1
    at 0ms cut coordinator-3 acceptor-2
    at 0ms cut coordinator-1 coordinator-2
    at 0ms cut storefront coordinator-3
    """
  expected = """
    order a: aborted at 40ms by coordinator-1
      depot      voted no   chosen no   held nothing: wanted 2 milk, with 1 free
      courier    voted yes  chosen yes  released courier ana at 50ms
      promotion  voted yes  chosen yes  held nothing

                 stock  free  held  used
    item milk        1     1     0     0
    courier ana      1     1     0     0

    0 committed, 1 aborted, 0 undecided, 0 holds still open

    """
  expect_report(input, expected)
}

test "a hold ends along a line of four coordinators" with scenarios {
  input = """
    coordinators 4
    acceptors 1
    item milk 1
    courier ana 1
    at 0ms order a via coordinator-4: 1 milk, courier ana
    at 25ms cut coordinator-1 acceptor-1
    at 25ms cut coordinator-2 acceptor-1
    at 25ms cut coordinator-3 acceptor-1
    at 25ms cut coordinator-1 coordinator-3
    at 25ms cut coordinator-1 coordinator-4
    at 25ms cut coordinator-2 coordinator-4
    at 25ms cut depot coordinator-2
    at 25ms cut depot coordinator-3
    at 25ms cut depot coordinator-4
    """
  expected = """
    order a: committed at 40ms by coordinator-4
      depot      voted yes  chosen yes  sold 1 milk at 17767ms
      courier    voted yes  chosen yes  booked courier ana at 50ms
      promotion  voted yes  chosen yes  held nothing

                 stock  free  held  used
    item milk        1     0     0     1
    courier ana      1     0     0     1

    1 committed, 0 aborted, 0 undecided, 0 holds still open

    """
  expect_report(input, expected)
}

test "with no chain of coordinators, the storefront goes on waiting" with scenarios {
  input = "{out_of_touch}{second_is_cut_off}at 15ms cut coordinator-1 coordinator-2"
  heading = "order a: committed at 40ms by coordinator-1, but the storefront hasn't heard"
  expect_report(input, "{heading}\n{milk_sold_at_50ms}", exit_code: 1)
}

test "--trace shows what the coordinators send each other, and what a cut stops" with scenarios {
  input = "{out_of_touch}{second_is_cut_off}at 0ms cut coordinator-1 coordinator-2\n"
  question = "a: coordinator-2 -> coordinator-1: what is the outcome?"
  trace = run_tool("run --trace", "{input}at 1m mend coordinator-1 coordinator-2").stdout
  steps = trace.lines().filter_map(line => line.cut_text("ms  ").1)
  passed_on = steps.filter(step => step.count("coordinator-") == 2 and step.starts_with("a: "))
  expect passed_on[0] == "{question} (lost: the link is cut)"
  expect passed_on.last_items(2) == [question, "a: coordinator-1 -> coordinator-2: committed"]
  expect steps.last() == "a: coordinator-2 -> storefront: committed"
}

test "coordinators that all lack a majority don't make an outcome up" with scenarios {
  input = """
    coordinators 3
    item milk 1
    courier ana 1
    at 0ms crash acceptor-1
    at 0ms crash acceptor-2
    at 0ms order a: 1 milk, courier ana
    """
  expected = """
    order a: undecided
      depot      voted yes  nothing chosen  still holds 1 milk since 20ms
      courier    voted yes  nothing chosen  still holds courier ana since 20ms
      promotion  voted yes  nothing chosen  held nothing

                 stock  free  held  used
    item milk        1     0     1     0
    courier ana      1     0     1     0

    0 committed, 0 aborted, 1 undecided, 2 holds still open

    """
  expect_report(input, expected, exit_code: 1)
}

test "coordinators send each other nothing about an order that's decided soon" with scenarios {
  input =
    "acceptors 1\ncoordinators 3\nitem milk 1\ncourier ana 1\nat 0ms order a: 1 milk, courier ana"
  expected = """
         0ms  a: placed
        10ms  a: storefront -> coordinator-1: here is an order
        20ms  a: coordinator-1 -> depot: check your part and vote
        20ms  a: coordinator-1 -> courier: check your part and vote
        20ms  a: coordinator-1 -> promotion: check your part and vote
        30ms  a: depot -> acceptor-1: depot's vote: propose yes in ballot 0
        30ms  a: courier -> acceptor-1: courier's vote: propose yes in ballot 0
        30ms  a: promotion -> acceptor-1: promotion's vote: propose yes in ballot 0
        40ms  a: acceptor-1 -> coordinator-1: depot's vote: accepted yes in ballot 0
        40ms  a: acceptor-1 -> coordinator-1: courier's vote: accepted yes in ballot 0
        40ms  a: acceptor-1 -> coordinator-1: promotion's vote: accepted yes in ballot 0
        50ms  a: coordinator-1 -> depot: committed
        50ms  a: coordinator-1 -> courier: committed
        50ms  a: coordinator-1 -> promotion: committed
        50ms  a: coordinator-1 -> storefront: committed

    order a: committed at 40ms by coordinator-1
    {milk_sold_at_50ms}
    """
  expect run_tool("run --trace", input) == CommandResult { stdout: expected }
}

// ---- Timers and crashes during a search

test "during a search, a dead node does nothing, and one that waits has one timer" (
  seed: u64,
  count: TwoToFour,
) {
  (run, _) = draw_run("loss 10%\nlate 5%\nduplicates 10%\nstop 30s", count, seed)
  expect_sound_steps(run, 30_000)
}

// A unit is 40ms here.
test "a coordinator only writes to one that has asked it, or after ten units without deciding" (
  seed: u64,
  count: TwoToFour,
) {
  var run = draw_run("late 5%\nduplicates 10%\nstop 6m", count, seed).0
  var working_since = Map<Node, Int>(), asked = Set<(Node, Node)>()
  loop {
    first_new = run.agenda.next_number
    step = run.step() else break
    if step is :arrived(parcel, :delivered) and parcel.envelope.body is :ask {
      asked.add((parcel.from, parcel.envelope.to))
    }

    for node in waiters + coordinators(run.plan.coordinators) {
      if run.cluster.is_waiting(0, node) {
        _ = working_since.get_or_insert(node, run.now)
      } else {
        _ = working_since.swap_remove(node)
      }
    }

    for entry in run.agenda.entries.unordered() {
      :arrival(Parcel { from, envelope: Envelope { to, body }, .. }) = entry.pending else continue
      if entry.number < first_new or (from, to) is not (:coordinator(_), :coordinator(_)) {
        continue
      }

      if body is :decided(_) {
        expect asked.has((to, from))
      } else {
        expect working_since.get(from) is some(since) and run.now - since >= 10 * 40
      }
    }
  }
}

// The depot's vote is missing, and the acceptors die once they've made their promises for it.
test "a search only replaces a backoff, and never puts off one of a coordinator's fixed waits" {
  outage = "at 0ms crash depot\nat 135ms crash acceptor-1\nat 135ms crash acceptor-2\n"
  var run = start("stop 1m\n{shop}{alice}{outage}"), seen = Set<Bool>()
  first = Node.coordinator(0)
  while run.step() is some(step) {
    if step is not :timed_out(_, :coordinator(0)) { continue }
    asked = simulation.reached_by_search(run, 0, first)
    is_kept = run.cluster.is_pressing(0, first) or run.hosts[first].waits[0].tries < 10
    expect (asked.hosts[first].timer(0) == run.hosts[first].timer(0)) == is_kept
    seen.add(is_kept)
  }

  expect seen.size == 2
}

// The services die once they've voted, so the storefront is all that's left to wait.
fn lone_storefront(layout: Layout) -> Text {
  crashes = Service.all.map(service => "at 25ms crash {service.name}\n").join("")
  "coordinators {layout.coordinator_count}\n{shop}{alice}{crashes}{layout.cut_lines(0)}"
}

// A helper's pause is longer than the whole time from the repair to the default stop.
test "a helper that the storefront gets through to doesn't sit out its pause" {
  outage = "{lone_storefront(behind_one(50))}at 35ms crash acceptor-1\nat 35ms crash acceptor-2\n"
  repair = "at 3h restart acceptor-1\nat 3h mend storefront coordinator-7\n"
  expect run_to_end("stop 2h\n{outage}").cluster.is_helping(0, :coordinator(6))
  run = run_to_end(outage + repair)
  expect run.cluster.checkouts[0].receipt == :committed
  expect run.timelines[0].decided is some((at, :coordinator(6))) and at < 3 * 3_600_000 + 120_000
}

test "a coordinator that restarts before its answer comes keeps that, until it crashes again" {
  setup = lone_storefront(behind_one(2))
  var run = start(setup)
  while run.step() is some(step) {
    if step is :arrived(Parcel { from: :coordinator(0), envelope, .. }, :delivered)
        and envelope.body is :ask {
      break
    }
  }

  reboot = "at {run.now}ms crash coordinator-1\nat {run.now}ms restart coordinator-1\n"
  text = "stop {run.now + 200}ms\n{setup}{reboot}at {run.now}ms crash storefront\n"
  expect run_to_end(text).cluster.checkouts[0].stages[0] == :done(:committed)
  again = run_to_end("{text}at {run.now + 200}ms crash coordinator-1")
  expect again.cluster.checkouts[0].stages[0] == :idle
}

// ---- Rule 6 in NOTES.md, with who should hear the outcome worked out from the links alone

fn expect_rule_6(take run: Simulation, layout: Layout) {
  // The first to have the outcome is the one that's named, and only an acceptor can give it that.
  var decided: (Int, Node)? = none
  while run.step() is some(step) {
    if decided is none and run.cluster.checkouts[0].outcome is not none {
      :arrived(Parcel { from: :acceptor(_), envelope, .. }, :delivered) = step else panic("made up")
      decided = (run.now, envelope.to)
    }
  }

  expect run.timelines[0].decided == decided
  checkout = run.cluster.checkouts[0]
  chosen = checkout.votes.map(vote => vote.chosen()?.vote)
  if checkout.outcome is some(outcome) {
    expect not chosen.has(none) and (outcome == :aborted) == chosen.has(:no)
  }

  if drawn.is_finished(run, 0) { return }
  for waiter in waiters {
    is_waiting = match waiter {
      :service(service) => run.cluster.services[Int(service)].records[0] is :holding(_)
      else => checkout.receipt is none
    }

    if not is_waiting { continue }
    for coordinator in layout.chained_to(waiter) {
      :coordinator(id) = coordinator else panic("a chain has only coordinators")
      reached = acceptors(run.plan.acceptors).count(each => layout.connects(coordinator, each))
      expect checkout.stages[id] is not :done(_) and 2 * reached <= run.plan.acceptors
    }
  }
}

type UpToTen = Int where 1 <= it <= 10

test "with no loss, nobody who's chained to an answer still waits at the default stop time" (
  seed: u64,
  count: UpToTen,
) {
  set_time_limit(120s)
  (run, layout) = draw_run(each("", "late 50%\nduplicates 20%"), count, seed)
  expect_rule_6(run, layout)
}

test "with loss, nobody who's chained to an answer waits for good" (seed: u64, count: UpToFive) {
  set_time_limit(120s)
  (run, layout) = draw_run("loss 30%\nlate 5%\nduplicates 10%\nstop 30m", count, seed)
  expect_rule_6(run, layout)
}

// ---- How long a search takes

// README.md says about 32 times the square of the coordinators, in units. This allows 40 times.
test "with more than ten coordinators, the outcome gets along a chain of them all" {
  count = each(11, 40)
  run = run_to_end("stop {40 * count * count * 50}ms\n{lone_storefront(line_behind_one(count))}")
  expect run.cluster.checkouts[0].receipt == :committed
  expect run.timelines[0].decided?.1 == :coordinator(count - 1)
}

fn expect_sale(text: Str) {
  run = run_to_end(text)
  expect report.is_settled(run) and run.cluster.services[0].records[0] is :sold(_)
}

test "the depot hears by the default stop time, on a branch of a chain of 20" {
  set_time_limit(120s)
  layout = branching([[1], [12], [1], [1]])
  expect_sale("seed {each(1..=100)}\n{layout.scenario(first: 1)}")
}

// If coordinator-1 is first, it can't decide. The depot and the courier desk then call on every
// coordinator before they hear, so none is a helper when the storefront's search comes along.
test "so does the storefront, wherever the order starts" {
  set_time_limit(120s)
  layout = branching([[12], all_twenty, all_twenty, [1]])
  expect_sale("seed {each(1..=10)}\n{layout.scenario(first: each(20, 1))}")
}

test "the storefront hears along a chain of 20 that branches" with scenarios {
  layout = branching([[12], all_twenty, all_twenty, [1]])
  expected = "order a: committed at 40ms by coordinator-20\n{milk_sold_at_50ms}"
  expect_report("seed 9\n{layout.scenario(first: 20)}", expected)
}

type UpToTwenty = Int where 1 <= it <= 20

// When a search starts is up to one coordinator's luck, and not the network's shape. After that, a
// link may take 40 units of 50ms, where one pause of a coordinator can take 640, or 12,800.
test "with up to 20 coordinators, a search doesn't pause on its way, whatever the shape" (
  seed: u64,
  drawn_count: UpToTwenty,
) {
  set_time_limit(120s)
  var rng = random.stream(seed, 2)
  count = each(drawn_count, 20)
  layout = draw_tree(count, edit rng)
  text = layout.scenario(first: rng.between(1, count), cut_at: 25 * rng.below(2))
  var run = start("seed {seed}\nstop 1h\n{text}")
  var began: List<Int?> = List.filled(waiters.size, none)
  var timeouts = Map<Node, Int>(), is_too_soon = false, held_until = 0
  while run.step() is some(step) {
    // Only a helper may ask the others before its tenth timeout, so the search can wait for that.
    if is_too_soon { held_until = run.now }
    if step is :timed_out(_, node) { timeouts.increment(node) }
    is_too_soon = coordinators(count).any(
      node => run.cluster.is_waiting(0, node)
        and not run.cluster.is_helping(0, node)
        and (timeouts.get(node) else 0) < 10
    )

    :arrived(Parcel { from: :coordinator(id), envelope, .. }, _) = step else continue
    for at, waiter in waiters {
      if drawn.is_finished(run, 0) or not run.cluster.is_waiting(0, waiter) { continue }
      if began[at] is some(since) {
        expect run.now <= max(since, held_until) + count * 40 * 50
      } else if envelope.body is :ask and layout.connects(waiter, :coordinator(id)) {
        began[at] = run.now
      }
    }
  }

  expect report.is_settled(run)
}

// ---- What a search costs

// Most of the acceptors are down for good. The search is every message between coordinators, and
// all the steps of those that only coordinators have called on. The rest would happen without it.
test "for an order that can't finish, the search takes fewer steps than the rest of the run" {
  set_time_limit(120s)
  (acceptors, coordinators, stop) =
    each((3, 2, ""), (1, 10, ""), (15, 10, ""), (3, 20, ""), (3, 40, "stop 3h"), (3, 100, ""))
  (dead, is_behind_one) = each(
    (0, false),
    (3, false),
    (3, true),   // Only the storefront waits, and it has to wake the others through coordinator-1.
    (4, false),  // Nobody waits.
  )
  var scenario = "acceptors {acceptors}\ncoordinators {coordinators}\n{stop}\n{runs.one_order}"
  for id in acceptors / 2..acceptors { scenario.add("at 0ms crash acceptor-{id + 1}\n") }
  for name in ["depot", "courier", "promotion", "storefront"].first_items(dead) {
    scenario.add("at 25ms crash {name}\n")
  }

  for id in 2..=coordinators {
    if is_behind_one { scenario.add("at 0ms cut storefront coordinator-{id}\n") }
  }

  var run = start(scenario), called = Set<Node>(), search = 0, rest = 0
  while run.step() is some(step) {
    is_search = match step {
      :scripted(_) | :retry_due(_) => continue
      :timed_out(_, node) => node is :coordinator(_) and not called.has(node)
      :arrived(Parcel { from, envelope: Envelope { to, .. }, .. }, fate) => match (from, to) {
        (:coordinator(_), :coordinator(_)) => true
        (:coordinator(_), :acceptor(_)) => not called.has(from)
        (:acceptor(_), _) => not called.has(to)
        else => {
          if fate is :delivered { called.add(to) }
          false
        }
      }
    }

    if is_search { search += 1 } else { rest += 1 }
  }

  expect run.cluster.checkouts[0].outcome is none
  expect search < rest and (dead < 4 or search == 0)
}

// When a coordinator was first asked by another, and how many steps the run took after that.
fn search_cost(scenario: Str) -> (Int, Int) {
  var run = start(scenario), began: Int? = none, steps = 0
  while run.step() is some(step) {
    if began is some(at) {
      if run.now > at { steps += 1 }
    } else if step is :arrived(Parcel { from: :coordinator(_), envelope, .. }, :delivered)
        and envelope.body is :ask {
      began = run.now
    }
  }

  expect run.cluster.checkouts[0].outcome is none
  (began else panic("there's a search"), steps)
}

// Only the storefront waits, and it can only reach coordinator-1, so that one begins the search.
test "a search that outlives the coordinator that began it costs no more than if that had lived" {
  set_time_limit(120s)
  (acceptors, coordinators) = each((1, 2), (3, 2), (15, 2), (1, 10), (15, 20), (3, 40))
  var scenario = "stop 6h\nacceptors {acceptors}\ncoordinators {coordinators}\n{runs.one_order}"
  for id in acceptors / 2..acceptors { scenario.add("at 0ms crash acceptor-{id + 1}\n") }
  for id in 2..=coordinators { scenario.add("at 0ms cut storefront coordinator-{id}\n") }
  for name in ["depot", "courier", "promotion"] {
    scenario.add("at 0ms cut {name} coordinator-1\n")
  }

  // The same goes for a search that outlives everyone who waited.
  (began, alive) = search_cost(scenario)
  for name in ["coordinator-1", "storefront"] {
    (_, dead) = search_cost("{scenario}at {began + 1}ms crash {name}")
    expect dead <= alive
  }
}
