// Checks rules 8 and 9 in NOTES.md: a finished order costs no more time, and nobody who waits on an
// unfinished one is given up on.
import tasks
import server/scenarios { CommandResult }
import ./agenda { Entry }
import ./commands { expect_report, run_tool }
import ./drawn { Sketch, TwoToFour }
import ./layouts { draw_run }
import ./network { Parcel }
import ./runs { run_to_end, settles, shop, start }
import ./simulation { Simulation }
import ./soundness { expect_sound_steps }

// ---- The run stops following a finished order

test "a year passes between two orders, with a coordinator cut off from the acceptors"
    with scenarios {
  input = """
    item milk 2
    courier ana 2
    at 0ms cut coordinator-1 acceptor-1
    at 0ms cut coordinator-1 acceptor-2
    at 0ms order a: 1 milk, courier ana
    at 365d order b: 1 milk, courier ana
    """
  expected = """
    order a: committed at 270ms by coordinator-2
      depot      voted yes  chosen yes  sold 1 milk at 280ms
      courier    voted yes  chosen yes  booked courier ana at 280ms
      promotion  voted yes  chosen yes  held nothing

    order b: committed at 31536000270ms by coordinator-2
      depot      voted yes  chosen yes  sold 1 milk at 31536000280ms
      courier    voted yes  chosen yes  booked courier ana at 31536000280ms
      promotion  voted yes  chosen yes  held nothing

                 stock  free  held  used
    item milk        2     0     0     2
    courier ana      2     0     0     2

    2 committed, 0 aborted, 0 undecided, 0 holds still open

    """
  expect_report(input, expected)
}

test "an order finishes without its first coordinator, which is cut off for a year" with scenarios {
  input = """
    stop 365d
    item milk 1
    courier ana 1
    at 0ms order a: 1 milk, courier ana
    at 25ms cut coordinator-1 acceptor-1
    at 25ms cut coordinator-1 acceptor-2
    at 25ms cut coordinator-1 acceptor-3
    at 25ms cut coordinator-1 coordinator-2
    at 25ms cut coordinator-1 storefront
    at 25ms cut coordinator-1 depot
    at 25ms cut coordinator-1 courier
    at 25ms cut coordinator-1 promotion
    """
  expected = """
    order a: committed at 270ms by coordinator-2
      depot      voted yes  chosen yes  sold 1 milk at 280ms
      courier    voted yes  chosen yes  booked courier ana at 280ms
      promotion  voted yes  chosen yes  held nothing

                 stock  free  held  used
    item milk        1     0     0     1
    courier ana      1     0     0     1

    1 committed, 0 aborted, 0 undecided, 0 holds still open

    """
  expect_report(input, expected)
}

test "orders finish though a service that holds nothing can't hear of that for a year"
    with scenarios {
  input = """
    item milk 3
    courier ana 3
    at 0ms order a: 1 milk, courier ana
    at 0ms order b: 1 milk, courier ana
    at 0ms order c: 1 milk, courier ana
    at 25ms cut promotion coordinator-1
    at 25ms cut promotion coordinator-2
    at 365d restock item milk 1
    """
  expected = """
    order a: committed at 40ms by coordinator-1
      depot      voted yes  chosen yes  sold 1 milk at 50ms
      courier    voted yes  chosen yes  booked courier ana at 50ms
      promotion  voted yes  chosen yes  held nothing

    order b: committed at 40ms by coordinator-1
      depot      voted yes  chosen yes  sold 1 milk at 50ms
      courier    voted yes  chosen yes  booked courier ana at 50ms
      promotion  voted yes  chosen yes  held nothing

    order c: committed at 40ms by coordinator-1
      depot      voted yes  chosen yes  sold 1 milk at 50ms
      courier    voted yes  chosen yes  booked courier ana at 50ms
      promotion  voted yes  chosen yes  held nothing

                 stock  free  held  used
    item milk        4     1     0     3
    courier ana      3     0     0     3

    3 committed, 0 aborted, 0 undecided, 0 holds still open

    """
  expect_report(input, expected)
}

test "an attempt and its retry both finish, with a coordinator cut off for a year" with scenarios {
  input = """
    retry 1 1s
    item milk 0
    courier ana 1
    at 0ms cut coordinator-1 acceptor-1
    at 0ms cut coordinator-1 acceptor-2
    at 0ms order a: 1 milk, courier ana
    at 1s restock item milk 1
    at 365d restock courier ana 1
    """
  expected = """
    order a: aborted at 270ms by coordinator-2
      depot      voted no   chosen no   held nothing: wanted 1 milk, with 0 free
      courier    voted yes  chosen yes  released courier ana at 280ms
      promotion  voted yes  chosen yes  held nothing

    order a#2: committed at 1320ms by coordinator-2
      depot      voted yes  chosen yes  sold 1 milk at 1330ms
      courier    voted yes  chosen yes  booked courier ana at 1330ms
      promotion  voted yes  chosen yes  held nothing

                 stock  free  held  used
    item milk        1     0     0     1
    courier ana      2     1     0     1

    1 committed, 0 aborted, 0 undecided, 0 holds still open, 1 retry

    """
  expect_report(input, expected)
}

test "the trace has no timeout after the order has finished" with scenarios {
  input = """
    acceptors 1
    item milk 1
    courier ana 1
    at 0ms order a: 1 milk, courier ana
    at 25ms cut coordinator-1 acceptor-1
    at 1d restock item milk 1
    """
  expected = """
         0ms  a: placed
        10ms  a: storefront -> coordinator-1: here is an order
        20ms  a: coordinator-1 -> depot: check your part and vote
        20ms  a: coordinator-1 -> courier: check your part and vote
        20ms  a: coordinator-1 -> promotion: check your part and vote
        25ms  the link between coordinator-1 and acceptor-1 is cut
        30ms  a: depot -> acceptor-1: depot's vote: propose yes in ballot 0
        30ms  a: courier -> acceptor-1: courier's vote: propose yes in ballot 0
        30ms  a: promotion -> acceptor-1: promotion's vote: propose yes in ballot 0
        40ms  a: acceptor-1 -> coordinator-1: depot's vote: accepted yes in ballot 0 (lost: the link is cut)
        40ms  a: acceptor-1 -> coordinator-1: courier's vote: accepted yes in ballot 0 (lost: the link is cut)
        40ms  a: acceptor-1 -> coordinator-1: promotion's vote: accepted yes in ballot 0 (lost: the link is cut)
        60ms  a: coordinator-1 times out
        70ms  a: coordinator-1 -> depot: check your part and vote
        70ms  a: coordinator-1 -> courier: check your part and vote
        70ms  a: coordinator-1 -> promotion: check your part and vote
        80ms  a: depot -> acceptor-1: depot's vote: propose yes in ballot 0
        80ms  a: courier -> acceptor-1: courier's vote: propose yes in ballot 0
        80ms  a: promotion -> acceptor-1: promotion's vote: propose yes in ballot 0
        90ms  a: acceptor-1 -> coordinator-1: depot's vote: accepted yes in ballot 0 (lost: the link is cut)
        90ms  a: acceptor-1 -> coordinator-1: courier's vote: accepted yes in ballot 0 (lost: the link is cut)
        90ms  a: acceptor-1 -> coordinator-1: promotion's vote: accepted yes in ballot 0 (lost: the link is cut)
       110ms  a: coordinator-1 times out
       120ms  a: coordinator-1 -> acceptor-1: depot's vote: prepare ballot 1.1 (lost: the link is cut)
       120ms  a: coordinator-1 -> acceptor-1: courier's vote: prepare ballot 1.1 (lost: the link is cut)
       120ms  a: coordinator-1 -> acceptor-1: promotion's vote: prepare ballot 1.1 (lost: the link is cut)
       220ms  a: depot times out
       220ms  a: courier times out
       220ms  a: promotion times out
       230ms  a: depot -> coordinator-2: what is the outcome?
       230ms  a: courier -> coordinator-2: what is the outcome?
       230ms  a: promotion -> coordinator-2: what is the outcome?
       240ms  a: coordinator-2 -> acceptor-1: depot's vote: prepare ballot 1.2
       240ms  a: coordinator-2 -> acceptor-1: courier's vote: prepare ballot 1.2
       240ms  a: coordinator-2 -> acceptor-1: promotion's vote: prepare ballot 1.2
       250ms  a: acceptor-1 -> coordinator-2: depot's vote: promised ballot 1.2, having accepted yes in ballot 0
       250ms  a: acceptor-1 -> coordinator-2: courier's vote: promised ballot 1.2, having accepted yes in ballot 0
       250ms  a: acceptor-1 -> coordinator-2: promotion's vote: promised ballot 1.2, having accepted yes in ballot 0
       260ms  a: coordinator-2 -> acceptor-1: depot's vote: propose yes in ballot 1.2
       260ms  a: coordinator-2 -> acceptor-1: courier's vote: propose yes in ballot 1.2
       260ms  a: coordinator-2 -> acceptor-1: promotion's vote: propose yes in ballot 1.2
       270ms  a: acceptor-1 -> coordinator-2: depot's vote: accepted yes in ballot 1.2
       270ms  a: acceptor-1 -> coordinator-2: courier's vote: accepted yes in ballot 1.2
       270ms  a: acceptor-1 -> coordinator-2: promotion's vote: accepted yes in ballot 1.2
       280ms  a: coordinator-2 -> depot: committed
       280ms  a: coordinator-2 -> courier: committed
       280ms  a: coordinator-2 -> promotion: committed
       280ms  a: coordinator-2 -> storefront: committed
    86400000ms  depot restocks milk by 1

    order a: committed at 270ms by coordinator-2
      depot      voted yes  chosen yes  sold 1 milk at 280ms
      courier    voted yes  chosen yes  booked courier ana at 280ms
      promotion  voted yes  chosen yes  held nothing

                 stock  free  held  used
    item milk        2     1     0     1
    courier ana      1     0     0     1

    1 committed, 0 aborted, 0 undecided, 0 holds still open

    """
  expect run_tool("run --trace", input) == CommandResult { stdout: expected }
}

// Only mail that arrives may put anything on the agenda for a finished attempt, be it mail or a
// timer. Each reply is a stage further on, so that soon dies out.
fn expect_finished_attempts_to_rest(take run: Simulation) {
  loop {
    first_new = run.agenda.next_number
    finished_before = List.filled_by(run.timelines.size, attempt => drawn.is_finished(run, attempt))
    step = run.step() else break
    if step is :timed_out(attempt, _) { expect not finished_before[attempt] }
    for entry in run.agenda.entries.unordered() {
      attempt = entry.attempt() else continue
      if entry.number >= first_new and finished_before.get(attempt) == true {
        expect step is :arrived(parcel, :delivered) and parcel.attempt == attempt
      }
    }
  }
}

fn Entry.attempt(self) -> Size? {
  match @pending {
    :arrival(Parcel { attempt, .. }) | :timer(attempt, _) => attempt
    :scripted(_) | :retry(_) => none
  }
}

// The links that leave a node waiting for an outcome which the others can hear.
fn isolation(sketch: Sketch, node: Str, at: u8) -> Text {
  others = sketch.nodes().filter(each => each is :coordinator(_) | :acceptor(_))
  others.map(other => "at {at}ms cut {node} {other.label()}\n").join("")
}

test "nothing is done about a finished attempt but to answer its mail" (sketch: Sketch, at: u8) {
  set_time_limit(120s)
  node = each("promotion", "coordinator-1")
  ending = "{isolation(sketch, node, at)}at 1s crash {node}\nat 1500ms restart {node}\n"
  plan = sketch.plan("stop 2s\n{each("", "retry 2 10ms")}", ending)
  expect_finished_attempts_to_rest(Simulation.new(plan))
}

test "nor is anything done about one that finishes after a search" (seed: u64, count: TwoToFour) {
  set_time_limit(120s)
  expect_finished_attempts_to_rest(draw_run("late 20%\nstop 6m", count, seed).0)
}

// ---- It goes on following one that is unfinished, or becomes so again

test "a service that holds goods isn't given up on while it's down for a day" with scenarios {
  input = """
    item milk 1
    courier ana 1
    coupon SAVE5 1
    at 0ms cut coordinator-1 acceptor-1
    at 0ms cut coordinator-1 acceptor-2
    at 0ms order a: 1 milk, courier ana, coupon SAVE5
    at 25ms crash promotion
    at 1d restart promotion
    at 365d restock item milk 1
    """
  expected = """
    order a: committed at 270ms by coordinator-2
      depot      voted yes  chosen yes  sold 1 milk at 280ms
      courier    voted yes  chosen yes  booked courier ana at 280ms
      promotion  voted yes  chosen yes  redeemed coupon SAVE5 at 86400020ms

                  stock  free  held  used
    item milk         2     1     0     1
    courier ana       1     0     0     1
    coupon SAVE5      1     0     0     1

    1 committed, 0 aborted, 0 undecided, 0 holds still open

    """
  expect_report(input, expected)
}

test "a hold that starts after its order has finished is released" with scenarios {
  input = """
    item milk 1
    courier ana 1
    at 0ms crash depot
    at 0ms order a: 1 milk, courier ana
    at 25ms crash storefront
    at 290ms cut storefront coordinator-2
    at 300ms restart storefront
    at 300ms restart depot
    at 340ms mend storefront coordinator-2
    at 350ms crash storefront
    at 350ms restart storefront
    at 351ms crash storefront
    at 351ms restart storefront
    """
  expected = """
    order a: aborted at 150ms by coordinator-1
      depot      voted yes  chosen no via coordinator-1  released 1 milk at 511ms
      courier    voted yes  chosen yes                   released courier ana at 160ms
      promotion  voted yes  chosen yes                   held nothing

                 stock  free  held  used
    item milk        1     1     0     0
    courier ana      1     1     0     0

    0 committed, 1 aborted, 0 undecided, 0 holds still open

    """
  expect_report(input, expected)
}

// When a hold first starts for an order that was finished.
fn late_hold_time(text: Str) -> Int? {
  var run = start(text), was_finished = false
  while run.step() is not none {
    if drawn.is_finished(run, 0) { was_finished = true } else if was_finished { return run.now }
  }

  none
}

// Only coordinator-2 can decide at first, and only coordinator-1 can reach the depot. Once the hold
// has started, coordinator-1 has to finish alone, though it may have missed a timeout.
test "a late hold ends by way of a coordinator that the run had stopped following" {
  set_time_limit(120s)
  var late_holds = 0
  for seed in 0..300 {
    var text = "seed {seed}\nlate 30%\n{shop}at 0ms order a: 1 milk, courier ana\n"
    for id in 1..=2 { text.add("at 0ms cut coordinator-1 acceptor-{id}\n") }
    text.add("at 0ms cut depot coordinator-2\nat 0ms cut promotion coordinator-2\n")
    held_at = late_hold_time(text) else continue
    late_holds += 1

    // The promotion service holds nothing, so a crash just before the hold drops the order there.
    text.add("at {held_at}ms crash promotion\nat {held_at + seed % 2}ms restart promotion\n")
    text.add("at {held_at + 1}ms crash coordinator-2\n")
    text.add("at {held_at + 1}ms mend coordinator-1 acceptor-1\n")
    expect_sound_steps(start("stop 3s\n{text}"), 3000)
    expect run_to_end(text).cluster.services[0].records[0] is :released(_)
  }

  expect late_holds >= 5
}

// ---- What finished orders cost

test "a day of orders is quick, though a coordinator is cut off from the acceptors" {
  var scenario = "item milk 1440\ncourier ana 1440\n"
  for id in 1..=2 { scenario.add("at 0ms cut coordinator-1 acceptor-{id}\n") }
  for id in 0..1440 { scenario.add("at {id}m order o{id}: 1 milk, courier ana\n") }
  expect settles(scenario, tasks.Limits { cpu: :total(1s) })
}

test "a week is quick, though a service that holds nothing can't hear the outcomes" {
  var scenario = "item milk 100\ncourier ana 100\nat 7d restock item milk 1\n"
  for id in 1..=2 { scenario.add("at 25ms cut promotion coordinator-{id}\n") }
  for id in 0..100 { scenario.add("at 0ms order o{id}: 1 milk, courier ana\n") }
  expect settles(scenario, tasks.Limits { cpu: :total(1s) })
}

// Coordinator-1 and the promotion service never hear an outcome. The limit is for the orders plus
// the later lines, so it leaves no room for any of those lines to look at every order.
test "finished orders cost nothing more, whatever happens in the rest of the year" {
  set_time_limit(120s)
  node = each("promotion", "coordinator-1", "coordinator-2", "storefront", "depot", "acceptor-1")
  actions: List<Text> = each(["crash"], ["crash", "restart"])
  var scenario = "item milk 1000\ncourier ana 1000\n"
  for id in 1..=2 {
    scenario.add("at 0ms cut coordinator-1 acceptor-{id}\nat 25ms cut promotion coordinator-{id}\n")
  }

  for id in 0..1000 { scenario.add("at 0ms order o{id}: 1 milk, courier ana\n") }
  for hour in 1..=8000 {
    for action in actions { scenario.add("at {hour}h {action} {node}\n") }
  }

  expect settles(scenario, tasks.Limits { cpu: :total(500ms) })
}
