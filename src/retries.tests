// Placing an aborted order again, and giving up on it.
import server/scenarios { CommandResult }
import ./commands { expect_report, run_tool }
import ./runs { run_to_end, start, traced }

// Every attempt aborts 150ms after it's placed, and the storefront hears of that 10ms later.
const doomed = """
  item milk 1
  courier ana 1
  at 0ms crash promotion
  at 0ms order a: 1 milk, courier ana

  """

// ---- When and where a retry is placed

test "the wait counts from first hearing of the abort, and doubles until no retries are left" {
  weather = each("", "duplicates 100%")
  expect traced("retry 3 100ms\n{weather}\n{doomed}", "placed")
    == ["0ms  a: placed", "260ms  a#2: placed", "620ms  a#3: placed", "1180ms  a#4: placed"]
}

test "an order isn't placed again once it has committed, or without the setting" {
  expect traced("retry 3 100ms\n{doomed}at 200ms restart promotion", "placed").size == 2
  expect traced(doomed, "placed").size == 1
}

test "a retry starts at the coordinator that first told of the abort, not the one that decided" {
  text = "coordinators 3\nretry 1 100ms\n{doomed}at 15ms cut storefront coordinator-1"
  expect run_to_end(text).timelines[0].decided == (150, :coordinator(0))
  expect traced(text, "a: coordinator-2 -> storefront")[0].starts_with("560ms")
  expect traced(text, "a#2: storefront")
    == ["670ms  a#2: storefront -> coordinator-2: here is an order"]
}

test "a retry starts at the coordinator that took over" with scenarios {
  input = """
    retry 1 100ms
    item milk 1
    courier ana 1
    coupon SAVE5 1
    at 0ms order a: 1 milk, courier ana, coupon SAVE5
    at 15ms crash coordinator-1
    at 15ms crash promotion
    at 300ms restart promotion
    """
  expected = """
    order a: aborted at 270ms by coordinator-2
      depot      voted yes     chosen yes                   released 1 milk at 280ms
      courier    voted yes     chosen yes                   released courier ana at 280ms
      promotion  did not vote  chosen no via coordinator-2  held nothing

    order a#2: committed at 420ms by coordinator-2
      depot      voted yes  chosen yes  sold 1 milk at 430ms
      courier    voted yes  chosen yes  booked courier ana at 430ms
      promotion  voted yes  chosen yes  redeemed coupon SAVE5 at 430ms

                  stock  free  held  used
    item milk         1     0     0     1
    courier ana       1     0     0     1
    coupon SAVE5      1     0     0     1

    1 committed, 0 aborted, 0 undecided, 0 holds still open, 1 retry

    """
  expect_report(input, expected)
}

test "a crash neither loses nor hastens a retry" {
  (crash, restart, placed) =
    each((170, 200, 260), (170, 260, 260), (260, 261, 261), (170, 900, 900))
  text = "retry 1 100ms\n{doomed}at {crash}ms crash storefront\nat {restart}ms restart storefront"
  expect run_to_end(text).timelines.map(each => each.placed) == [0, placed]
  expect traced(text, "a#2: storefront").size == 1
  expect traced(text, "260ms  a#2: due, but the storefront is down").size == Int(placed > 260)
}

test "a retry outlasts the storefront's crashes" with scenarios {
  input = """
    retry 2 100ms
    item milk 1
    courier ana 1
    at 0ms crash promotion
    at 0ms order a: 1 milk, courier ana
    at 170ms crash storefront
    at 200ms restart storefront
    at 600ms crash storefront
    at 650ms restart promotion
    at 700ms restart storefront
    """
  expected = """
    order a: aborted at 150ms by coordinator-1
      depot      voted yes     chosen yes                   released 1 milk at 160ms
      courier    voted yes     chosen yes                   released courier ana at 160ms
      promotion  did not vote  chosen no via coordinator-1  held nothing

    order a#2: aborted at 410ms by coordinator-1
      depot      voted yes     chosen yes                   released 1 milk at 420ms
      courier    voted yes     chosen yes                   released courier ana at 420ms
      promotion  did not vote  chosen no via coordinator-1  held nothing

    order a#3: committed at 740ms by coordinator-1
      depot      voted yes  chosen yes  sold 1 milk at 750ms
      courier    voted yes  chosen yes  booked courier ana at 750ms
      promotion  voted yes  chosen yes  held nothing

                 stock  free  held  used
    item milk        1     0     0     1
    courier ana      1     0     0     1

    1 committed, 0 aborted, 0 undecided, 0 holds still open, 2 retries

    """
  expect_report(input, expected)
}

test "a retry that's due while the storefront is down isn't placed or counted" with scenarios {
  input = "retry 1 100ms\n{runs.shop}{runs.alice}at 0ms crash depot\nat 200ms crash storefront"
  result = run_tool("run", input)
  expect result == run_tool("run", "stop 259ms\n{input}") and result.exit_code == 1
  expect result.stdout.contains("\norder alice#2: not placed yet\n")
  expect result.stdout.ends_with(" 0 aborted, 1 undecided, 0 holds still open, 0 retries\n")
}

// A run's patience is 6,000 units of 50ms.
test "with no `stop`, the time to give up counts from the latest retry or `at` line" {
  (ending, from) = each(("", 3_600_160), ("at 2h restart depot", 7_200_000))
  run = run_to_end("retry 1 1h\n{doomed}{ending}")
  expect run.cluster.checkouts[1].receipt == :aborted and run.stop_time == from + 300_000
}

test "a retry doesn't put off a `stop`" {
  expect traced("retry 2 100ms\nstop 259ms\n{doomed}", "a#2").is_empty()
  expect traced("retry 2 100ms\nstop 260ms\n{doomed}", "a#2") == ["260ms  a#2: placed"]
}

test "a retry that isn't due by the stop time is not placed yet" with scenarios {
  input = """
    retry 3 100ms
    stop 150ms
    item milk 1
    courier ana 2
    at 0ms order a: 1 milk, courier ana
    at 5ms order b: 1 milk, courier ana
    """
  expected = """
    order a: committed at 40ms by coordinator-1
      depot      voted yes  chosen yes  sold 1 milk at 50ms
      courier    voted yes  chosen yes  booked courier ana at 50ms
      promotion  voted yes  chosen yes  held nothing

    order b: aborted at 45ms by coordinator-1
      depot      voted no   chosen no   held nothing: wanted 1 milk, with 0 free
      courier    voted yes  chosen yes  released courier ana at 55ms
      promotion  voted yes  chosen yes  held nothing

    order b#2: not placed yet
      depot      did not vote  nothing chosen  held nothing
      courier    did not vote  nothing chosen  held nothing
      promotion  did not vote  nothing chosen  held nothing

                 stock  free  held  used
    item milk        1     0     0     1
    courier ana      2     1     0     1

    1 committed, 0 aborted, 1 undecided, 0 holds still open, 0 retries

    """
  expect_report(input, expected, exit_code: 1)
}

test "too many retries are bad input" with scenarios {
  input = "item milk 1\nretry 11 100ms\ncourier ana 1\nat 0ms order a: 1 milk, courier ana\n"
  stderr = "checkout: line 2: expected a count from 1 to 10, but found `11`\n"
  expect run_tool("run", input) == CommandResult { exit_code: 2, stderr }
}

// ---- An order and its earlier attempts

test "each attempt has a block, and an order counts once, by its last" with scenarios {
  input = """
    retry 2 100ms
    item milk 2
    courier ana 2
    at 0ms crash promotion
    at 0ms order a: 1 milk, courier ana
    at 100ms order b: 1 milk, courier ana
    at 700ms restart promotion
    """
  expected = """
    order a: aborted at 150ms by coordinator-1
      depot      voted yes     chosen yes                   released 1 milk at 160ms
      courier    voted yes     chosen yes                   released courier ana at 160ms
      promotion  did not vote  chosen no via coordinator-1  held nothing

    order a#2: aborted at 410ms by coordinator-1
      depot      voted yes     chosen yes                   released 1 milk at 420ms
      courier    voted yes     chosen yes                   released courier ana at 420ms
      promotion  did not vote  chosen no via coordinator-1  held nothing

    order a#3: aborted at 770ms by coordinator-1, no retries left
      depot      voted yes     chosen yes                   released 1 milk at 780ms
      courier    voted yes     chosen yes                   released courier ana at 780ms
      promotion  did not vote  chosen no via coordinator-1  held nothing

    order b: aborted at 250ms by coordinator-1
      depot      voted yes     chosen yes                   released 1 milk at 260ms
      courier    voted yes     chosen yes                   released courier ana at 260ms
      promotion  did not vote  chosen no via coordinator-1  held nothing

    order b#2: aborted at 510ms by coordinator-1
      depot      voted yes     chosen yes                   released 1 milk at 520ms
      courier    voted yes     chosen yes                   released courier ana at 520ms
      promotion  did not vote  chosen no via coordinator-1  held nothing

    order b#3: committed at 760ms by coordinator-1
      depot      voted yes  chosen yes  sold 1 milk at 770ms
      courier    voted yes  chosen yes  booked courier ana at 770ms
      promotion  voted yes  chosen yes  held nothing

                 stock  free  held  used
    item milk        2     1     0     1
    courier ana      2     1     0     1

    1 committed, 1 aborted, 0 undecided, 0 holds still open, 4 retries

    """
  expect_report(input, expected)
}

test "a retry doesn't compete with its own earlier hold" with scenarios {
  input = """
    retry 1 20ms
    item milk 1
    courier ana 1
    at 0ms order x: 1 kale, courier ana
    at 0ms order a: 1 milk, courier ana
    at 45ms cut depot coordinator-1
    at 55ms mend depot coordinator-1
    """
  expected = """
    order x: aborted at 40ms by coordinator-1, sold out
      depot      voted no   chosen no   held nothing: wanted 1 kale, with 0 free
      courier    voted yes  chosen yes  released courier ana at 50ms
      promotion  voted yes  chosen yes  held nothing

    order a: aborted at 40ms by coordinator-1
      depot      voted yes  chosen yes  released 1 milk at 90ms
      courier    voted no   chosen no   held nothing: courier ana isn't available
      promotion  voted yes  chosen yes  held nothing

    order a#2: committed at 110ms by coordinator-1
      depot      voted yes  chosen yes  sold 1 milk at 120ms
      courier    voted yes  chosen yes  booked courier ana at 120ms
      promotion  voted yes  chosen yes  held nothing

                 stock  free  held  used
    item milk        1     0     0     1
    courier ana      1     0     0     1

    1 committed, 1 aborted, 0 undecided, 0 holds still open, 1 retry

    """
  expect_report(input, expected)
}

test "a service that missed the abort releases its hold when it's asked about the retry" {
  missed = "at 155ms cut depot coordinator-1\nat 165ms mend depot coordinator-1\n"
  text = "retry 1 20ms\n{doomed}{missed}at 165ms restart promotion"
  run = run_to_end(text)
  expect run.timelines[0].hold_ended[0] == 200 and run.timelines[1].hold_began[0] == 200
  expect run.cluster.checkouts[1].receipt == :committed

  // It would have asked for the outcome at 220ms.
  expect traced(text, "depot times out").is_empty()
}

// ---- Sold out

test "an order is placed again until it commits or is sold out" with scenarios {
  input = """
    retry 3 100ms
    item milk 1
    item eggs 1
    courier ana 1
    courier ben 5
    at 0ms order a: 1 milk, courier ana, coupon NOPE
    at 5ms order b: 1 milk, courier ben
    at 6ms order c: 1 milk, courier ben
    at 7ms order d: 1 milk, 2 eggs, courier ben
    """
  expected = """
    order a: aborted at 40ms by coordinator-1, sold out
      depot      voted yes  chosen yes  released 1 milk at 50ms
      courier    voted yes  chosen yes  released courier ana at 50ms
      promotion  voted no   chosen no   held nothing: coupon NOPE isn't available

    order b: aborted at 45ms by coordinator-1
      depot      voted no   chosen no   held nothing: wanted 1 milk, with 0 free
      courier    voted yes  chosen yes  released courier ben at 55ms
      promotion  voted yes  chosen yes  held nothing

    order b#2: committed at 195ms by coordinator-1
      depot      voted yes  chosen yes  sold 1 milk at 205ms
      courier    voted yes  chosen yes  booked courier ben at 205ms
      promotion  voted yes  chosen yes  held nothing

    order c: aborted at 46ms by coordinator-1
      depot      voted no   chosen no   held nothing: wanted 1 milk, with 0 free
      courier    voted yes  chosen yes  released courier ben at 56ms
      promotion  voted yes  chosen yes  held nothing

    order c#2: aborted at 196ms by coordinator-1
      depot      voted no   chosen no   held nothing: wanted 1 milk, with 0 free
      courier    voted yes  chosen yes  released courier ben at 206ms
      promotion  voted yes  chosen yes  held nothing

    order c#3: aborted at 446ms by coordinator-1, sold out
      depot      voted no   chosen no   held nothing: wanted 1 milk, with 0 free
      courier    voted yes  chosen yes  released courier ben at 456ms
      promotion  voted yes  chosen yes  held nothing

    order d: aborted at 47ms by coordinator-1, sold out
      depot      voted no   chosen no   held nothing: wanted 1 milk, with 0 free
      courier    voted yes  chosen yes  released courier ben at 57ms
      promotion  voted yes  chosen yes  held nothing

                 stock  free  held  used
    item milk        1     0     0     1
    item eggs        1     1     0     0
    courier ana      1     1     0     0
    courier ben      5     4     0     1

    1 committed, 3 aborted, 0 undecided, 0 holds still open, 3 retries

    """
  expect_report(input, expected)
}

test "the retries run out if the storefront can't hear that the goods are sold out" with scenarios {
  input = """
    retry 2 1h
    item milk 1
    courier ana 1
    at 0ms cut storefront depot
    at 0ms order a: 2 milk, courier ana
    """
  expected = """
    order a: aborted at 40ms by coordinator-1
      depot      voted no   chosen no   held nothing: wanted 2 milk, with 1 free
      courier    voted yes  chosen yes  released courier ana at 50ms
      promotion  voted yes  chosen yes  held nothing

    order a#2: aborted at 3600090ms by coordinator-1
      depot      voted no   chosen no   held nothing: wanted 2 milk, with 1 free
      courier    voted yes  chosen yes  released courier ana at 3600100ms
      promotion  voted yes  chosen yes  held nothing

    order a#3: aborted at 10800140ms by coordinator-1, no retries left
      depot      voted no   chosen no   held nothing: wanted 2 milk, with 1 free
      courier    voted yes  chosen yes  released courier ana at 10800150ms
      promotion  voted yes  chosen yes  held nothing

                 stock  free  held  used
    item milk        1     1     0     0
    courier ana      1     1     0     0

    0 committed, 1 aborted, 0 undecided, 0 holds still open, 2 retries

    """
  expect_report(input, expected)
}

const shop = "item milk 1\ncourier ana 1\ncoupon SAVE5 0\n"

test "any part of the basket can be sold out, but only with the setting" {
  (basket, service) = each(
    ("2 milk, courier ana", "depot"),
    ("1 milk, 1 kale, courier ana", "depot"),
    ("1 milk, courier bo", "courier"),
    ("1 milk, courier ana, coupon SAVE5", "promotion"),
  )
  text = "{shop}at 0ms order a: {basket}"
  expect traced("retry 1 1ms\n{text}", "sold out") == ["30ms  a: {service} -> storefront: sold out"]
  expect traced("retry 1 1ms\n{text}", "a#2").is_empty()
  expect traced(text, "sold out").is_empty()
}

test "a service says sold out each time that it's asked, so one that's lost is made up for" {
  text = """
    retry 1 1ms
    {shop}
    at 0ms order a: 2 milk, courier ana
    at 25ms cut depot acceptor-1
    at 25ms cut depot acceptor-2
    at 25ms cut depot storefront
    at 35ms mend depot storefront
    """
  expect traced(text, "sold out") == [
    "30ms  a: depot -> storefront: sold out (lost: the link is cut)",
    "80ms  a: depot -> storefront: sold out",
  ]

  expect traced(text, "a#2").is_empty()
}

// Each seed has its own late messages, and these are the three times at which the word can come.
test "a late sold out stops every attempt that hasn't been placed, and none that has" {
  var cases = Set<Text>()
  for seed in 0..200 {
    text = "seed {seed}\nlate 20%\nretry 3 300ms\n{shop}at 0ms order a: 2 milk, courier ana"
    var run = start(text), attempts: Size? = none
    while run.step() is some(step) {
      :arrived(parcel, :delivered) = step else continue
      if parcel.envelope.body is not :sold_out or attempts is not none { continue }
      attempts = run.timelines.size
      if run.cluster.checkouts[run.timelines.size - 1].receipt is not none {
        cases.add("while it waits to place a retry")
      } else {
        cases.add(if parcel.attempt < run.timelines.size - 1 { "after a retry" } else { "in time" })
      }
    }

    expect attempts == run.timelines.size
    expect run.cluster.checkouts.all(checkout => checkout.receipt == :aborted)
  }

  expect cases.size == 3
}

// Most of the acceptors die once order a has aborted, so b waits until the run gives up.
test "a retry that has been called off doesn't put the stop time off" {
  rest = """
    late 20%
    retry 1 1h
    {shop}at 0ms order a: 2 milk, courier ana
    at 1m crash acceptor-1
    at 1m crash acceptor-2
    at 1m order b: 1 milk, courier ana
    """
  var called_off = 0
  for seed in 0..30 {
    var run = start("seed {seed}\n{rest}"), has_waited = false
    while run.step() is not none {
      if run.cluster.customers[0].retry_via is not none { has_waited = true }
    }

    expect run.timelines.size == 2 and 350_000 < run.now <= 360_000
    if has_waited { called_off += 1 }
  }

  expect called_off > 0
}
