// When a service takes a restock in, and what that does to orders.
import server/scenarios { CommandResult }
import ./commands { expect_report, run_tool }
import ./runs { run_to_end, traced }

const shop = "item milk 0\ncourier ana 1\n"

// ---- When a restock is taken in

test "an order is refused before a restock, and another commits after it" with scenarios {
  input = """
    item milk 1
    courier ana 3
    at 0ms order a: 1 milk, courier ana
    at 100ms order b: 1 milk, courier ana
    at 1s restock item milk 5
    at 2s order c: 2 milk, courier ana
    """
  expected = """
    order a: committed at 40ms by coordinator-1
      depot      voted yes  chosen yes  sold 1 milk at 50ms
      courier    voted yes  chosen yes  booked courier ana at 50ms
      promotion  voted yes  chosen yes  held nothing

    order b: aborted at 140ms by coordinator-1
      depot      voted no   chosen no   held nothing: wanted 1 milk, with 0 free
      courier    voted yes  chosen yes  released courier ana at 150ms
      promotion  voted yes  chosen yes  held nothing

    order c: committed at 2040ms by coordinator-1
      depot      voted yes  chosen yes  sold 2 milk at 2050ms
      courier    voted yes  chosen yes  booked courier ana at 2050ms
      promotion  voted yes  chosen yes  held nothing

                 stock  free  held  used
    item milk        6     3     0     3
    courier ana      3     1     0     2

    2 committed, 1 aborted, 0 undecided, 0 holds still open

    """
  expect_report(input, expected)
}

test "a restock comes before a message that arrives at the same time" with scenarios {
  input = """
    at 0ms order a: 1 milk, courier ana, coupon SAVE5
    at 20ms restock courier ana 2
    at 21ms restock coupon SAVE5 10
    at 100ms order b: 1 milk, courier ana, coupon SAVE5
    item milk 2
    courier ana 0
    coupon SAVE5 0
    """
  expected = """
    order a: aborted at 40ms by coordinator-1
      depot      voted yes  chosen yes  released 1 milk at 50ms
      courier    voted yes  chosen yes  released courier ana at 50ms
      promotion  voted no   chosen no   held nothing: coupon SAVE5 isn't available

    order b: committed at 140ms by coordinator-1
      depot      voted yes  chosen yes  sold 1 milk at 150ms
      courier    voted yes  chosen yes  booked courier ana at 150ms
      promotion  voted yes  chosen yes  redeemed coupon SAVE5 at 150ms

                  stock  free  held  used
    item milk         2     1     0     1
    courier ana       2     1     0     1
    coupon SAVE5     10     9     0     1

    1 committed, 1 aborted, 0 undecided, 0 holds still open

    """
  expect_report(input, expected)
}

test "a restock leaves holds as they are, and one after the stop time isn't counted"
    with scenarios {
  input = """
    stop 100ms
    item milk 2
    courier ana 1
    at 0ms crash promotion
    at 0ms order a: 2 milk, courier ana
    at 50ms restock item milk 3
    at 101ms restock item milk 4
    """
  expected = """
    order a: undecided
      depot      voted yes     chosen yes      still holds 2 milk since 20ms
      courier    voted yes     chosen yes      still holds courier ana since 20ms
      promotion  did not vote  nothing chosen  held nothing

                 stock  free  held  used
    item milk        5     3     2     0
    courier ana      1     0     1     0

    0 committed, 0 aborted, 1 undecided, 2 holds still open

    """
  expect_report(input, expected, exit_code: 1)
}

test "a restock with no stock line of its kind, or of nothing, is bad input" with scenarios {
  (input, message) = each(
    (
      "item milk 1\ncourier ana 1\nat 1s restock item ana 2\nat 2s order a: 1 milk, courier ana\n",
      "line 3: there's no stock line for item ana",
    ),
    (
      "item milk 1\nat 1s restock item milk 0\ncourier ana 1\n",
      "line 2: expected a count from 1 to 2^56, but found `0`",
    ),
  )
  expect run_tool("run", input) == CommandResult { exit_code: 2, stderr: "checkout: {message}\n" }
}

test "a service that's down takes its restocks in as it restarts" with scenarios {
  input = """
    item milk 1
    item eggs 0
    courier ana 1
    coupon SAVE5 1
    at 1s crash depot
    at 3s restock item milk 5
    at 2s restock item eggs 12
    at 4s restart depot
    at 5s crash depot
    at 6s restart depot
    at 7s restock courier ana 2
    at 7s crash promotion
    at 7s restock coupon SAVE5 10
    """
  expected = """
      1000ms  depot crashes
      4000ms  depot restarts
      4000ms  depot restocks eggs by 12
      4000ms  depot restocks milk by 5
      5000ms  depot crashes
      6000ms  depot restarts
      7000ms  courier restocks ana by 2
      7000ms  promotion crashes

                  stock  free  held  used
    item milk         6     6     0     0
    item eggs        12    12     0     0
    courier ana       3     3     0     0
    coupon SAVE5      1     1     0     0

    0 committed, 0 aborted, 0 undecided, 0 holds still open

    """
  expect run_tool("run --trace", input) == CommandResult { stdout: expected }
}

test "missed restocks go by when they fell due, and come before the next line" {
  text = """
    {shop}
    at 1s crash depot
    at 4s restock item milk 3
    at 4s restart depot
    at 4s crash depot
    at 4s restock item milk 4
    at 2s restock item milk 1
    at 2s restock item milk 2
    at 5s restart depot
    at 5s restart depot
    """
  expect traced(text, "depot") == [
    "1000ms  depot crashes",
    "4000ms  depot restarts",
    "4000ms  depot restocks milk by 1",
    "4000ms  depot restocks milk by 2",
    "4000ms  depot restocks milk by 3",
    "4000ms  depot crashes",
    "5000ms  depot restarts",
    "5000ms  depot restocks milk by 4",
    "5000ms  depot restarts",
  ]

  expect run_to_end(text).cluster.services[0].free["milk"] == 10
}

test "a restart at the stop time takes in what was missed, before a request that arrives then" {
  outage = "at 0ms crash depot\nat 1ms restock item milk 1\nat 20ms restart depot"
  run = run_to_end("stop 20ms\n{shop}at 0ms order a: 1 milk, courier ana\n{outage}")
  expect run.cluster.checkouts[0].votes[0].own_vote == :yes
}

test "loss, cut links and other nodes' crashes don't affect a restock" {
  trouble = "at 0s cut depot storefront\nat 0s cut depot depot\nat 0s crash courier"
  text = "loss 100%\nduplicates 100%\n{shop}{trouble}\nat 1s restock item milk 5"
  expect traced(text, "restocks") == ["1000ms  depot restocks milk by 5"]
}

test "with no `stop`, a run lasts until its last restock" {
  expect traced("{shop}at 365d restock courier ana 1", "restocks")
    == ["31536000000ms  courier restocks ana by 1"]
}

// ---- Restocks and retries

test "a retry commits on a restock, and then the goods are sold out" with scenarios {
  input = """
    retry 3 100ms
    item milk 1
    courier ana 3
    at 0ms order a: 1 milk, courier ana
    at 5ms order b: 1 milk, courier ana
    at 100ms restock item milk 1
    at 1s order c: 1 milk, courier ana
    """
  expected = """
    order a: committed at 40ms by coordinator-1
      depot      voted yes  chosen yes  sold 1 milk at 50ms
      courier    voted yes  chosen yes  booked courier ana at 50ms
      promotion  voted yes  chosen yes  held nothing

    order b: aborted at 45ms by coordinator-1
      depot      voted no   chosen no   held nothing: wanted 1 milk, with 0 free
      courier    voted yes  chosen yes  released courier ana at 55ms
      promotion  voted yes  chosen yes  held nothing

    order b#2: committed at 195ms by coordinator-1
      depot      voted yes  chosen yes  sold 1 milk at 205ms
      courier    voted yes  chosen yes  booked courier ana at 205ms
      promotion  voted yes  chosen yes  held nothing

    order c: aborted at 1040ms by coordinator-1, sold out
      depot      voted no   chosen no   held nothing: wanted 1 milk, with 0 free
      courier    voted yes  chosen yes  released courier ana at 1050ms
      promotion  voted yes  chosen yes  held nothing

                 stock  free  held  used
    item milk        2     0     0     2
    courier ana      3     1     0     2

    2 committed, 1 aborted, 0 undecided, 0 holds still open, 1 retry

    """
  expect_report(input, expected)
}

const wants_two = "retry 2 100ms\n{shop}at 0ms order a: 2 milk, courier ana\n"

// With the link cut, the storefront would retry whatever the depot had said.
test "an order that commits on a restock was never called sold out" {
  trouble = each("", "at 0ms cut depot storefront", "at 25ms crash depot\nat 150ms restart depot")
  text = "{wants_two}at 100ms restock item milk 2\n{trouble}"
  expect run_to_end(text).cluster.checkouts.map(each => each.receipt) == [:aborted, :committed]
  expect traced(text, "sold out").is_empty()
}

test "an order is still sold out if the restocks are too small, or of something else" {
  restock = each("item milk 1", "courier ana 2")
  text = "{wants_two}at 100ms restock {restock}"
  expect traced(text, "sold out") == ["30ms  a: depot -> storefront: sold out"]
  expect traced(text, "a#2").is_empty()
}

test "an order uses up its retries on a restock that comes too late" {
  text = "{each("", "stop 1s")}\n{wants_two}at 1h restock item milk 2"
  expect traced(text, "placed").size == 3 and traced(text, "sold out").is_empty()
}

test "a restock after the stop time keeps only the order that it would serve from selling out"
    with scenarios {
  input = """
    retry 2 100ms
    stop 1s
    item milk 0
    courier ana 2
    at 0ms order a: 2 milk, courier ana
    at 1ms order b: 3 milk, courier ana
    at 1h restock item milk 2
    """
  expected = """
    order a: aborted at 40ms by coordinator-1
      depot      voted no   chosen no   held nothing: wanted 2 milk, with 0 free
      courier    voted yes  chosen yes  released courier ana at 50ms
      promotion  voted yes  chosen yes  held nothing

    order a#2: aborted at 190ms by coordinator-1
      depot      voted no   chosen no   held nothing: wanted 2 milk, with 0 free
      courier    voted yes  chosen yes  released courier ana at 200ms
      promotion  voted yes  chosen yes  held nothing

    order a#3: aborted at 440ms by coordinator-1, no retries left
      depot      voted no   chosen no   held nothing: wanted 2 milk, with 0 free
      courier    voted yes  chosen yes  released courier ana at 450ms
      promotion  voted yes  chosen yes  held nothing

    order b: aborted at 41ms by coordinator-1, sold out
      depot      voted no   chosen no   held nothing: wanted 3 milk, with 0 free
      courier    voted yes  chosen yes  released courier ana at 51ms
      promotion  voted yes  chosen yes  held nothing

                 stock  free  held  used
    item milk        0     0     0     0
    courier ana      2     2     0     0

    0 committed, 2 aborted, 0 undecided, 0 holds still open, 2 retries

    """
  expect_report(input, expected)
}

test "a retry is sold out once another order has bought the restock" {
  text = "{wants_two}at 30ms restock item milk 2\nat 50ms order b: 1 milk, courier ana"
  expect traced(text, "depot -> storefront") == ["180ms  a#2: depot -> storefront: sold out"]
}
