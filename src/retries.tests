// Runs small scenarios with `retry`, and reads what happened from their traces.
import ./runs { run_to_end, start, traced }

// Every attempt aborts 150ms after it's placed, and the storefront hears of that 10ms later.
const doomed = """
  item milk 1
  courier ana 1
  at 0ms crash promotion
  at 0ms order a: 1 milk, courier ana

  """

test "the wait counts from first hearing of the abort, and doubles until no retries are left" {
  weather = each("", "duplicates 100%")
  expect traced("retry 3 100ms\n{weather}\n{doomed}", "placed")
    == ["0ms  a: placed", "260ms  a#2: placed", "620ms  a#3: placed", "1180ms  a#4: placed"]
}

test "an order isn't placed again once it has committed, or without the setting" {
  expect traced("retry 3 100ms\n{doomed}at 200ms restart promotion", "placed").size == 2
  expect traced(doomed, "placed").size == 1
}

test "a retry starts at the coordinator that first told of the abort, not the one that decided" {
  text = "coordinators 3\nretry 1 100ms\n{doomed}at 15ms cut storefront coordinator-1"
  expect run_to_end(text).timelines[0].decided == (150, :coordinator(0))
  expect traced(text, "a: coordinator-2 -> storefront")[0].starts_with("560ms")
  expect traced(text, "a#2: storefront")
    == ["670ms  a#2: storefront -> coordinator-2: here is an order"]
}

test "a crash neither loses nor hastens a retry" {
  (crash, restart, placed) =
    each((170, 200, 260), (170, 260, 260), (260, 261, 261), (170, 900, 900))
  text = "retry 1 100ms\n{doomed}at {crash}ms crash storefront\nat {restart}ms restart storefront"
  expect run_to_end(text).timelines.map(each => each.placed) == [0, placed]
  expect traced(text, "a#2: storefront").size == 1
  expect traced(text, "260ms  a#2: due, but the storefront is down").size == Int(placed > 260)
}

// A run's patience is 6,000 units of 50ms.
test "with no `stop`, the time to give up counts from the latest retry or `at` line" {
  (ending, from) = each(("", 3_600_160), ("at 2h restart depot", 7_200_000))
  run = run_to_end("retry 1 1h\n{doomed}{ending}")
  expect run.cluster.checkouts[1].receipt == :aborted and run.stop_time == from + 300_000
}

test "a retry doesn't put off a `stop`" {
  expect traced("retry 2 100ms\nstop 259ms\n{doomed}", "a#2").is_empty()
  expect traced("retry 2 100ms\nstop 260ms\n{doomed}", "a#2") == ["260ms  a#2: placed"]
}

test "a service that missed the abort releases its hold when it's asked about the retry" {
  missed = "at 155ms cut depot coordinator-1\nat 165ms mend depot coordinator-1\n"
  text = "retry 1 20ms\n{doomed}{missed}at 165ms restart promotion"
  run = run_to_end(text)
  expect run.timelines[0].hold_ended[0] == 200 and run.timelines[1].hold_began[0] == 200
  expect run.cluster.checkouts[1].receipt == :committed

  // It would have asked for the outcome at 220ms.
  expect traced(text, "depot times out").is_empty()
}

const shop = "item milk 1\ncourier ana 1\ncoupon SAVE5 0\n"

test "any part of the basket can be sold out, but only with the setting" {
  (basket, service) = each(
    ("2 milk, courier ana", "depot"),
    ("1 milk, 1 kale, courier ana", "depot"),
    ("1 milk, courier bo", "courier"),
    ("1 milk, courier ana, coupon SAVE5", "promotion"),
  )
  text = "{shop}at 0ms order a: {basket}"
  expect traced("retry 1 1ms\n{text}", "sold out") == ["30ms  a: {service} -> storefront: sold out"]
  expect traced("retry 1 1ms\n{text}", "a#2").is_empty()
  expect traced(text, "sold out").is_empty()
}

test "a service says sold out each time that it's asked, so one that's lost is made up for" {
  text = """
    retry 1 1ms
    {shop}
    at 0ms order a: 2 milk, courier ana
    at 25ms cut depot acceptor-1
    at 25ms cut depot acceptor-2
    at 25ms cut depot storefront
    at 35ms mend depot storefront
    """
  expect traced(text, "sold out") == [
    "30ms  a: depot -> storefront: sold out (lost: the link is cut)",
    "80ms  a: depot -> storefront: sold out",
  ]

  expect traced(text, "a#2").is_empty()
}

// Each seed has its own late messages, and these are the three times at which the word can come.
test "a late sold out stops every attempt that hasn't been placed, and none that has" {
  var cases = Set<Text>()
  for seed in 0..200 {
    text = "seed {seed}\nlate 20%\nretry 3 300ms\n{shop}at 0ms order a: 2 milk, courier ana"
    var run = start(text), attempts: Size? = none
    while run.step() is some(step) {
      :arrived(parcel, :delivered) = step else continue
      if parcel.envelope.body is not :sold_out or attempts is not none { continue }
      attempts = run.timelines.size
      if run.cluster.checkouts[run.timelines.size - 1].receipt is not none {
        cases.add("while it waits to place a retry")
      } else {
        cases.add(if parcel.attempt < run.timelines.size - 1 { "after a retry" } else { "in time" })
      }
    }

    expect attempts == run.timelines.size
    expect run.cluster.checkouts.all(attempt => attempt.receipt == :aborted)
  }

  expect cases.size == 3
}

// Most of the acceptors die once order a has aborted, so b waits until the run gives up.
test "a retry that has been called off doesn't put the stop time off" {
  rest = """
    late 20%
    retry 1 1h
    {shop}at 0ms order a: 2 milk, courier ana
    at 1m crash acceptor-1
    at 1m crash acceptor-2
    at 1m order b: 1 milk, courier ana
    """
  var called_off = 0
  for seed in 0..30 {
    var run = start("seed {seed}\n{rest}"), has_waited = false
    while run.step() is not none {
      if run.cluster.customers[0].retry_via is not none { has_waited = true }
    }

    expect run.timelines.size == 2 and 350_000 < run.now <= 360_000
    if has_waited { called_off += 1 }
  }

  expect called_off > 0
}
