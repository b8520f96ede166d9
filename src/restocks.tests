// Runs small scenarios with restocks, and reads what happened from their traces.
import ./runs { run_to_end, traced }

const shop = "item milk 0\ncourier ana 1\n"

test "missed restocks go by when they fell due, and come before the next line" {
  text = """
    {shop}
    at 1s crash depot
    at 4s restock item milk 3
    at 4s restart depot
    at 4s crash depot
    at 4s restock item milk 4
    at 2s restock item milk 1
    at 2s restock item milk 2
    at 5s restart depot
    at 5s restart depot
    """
  expect traced(text, "depot") == [
    "1000ms  depot crashes",
    "4000ms  depot restarts",
    "4000ms  depot restocks milk by 1",
    "4000ms  depot restocks milk by 2",
    "4000ms  depot restocks milk by 3",
    "4000ms  depot crashes",
    "5000ms  depot restarts",
    "5000ms  depot restocks milk by 4",
    "5000ms  depot restarts",
  ]

  expect run_to_end(text).cluster.services[0].free["milk"] == 10
}

test "a restart at the stop time takes in what was missed, before a request that arrives then" {
  outage = "at 0ms crash depot\nat 1ms restock item milk 1\nat 20ms restart depot"
  run = run_to_end("stop 20ms\n{shop}at 0ms order a: 1 milk, courier ana\n{outage}")
  expect run.cluster.checkouts[0].votes[0].own_vote == :yes
}

test "loss, cut links and other nodes' crashes don't affect a restock" {
  trouble = "at 0s cut depot storefront\nat 0s cut depot depot\nat 0s crash courier"
  text = "loss 100%\nduplicates 100%\n{shop}{trouble}\nat 1s restock item milk 5"
  expect traced(text, "restocks") == ["1000ms  depot restocks milk by 5"]
}

test "with no `stop`, a run lasts until its last restock" {
  expect traced("{shop}at 365d restock courier ana 1", "restocks")
    == ["31536000000ms  courier restocks ana by 1"]
}

const wants_two = "retry 2 100ms\n{shop}at 0ms order a: 2 milk, courier ana\n"

// With the link cut, the storefront would retry whatever the depot had said.
test "an order that commits on a restock was never called sold out" {
  trouble = each("", "at 0ms cut depot storefront", "at 25ms crash depot\nat 150ms restart depot")
  text = "{wants_two}at 100ms restock item milk 2\n{trouble}"
  expect run_to_end(text).cluster.checkouts.map(each => each.receipt) == [:aborted, :committed]
  expect traced(text, "sold out").is_empty()
}

test "an order is still sold out if the restocks are too small, or of something else" {
  restock = each("item milk 1", "courier ana 2")
  text = "{wants_two}at 100ms restock {restock}"
  expect traced(text, "sold out") == ["30ms  a: depot -> storefront: sold out"]
  expect traced(text, "a#2").is_empty()
}

test "an order uses up its retries on a restock that comes too late" {
  text = "{each("", "stop 1s")}\n{wants_two}at 1h restock item milk 2"
  expect traced(text, "placed").size == 3 and traced(text, "sold out").is_empty()
}

test "a retry is sold out once another order has bought the restock" {
  text = "{wants_two}at 30ms restock item milk 2\nat 50ms order b: 1 milk, courier ana"
  expect traced(text, "depot -> storefront") == ["180ms  a#2: depot -> storefront: sold out"]
}
