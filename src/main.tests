// These tests run the real main on a simulated machine.
import server/scenarios { CommandResult }
import ./commands { expect_report, run_tool }
import ./layouts { all_twenty }
import ./runs { alice, shop }

test "--seed replaces the scenario's seed" with scenarios {
  rest = "delay 1ms 1s\n{shop}{alice}"
  replaced = run_tool("run --seed 5", "seed 4\n{rest}")
  expect replaced == run_tool("run", "seed 5\n{rest}")
  expect replaced != run_tool("run", "seed 4\n{rest}")
}

test "a file is read, and bad input exits with 2" with scenarios {
  expect run_tool("run shop", files: [("shop", "{shop}{alice}")]).stdout
    .starts_with("order alice: committed")
  expect run_tool("run x")
    == CommandResult { exit_code: 2, stderr: "checkout: \"x\": no such file or folder\n" }
  expect run_tool("run", "\nloss")
    == CommandResult { exit_code: 2, stderr: "checkout: line 2: expected `loss PERCENT`\n" }
  expect run_tool("walk").exit_code == 2
}

test "--trace tells of a takeover step by step, and then prints the same report" with scenarios {
  input = """
    acceptors 1
    {shop}{alice}
    at 0ms cut coordinator-1 promotion
    at 15ms crash coordinator-1
    at 1s mend coordinator-1 promotion
    at 1s restart coordinator-1
    """
  steps = """
         0ms  alice: placed
         0ms  the link between coordinator-1 and promotion is cut
        10ms  alice: storefront -> coordinator-1: here is an order
        15ms  coordinator-1 crashes
        20ms  alice: coordinator-1 -> depot: check your part and vote
        20ms  alice: coordinator-1 -> courier: check your part and vote
        20ms  alice: coordinator-1 -> promotion: check your part and vote (lost: the link is cut)
        30ms  alice: depot -> acceptor-1: depot's vote: propose yes in ballot 0
        30ms  alice: courier -> acceptor-1: courier's vote: propose yes in ballot 0
        40ms  alice: acceptor-1 -> coordinator-1: depot's vote: accepted yes in ballot 0 (lost: the node is down)
        40ms  alice: acceptor-1 -> coordinator-1: courier's vote: accepted yes in ballot 0 (lost: the node is down)
       220ms  alice: depot times out
       220ms  alice: courier times out
       230ms  alice: depot -> coordinator-2: what is the outcome?
       230ms  alice: courier -> coordinator-2: what is the outcome?
       240ms  alice: coordinator-2 -> acceptor-1: depot's vote: prepare ballot 1.2
       240ms  alice: coordinator-2 -> acceptor-1: courier's vote: prepare ballot 1.2
       240ms  alice: coordinator-2 -> acceptor-1: promotion's vote: prepare ballot 1.2
       250ms  alice: acceptor-1 -> coordinator-2: depot's vote: promised ballot 1.2, having accepted yes in ballot 0
       250ms  alice: acceptor-1 -> coordinator-2: courier's vote: promised ballot 1.2, having accepted yes in ballot 0
       250ms  alice: acceptor-1 -> coordinator-2: promotion's vote: promised ballot 1.2, having accepted nothing
       260ms  alice: coordinator-2 -> acceptor-1: depot's vote: propose yes in ballot 1.2
       260ms  alice: coordinator-2 -> acceptor-1: courier's vote: propose yes in ballot 1.2
       260ms  alice: coordinator-2 -> acceptor-1: promotion's vote: propose no in ballot 1.2
       270ms  alice: acceptor-1 -> coordinator-2: depot's vote: accepted yes in ballot 1.2
       270ms  alice: acceptor-1 -> coordinator-2: courier's vote: accepted yes in ballot 1.2
       270ms  alice: acceptor-1 -> coordinator-2: promotion's vote: accepted no in ballot 1.2
       280ms  alice: coordinator-2 -> depot: aborted
       280ms  alice: coordinator-2 -> courier: aborted
       280ms  alice: coordinator-2 -> promotion: aborted
       280ms  alice: coordinator-2 -> storefront: aborted
      1000ms  the link between coordinator-1 and promotion is mended
      1000ms  coordinator-1 restarts
    """
  plain = run_tool("run", input).stdout
  expect plain.contains("  promotion  did not vote  chosen no via coordinator-2  held nothing\n")
  expect run_tool("run --trace", input) == CommandResult { stdout: "{steps}\n\n{plain}" }
}

test "a hold ends by way of a coordinator that can't reach the acceptors" with scenarios {
  input = """
    item milk 1
    courier ana 1
    at 0ms order a: 1 milk, courier ana
    at 15ms cut coordinator-1 acceptor-1
    at 15ms cut coordinator-1 acceptor-2
    at 15ms cut depot coordinator-2
    """
  result = run_tool("run", input)
  lines = result.stdout.lines()
  expect lines[0] == "order a: committed at 270ms by coordinator-2"
  expect lines[1].starts_with("  depot      voted yes  chosen yes  sold 1 milk at ")
  expect result.exit_code == 0
}

const milk_sold_at_50ms = """
    depot      voted yes  chosen yes  sold 1 milk at 50ms
    courier    voted yes  chosen yes  booked courier ana at 50ms
    promotion  voted yes  chosen yes  held nothing

               stock  free  held  used
  item milk        1     0     0     1
  courier ana      1     0     0     1

  1 committed, 0 aborted, 0 undecided, 0 holds still open

  """

// Only coordinator-1 hears the votes, and the storefront loses its link to that one.
const out_of_touch = """
  item milk 1
  courier ana 1
  at 0ms order a: 1 milk, courier ana
  at 15ms cut storefront coordinator-1

  """

const second_is_cut_off =
  "at 0ms cut coordinator-2 acceptor-1\nat 0ms cut coordinator-2 acceptor-2\n"

test "the storefront hears through another coordinator, and the first decision is named"
    with scenarios {
  input = each(
    "{out_of_touch}{second_is_cut_off}",
    out_of_touch + [1, 2, 3].map(id => "at 45ms crash acceptor-{id}\n").join(""),

    // The decider dies, and coordinator-3 has never heard of the order.
    """
      coordinators 3
      {out_of_touch}{second_is_cut_off}
      at 0ms cut storefront coordinator-3
      at 45ms crash coordinator-1
      """,
  )
  expected = "order a: committed at 40ms by coordinator-1\n{milk_sold_at_50ms}"
  expect_report(input, expected)
}

test "an abort is passed along a chain of coordinators" with scenarios {
  input = """
    coordinators 3
    {out_of_touch.replace("1 milk", "2 milk")}{second_is_cut_off}
    at 0ms cut coordinator-3 acceptor-1
    at 0ms cut coordinator-3 acceptor-2
    at 0ms cut coordinator-1 coordinator-2
    at 0ms cut storefront coordinator-3
    """
  expected = """
    order a: aborted at 40ms by coordinator-1
      depot      voted no   chosen no   held nothing: wanted 2 milk, with 1 free
      courier    voted yes  chosen yes  released courier ana at 50ms
      promotion  voted yes  chosen yes  held nothing

                 stock  free  held  used
    item milk        1     1     0     0
    courier ana      1     1     0     0

    0 committed, 1 aborted, 0 undecided, 0 holds still open

    """
  expect_report(input, expected)
}

test "with no chain of coordinators, the storefront goes on waiting" with scenarios {
  input = "{out_of_touch}{second_is_cut_off}at 15ms cut coordinator-1 coordinator-2"
  heading = "order a: committed at 40ms by coordinator-1, but the storefront hasn't heard"
  expect_report(input, "{heading}\n{milk_sold_at_50ms}", exit_code: 1)
}

test "--trace shows what the coordinators send each other, and what a cut stops" with scenarios {
  input = "{out_of_touch}{second_is_cut_off}at 0ms cut coordinator-1 coordinator-2\n"
  question = "a: coordinator-2 -> coordinator-1: what is the outcome?"
  trace = run_tool("run --trace", "{input}at 1m mend coordinator-1 coordinator-2").stdout
  steps = trace.lines().filter_map(line => line.cut_text("ms  ").1)
  passed_on = steps.filter(step => step.count("coordinator-") == 2 and step.starts_with("a: "))
  expect passed_on[0] == "{question} (lost: the link is cut)"
  expect passed_on.last_items(2) == [question, "a: coordinator-1 -> coordinator-2: committed"]
  expect steps.last() == "a: coordinator-2 -> storefront: committed"
}

test "coordinators that all lack a majority don't make an outcome up" with scenarios {
  input = """
    coordinators 3
    item milk 1
    courier ana 1
    at 0ms crash acceptor-1
    at 0ms crash acceptor-2
    at 0ms order a: 1 milk, courier ana
    """
  expected = """
    order a: undecided
      depot      voted yes  nothing chosen  still holds 1 milk since 20ms
      courier    voted yes  nothing chosen  still holds courier ana since 20ms
      promotion  voted yes  nothing chosen  held nothing

                 stock  free  held  used
    item milk        1     0     1     0
    courier ana      1     0     1     0

    0 committed, 0 aborted, 1 undecided, 2 holds still open

    """
  expect_report(input, expected, exit_code: 1)
}

test "coordinators send each other nothing about an order that's decided soon" with scenarios {
  input =
    "acceptors 1\ncoordinators 3\nitem milk 1\ncourier ana 1\nat 0ms order a: 1 milk, courier ana"
  expected = """
         0ms  a: placed
        10ms  a: storefront -> coordinator-1: here is an order
        20ms  a: coordinator-1 -> depot: check your part and vote
        20ms  a: coordinator-1 -> courier: check your part and vote
        20ms  a: coordinator-1 -> promotion: check your part and vote
        30ms  a: depot -> acceptor-1: depot's vote: propose yes in ballot 0
        30ms  a: courier -> acceptor-1: courier's vote: propose yes in ballot 0
        30ms  a: promotion -> acceptor-1: promotion's vote: propose yes in ballot 0
        40ms  a: acceptor-1 -> coordinator-1: depot's vote: accepted yes in ballot 0
        40ms  a: acceptor-1 -> coordinator-1: courier's vote: accepted yes in ballot 0
        40ms  a: acceptor-1 -> coordinator-1: promotion's vote: accepted yes in ballot 0
        50ms  a: coordinator-1 -> depot: committed
        50ms  a: coordinator-1 -> courier: committed
        50ms  a: coordinator-1 -> promotion: committed
        50ms  a: coordinator-1 -> storefront: committed

    order a: committed at 40ms by coordinator-1
    {milk_sold_at_50ms}
    """
  expect run_tool("run --trace", input) == CommandResult { stdout: expected }
}

test "a generated scenario runs to the end, and depends only on its options" with scenarios {
  options = each("", "--orders 0", "--acceptors 1 --coordinators 1", "--acceptors 4 --orders 40")
  generated = run_tool("generate {options}")
  expect generated == run_tool("generate {options}")
  expect generated != run_tool("generate {options} --seed 2")
  result = run_tool("run", generated.stdout)
  expect result.exit_code == 0 and result.stdout.ends_with(" 0 undecided, 0 holds still open\n")
  expect run_tool("generate --acceptors 0").exit_code == 2
}

const takeover: Str = embed "../examples/takeover.txt"
const outage: Str = embed "../examples/outage.txt"

test "the examples end as their comments say" with scenarios {
  report = run_tool("run", takeover).stdout
  expect report.lines().filter(line => line.starts_with("order ")) == [
    "order alice: committed at 270ms by coordinator-2",
    "order bob: aborted at 275ms by coordinator-2",
    "order carol: committed at 1040ms by coordinator-2",
  ]

  expect run_tool("run", "stop 4s\n{outage}").stdout.ends_with(" 2 holds still open\n")
  expect run_tool("run", outage).exit_code == 0
}

test "the storefront hears along a chain of 20 that branches" with scenarios {
  layout = layouts.branching([[12], all_twenty, all_twenty, [1]])
  expected = "order a: committed at 40ms by coordinator-20\n{milk_sold_at_50ms}"
  expect_report("seed 9\n{layout.scenario(first: 20)}", expected)
}
