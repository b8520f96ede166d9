// The command line: its options, its input and the examples.
import server/scenarios { CommandResult }
import ./commands { expect_report, run_tool }
import ./runs { alice, shop }

// ---- run

test "--seed replaces the scenario's seed" with scenarios {
  rest = "delay 1ms 1s\n{shop}{alice}"
  replaced = run_tool("run --seed 5", "seed 4\n{rest}")
  expect replaced == run_tool("run", "seed 5\n{rest}")
  expect replaced != run_tool("run", "seed 4\n{rest}")
}

// This pins the seed's luck, so it fails if random numbers are drawn in another order.
test "a file and --seed always give the same run, in bad weather" with scenarios {
  input = """
    seed 2
    acceptors 3
    coordinators 3
    delay 10ms 13ms
    loss 5%
    duplicates 5%
    late 20%
    retry 3 1ms
    item milk 4
    item eggs 2
    item rice 8
    courier ana 1
    courier ben 3
    coupon SAVE5 1
    coupon HI 0
    at 281ms order o0 via coordinator-1: 3 eggs, 3 rice, courier ben
    at 293ms restock courier ana 1
    at 107ms order o1 via coordinator-1: 3 milk, courier ben
    at 94ms order o2 via coordinator-1: 2 rice, courier ana
    at 3ms crash coordinator-2
    at 125ms restart coordinator-2
    at 549ms cut acceptor-1 storefront
    at 293ms cut promotion coordinator-2
    at 337ms crash coordinator-2
    at 347ms restart coordinator-2
    at 96ms restock courier ana 3
    at 1000ms restart coordinator-2
    at 1000ms mend acceptor-1 storefront
    at 19547ms restock coupon HI 3
    at 1000ms mend promotion coordinator-2
    at 13ms restock courier ben 1
    at 1000ms crash acceptor-2
    """
  expected = """
    order o0: aborted at 468ms by coordinator-1, sold out
      depot      voted no   chosen no   held nothing: wanted 3 eggs, with 2 free
      courier    voted yes  chosen yes  released courier ben at 480ms
      promotion  voted yes  chosen yes  held nothing

    order o1: committed at 293ms by coordinator-1
      depot      voted yes  chosen yes  sold 3 milk at 306ms
      courier    voted yes  chosen yes  booked courier ben at 305ms
      promotion  voted yes  chosen yes  held nothing

    order o2: aborted at 1284ms by coordinator-2
      depot      voted yes  chosen yes                   released 2 rice at 1297ms
      courier    voted yes  chosen yes                   released courier ana at 1319ms
      promotion  voted yes  chosen no via coordinator-2  held nothing

    order o2#2: committed at 1486ms by coordinator-2
      depot      voted yes  chosen yes via coordinator-2  sold 2 rice at 1499ms
      courier    voted yes  chosen yes                    booked courier ana at 1498ms
      promotion  voted yes  chosen yes                    held nothing

                  stock  free  held  used
    item milk         4     1     0     3
    item eggs         2     2     0     0
    item rice         8     6     0     2
    courier ana       5     4     0     1
    courier ben       4     3     0     1
    coupon SAVE5      1     1     0     0
    coupon HI         3     3     0     0

    2 committed, 1 aborted, 0 undecided, 0 holds still open, 1 retry

    """
  expect run_tool("run --seed 5743 shop.txt", files: [("shop.txt", input)])
    == CommandResult { stdout: expected }
}

test "a file is read, and bad input exits with 2" with scenarios {
  expect run_tool("run shop", files: [("shop", "{shop}{alice}")]).stdout
    .starts_with("order alice: committed")
  expect run_tool("run x")
    == CommandResult { exit_code: 2, stderr: "checkout: \"x\": no such file or folder\n" }
  expect run_tool("run", "\nloss")
    == CommandResult { exit_code: 2, stderr: "checkout: line 2: expected `loss PERCENT`\n" }
  expect run_tool("walk").exit_code == 2
}

test "a scenario may have CR LF, comments and fractions of a second" with scenarios {
  input = """
    acceptors 4  # Two are only half.
    coordinators 1
    item milk 1
    courier ana 1
    at 0ms crash acceptor-1
    at 0ms crash acceptor-2
    at 0ms order a: 1 milk, courier ana
    at 0.045s restart acceptor-2
    """
  expected = """
    order a: committed at 90ms by coordinator-1
      depot      voted yes  chosen yes  sold 1 milk at 100ms
      courier    voted yes  chosen yes  booked courier ana at 100ms
      promotion  voted yes  chosen yes  held nothing

                 stock  free  held  used
    item milk        1     0     0     1
    courier ana      1     0     0     1

    1 committed, 0 aborted, 0 undecided, 0 holds still open

    """
  expect_report("{input}\n".replace("\n", "\r\n"), expected)
}

test "a setting after the first `at` line is bad input" with scenarios {
  input = "item milk 1\ncourier ana 1\nat 0ms order a: 1 milk, courier ana\ncoordinators 3\n"
  stderr = "checkout: line 4: `coordinators` has to come before the first `at` line\n"
  expect run_tool("run", input) == CommandResult { exit_code: 2, stderr }
}

test "--trace tells of a takeover step by step, and then prints the same report" with scenarios {
  input = """
    acceptors 1
    {shop}{alice}
    at 0ms cut coordinator-1 promotion
    at 15ms crash coordinator-1
    at 1s mend coordinator-1 promotion
    at 1s restart coordinator-1
    """
  steps = """
         0ms  alice: placed
         0ms  the link between coordinator-1 and promotion is cut
        10ms  alice: storefront -> coordinator-1: here is an order
        15ms  coordinator-1 crashes
        20ms  alice: coordinator-1 -> depot: check your part and vote
        20ms  alice: coordinator-1 -> courier: check your part and vote
        20ms  alice: coordinator-1 -> promotion: check your part and vote (lost: the link is cut)
        30ms  alice: depot -> acceptor-1: depot's vote: propose yes in ballot 0
        30ms  alice: courier -> acceptor-1: courier's vote: propose yes in ballot 0
        40ms  alice: acceptor-1 -> coordinator-1: depot's vote: accepted yes in ballot 0 (lost: the node is down)
        40ms  alice: acceptor-1 -> coordinator-1: courier's vote: accepted yes in ballot 0 (lost: the node is down)
       220ms  alice: depot times out
       220ms  alice: courier times out
       230ms  alice: depot -> coordinator-2: what is the outcome?
       230ms  alice: courier -> coordinator-2: what is the outcome?
       240ms  alice: coordinator-2 -> acceptor-1: depot's vote: prepare ballot 1.2
       240ms  alice: coordinator-2 -> acceptor-1: courier's vote: prepare ballot 1.2
       240ms  alice: coordinator-2 -> acceptor-1: promotion's vote: prepare ballot 1.2
       250ms  alice: acceptor-1 -> coordinator-2: depot's vote: promised ballot 1.2, having accepted yes in ballot 0
       250ms  alice: acceptor-1 -> coordinator-2: courier's vote: promised ballot 1.2, having accepted yes in ballot 0
       250ms  alice: acceptor-1 -> coordinator-2: promotion's vote: promised ballot 1.2, having accepted nothing
       260ms  alice: coordinator-2 -> acceptor-1: depot's vote: propose yes in ballot 1.2
       260ms  alice: coordinator-2 -> acceptor-1: courier's vote: propose yes in ballot 1.2
       260ms  alice: coordinator-2 -> acceptor-1: promotion's vote: propose no in ballot 1.2
       270ms  alice: acceptor-1 -> coordinator-2: depot's vote: accepted yes in ballot 1.2
       270ms  alice: acceptor-1 -> coordinator-2: courier's vote: accepted yes in ballot 1.2
       270ms  alice: acceptor-1 -> coordinator-2: promotion's vote: accepted no in ballot 1.2
       280ms  alice: coordinator-2 -> depot: aborted
       280ms  alice: coordinator-2 -> courier: aborted
       280ms  alice: coordinator-2 -> promotion: aborted
       280ms  alice: coordinator-2 -> storefront: aborted
      1000ms  the link between coordinator-1 and promotion is mended
      1000ms  coordinator-1 restarts
    """
  plain = run_tool("run", input).stdout
  expect plain.contains("  promotion  did not vote  chosen no via coordinator-2  held nothing\n")
  expect run_tool("run --trace", input) == CommandResult { stdout: "{steps}\n\n{plain}" }
}

// ---- generate

test "a generated scenario runs to the end, and depends only on its options" with scenarios {
  options = each("", "--orders 0", "--acceptors 1 --coordinators 1", "--acceptors 4 --orders 40")
  generated = run_tool("generate {options}")
  expect generated == run_tool("generate {options}")
  expect generated != run_tool("generate {options} --seed 2")
  result = run_tool("run", generated.stdout)
  expect result.exit_code == 0 and result.stdout.ends_with(" 0 undecided, 0 holds still open\n")
  expect run_tool("generate --acceptors 0").exit_code == 2
}

test "a seed always generates the same scenario" with scenarios {
  expected = """
    acceptors 3
    coordinators 2
    seed 7
    delay 2ms 20ms
    loss 3%
    duplicates 3%
    late 2%

    item apples 3
    item bread 3
    item coffee 3
    item eggs 3
    item milk 3
    item rice 3
    courier ana 2
    courier ben 2
    courier chi 2
    coupon SAVE5 1
    coupon WELCOME 1

    at 0ms order web-1 via coordinator-2: 2 eggs, 3 coffee, courier ben
    at 100ms order web-2 via coordinator-2: 3 rice, 3 eggs, courier chi
    at 215ms crash coordinator-1
    at 200ms order web-3 via coordinator-2: 2 bread, courier ana
    at 207ms cut coordinator-2 acceptor-1
    at 1095ms mend coordinator-2 acceptor-1
    at 300ms order web-4 via coordinator-2: 2 rice, 3 coffee, 3 apples, courier ana, coupon WELCOME
    at 400ms order web-5 via coordinator-2: 1 bread, 1 eggs, courier ben

    """
  expect run_tool("generate --orders 5 --coordinators 2 --seed 7")
    == CommandResult { stdout: expected }
}

// ---- The examples

const readme: Str = embed "../README.md"
const first: Str = embed "../examples/first.txt"

// README.md shows a file or a report as an indented block.
fn as_block(text: Str) -> Text {
  lines = text.lines().map(line => if line.is_empty() { "\n" } else { "    {line}\n" })
  "\n\n{lines.join("")}\n"
}

test "the first run in README.md goes as it's shown" with scenarios {
  result = run_tool("run examples/first.txt", files: [("examples/first.txt", first)])
  expect readme.contains(as_block(first)) and readme.contains(as_block(result.stdout))
  expect result.exit_code == 0
}

const takeover: Str = embed "../examples/takeover.txt"
const outage: Str = embed "../examples/outage.txt"

test "the examples end as their comments say" with scenarios {
  report = run_tool("run", takeover).stdout
  expect report.lines().filter(line => line.starts_with("order ")) == [
    "order alice: committed at 270ms by coordinator-2",
    "order bob: aborted at 275ms by coordinator-2",
    "order carol: committed at 1040ms by coordinator-2",
  ]

  expect run_tool("run", "stop 4s\n{outage}").stdout.ends_with(" 2 holds still open\n")
  expect run_tool("run", outage).exit_code == 0
}
