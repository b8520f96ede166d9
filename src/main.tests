// The command line: its options, its input and the examples.
import server/scenarios { CommandResult }
import ./commands { run_tool }
import ./runs { alice, shop }

test "--seed replaces the scenario's seed" with scenarios {
  rest = "delay 1ms 1s\n{shop}{alice}"
  replaced = run_tool("run --seed 5", "seed 4\n{rest}")
  expect replaced == run_tool("run", "seed 5\n{rest}")
  expect replaced != run_tool("run", "seed 4\n{rest}")
}

test "a file is read, and bad input exits with 2" with scenarios {
  expect run_tool("run shop", files: [("shop", "{shop}{alice}")]).stdout
    .starts_with("order alice: committed")
  expect run_tool("run x")
    == CommandResult { exit_code: 2, stderr: "checkout: \"x\": no such file or folder\n" }
  expect run_tool("run", "\nloss")
    == CommandResult { exit_code: 2, stderr: "checkout: line 2: expected `loss PERCENT`\n" }
  expect run_tool("walk").exit_code == 2
}

test "--trace tells of a takeover step by step, and then prints the same report" with scenarios {
  input = """
    acceptors 1
    {shop}{alice}
    at 0ms cut coordinator-1 promotion
    at 15ms crash coordinator-1
    at 1s mend coordinator-1 promotion
    at 1s restart coordinator-1
    """
  steps = """
         0ms  alice: placed
         0ms  the link between coordinator-1 and promotion is cut
        10ms  alice: storefront -> coordinator-1: here is an order
        15ms  coordinator-1 crashes
        20ms  alice: coordinator-1 -> depot: check your part and vote
        20ms  alice: coordinator-1 -> courier: check your part and vote
        20ms  alice: coordinator-1 -> promotion: check your part and vote (lost: the link is cut)
        30ms  alice: depot -> acceptor-1: depot's vote: propose yes in ballot 0
        30ms  alice: courier -> acceptor-1: courier's vote: propose yes in ballot 0
        40ms  alice: acceptor-1 -> coordinator-1: depot's vote: accepted yes in ballot 0 (lost: the node is down)
        40ms  alice: acceptor-1 -> coordinator-1: courier's vote: accepted yes in ballot 0 (lost: the node is down)
       220ms  alice: depot times out
       220ms  alice: courier times out
       230ms  alice: depot -> coordinator-2: what is the outcome?
       230ms  alice: courier -> coordinator-2: what is the outcome?
       240ms  alice: coordinator-2 -> acceptor-1: depot's vote: prepare ballot 1.2
       240ms  alice: coordinator-2 -> acceptor-1: courier's vote: prepare ballot 1.2
       240ms  alice: coordinator-2 -> acceptor-1: promotion's vote: prepare ballot 1.2
       250ms  alice: acceptor-1 -> coordinator-2: depot's vote: promised ballot 1.2, having accepted yes in ballot 0
       250ms  alice: acceptor-1 -> coordinator-2: courier's vote: promised ballot 1.2, having accepted yes in ballot 0
       250ms  alice: acceptor-1 -> coordinator-2: promotion's vote: promised ballot 1.2, having accepted nothing
       260ms  alice: coordinator-2 -> acceptor-1: depot's vote: propose yes in ballot 1.2
       260ms  alice: coordinator-2 -> acceptor-1: courier's vote: propose yes in ballot 1.2
       260ms  alice: coordinator-2 -> acceptor-1: promotion's vote: propose no in ballot 1.2
       270ms  alice: acceptor-1 -> coordinator-2: depot's vote: accepted yes in ballot 1.2
       270ms  alice: acceptor-1 -> coordinator-2: courier's vote: accepted yes in ballot 1.2
       270ms  alice: acceptor-1 -> coordinator-2: promotion's vote: accepted no in ballot 1.2
       280ms  alice: coordinator-2 -> depot: aborted
       280ms  alice: coordinator-2 -> courier: aborted
       280ms  alice: coordinator-2 -> promotion: aborted
       280ms  alice: coordinator-2 -> storefront: aborted
      1000ms  the link between coordinator-1 and promotion is mended
      1000ms  coordinator-1 restarts
    """
  plain = run_tool("run", input).stdout
  expect plain.contains("  promotion  did not vote  chosen no via coordinator-2  held nothing\n")
  expect run_tool("run --trace", input) == CommandResult { stdout: "{steps}\n\n{plain}" }
}

test "a generated scenario runs to the end, and depends only on its options" with scenarios {
  options = each("", "--orders 0", "--acceptors 1 --coordinators 1", "--acceptors 4 --orders 40")
  generated = run_tool("generate {options}")
  expect generated == run_tool("generate {options}")
  expect generated != run_tool("generate {options} --seed 2")
  result = run_tool("run", generated.stdout)
  expect result.exit_code == 0 and result.stdout.ends_with(" 0 undecided, 0 holds still open\n")
  expect run_tool("generate --acceptors 0").exit_code == 2
}

const takeover: Str = embed "../examples/takeover.txt"
const outage: Str = embed "../examples/outage.txt"

test "the examples end as their comments say" with scenarios {
  report = run_tool("run", takeover).stdout
  expect report.lines().filter(line => line.starts_with("order ")) == [
    "order alice: committed at 270ms by coordinator-2",
    "order bob: aborted at 275ms by coordinator-2",
    "order carol: committed at 1040ms by coordinator-2",
  ]

  expect run_tool("run", "stop 4s\n{outage}").stdout.ends_with(" 2 holds still open\n")
  expect run_tool("run", outage).exit_code == 0
}
