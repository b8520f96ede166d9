// Which coordinator the report names after "via", if more than one ballot gets a majority.
import server/scenarios
import ./commands { expect_report }

// The depot's own ballot has one acceptor until 300ms, when it gets a second.
const late_majority = """
  item milk 1
  courier ana 1
  at 0ms cut depot acceptor-2
  at 0ms cut depot acceptor-3
  at 0ms cut coordinator-1 acceptor-3
  at 0ms order a: 1 milk, courier ana
  at 15ms cut storefront coordinator-1
  at 300ms mend depot acceptor-3
  """

test "via names the coordinator that got a vote chosen" with scenarios {
  input = "stop 299ms\n{late_majority}"
  expected = """
    order a: committed at 150ms by coordinator-1, but the storefront hasn't heard
      depot      voted yes  chosen yes via coordinator-1  sold 1 milk at 160ms
      courier    voted yes  chosen yes                    booked courier ana at 160ms
      promotion  voted yes  chosen yes                    held nothing

                 stock  free  held  used
    item milk        1     0     0     1
    courier ana      1     0     0     1

    1 committed, 0 aborted, 0 undecided, 0 holds still open

    """
  expect_report(input, expected, exit_code: 1)
}

test "via stays when the service's own ballot gets a majority later" with scenarios {
  input = late_majority
  expected = """
    order a: committed at 150ms by coordinator-1
      depot      voted yes  chosen yes via coordinator-1  sold 1 milk at 160ms
      courier    voted yes  chosen yes                    booked courier ana at 160ms
      promotion  voted yes  chosen yes                    held nothing

                 stock  free  held  used
    item milk        1     0     0     1
    courier ana      1     0     0     1

    1 committed, 0 aborted, 0 undecided, 0 holds still open

    """
  expect_report(input, expected)
}

test "via stays for a no too" with scenarios {
  input = late_majority.replace("1 milk", "2 milk")
  expected = """
    order a: aborted at 150ms by coordinator-1
      depot      voted no   chosen no via coordinator-1  held nothing: wanted 2 milk, with 1 free
      courier    voted yes  chosen yes                   released courier ana at 160ms
      promotion  voted yes  chosen yes                   held nothing

                 stock  free  held  used
    item milk        1     1     0     0
    courier ana      1     1     0     0

    0 committed, 1 aborted, 0 undecided, 0 holds still open

    """
  expect_report(input, expected)
}

test "via stays when another coordinator's earlier ballot gets a majority later" with scenarios {
  input = """
    item milk 1
    courier ana 1
    at 0ms crash promotion
    at 0ms cut coordinator-2 acceptor-3
    at 0ms order a: 1 milk, courier ana
    at 135ms cut coordinator-1 acceptor-2
    at 135ms cut coordinator-1 acceptor-3
    at 145ms cut coordinator-1 acceptor-1
    at 300ms mend coordinator-1 acceptor-3
    """
  expected = """
    order a: aborted at 270ms by coordinator-2
      depot      voted yes     chosen yes                   released 1 milk at 280ms
      courier    voted yes     chosen yes                   released courier ana at 280ms
      promotion  did not vote  chosen no via coordinator-2  held nothing

                 stock  free  held  used
    item milk        1     1     0     0
    courier ana      1     1     0     0

    0 committed, 1 aborted, 0 undecided, 0 holds still open

    """
  expect_report(input, expected)
}

test "there's no via if the service's own ballot was first, though nobody heard of that"
    with scenarios {
  input = """
    item milk 1
    courier ana 1
    at 0ms cut depot acceptor-3
    at 0ms order a: 1 milk, courier ana
    at 15ms crash coordinator-1
    """
  expected = """
    order a: committed at 270ms by coordinator-2
      depot      voted yes  chosen yes  sold 1 milk at 280ms
      courier    voted yes  chosen yes  booked courier ana at 280ms
      promotion  voted yes  chosen yes  held nothing

                 stock  free  held  used
    item milk        1     0     0     1
    courier ana      1     0     0     1

    1 committed, 0 aborted, 0 undecided, 0 holds still open

    """
  expect_report(input, expected)
}
