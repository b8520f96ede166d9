fn proposal(round: Size, vote: Vote) -> Proposal {
  Proposal { ballot: Ballot { round, coordinator: 0 }, vote }
}

fn promise(acceptor: Size, round: Size, last: Proposal? = none) -> Message {
  :promise(Promise { acceptor, ballot: Ballot { round, coordinator: 0 }, last })
}

// A proposer for three acceptors, whose open ballot is in this round.
fn in_round(round: Size) -> Proposer {
  var proposer = Proposer.new(0, 3)
  for _ in 0..round {
    proposer.crash()
    _ = proposer.pursue()
  }

  proposer
}

test "a vote is learned from a majority of different acceptors" {
  var proposer = Proposer.new(0, 3)
  for _ in 0..2 { _ = proposer.receive(:accepted(0, proposal(0, :yes))) }
  expect proposer.learned is none
  _ = proposer.receive(:accepted(2, proposal(0, :yes)))
  expect proposer.learned == :yes
}

test "the same vote in different ballots isn't a majority" {
  var proposer = Proposer.new(0, 3)
  _ = proposer.receive(:accepted(0, proposal(0, :yes)))
  _ = proposer.receive(:accepted(1, proposal(2, :yes)))
  expect proposer.learned is none
}

test "a late answer from an earlier ballot doesn't hide a later one" {
  var proposer = Proposer.new(0, 3)
  _ = proposer.receive(:accepted(0, proposal(1, :no)))
  _ = proposer.receive(:accepted(0, proposal(0, :yes)))
  _ = proposer.receive(:accepted(1, proposal(1, :no)))
  expect proposer.learned == :no
}

test "a vote that a majority hasn't seen is proposed as no, once" {
  var proposer = in_round(1)
  for _ in 0..2 { expect proposer.receive(promise(0, 1)) is none }
  expect proposer.receive(promise(1, 1)) == proposal(1, :no)
  expect proposer.receive(promise(2, 1, proposal(0, :yes))) is none
}

test "the vote from the latest ballot is proposed again" {
  (first, second) = each((0, 1), (1, 0))
  (earlier, later) = each((Vote.yes, Vote.no), (Vote.no, Vote.yes))
  var proposer = in_round(3)
  _ = proposer.receive(promise(first, 3, proposal(1, earlier)))
  expect proposer.receive(promise(second, 3, proposal(2, later))) == proposal(3, later)
}

test "promises for an earlier ballot don't count" {
  var proposer = in_round(2)
  for acceptor in 0..3 { expect proposer.receive(promise(acceptor, 1)) is none }
}

test "a ballot that nobody has outbid is repeated, and keeps its answers" {
  var proposer = in_round(2)
  _ = proposer.receive(:refused(Ballot { round: 1, coordinator: 1 }))
  _ = proposer.receive(promise(0, 2))
  expect proposer.pursue(may_outbid: true) == :prepare(Ballot { round: 2, coordinator: 0 })
  expect proposer.receive(promise(1, 2)) == proposal(2, :no)
  expect proposer.pursue(may_outbid: true) == :propose(proposal(2, :no))
}

test "a refused ballot is kept until the rival may be outbid, and the next is later than that" {
  var proposer = in_round(1)
  _ = proposer.receive(:refused(Ballot { round: 7, coordinator: 1 }))
  expect proposer.pursue() == :prepare(Ballot { round: 1, coordinator: 0 })
  expect proposer.pursue(may_outbid: true) == :prepare(Ballot { round: 8, coordinator: 0 })
}

test "a crash loses the open ballot and the learned vote, and no ballot is used again" {
  var proposer = in_round(1)
  for acceptor in 0..2 { _ = proposer.receive(:accepted(acceptor, proposal(0, :yes))) }
  proposer.crash()
  expect proposer.learned is none
  for acceptor in 0..3 { expect proposer.receive(promise(acceptor, 1)) is none }
  expect proposer.pursue() == :prepare(Ballot { round: 2, coordinator: 0 })
}
