const own_yes = Proposal { ballot: paxos.own_ballot, vote: :yes }
const early = Ballot { round: 1, coordinator: 0 }
const late = Ballot { round: 1, coordinator: 1 }

test "a service's own vote needs no promise, and later promises report it" {
  var acceptor = Acceptor.new(2)
  expect acceptor.receive(:propose(own_yes)) == :accepted(2, own_yes)
  expect acceptor.receive(:prepare(early))
    == :promise(Promise { acceptor: 2, ballot: early, last: own_yes })
}

test "a promise shuts out every earlier ballot" {
  var acceptor = Acceptor.new(0)
  expect acceptor.receive(:prepare(late))
    == :promise(Promise { acceptor: 0, ballot: late, last: none })
  expect acceptor.receive(:propose(own_yes)) == :refused(late)
  expect acceptor.receive(:prepare(early)) == :refused(late)
  expect acceptor.receive(:propose(Proposal { ballot: early, vote: :no })) == :refused(late)
  expect acceptor.last is none
}

test "accepting a ballot counts as promising it" {
  var acceptor = Acceptor.new(0)
  proposal = Proposal { ballot: late, vote: :no }
  expect acceptor.receive(:propose(proposal)) == :accepted(0, proposal)
  expect acceptor.receive(:propose(own_yes)) == :refused(late)
}

test "a repeated request is answered again, in case the first answer was lost" {
  var acceptor = Acceptor.new(0)
  for _ in 0..2 {
    expect acceptor.receive(:propose(own_yes)) == :accepted(0, own_yes)
  }

  promise = Promise { acceptor: 0, ballot: early, last: own_yes }
  for _ in 0..2 {
    expect acceptor.receive(:prepare(early)) == :promise(promise)
  }
}
