// Delivers a request to these acceptors and their replies to a coordinator, and returns what that
// coordinator sends next.
fn Agreement.exchange(
  edit self,
  request: Message,
  acceptors: [Size],
  coordinator: Size,
) -> Message? {
  var next: Message? = none
  for id in acceptors {
    reply = @deliver_to_acceptor(id, request) else panic("an acceptor answers every request")
    next = @deliver_to_coordinator(coordinator, reply) else next
  }

  next
}

// Runs both phases of a new ballot with these acceptors, and returns what the coordinator learned.
fn Agreement.settle(edit self, coordinator: Size, acceptors: [Size]) -> Vote? {
  prepare = @pursue(coordinator, may_outbid: true)
  proposal = try @exchange(prepare, acceptors, coordinator)
  _ = @exchange(proposal, acceptors, coordinator)
  @proposers[coordinator].learned
}

test "a replacement learns a chosen vote from any majority" {
  vote = each(Vote.all)
  var agreement = Agreement.new(3, 2)
  own = agreement.cast(vote)
  _ = agreement.exchange(own, [0, 1], 0)
  agreement.crash(0)
  expect agreement.settle(1, each([0, 1], [0, 2], [2, 1])) == vote
  expect agreement.chosen() == Proposal { ballot: paxos.own_ballot, vote }
}

test "a missing vote is settled as no, and a late yes doesn't change that" {
  var agreement = Agreement.new(3, 2)
  expect agreement.settle(1, [1, 2]) == :no
  own = agreement.cast(:yes)
  _ = agreement.exchange(own, [0, 1, 2], 0)
  expect agreement.proposers[0].learned is none
  expect agreement.settle(0, [0, 1]) == :no
  expect agreement.chosen()?.vote == :no
}

test "a yes that only a minority has seen can go either way" {
  (asked, expected) = each(([0, 1], Vote.yes), ([1, 2], Vote.no))
  var agreement = Agreement.new(3, 2)
  own = agreement.cast(:yes)
  _ = agreement.exchange(own, [0], 0)
  expect agreement.chosen() is none
  expect agreement.settle(1, [asked[0], asked[1]]) == expected
}

test "half of the acceptors can't settle a vote" {
  var agreement = Agreement.new(4, 1)
  expect agreement.settle(0, [0, 1]) is none
  expect agreement.chosen() is none
}

type Few = Int where 0 <= it < 3

// `age` picks a message, counting back from the newest.
type Step =
  | cast
  | open(coordinator: Few, may_outbid: Bool)
  | crash(coordinator: Few)
  | to_acceptor(id: Few, age: u8)
  | to_coordinator(id: Few, age: u8)
  | round_trip(acceptors: List<Few>, coordinator: Few, age: u8)

fn pick(messages: [Message], age: u8) -> Message? {
  if messages.is_empty() { none } else { messages[messages.size - 1 - age % messages.size] }
}

test "whatever happens, a chosen vote stays chosen and can be learned" (vote: Vote, steps: [Step]) {
  var agreement = Agreement.new(3, 3), chosen: Vote? = none
  for step in steps {
    sent = agreement.sent.keys()
    match step {
      :cast => _ = agreement.cast(vote)
      :open(id, may_outbid) => _ = agreement.pursue(id, may_outbid)
      :crash(id) => agreement.crash(id)
      :to_acceptor(id, age) => _ = agreement.deliver_to_acceptor(id, pick(sent, age) else continue)
      :to_coordinator(id, age) =>
        _ = agreement.deliver_to_coordinator(id, pick(sent, age) else continue)
      :round_trip(acceptors, id, age) => {
        request = pick(sent.filter(each => each is :prepare(_) | :propose(_)), age) else continue
        _ = agreement.exchange(request, acceptors.map(each => Size(each)), id)
      }
    }

    expect chosen is none or agreement.chosen()?.vote == chosen
    chosen = agreement.chosen()?.vote
    expect agreement.proposers.all(each => each.learned is none or each.learned == chosen)
  }

  // The first attempt may be refused, which tells the coordinator what round to beat.
  agreement.crash(0)
  learned = agreement.settle(0, [1, 2]) else agreement.settle(0, [1, 2])
  expect learned is not none and (chosen is none or learned == chosen)
  expect learned == :no or agreement.own_vote == :yes
}
