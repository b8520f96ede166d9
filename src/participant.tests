fn goods(milk: Size, eggs: Size) -> Goods { Map.of_pairs([("milk", milk), ("eggs", eggs)]) }

fn depot() -> Participant { Participant.new(goods(3, 2), 3) }

test "goods are held down to the last one, and a commit keeps them" {
  var service = depot()
  expect service.vote(0, goods(3, 1)) == :yes
  service.finish(0, :committed)
  expect service.free == goods(0, 1) and service.records[0] == :sold(goods(3, 1))
}

test "a basket that's short of one item holds none of the others" {
  var service = depot()
  expect service.vote(0, goods(1, 3)) == :no
  expect service.records[0] == :refused(Shortage { name: "eggs", wanted: 3, free: 2 }, :sold_out)
  service.finish(0, :aborted)
  expect service.free == goods(3, 2)
}

test "an unknown name gets a no, and an empty part gets a yes" {
  var service = depot()
  expect service.vote(0, Map.of_pairs([("caviar", 1)])) == :no
  expect service.vote(1, Map()) == :yes
}

test "an abort frees its own hold once, and leaves another order's alone" {
  var service = depot()
  for attempt in [0, 0, 1] { expect service.vote(attempt, goods(1, 1)) == :yes }
  for _ in 0..2 { service.finish(0, :aborted) }
  expect service.free == goods(2, 1) and service.records[1] == :holding(goods(1, 1))
}

test "a vote stays the same after the stock has changed" {
  var service = depot()
  expect service.vote(0, goods(3, 0)) == :yes
  expect service.vote(1, goods(1, 0)) == :no
  service.finish(0, :aborted)
  expect service.vote(0, goods(3, 0)) == :yes
  expect service.vote(1, goods(1, 0)) == :no
  expect service.free == goods(3, 2)
}

test "a request that arrives after its order's abort holds nothing" {
  var service = depot()
  service.finish(0, :aborted)
  expect service.vote(0, goods(1, 1)) is none
  expect service.free == goods(3, 2)
}

test "a no is sold out only if some item would be short with every hold released" {
  var service = Participant.new(goods(3, 2), 6)
  expect service.vote(0, goods(3, 0)) == :yes
  parts: List<Goods> = [goods(3, 2), goods(1, 3), Map.of_pairs([("milk", 1), ("caviar", 1)])]
  for attempt, wanted in parts { expect service.vote(attempt + 1, wanted) == :no }

  // The milk is then sold, which doesn't change a vote that has been cast.
  service.finish(0, :committed)
  for attempt in [1, 4] { expect service.vote(attempt, goods(1, 0)) == :no }
  expect service.records[1..5].map(record => record is :refused(_, :sold_out))
    == [false, true, true, true]
}

fn milk(count: Size) -> Restock { Restock { name: "milk", count } }

test "a restock is free once it's taken in, and only counts once" {
  var service = Participant.new(goods(3, 2), 0, [milk(5), milk(5)])
  expect service.free == goods(3, 2)
  for _ in 0..2 { service.take_in(1) }
  expect service.free == goods(8, 2)
  service.take_in(0)
  expect service.free == goods(13, 2)
}

test "a restock leaves votes and holds as they are" {
  var service = Participant.new(goods(3, 2), 3, [milk(5)])
  expect service.vote(0, goods(3, 0)) == :yes
  expect service.vote(1, goods(1, 0)) == :no
  service.take_in(0)
  expect service.vote(1, goods(1, 0)) == :no
  expect service.vote(2, goods(5, 0)) == :yes
  expect service.records[0] == :holding(goods(3, 0)) and service.free == goods(0, 2)
}

test "a no isn't sold out if the restocks that are still to come would make up for it" {
  var service = Participant.new(goods(3, 2), 3, [milk(1), milk(2), milk(4)])
  service.take_in(1)
  for attempt, wanted in [goods(10, 2), goods(11, 2), goods(6, 3)] {
    expect service.vote(attempt, wanted) == :no
  }

  expect service.records.map(record => record is :refused(_, :sold_out)) == [false, true, true]
}
