import ./parser

const shop = "item milk 2\ncourier ana 1\ncoupon SAVE5 1\n"
const alice = "at 0ms order alice: 2 milk, courier ana, coupon SAVE5\n"

fn finished(text: Str) -> Simulation {
  var run = Simulation.new(parser.parse(text))
  run.run_to_end()
  run
}

fn fates(text: Str) -> List<Fate> {
  var run = Simulation.new(parser.parse(text)), seen = List<Fate>()
  while run.step() is some(step) {
    if step is :arrived(_, fate) { seen.push(fate) }
  }

  seen
}

test "with no failures, an order is decided after four message delays, and needs no new ballot" {
  run = finished(shop + alice)
  expect run.timelines[0] == Timeline {
    placed: 0,
    decided: (40, :coordinator(0)),
    hold_began: [20; 3],
    hold_ended: [50; 3],
  }

  expect run.cluster.checkouts[0].receipt == :committed
  expect run.cluster.checkouts[0].votes.all(vote => vote.proposers.all(each => each.round == 0))

  // One order, three requests, nine votes, nine answers and four outcomes.
  expect fates(shop + alice) == List.filled(26, Fate.delivered)
}

test "a network that repeats everything sells the goods once" {
  expect fates("duplicates 100%\n{shop}{alice}").size > 2 * 26
  run = finished("duplicates 100%\n{shop}{alice}")
  expect run.cluster.checkouts[0].receipt == :committed
  expect run.cluster.services[0].free["milk"] == 0
}

test "a network that loses everything is given up on" {
  expect fates("loss 100%\n{shop}{alice}").all(fate => fate is :lost)
  expect finished("loss 100%\n{shop}{alice}").cluster.checkouts[0].outcome is none
}

test "a run includes its stop time, and nothing later" {
  expect finished("stop 39ms\n{shop}{alice}").timelines[0].decided is none
  expect finished("stop 40ms\n{shop}{alice}").timelines[0].decided is not none
}

test "an order finishes in bad weather, and its seed repeats the run" (seed: u32) {
  text = "seed {seed}\ndelay 1ms 30ms\nloss 30%\nlate 20%\nduplicates 20%\n{shop}{alice}"
  run = finished(text)
  expect run.cluster.checkouts[0].receipt is not none
  expect run.cluster.services.all(service => service.records[0] is not :holding(_))
  expect finished(text).timelines == run.timelines
}
