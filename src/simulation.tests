// The network, the clock, and takeovers from a coordinator that has died.
import ./drawn { Sketch }
import ./narration
import ./paxos
import ./runs { alice, run_to_end, shop, start }
import ./soundness { Outages, expect_sound_steps }

// ---- The network and the clock

fn fates(text: Str) -> List<Fate> {
  var run = start(text), seen = List<Fate>()
  while run.step() is some(step) {
    if step is :arrived(_, fate) { seen.push(fate) }
  }

  seen
}

test "with no failures, an order is decided after four message delays, and needs no new ballot" {
  run = run_to_end(shop + alice)
  expect run.timelines[0] == Timeline {
    placed: 0,
    decided: (40, :coordinator(0)),
    hold_began: [20; 3],
    hold_ended: [50; 3],
  }

  expect run.cluster.checkouts[0].receipt == :committed
  expect run.cluster.checkouts[0].votes.all(vote => vote.proposers.all(each => each.round == 0))

  // One order, three requests, nine votes, nine answers and four outcomes.
  expect fates(shop + alice) == List.filled(26, Fate.delivered)
}

test "a network that repeats everything sells the goods once" {
  expect fates("duplicates 100%\n{shop}{alice}").size > 2 * 26
  run = run_to_end("duplicates 100%\n{shop}{alice}")
  expect run.cluster.checkouts[0].receipt == :committed
  expect run.cluster.services[0].free["milk"] == 0
}

test "a network that loses everything is given up on" {
  expect fates("loss 100%\n{shop}{alice}").all(fate => fate is :lost)
  expect run_to_end("loss 100%\n{shop}{alice}").cluster.checkouts[0].outcome is none
}

// The times and fates of 2,000 orders' messages, which go to a dead coordinator at 0ms.
// The storefront dies too, so that it doesn't try again.
fn placements(weather: Str) -> List<(Int, Fate)> {
  var text = "delay 10ms 20ms\n{weather}\nat 0ms crash coordinator-1\n"
  for id in 0..2000 { text.add("at 0ms order o{id}: 1 milk, courier ana\n") }
  var run = start("{text}at 0ms crash storefront")
  var seen = List<(Int, Fate)>()
  while run.step() is some(step) {
    if step is :arrived(_, fate) { seen.push((run.now, fate)) }
  }

  seen
}

// A quarter of 2,000 is 500, and 80 either way is four standard deviations.
test "messages are delayed, lost, repeated and late as often as the scenario says" {
  expect Set.of(placements("").map(each => each.0)) == Set.of(List.filled_by(11, at => 10 + at))
  expect 420 <= placements("loss 25%").count(each => each.1 is :lost) <= 580
  expect 2420 <= placements("duplicates 25%").size <= 2580

  late = placements("late 25%").map(each => each.0).filter(at => at > 20)
  expect 420 <= late.size <= 580 and late.max() is some(latest) and 1900 < latest <= 2000
}

test "a run includes its stop time, and nothing later" {
  expect run_to_end("stop 39ms\n{shop}{alice}").timelines[0].decided is none
  expect run_to_end("stop 40ms\n{shop}{alice}").timelines[0].decided is not none
}

test "an order finishes in bad weather, and its seed repeats the run" (seed: u32) {
  text = "seed {seed}\ndelay 1ms 30ms\nloss 30%\nlate 20%\nduplicates 20%\n{shop}{alice}"
  run = run_to_end(text)
  expect run.cluster.checkouts[0].receipt is not none
  expect run.cluster.services.all(service => service.records[0] is not :holding(_))
  expect run_to_end(text).timelines == run.timelines
}

// ---- Crashes and takeovers

fn Simulation.chosen(self) -> List<paxos.Vote?> {
  @cluster.checkouts[0].votes.map(vote => vote.chosen()?.vote)
}

fn Simulation.is_all_free(self) -> Bool { @cluster.services.all(each => each.free == each.stock) }

test "whenever the coordinator dies for good, the order commits, and soon" {
  at = each(0..60)
  run = run_to_end("{shop}{alice}at {at}ms crash coordinator-1")
  expect run.cluster.checkouts[0].receipt == :committed
  expect run.timelines[0].hold_ended.all(ended => ended is some(time) and time <= 500)
}

test "a replacement settles a dead service's vote as no, and the other holds are released" {
  silent = each(Service.all)
  run = run_to_end("{shop}{alice}at 0ms crash {silent.name}\nat 15ms crash coordinator-1")
  expect run.timelines[0].decided == (270, :coordinator(1))
  expect run.chosen()[Int(silent)] == :no and run.chosen().count(vote => vote == :yes) == 2
  expect run.is_all_free()
}

test "a yes that reached no acceptor is settled as no, and its goods are released" {
  cuts = [1, 2, 3].map(id => "at 0ms cut acceptor-{id} depot\n").join("")
  run = run_to_end(shop + alice + cuts)
  expect run.cluster.checkouts[0].votes[0].own_vote == :yes and run.chosen()[0] == :no
  expect run.is_all_free()
}

test "a service that was down for the outcome ends its hold when it restarts" {
  run = run_to_end(
    "{shop}{alice}at 25ms crash depot\nat 45ms crash coordinator-1\nat 1h restart depot"
  )
  expect run.cluster.services[0].records[0] is :sold(_)
  expect run.timelines[0].hold_ended[0] == 3_600_060
}

test "the services finish an order without the storefront, among many dead coordinators" {
  var crashes = "at 15ms crash storefront\n"
  for id in 1..40 { crashes.add("at 15ms crash coordinator-{id}\n") }
  run = run_to_end("coordinators 40\n{shop}{alice}{crashes}")
  expect run.cluster.services.all(service => service.records[0] is :sold(_))
}

test "with no majority of acceptors, goods stay held until one is back" {
  outage = "{shop}{alice}at 0ms crash acceptor-1\nat 0ms cut acceptor-2 coordinator-1\nat 0ms crash coordinator-2\n"
  stuck = run_to_end(outage)
  expect stuck.cluster.checkouts[0].outcome is none
  expect stuck.cluster.services.all(service => service.records[0] is :holding(_))

  repair = each("restart acceptor-1", "mend coordinator-1 acceptor-2", "restart coordinator-2")
  expect run_to_end("{outage}at 1m {repair}").cluster.checkouts[0].receipt == :committed
}

test "an only coordinator that restarts has forgotten the order, and finishes it when it's asked" {
  run = run_to_end(
    "coordinators 1\n{shop}{alice}at 15ms crash coordinator-1\nat 16ms restart coordinator-1"
  )
  expect run.timelines[0].decided == (270, :coordinator(0))
  expect run.cluster.checkouts[0].receipt == :committed
}

test "an order waits for the storefront to be up, and restarting a running node does nothing" {
  run = run_to_end(
    "{shop}at 0ms crash storefront\n{alice}at 1s restart storefront\nat 1025ms restart depot"
  )
  expect run.timelines[0].decided == (1040, :coordinator(0))
  expect run.cluster.checkouts[0].stages[1] == :idle
}

// A ballot rarely gets through here in one try, since it needs all twelve of its messages.
test "orders finish under heavy loss with a bare majority of acceptors" {
  var text = "acceptors 4\ncoordinators 1\nloss 30%\n{shop}at 0ms crash acceptor-1\n"
  for id in 0..30 { text.add("at 0ms order o{id}: 1 milk, courier ana\n") }
  expect run_to_end(text).cluster.checkouts.all(checkout => checkout.receipt is not none)
}

// Every wait runs out here, so the services call on one coordinator after another.
test "many rival coordinators finish an order, though every message is late" {
  run = run_to_end("seed {each(0..5)}\ncoordinators 50\nlate 100%\n{shop}{alice}")
  expect run.cluster.checkouts[0].receipt is not none
}

test "a coordinator finishes among many rivals that can each reach too few acceptors" {
  var text = "coordinators 30\nloss 30%\n{shop}at 0ms crash acceptor-1\n"
  for id in 2..=30 { text.add("at 0ms cut coordinator-{id} acceptor-2\n") }
  for id in 0..5 { text.add("at 0ms order o{id}: 1 milk, courier ana\n") }
  expect run_to_end(text).cluster.checkouts.all(checkout => checkout.receipt is not none)
}

// The run lasts over 5,000 units, and a try in each would take over 20,000 messages. At 135ms, the
// acceptors have just made their promises for the depot's missing vote.
test "an order that can never finish backs off, even if a majority answered at first" {
  at = each(0, 135)
  outage = "at 0ms crash depot\nat {at}ms crash acceptor-1\nat {at}ms crash acceptor-2\n"
  text = "coordinators {each(1, 2)}\n{shop}{alice}{outage}"
  expect run_to_end(text).cluster.checkouts[0].outcome is none
  expect fates(text).size < 7000
}

// ---- Random failures

test "a dead node hears and does nothing, and one that waits on an open order has one timer" (
  sketch: Sketch,
) {
  expect_sound_steps(Simulation.new(sketch.plan("stop 600ms\n{each("", "retry 2 10ms")}")), 600)
}

test "an order is placed when the storefront first sends it, and is never said to be sooner" (
  sketch: Sketch,
) {
  var run = Simulation.new(sketch.plan("stop 600ms"))
  var first_sent: List<Int?> = List.filled(run.timelines.size, none)
  while run.step() is some(step) {
    for entry in run.agenda.entries.unordered() {
      :arrival(Parcel { attempt, from: :storefront, .. }) = entry.pending else continue
      if first_sent[attempt] is none { first_sent[attempt] = run.now }
    }

    expect run.timelines.map(timeline => timeline.placed) == first_sent
    if step is :scripted(:place(order)) {
      expect narration.line(run, step).ends_with(": placed\n") == (first_sent[order] is not none)
    }
  }
}

// One coordinator and most acceptors are back after a second, with all of their links. Any other
// node that's down then stays down.
test "whoever is still running hears the outcome, whoever else is dead" (sketch: Sketch, last: u8) {
  var ending = "at 1s restart coordinator-{last % sketch.coordinators + 1}\n"
  for id in 0..=sketch.acceptors / 2 { ending.add("at 1s restart acceptor-{id + 1}\n") }
  for a in sketch.nodes() {
    for b in sketch.nodes() { ending.add("at 1s mend {a.label()} {b.label()}\n") }
  }

  var run = Simulation.new(sketch.plan(each("", "retry 2 10ms"), ending)), outages = Outages {}
  while run.step() is some(step) { _ = outages.follow(step) }
  for attempt, checkout in run.cluster.checkouts {
    expect outages.down.has(:storefront) or checkout.receipt is not none
    for at, service in Service.all {
      is_holding = run.cluster.services[at].records[attempt] is :holding(_)
      expect outages.down.has(:service(service))
        or not is_holding
        or drawn.is_finished(run, attempt)
    }
  }
}

// The run, once the clock has been told that a search has reached this coordinator. It's here for
// search.tests, which can't call a private method.
pub fn reached_by_search(take run: Simulation, attempt: Size, coordinator: Node) -> Simulation {
  run.hurry_search(attempt, coordinator)
  run
}
