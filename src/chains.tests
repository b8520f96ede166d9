// Checks rule 6 in NOTES.md on networks whose links stay cut, so that an outcome often has to go
// through a long chain of coordinators. Who should hear it is worked out from the links alone.
import random
import ./drawn { UpToFive }
import ./layouts { Layout, all_twenty, branching, draw_run, draw_tree }
import ./mail { Node }
import ./network { Parcel }
import ./report
import ./runs { acceptors, coordinators, run_to_end, start, waiters }
import ./simulation { Simulation }

fn expect_rule_6(take run: Simulation, layout: Layout) {
  // The first to have the outcome is the one that's named, and only an acceptor can give it that.
  var decided: (Int, Node)? = none
  while run.step() is some(step) {
    if decided is none and run.cluster.checkouts[0].outcome is not none {
      :arrived(Parcel { from: :acceptor(_), envelope, .. }, :delivered) = step else panic("made up")
      decided = (run.now, envelope.to)
    }
  }

  expect run.timelines[0].decided == decided
  order = run.cluster.checkouts[0]
  chosen = order.votes.map(vote => vote.chosen()?.vote)
  if order.outcome is some(outcome) {
    expect not chosen.has(none) and (outcome == :aborted) == chosen.has(:no)
  }

  if drawn.is_finished(run, 0) { return }
  for waiter in waiters {
    is_waiting = match waiter {
      :service(service) => run.cluster.services[Int(service)].records[0] is :holding(_)
      else => order.receipt is none
    }

    if not is_waiting { continue }
    for coordinator in layout.chained_to(waiter) {
      :coordinator(id) = coordinator else panic("a chain has only coordinators")
      reached = acceptors(run.plan.acceptors).count(each => layout.connects(coordinator, each))
      expect order.stages[id] is not :done(_) and 2 * reached <= run.plan.acceptors
    }
  }
}

type UpToTen = Int where 1 <= it <= 10

test "with no loss, nobody who's chained to an answer still waits at the default stop time" (
  seed: u64,
  count: UpToTen,
) {
  set_time_limit(120s)
  (run, layout) = draw_run(each("", "late 50%\nduplicates 20%"), count, seed)
  expect_rule_6(run, layout)
}

test "with loss, nobody who's chained to an answer waits for good" (seed: u64, count: UpToFive) {
  set_time_limit(120s)
  (run, layout) = draw_run("loss 30%\nlate 5%\nduplicates 10%\nstop 30m", count, seed)
  expect_rule_6(run, layout)
}

fn expect_sale(text: Str) {
  run = run_to_end(text)
  expect report.is_settled(run) and run.cluster.services[0].records[0] is :sold(_)
}

test "the depot hears by the default stop time, on a branch of a chain of 20" {
  set_time_limit(120s)
  layout = branching([[1], [12], [1], [1]])
  expect_sale("seed {each(1..=100)}\n{layout.scenario(first: 1)}")
}

// If coordinator-1 is first, it can't decide. The depot and the courier desk then call on every
// coordinator before they hear, so none is a helper when the storefront's search comes along.
test "so does the storefront, wherever the order starts" {
  set_time_limit(120s)
  layout = branching([[12], all_twenty, all_twenty, [1]])
  expect_sale("seed {each(1..=10)}\n{layout.scenario(first: each(20, 1))}")
}

type UpToTwenty = Int where 1 <= it <= 20

// When a search starts is up to one coordinator's luck, and not the network's shape. After that, a
// link may take 40 units of 50ms, where one pause of a coordinator can take 640, or 12,800.
test "with up to 20 coordinators, a search doesn't pause on its way, whatever the shape" (
  seed: u64,
  drawn_count: UpToTwenty,
) {
  set_time_limit(120s)
  var rng = random.stream(seed, 2)
  count = each(drawn_count, 20)
  layout = draw_tree(count, edit rng)
  text = layout.scenario(first: rng.between(1, count), cut_at: 25 * rng.below(2))
  var run = start("seed {seed}\nstop 1h\n{text}")
  var began: List<Int?> = List.filled(waiters.size, none)
  var timeouts = Map<Node, Int>(), is_too_soon = false, held_until = 0
  while run.step() is some(step) {
    // Only a helper may ask the others before its tenth timeout, so the search can wait for that.
    if is_too_soon { held_until = run.now }
    if step is :timed_out(_, node) { timeouts.increment(node) }
    is_too_soon = coordinators(count).any(
      node => run.cluster.is_waiting(0, node)
        and not run.cluster.is_helping(0, node)
        and (timeouts.get(node) else 0) < 10
    )

    :arrived(Parcel { from: :coordinator(id), envelope, .. }, _) = step else continue
    for at, waiter in waiters {
      if drawn.is_finished(run, 0) or not run.cluster.is_waiting(0, waiter) { continue }
      if began[at] is some(since) {
        expect run.now <= max(since, held_until) + count * 40 * 50
      } else if envelope.body is :ask and layout.connects(waiter, :coordinator(id)) {
        began[at] = run.now
      }
    }
  }

  expect report.is_settled(run)
}
