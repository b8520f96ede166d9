// Follows a run step by step, and checks who acts in each and who has a timer.
import ./agenda { Pending }
import ./drawn
import ./mail { Envelope, Node }
import ./network { Parcel }
import ./runs { coordinators, waiters }
import ./simulation { Simulation, Step }

// Which nodes and links are out, going by the scenario's lines alone.
pub data Outages { down: Set<Node> = Set(), cuts: List<(Node, Node)> = [] }

// Checks that the step could happen, and returns the node that may send mail in it.
pub fn Outages.follow(edit self, step: Step) -> Node? {
  match step {
    :scripted(:place(_)) | :retry_due(_) => if not @down.has(:storefront) { return :storefront }
    :scripted(:crash(node)) => @down.add(node)
    :scripted(:restart(node)) => if @down.swap_remove(node) { return node }
    :scripted(:cut(a, b)) => @cuts.push((a, b))
    :scripted(:mend(a, b)) => @cuts.retain(link => link != (a, b) and link != (b, a))
    :scripted(:restock(service, _)) => expect not @down.has(:service(service))
    :timed_out(_, node) => {
      expect not @down.has(node)
      return node
    }
    :arrived(Parcel { from, envelope: Envelope { to, .. }, .. }, fate) => {
      expect (fate is :link_cut) == (@cuts.has((from, to)) or @cuts.has((to, from)))
      if fate is :delivered | :node_down { expect (fate is :node_down) == @down.has(to) }
      if fate is :delivered { return to }
    }
  }

  none
}

fn Simulation.live_timers(self, attempt: Size, node: Node) -> Int {
  number = @hosts.get(node)?.timer(attempt) else return 0
  timer: Pending = :timer(attempt, node)
  @agenda.entries.unordered()
    .count(entry => entry.number == number and entry.pending.value == timer)
}

// A dead node hears and does nothing, and a running one that waits on an unfinished attempt has one
// timer for it.
pub fn expect_sound_steps(take run: Simulation, stop: Int) {
  var outages = Outages {}
  loop {
    (first_new, before) = (run.agenda.next_number, run.now)
    step = run.step() else break
    actor = outages.follow(step)
    expect before <= run.now <= stop
    for entry in run.agenda.entries.unordered() {
      if entry.number >= first_new and entry.pending is :arrival(parcel) {
        expect actor == parcel.from and entry.at > run.now
      }
    }

    for attempt, timeline in run.timelines {
      is_open = timeline.placed is not none and not drawn.is_finished(run, attempt)
      for node in waiters + coordinators(run.plan.coordinators) {
        if outages.down.has(node) {
          if node is :coordinator(id) { expect run.cluster.checkouts[attempt].stages[id] == :idle }
        } else if is_open and run.cluster.is_waiting(attempt, node) {
          expect run.live_timers(attempt, node) == 1
        }
      }
    }
  }
}
