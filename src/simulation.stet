// Plays the network and the clock for a cluster. The same scenario always gives the same run.
//
// Each step takes the next entry from the `Agenda`, which is an `at` line, a message, a timer or a
// retry, and has one node of the `Cluster` act on it. The `Network` says what becomes of messages,
// each node's `Host` has its timers, and the `Timeline`s keep the times for the report.
import random { Rng }
import ./agenda { Agenda, Pending }
import ./basket { Service }
import ./cluster { Cluster }
import ./host { Host }
import ./mail { Envelope, Node }
import ./network { Fate, Network, Parcel }
import ./scenario { Event, Scenario }
import ./search
import ./timeline { Timeline }
import ./timeouts

// What happened in one step of a run.
pub type Step =
  | scripted(Event)  // A restock's step is when it's taken in.
  | arrived(Parcel, Fate)
  | timed_out(attempt: Size, Node)
  | retry_due(attempt: Size)

pub type Simulation {
  pub readonly plan: Scenario,
  pub readonly cluster: Cluster,
  pub readonly timelines: List<Timeline>,  // One for each attempt.
  pub readonly now: Int = 0,
  pub readonly stop_time: Int,
  pub readonly agenda: Agenda = Agenda.new(),
  pub readonly hosts: Map<Node, Host> = Map(),
  rng: Rng,  // The network and the timeouts draw from this in turn, so their order matters.
  network: Network,
  retries_ahead: Set<Size> = Set(),  // The orders that have a retry which isn't due yet.
  overdue: Deque<Event> = Deque(),   // What a service that has just restarted had missed.
}
  // The nodes, the stock, the restocks and the orders are the scenario's, all through the run.
  claim @cluster.is_set_up_with(
    @plan.acceptors,
    @plan.coordinators,
    @plan.stock,
    @plan.orders,
    @plan.retry?.count else 0,
  )
  claim @cluster.has_restocks(@plan.restocks)
  claim every method except [host] { identical(@plan, old @plan) }

  // All of the mail that's on its way was really sent.
  claim every entry in @agenda.entries.items() { is_genuine(@cluster, entry.pending) }

  // No step of a run overturns an outcome or a chosen vote.
  claim every method except [host] { cluster.upholds(old @cluster, @cluster) }

spec fn is_genuine(nodes: Cluster, pending: Pending) -> Bool {
  if pending is :arrival(parcel) {
    nodes.is_genuine(parcel.attempt, parcel.from, parcel.envelope)
  }
}

pub fn Simulation.new(plan: Scenario) -> Simulation {
  claim identical(result.plan, plan) and result.cluster.is_fresh()

  retries = plan.retry?.count else 0
  var run = Simulation {
    plan,
    cluster: Cluster.new(
      plan.acceptors, plan.coordinators, plan.stock, plan.orders, retries, plan.restocks,
    ),
    timelines: List.filled(plan.orders.size, Timeline {}),
    stop_time: timeouts.stop_time(plan),
    rng: random.new(plan.seed),
    network: Network.new(plan.weather),
  }

  for (at, event) in plan.script { run.schedule(at, :scripted(event)) }
  run
}

// Runs the next step, or returns none if there's nothing left to do before the stop time.
pub fn Simulation.step(edit self) -> Step? {
  // These come before anything else, so the service can't vote or crash again without them.
  if @overdue.pop_front() is some(event) {
    @apply(event)
    return :scripted(event)
  }

  while @agenda.next_time() is some(time) and @goes_on_until(time) {
    entry = @agenda.take_next()
    @now = entry.at
    match entry.pending {
      :scripted(event) => if event is :restock(service, _) and not @host(:service(service)).is_up {
        @host(:service(service)).miss_restock(event)
      } else {
        @apply(event)
        return :scripted(event)
      }
      :arrival(parcel) => return :arrived(parcel, @arrive(parcel))
      :retry(order) => if @cluster.customers[order].retry_via is not none {
        return :retry_due(@retry(order))
      }
      :timer(attempt, node) => {
        is_live = @host(node).spend_timer(attempt, entry.number)
        if is_live and is_followed(@cluster, attempt, node) {
          @try_again(attempt, node)
          return :timed_out(attempt, node)
        }
      }
    }
  }

  none
}

// With no `stop`, a retry puts the stop time off when it's due, so the run has to last until then.
fn Simulation.goes_on_until(self, time: Int) -> Bool {
  time <= @stop_time or (@plan.stop is none and not @retries_ahead.is_empty())
}

fn Simulation.schedule(edit self, delay: Int, pending: Pending) {
  proved require is_genuine(@cluster, pending)

  @agenda.add(@now + delay, pending)
}

fn Simulation.host(edit self, node: Node) -> edit Host {
  @hosts.get_or_insert_by(node, () => Host.new())
}

// ---- The scenario's `at` lines

fn Simulation.apply(edit self, event: Event) {
  match event {
    :place(order) => @place(order)
    :crash(node) => @crash(node)
    :restart(node) => @restart(node)
    :cut(a, b) => @network.cut(a, b)
    :mend(a, b) => @network.mend(a, b)
    :restock(service, number) => @cluster.restock(service, number)
  }
}

// If the storefront is down, it finds the attempt when it restarts.
fn Simulation.place(edit self, attempt: Size) {
  @host(:storefront).begin_wait(attempt, tries: 0)
  if @host(:storefront).is_up { @try_again(attempt, :storefront) }
}

// What the node has already sent is still on its way.
fn Simulation.crash(edit self, node: Node) {
  edit host = @hosts.get_or_insert(node, Host.new())
  for attempt in host.crash() { @cluster.forget(attempt, node) }
  host.retain_waits(attempt => is_followed(@cluster, attempt, node))
}

// The node finds its unfinished attempts on its disk, and follows each of them up at once.
fn Simulation.restart(edit self, node: Node) {
  if @host(node).is_up { return }
  for restock in @host(node).restart() { @overdue.push_back(restock) }
  for attempt in @host(node).waits.keys() {
    if is_followed(@cluster, attempt, node) { @try_again(attempt, node) }
  }
}

// ---- Mail

fn Simulation.arrive(edit self, parcel: Parcel) -> Fate {
  proved require is_genuine(@cluster, :arrival(parcel))

  if @network.draw_mishap(parcel, edit @rng) is some(fate) { return fate }
  if not @host(parcel.envelope.to).is_up { return :node_down }

  match parcel.envelope.to {
    :acceptor(_) => @deliver(parcel)
    :service(service) => @deliver_to_service(parcel, service)
    :coordinator(_) => @deliver_to_coordinator(parcel)
    :storefront => {
      @deliver(parcel)
      @follow_retry(@cluster.attempts[parcel.attempt].order)
    }
  }

  :delivered
}

// A service waits for as long as it has a hold, so this notes when holds begin and end.
fn Simulation.deliver_to_service(edit self, parcel: Parcel, service: Service) {
  proved require is_genuine(@cluster, :arrival(parcel))

  (attempt, node) = (parcel.attempt, Node.service(service))

  // A request for a vote ends any hold that the service has for an earlier attempt.
  if parcel.envelope.body is :check(_) {
    for earlier in @cluster.attempts[attempt].earlier {
      if @cluster.is_waiting(earlier, node) { @timelines[earlier].note_hold_ended(@now, service) }
    }
  }

  was_finished = @cluster.is_finished(attempt)
  was_holding = @cluster.is_waiting(attempt, node)
  @deliver(parcel)
  is_holding = @cluster.is_waiting(attempt, node)
  if was_holding and not is_holding { @timelines[attempt].note_hold_ended(@now, service) }
  if is_holding and not was_holding {
    @timelines[attempt].note_hold_began(@now, service)
    @begin_waiting(attempt, node)
    if was_finished and not @cluster.is_finished(attempt) { @follow_again(attempt) }
  }
}

// A message can give a coordinator the outcome, put it to work or hurry it up.
fn Simulation.deliver_to_coordinator(edit self, parcel: Parcel) {
  proved require is_genuine(@cluster, :arrival(parcel))

  (attempt, node) = (parcel.attempt, parcel.envelope.to)

  // These are the only messages that an idle coordinator takes note of.
  if parcel.envelope.body is :place | :ask | :decided(_) { @host(node).keep_in_memory(attempt) }

  was_waiting = @cluster.is_waiting(attempt, node)
  was_helping = @cluster.is_helping(attempt, node)
  owed_turn = @cluster.owes_turn(attempt, node)
  @deliver(parcel)
  if not @cluster.is_waiting(attempt, node) {
    if was_waiting { @timelines[attempt].note_decision(@now, node) }
  } else if not was_waiting or (was_helping and not @cluster.is_helping(attempt, node)) {
    @begin_waiting(attempt, node)
  } else if not owed_turn and @cluster.owes_turn(attempt, node) {
    @hurry_search(attempt, node)
  }
}

// The recipient takes its step, and its replies set off.
fn Simulation.deliver(edit self, parcel: Parcel) {
  proved require is_genuine(@cluster, :arrival(parcel))

  outbox = @cluster.deliver(parcel.attempt, parcel.from, parcel.envelope)
  @send(parcel.attempt, parcel.envelope.to, outbox)
}

fn Simulation.send(edit self, attempt: Size, from: Node, outbox: [Envelope]) {
  proved require every envelope in outbox { @cluster.is_genuine(attempt, from, envelope) }

  for envelope in outbox {
    copies = @network.draw_copies(edit @rng)
    for _ in 0..copies {
      delay = @network.draw_delay(edit @rng)
      @schedule(delay, :arrival(Parcel { attempt, from, envelope }))
    }
  }
}

// ---- Timers

// Whether the run lets the node go on trying. One that's cut off can't tell that an attempt has
// finished without it, and would try until the stop time.
fn is_followed(nodes: Cluster, attempt: Size, node: Node) -> Bool {
  nodes.is_waiting(attempt, node) and not nodes.is_finished(attempt)
}

// The mail that the node has just sent counts as its first try.
fn Simulation.begin_waiting(edit self, attempt: Size, node: Node) {
  @host(node).begin_wait(attempt, tries: 1)
  @set_timer(attempt, node, tries: 1)
}

// A late request has started a hold. Whoever missed a try while the attempt was finished makes it
// now, or on restarting.
fn Simulation.follow_again(edit self, attempt: Size) {
  coordinators = List.filled_by(@plan.coordinators, id => Node.coordinator(id))
  for node in Service.all.map(each => Node.service(each)) + coordinators {
    if not @cluster.is_waiting(attempt, node) or @host(node).timer(attempt) is not none { continue }
    @host(node).resume_wait(attempt, tries: 1)
    if @host(node).is_up { @time_out_after(0, attempt, node) }
  }
}

fn Simulation.try_again(edit self, attempt: Size, node: Node) {
  tries = @host(node).count_try(attempt)
  if node is :storefront { @timelines[attempt].note_placing(@now) }
  outbox = @cluster.try_again(attempt, node, tries)
  @send(attempt, node, outbox)
  @set_timer(attempt, node, tries + 1)
}

fn Simulation.set_timer(edit self, attempt: Size, node: Node, tries: Size) {
  wait = if @cluster.is_helping(attempt, node) {
    search.helper_wait(@plan, tries, edit @rng)
  } else {
    timeouts.wait(@plan, node, tries, @cluster.is_pressing(attempt, node), edit @rng)
  }

  @time_out_after(wait, attempt, node)
}

// A search has just reached a coordinator that was already at work.
fn Simulation.hurry_search(edit self, attempt: Size, node: Node) {
  tries = @host(node).waits[attempt].tries
  if not search.replaces_backoff(tries, @cluster.is_pressing(attempt, node)) { return }
  wait = search.wait_to_pass_on(@plan, edit @rng)
  @time_out_after(wait, attempt, node)
}

// This replaces any timer that the node has for the attempt.
fn Simulation.time_out_after(edit self, wait: Int, attempt: Size, node: Node) {
  @host(node).set_timer(attempt, @agenda.next_number)
  @schedule(wait, :timer(attempt, node))
}

// ---- Retries

// Sets the clock for the order's next attempt, if the storefront has just begun to wait for that.
// It isn't one of the node's timers, since a crash doesn't change when it's due.
fn Simulation.follow_retry(edit self, order: Size) {
  customer = @cluster.customers[order]
  if customer.retry_via is none {
    @retries_ahead.swap_remove(order)
  } else if @retries_ahead.add(order) {
    wait = timeouts.retry_wait(@plan, @cluster.attempts[customer.latest].earlier.size)
    @schedule(wait, :retry(order))
  }
}

// Returns the new attempt's number.
fn Simulation.retry(edit self, order: Size) -> Size {
  proved require @cluster.customers.get(order)?.retry_via is not none

  @retries_ahead.swap_remove(order)
  @stop_time = max(@stop_time, timeouts.stop_time_after(@plan, @now))
  attempt = @cluster.retry(order)
  @timelines.push(Timeline {})
  @place(attempt)
  attempt
}
