// Runs whole scenarios, and checks the rules in NOTES.md from the messages alone, as someone
// listening to the network could. It shares none of the nodes' code.
import ./basket { Outcome, Service }
import ./drawn { Chance, Failure, Purchase, UpToFive, pick }
import ./generator
import ./parser
import ./paxos { Proposal, Vote }
import ./race { Race }
import ./runs
import ./scenario { Scenario }
import ./simulation { Simulation }

// What was overheard about one attempt. It includes messages that were then lost.
data Overheard {
  order: Size,
  is_sold_out: Bool = false,
  acceptances: Set<(Service, Proposal, Size)> = Set(),
  own_yeses: Set<Service> = Set(),
  outcomes: Set<Outcome> = Set(),
  races: [Race; 3] = [Race {}, Race {}, Race {}],  // In the order of `Service.all`.
}

// The report's "chosen" column, with three rows for each attempt.
fn chosen_column(run: Simulation) -> List<Text> {
  var column = List<Text>()
  for line in runs.printed(run).lines() {
    for cell in line.split_text("  ") {
      if cell.contains("chosen") { column.push(cell.trim()) }
    }
  }

  column
}

fn Overheard.chosen(self, service: Service, acceptors: Int) -> List<Vote> {
  var votes = Set<Vote>()
  for (whose, proposal, _) in @acceptances {
    backers = @acceptances.count(each => each.0 == whose and each.1 == proposal)
    if whose == service and backers > acceptors - backers { votes.add(proposal.vote) }
  }

  votes.keys()
}

// The scenario has to leave every service, a coordinator and most acceptors working in the end.
fn audit(plan: Scenario) {
  var run = Simulation.new(plan)
  var attempts = List.filled_by(plan.orders.size, order => Overheard { order })
  while run.step() is some(step) {
    if step is :retry_due(retry) {
      order = run.cluster.attempts[retry].order
      expect attempts.all(each => each.order != order or each.outcomes.has(:aborted))
      attempts.push(Overheard { order })
    }

    :arrived(parcel, fate) = step else continue
    if parcel.envelope.to is :service(service) {
      var holders = Set<Size>()
      for attempt, record in run.cluster.services[Int(service)].records {
        if record is :holding(_) { expect holders.add(attempts[attempt].order) }
      }
    }

    edit heard = attempts[parcel.attempt]
    match (parcel.from, parcel.envelope.body) {
      (:acceptor(id), :vote(service, _, :accepted(_, proposal))) =>
        heard.acceptances.add((service, proposal, id))
      (:service(service), :vote(_, _, :propose(Proposal { vote: :yes, .. }))) =>
        heard.own_yeses.add(service)
      (_, :decided(outcome)) => heard.outcomes.add(outcome)
      (_, :sold_out) => heard.is_sold_out = true
      else => {}
    }

    if parcel.envelope.body is :vote(service, _, request) {
      edit race = heard.races[Int(service)]
      if fate is :delivered and parcel.envelope.to is :acceptor(id) {
        race.note_request(id, request, plan.acceptors)
      }

      expect run.cluster.checkouts[parcel.attempt].votes[Int(service)].chosen() == race.winner
    }
  }

  blocks = attempts.sorted_by(heard => heard.order)
  expect chosen_column(run) == blocks.flat_map(heard => heard.races.map(race => race.wording()))

  var left = copy plan.stock, served = Set<Size>()
  for at, restocks in plan.restocks {
    for restock in restocks { left[at][restock.name] += restock.count }
  }

  for attempt, heard in attempts {
    chosen = Service.all.map(service => heard.chosen(service, plan.acceptors))
    for at, service in Service.all {
      expect chosen[at] == [Vote.no] or (chosen[at] == [Vote.yes] and heard.own_yeses.has(service))
      expect run.cluster.checkouts[attempt].votes[at].chosen()?.vote == chosen[at][0]
    }

    outcome: Outcome = if chosen.all(votes => votes == [Vote.yes]) { :committed } else { :aborted }
    expect heard.outcomes.keys() == [outcome] and run.cluster.checkouts[attempt].receipt == outcome
    if outcome is :aborted { continue }
    expect served.add(heard.order)
    expect not attempts.any(each => each.order == heard.order and each.is_sold_out)
    for at, part in plan.orders[heard.order].basket {
      for name, count in part {
        expect count <= left[at][name]
        left[at][name] -= count
      }
    }
  }

  // Only the committed orders have taken anything.
  for at, service in run.cluster.services { expect service.free == left[at] }

  // The storefront only gives up when it has to, and only hears "sold out" of goods that are gone.
  for number, order in plan.orders {
    own = attempts.filter(heard => heard.order == number)
    allowed = 1 + (plan.retry?.count else 0)
    is_sold_out = own.any(heard => heard.is_sold_out)
    expect own.size <= allowed and (served.has(number) or is_sold_out or own.size == allowed)
    if not is_sold_out { continue }
    expect [0, 1, 2].any(at => order.basket[at].any((name, count) => count > left[at][name]))
  }
}

test "generated scenarios keep every rule" (
  seed: u64,
  acceptors: UpToFive,
  coordinators: UpToFive,
) {
  set_time_limit(120s)
  var text = List<u8>()
  shape = generator.Shape { orders: 20, acceptors, coordinators, seed }
  generator.write(shape, piece => text.extend(piece))
  audit(parser.parse(each("", "retry 3 20ms\n") + text.utf8_lossy()))
}

test "any failures keep every rule, if enough is repaired" (
  seed: u64,
  acceptors: UpToFive,
  coordinators: UpToFive,
  loss: Chance,
  late: Chance,
  purchases: List<Purchase>,
  failures: List<(u8, Failure)>,
  vans: drawn.Vans,
) {
  set_time_limit(120s)
  nodes = drawn.all_nodes(coordinators, acceptors)
  var text = """
    seed {seed}
    acceptors {acceptors}
    coordinators {coordinators}
    delay 1ms 8ms
    loss {loss}%
    late {late}%
    duplicates 20%
    {each("", "retry 4 2ms")}
    item milk 7
    item eggs 12
    courier ana 3
    coupon SAVE5 1
    at 0ms order first: 2 milk, courier ana, coupon SAVE5

    """
  text.add(drawn.order_lines(purchases, coordinators))
  text.add(drawn.failure_lines(failures, nodes))
  text.add(drawn.restock_lines(vans))

  // Every failure that lasts is repaired after a second.
  for (_, failure) in failures {
    match failure {
      :crash(a) => text.add("at 1s restart {pick(nodes, a)}\n")
      :cut(a, b) => text.add("at 1s mend {pick(nodes, a)} {pick(nodes, b)}\n")
      :restart(_) | :reboot(_, _) | :mend(_, _) | :break_off(_, _, _) => {}
    }
  }

  // Then as many nodes die for good as the rules allow.
  for id in 1..coordinators { text.add("at 1001ms crash coordinator-{id}\n") }
  for id in 1..=(acceptors - 1) / 2 { text.add("at 1001ms crash acceptor-{id}\n") }
  audit(parser.parse(text))
}

// There's no milk at first, and word that it's sold out is often lost or late.
test "orders that wait for restocks keep every rule" (
  seed: u64,
  vans: drawn.Vans,
  outage: (u8, u8),
) {
  var text = """
    seed {seed}
    delay 1ms 8ms
    loss 20%
    late 10%
    retry 4 10ms
    item milk 0
    courier ana 2
    coupon SAVE5 0
    at {outage.0}ms crash depot
    at {Int(outage.0) + outage.1}ms restart depot

    """
  for id in 0..3 {
    text.add("at {id * 20}ms order o{id}: 1 milk, courier ana\n")
  }

  audit(parser.parse(text + drawn.restock_lines(vans)))
}

type Heavy = Int where 20 <= it <= 40
type Several = Int where 1 <= it <= 7
type Spare = healthy | dies(at: u16) | cut_from_acceptor(u8) | cut_from_services(at: u8)
type Spares = List<Spare> where it.size <= 8

// One coordinator is sound, and just enough acceptors are up. Nothing is ever repaired, so a spare
// that's cut from one of them can disturb the rest for good, and never finish a ballot itself.
test "spare coordinators don't keep an order from finishing, whatever state they're in" (
  seed: u64,
  acceptors: Several,
  loss: Heavy,
  spares: Spares,
  sound: u8,
) {
  var text = """
    seed {seed}
    acceptors {acceptors}
    coordinators {spares.size + 1}
    delay 5ms 10ms
    loss {loss}%
    item milk 3
    courier ana 3

    """
  for id in 0..4 { text.add("at 0ms order o{id}: 1 milk, courier ana\n") }

  majority = acceptors / 2 + 1
  for id in majority..acceptors { text.add("at 0ms crash acceptor-{id + 1}\n") }

  var names = List.filled_by(spares.size + 1, id => "coordinator-{id + 1}")
  _ = names.remove(sound % names.size)
  for id, spare in spares {
    name = names[id]
    match spare {
      :healthy => {}
      :dies(at) => text.add("at {at}ms crash {name}\n")
      :cut_from_acceptor(number) => text.add("at 0ms cut {name} acceptor-{number % majority + 1}\n")
      :cut_from_services(at) => for service in Service.all {
        text.add("at {at}ms cut {name} {service.name}\n")
      }
    }
  }

  audit(parser.parse(text))
}
