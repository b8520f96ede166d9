// Words the end of a run: every vote, outcome and hold, and then what's left in stock.
import unicode
import ./agreement { Agreement }
import ./basket { Goods, Service, amount, kind }
import ./checkout { Checkout }
import ./mail { Node }
import ./participant { Record }
import ./paxos
import ./simulation { Simulation }
import ./storefront { Customer }
import ./timeline { Timeline }

table sale_verb(service: Service) -> Str {
  :depot     => "sold"
  :courier   => "booked"
  :promotion => "redeemed"
}

pub fn write<E>(run: Simulation, add: fn([u8]) fails E) {
  for order, customer in run.cluster.customers {
    earlier = run.cluster.attempts[customer.latest].earlier
    for attempt in earlier { add("{describe_attempt(run, attempt)}\n") }
    add("{describe_attempt(run, customer.latest, why_no_retry(run, customer))}\n")
    if customer.retry_via is not none {
      add("{describe_unplaced(run.cluster.orders[order].label(earlier.size + 1))}\n")
    }
  }

  add("{stock_table(run)}\n{summary(run)}\n")
}

// Whether the storefront has heard every outcome and has no retry to place, and no goods are still
// held.
pub fn is_settled(run: Simulation) -> Bool {
  run.cluster.checkouts.all(checkout => checkout.receipt is not none)
    and run.cluster.customers.all(customer => customer.retry_via is none)
    and open_holds(run) == 0
}

fn describe_attempt(run: Simulation, attempt: Size, remark: Str = "") -> Text {
  checkout = run.cluster.checkouts[attempt]
  timeline = run.timelines[attempt]
  rows = Service.all.map(service => {
    vote = checkout.votes[Int(service)]
    own = if vote.own_vote is some(cast) { "voted {cast.name}" } else { "did not vote" }
    hold = describe_hold(service, run.cluster.services[Int(service)].records[attempt], timeline)
    row: List<Text> = ["  {service.name}", own, describe_chosen(vote), hold]
    row
  })

  heading = "order {run.cluster.label(attempt)}: {describe_outcome(checkout, timeline)}{remark}"
  "{heading}\n{unicode.format_table(rows, [])}"
}

// A retry that isn't due yet, of which only the storefront knows.
fn describe_unplaced(label: Str) -> Text {
  rows = Service.all.map(service => {
    row: List<Text> = ["  {service.name}", "did not vote", "nothing chosen", "held nothing"]
    row
  })

  "order {label}: not placed yet\n{unicode.format_table(rows, [])}"
}

// The end of the latest attempt's heading, if the storefront has given up on the order.
fn why_no_retry(run: Simulation, customer: Customer) -> Text {
  has_given_up = run.plan.retry is not none
    and run.cluster.checkouts[customer.latest].receipt == :aborted
    and customer.retry_via is none
  if not has_given_up { return "" }
  if customer.is_sold_out { ", sold out" } else { ", no retries left" }
}

fn describe_outcome(checkout: Checkout, timeline: Timeline) -> Text {
  if timeline.placed is none { return "not placed yet" }
  if checkout.outcome is some(outcome) {
    (at, decider) = timeline.decided else panic("an outcome has a time")
    unheard = if checkout.receipt is none { ", but the storefront hasn't heard" } else { "" }
    return "{outcome.name} at {at}ms by {decider.label()}{unheard}"
  }

  chosen = checkout.votes.map(vote => vote.chosen()?.vote)
  if chosen.all(vote => vote == :yes) { return "undecided, but it can only commit" }
  if chosen.any(vote => vote == :no) { "undecided, but it can only abort" } else { "undecided" }
}

fn describe_chosen(vote: Agreement) -> Text {
  chosen = vote.chosen() else return "nothing chosen"
  if chosen.ballot == paxos.own_ballot { return "chosen {chosen.vote.name}" }
  "chosen {chosen.vote.name} via {Node.coordinator(chosen.ballot.coordinator).label()}"
}

fn describe_hold(service: Service, record: Record, timeline: Timeline) -> Text {
  (verb, goods, time) = match record {
    :unasked | :skipped => return "held nothing"
    :refused(short, _) if service is :depot =>
      return "held nothing: wanted {short.wanted} {short.name}, with {short.free} free"
    :refused(short, _) => return "held nothing: {kind(service)} {short.name} isn't available"
    :holding(held) => ("still holds", held, timeline.hold_began[Int(service)])
    :sold(held) => (sale_verb(service), held, timeline.hold_ended[Int(service)])
    :released(held) => ("released", held, timeline.hold_ended[Int(service)])
  }

  if goods.is_empty() { return "held nothing" }
  parts = goods.map((name, count) => if service is :depot {
    "{count} {name}"
  } else {
    "{kind(service)} {name}"
  })

  when = if record is :holding(_) { "since" } else { "at" }
  "{verb} {parts.join(", ")} {when} {time else panic("a hold has its times")}ms"
}

fn stock_table(run: Simulation) -> Text {
  var rows: List<List<Text>> = [["", "stock", "free", "held", "used"]]
  for service in Service.all {
    books = run.cluster.services[Int(service)]
    var held = Goods(), sold = Goods()
    for record in books.records {
      if record is :holding(goods) { add_up(edit held, goods) }
      if record is :sold(goods) { add_up(edit sold, goods) }
    }

    var total = copy books.stock
    for shipment in books.shipments {
      if shipment.is_taken_in { total[shipment.restock.name] += shipment.restock.count }
    }

    for name, stock in total {
      counts = [stock, amount(books.free, name), amount(held, name), amount(sold, name)]
      rows.push(["{kind(service)} {name}"] + counts.map(count => "{count}"))
    }
  }

  unicode.format_table(rows, [:left, :right, :right, :right, :right])
}

fn add_up(edit total: Goods, goods: Goods) {
  for name, count in goods { total.get_or_insert(name, 0) += count }
}

// Each order counts once, by its last block.
fn summary(run: Simulation) -> Text {
  outcomes = run.cluster.customers.filter_map(customer => if customer.retry_via is none {
    run.cluster.checkouts[customer.latest].outcome
  } else {
    none
  })

  committed = outcomes.count(outcome => outcome == :committed)
  aborted = outcomes.count(outcome => outcome == :aborted)
  orders = run.cluster.orders.size
  undecided = orders - committed - aborted
  holds = counted(open_holds(run), "hold", "holds")
  line = "{committed} committed, {aborted} aborted, {undecided} undecided, {holds} still open"
  if run.plan.retry is none { return line }

  retries = run.timelines[orders..].count(timeline => timeline.placed is not none)
  "{line}, {counted(retries, "retry", "retries")}"
}

// Unlike `Int.with_noun`, this puts no commas in the number, so the line can be split at its own.
fn counted(count: Int, singular: Str, plural: Str) -> Text {
  "{count} {if count == 1 { singular } else { plural }}"
}

fn open_holds(run: Simulation) -> Int {
  run.cluster.services.sum(service => service.records.count(record => record.holds_goods()))
}
