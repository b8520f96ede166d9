// What the report says. via.tests, retries.tests and restocks.tests have more cases.
import server/scenarios
import ./basket { Outcome }
import ./commands { expect_report, run_tool }
import ./drawn { Sketch }
import ./network { Parcel }
import ./race { Race }
import ./runs
import ./scenario { Event, Millis, Scenario }
import ./simulation { Step }

// ---- Its wording

const shop = "item milk 3\nitem eggs 6\ncourier ana 2\ncoupon SAVE5 1\n"
const alice = "at 0ms order alice: 2 milk, 6 eggs, courier ana, coupon SAVE5\n"

test "every vote, outcome and released hold is printed" with scenarios {
  later =
    "at 1s order bob: 1 milk, courier ana, coupon SAVE5\nat 2s order cy: 1 milk, courier ana\n"
  expected = """
    order alice: committed at 40ms by coordinator-1
      depot      voted yes  chosen yes  sold 2 milk, 6 eggs at 50ms
      courier    voted yes  chosen yes  booked courier ana at 50ms
      promotion  voted yes  chosen yes  redeemed coupon SAVE5 at 50ms

    order bob: aborted at 1040ms by coordinator-1
      depot      voted yes  chosen yes  released 1 milk at 1050ms
      courier    voted yes  chosen yes  released courier ana at 1050ms
      promotion  voted no   chosen no   held nothing: coupon SAVE5 isn't available

    order cy: committed at 2040ms by coordinator-1
      depot      voted yes  chosen yes  sold 1 milk at 2050ms
      courier    voted yes  chosen yes  booked courier ana at 2050ms
      promotion  voted yes  chosen yes  held nothing

                  stock  free  held  used
    item milk         3     0     0     3
    item eggs         6     0     0     6
    courier ana       2     0     0     2
    coupon SAVE5      1     0     0     1

    2 committed, 1 aborted, 0 undecided, 0 holds still open

    """
  expect_report("{shop}{alice}{later}", expected)
}

test "a run that stops early shows what's still held, and exits with 1" with scenarios {
  expected = """
    order alice: undecided, but it can only commit
      depot      voted yes  chosen yes  still holds 2 milk, 6 eggs since 20ms
      courier    voted yes  chosen yes  still holds courier ana since 20ms
      promotion  voted yes  chosen yes  still holds coupon SAVE5 since 20ms

                  stock  free  held  used
    item milk         3     1     2     0
    item eggs         6     0     6     0
    courier ana       2     1     1     0
    coupon SAVE5      1     0     1     0

    0 committed, 0 aborted, 1 undecided, 3 holds still open

    """
  expect_report("stop 30ms\n{shop}{alice}", expected, exit_code: 1)
}

test "each way for an order to be unfinished is named" with scenarios {
  (scenario, heading) = each(
    ("stop 0ms\nat 1ms order alice: 1 milk, courier ana", "not placed yet"),
    ("stop 20ms\n{shop}{alice}", "undecided"),
    ("stop 30ms\n{alice}", "undecided, but it can only abort"),
    ("stop 40ms\n{alice}", "aborted at 40ms by coordinator-1, but the storefront hasn't heard"),
  )
  result = run_tool("run", scenario)
  expect result.exit_code == 1 and result.stdout.starts_with("order alice: {heading}\n")
}

test "orders that stop at different stages each have their own heading" with scenarios {
  input = """
    stop 30ms
    item milk 1
    item eggs 6
    courier ana 1
    at 0ms order a: 1 milk, courier ana
    at 0ms order b: 1 milk, courier ana
    at 5ms order c: 6 eggs, courier ana
    at 6ms crash storefront
    at 7ms order d: 1 eggs, courier ana
    """
  expected = """
    order a: undecided, but it can only commit
      depot      voted yes  chosen yes  still holds 1 milk since 20ms
      courier    voted yes  chosen yes  still holds courier ana since 20ms
      promotion  voted yes  chosen yes  held nothing

    order b: undecided, but it can only abort
      depot      voted no   chosen no   held nothing: wanted 1 milk, with 0 free
      courier    voted no   chosen no   held nothing: courier ana isn't available
      promotion  voted yes  chosen yes  held nothing

    order c: undecided
      depot      voted yes  nothing chosen  still holds 6 eggs since 25ms
      courier    voted no   nothing chosen  held nothing: courier ana isn't available
      promotion  voted yes  nothing chosen  held nothing

    order d: not placed yet
      depot      did not vote  nothing chosen  held nothing
      courier    did not vote  nothing chosen  held nothing
      promotion  did not vote  nothing chosen  held nothing

                 stock  free  held  used
    item milk        1     0     1     0
    item eggs        6     0     6     0
    courier ana      1     0     1     0

    0 committed, 0 aborted, 4 undecided, 3 holds still open

    """
  expect_report(input, expected, exit_code: 1)
}

test "an order that's due while the storefront is down isn't placed yet" with scenarios {
  input = "{shop}at 0ms crash storefront\n{alice}"
  expected = """
         0ms  storefront crashes
         0ms  alice: due, but the storefront is down

    order alice: not placed yet

    """
  result = run_tool("run --trace", input)
  expect result.exit_code == 1 and result.stdout.starts_with(expected)
}

test "the depot says what it's short of" with scenarios {
  result = run_tool("run", "{shop}at 0ms order bob: 1 milk, 7 eggs, courier ana")
  expect result.stdout.contains("voted no   chosen no   held nothing: wanted 7 eggs, with 6 free\n")
}

// ---- The whole report, all through a run, against books that are kept from the delivered mail

// One service's part of one attempt.
data Line {
  race: Race = Race {},
  refusal: Text? = none,
  is_sold_out: Bool = false,
  held_at: Int? = none,
  heard: (Outcome, Int)? = none,
}

// One attempt.
data Page {
  order: Size,
  is_due: Bool = false,
  is_placed: Bool = false,
  decision: Text? = none,
  receipt: (Outcome, Int, Node)? = none,  // What the storefront first heard, when and from whom.
  lines: [Line; 3] = [Line {}, Line {}, Line {}],
}

data Books {
  plan: Scenario,
  pages: List<Page>,
  is_storefront_up: Bool = true,
  sold_out: Set<Size> = Set(),  // The orders of which the storefront has heard that.
  script: List<(Int, Event)>,   // What's still to happen, and when.
  taken_in: List<(Service, Size)> = [],
}

type Status = untouched | held | used | released

const kinds: List<Text> = ["item", "courier", "coupon"]
const sale_verbs: List<Text> = ["sold", "booked", "redeemed"]

// The `at` lines as they should happen. A restock goes with the first line, from its own on, that
// leaves its service running.
fn effective_script(plan: Scenario) -> List<(Int, Event)> {
  lines = plan.script.sorted_by(((at, _)) => at)
  var slots = List<(Int, Int)>()
  for own, (_, event) in lines {
    for turn in own..lines.size {
      if event is :restock(service, _) and is_down(lines[..turn + 1], :service(service)) {
        continue
      }

      slots.push((turn, own))
      break
    }
  }

  in_order = slots.sorted_by(((turn, own)) => (turn, own != turn, own))
  in_order.map(((turn, own)) => (Int(lines[turn].0), lines[own].1))
}

fn is_down(lines: [(Millis, Event)], node: Node) -> Bool {
  lines.last_where(((_, event)) => event == :crash(node) or event == :restart(node))?.1
    == :crash(node)
}

fn Line.status(self) -> Status {
  if @held_at is none { return :untouched }
  (outcome, _) = @heard else return :held
  if outcome is :committed { :used } else { :released }
}

fn Books.part(self, attempt: Size, at: Size) -> Goods {
  @plan.orders[@pages[attempt].order].basket[at]
}

fn Books.attempts(self, order: Size) -> List<Int> {
  List.filled_by(@pages.size, attempt => attempt).filter(attempt => @pages[attempt].order == order)
}

// When the order's next attempt is due, and where it starts, if the storefront is waiting for that.
fn Books.next_retry(self, order: Size) -> (Int, Node)? {
  (setting, attempts) = (try @plan.retry, @attempts(order))
  (:aborted, heard_at, teller) = try @pages[attempts[attempts.size - 1]].receipt else return none
  if attempts.size > setting.count or @sold_out.has(order) { return none }
  (heard_at + Int(2).pow(attempts.size - 1) * setting.wait, teller)
}

// When each of the retries that the storefront is waiting for is due.
fn Books.due_times(self) -> List<Int> {
  List.filled_by(@plan.orders.size, order => @next_retry(order)).filter_map(next => next?.0)
}

// Adds up the baskets, in place of keeping a running total as the services do.
fn Books.total(self, at: Size, name: Str, status: Status) -> Int {
  var total = 0
  for attempt, page in @pages {
    if page.lines[at].status() == status { total += @part(attempt, at).get(name) else 0 }
  }

  total
}

fn Books.stock(self, at: Size, name: Str) -> Int {
  own = @taken_in.filter(((service, _)) => Int(service) == at)
  @plan.stock[at][name] + brought(own.map(((_, number)) => @plan.restocks[at][number]), name)
}

fn Books.free(self, at: Size, name: Str) -> Int {
  @stock(at, name) - @total(at, name, :held) - @total(at, name, :used)
}

fn Books.unsold(self, at: Size, name: Str) -> Int {
  @plan.stock[at][name] + brought(@plan.restocks[at], name) - @total(at, name, :used)
}

fn brought(restocks: [basket.Restock], name: Str) -> Int {
  restocks.filter(restock => restock.name == name).sum(restock => Int(restock.count))
}

fn Books.note(edit self, run: Simulation, step: Step) {
  expect @due_times().all(due => due >= run.now)
  if step is :scripted(event) {
    expect @script.remove(0) == (run.now, event)
    @note_event(event)
  } else {
    expect @script.all(((at, _)) => at > run.now)
  }

  if step is :retry_due(retry) {
    details = run.cluster.attempts[retry]
    expect @next_retry(details.order) == (run.now, Node.coordinator(details.first_coordinator))
    @pages.push(Page { order: details.order, is_due: true, is_placed: @is_storefront_up })
  }

  :arrived(Parcel { attempt, from, envelope }, :delivered) = step else return
  match (envelope.to, envelope.body) {
    (:service(service), :check(_)) => @note_check(attempt, Int(service), run.now)
    (:service(service), :decided(outcome)) => {
      edit line = @pages[attempt].lines[Int(service)]
      if line.heard is none { line.heard = (outcome, run.now) }
    }
    (:storefront, :decided(outcome)) => if @pages[attempt].receipt is none {
      @pages[attempt].receipt = (outcome, run.now, from)
    }
    (:storefront, :sold_out) => {
      expect from is :service(service) and @pages[attempt].lines[Int(service)].is_sold_out
      @sold_out.add(@pages[attempt].order)
    }
    (:acceptor(acceptor), :vote(service, _, request)) =>
      @pages[attempt].lines[Int(service)].race.note_request(acceptor, request, @plan.acceptors)

    // Its announcement is still on its way, so this much has to come from the cluster.
    (:coordinator(number), _) => if @pages[attempt].decision is none
        and run.cluster.checkouts[attempt].stages[number] is :done(outcome) {
      @pages[attempt].decision = "{outcome.name} at {run.now}ms by coordinator-{number + 1}"
    }
    else => panic("no node sends this")
  }
}

fn Books.note_event(edit self, event: Event) {
  match event {
    :place(attempt) => @pages[attempt].is_due = true
    :crash(:storefront) => @is_storefront_up = false
    :restart(:storefront) => @is_storefront_up = true
    :restock(service, number) => @taken_in.push((service, number))
    else => {}
  }

  if not @is_storefront_up { return }
  for edit page in @pages { page.is_placed = page.is_due }
}

fn Books.note_check(edit self, attempt: Size, at: Size, now: Int) {
  for earlier in @attempts(@pages[attempt].order) {
    edit line = @pages[earlier].lines[at]
    if earlier < attempt and line.heard is none { line.heard = (:aborted, now) }
  }

  Line { refusal: none, held_at: none, heard: none, .. } = @pages[attempt].lines[at] else return
  @pages[attempt].lines[at].is_sold_out =
    @part(attempt, at).any((name, count) => count > @unsold(at, name))
  for name, count in @part(attempt, at) {
    free = @free(at, name)
    if count <= free { continue }
    @pages[attempt].lines[at].refusal = if at == 0 {
      "wanted {count} {name}, with {free} free"
    } else {
      "{kinds[at]} {name} isn't available"
    }

    return
  }

  @pages[attempt].lines[at].held_at = now
}

fn Page.heading(self) -> Text {
  if not @is_placed { return "not placed yet" }
  if @decision is some(decision) {
    return if @receipt is not none {
      decision
    } else {
      "{decision}, but the storefront hasn't heard"
    }
  }

  chosen = @lines.filter_map(line => line.race.winner?.vote)
  if chosen.has(:no) { return "undecided, but it can only abort" }
  if chosen.size == 3 { "undecided, but it can only commit" } else { "undecided" }
}

fn Line.wording(self, at: Size, part: Goods) -> Text {
  chosen = @race.wording()
  if @refusal is some(why) { return "voted no {chosen} held nothing: {why}" }
  began = @held_at else return "did not vote {chosen} held nothing"
  if part.is_empty() { return "voted yes {chosen} held nothing" }

  goods = part.map((name, count) => if at == 0 { "{count} {name}" } else { "{kinds[at]} {name}" })
  (outcome, ended) =
    @heard else return "voted yes {chosen} still holds {goods.join(", ")} since {began}ms"

  verb: Text = if outcome is :committed { sale_verbs[at] } else { "released" }
  "voted yes {chosen} {verb} {goods.join(", ")} at {ended}ms"
}

fn Books.open_holds(self) -> Int {
  var holds = 0
  for attempt, page in @pages {
    for at, line in page.lines {
      if line.status() is :held and not @part(attempt, at).is_empty() { holds += 1 }
    }
  }

  holds
}

// The report's lines, without the blank ones or the spaces that line up its columns.
fn Books.report(self) -> List<Text> {
  var lines = List<Text>(), decisions = List<Text>()
  for number, order in @plan.orders {
    var pages = @pages.filter(page => page.order == number)
    if @next_retry(number) is not none { pages.push(Page { order: number }) }
    for index, page in pages {
      is_last = index == pages.size - 1
      var heading = "order {order.name}"
      if index > 0 { heading.add("#{index + 1}") }
      heading.add(": {page.heading()}")
      if is_last and @plan.retry is not none and page.receipt is some((:aborted, _, _)) {
        heading.add(if @sold_out.has(number) { ", sold out" } else { ", no retries left" })
      }

      lines.push(heading)
      for at, line in page.lines {
        lines.push("{Service.all[at].name} {line.wording(at, order.basket[at])}")
      }

      if is_last and page.decision is some(decision) { decisions.push(decision) }
    }
  }

  lines.push("stock free held used")
  for at, goods in @plan.stock {
    for name, _ in goods {
      taken = "{@total(at, name, :held)} {@total(at, name, :used)}"
      lines.push("{kinds[at]} {name} {@stock(at, name)} {@free(at, name)} {taken}")
    }
  }

  committed = decisions.count(decision => decision.starts_with("committed"))
  outcomes = "{committed} committed, {decisions.size - committed} aborted"
  holds = if @open_holds() == 1 { "1 hold" } else { "{@open_holds()} holds" }
  var last = "{outcomes}, {@plan.orders.size - decisions.size} undecided, {holds} still open"
  retries = @pages[@plan.orders.size..].count(page => page.is_placed)
  if @plan.retry is not none {
    last.add(if retries == 1 { ", 1 retry" } else { ", {retries} retries" })
  }

  lines + [last]
}

// The real report's lines, in the same form.
fn plain_lines(run: Simulation) -> List<Text> {
  report = runs.printed(run)
  report.lines().filter(line => not line.is_blank()).map(line => line.words().list().join(" "))
}

// A run can stop after any step. Wording a report is slow, so this looks after every tenth.
test "the report and the exit code agree with the mail, wherever a run stops" (sketch: Sketch) {
  set_time_limit(120s)
  plan = sketch.plan("stop 600ms\n{each("", "retry 3 1ms", "retry 2 60ms")}")
  var run = Simulation.new(plan), steps = 0
  pages = List.filled_by(plan.orders.size, order => Page { order })
  var books = Books { plan, pages, script: effective_script(plan) }
  while run.step() is some(step) {
    books.note(run, step)
    is_waiting = books.pages.any(page => page.receipt is none) or not books.due_times().is_empty()
    expect is_settled(run) == (not is_waiting and books.open_holds() == 0)
    steps += 1
    if steps % 10 == 0 { expect plain_lines(run) == books.report() }
  }

  expect plain_lines(run) == books.report() and books.due_times().all(due => due > 600)
  expect books.script.is_empty()
}

// ---- Large numbers

// There are a thousand orders that commit, as many that abort twice, and as many that still hold
// goods. The times, baskets, shortages and stock run into thousands too.
test "no number anywhere in a report has commas" {
  set_time_limit(120s)
  var text = "stop 3025ms\nretry 1 1ms\nitem milk 3001000\ncourier ana 3000\n"
  text.add("at 0ms order big: 2000000 milk, courier ana\n")
  for id in 0..1000 {
    text.add("at 1s order a{id}: 1000 milk, courier ana\n")
    text.add("at 2s order b{id}: 2000 milk, courier ana\n")
    text.add("at 3s order c{id}: 1 milk, courier ana\n")
  }

  lines = plain_lines(runs.run_to_end("{text}at 1h restock item milk 5000"))
  expect lines.all(line => line.count(",") == line.count(", "))

  counts = lines[lines.size - 1].split(',').filter_map(part => part.trim().cut(' ').0.to_int())
  expect counts == [1001, 1000, 1000, 2000, 1000]
}

// Each of the orders is for a milk and a courier.
fn thousand_orders(settings: Str) -> Text {
  orders = List.filled_by(1000, id => "at 0ms order o{id}: 1 milk, courier ana\n")
  "{settings}\nitem milk 1000\ncourier ana 1000\n{orders.join("")}"
}

test "the last line has no commas in its numbers" with scenarios {
  set_time_limit(120s)
  (settings, expected) = each(
    ("stop 25ms", "0 committed, 0 aborted, 1000 undecided, 2000 holds still open"),
    (
      "retry 1 1ms\nat 0ms crash promotion",
      "0 committed, 1000 aborted, 0 undecided, 0 holds still open, 1000 retries",
    ),
  )
  expect run_tool("run", thousand_orders(settings)).stdout.lines().last() == expected
}
