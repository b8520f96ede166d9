// Compares the whole report, all through a run, with books that are kept from the delivered mail.
import ./basket { Outcome }
import ./drawn { Sketch }
import ./race { Race }
import ./scenario { Event, Scenario }
import ./simulation { Parcel, Step }

// One service's part of one order.
data Line {
  race: Race = Race {},
  refusal: Text? = none,
  held_at: Int? = none,
  heard: (Outcome, Int)? = none,
}

data Page {
  is_due: Bool = false,
  is_placed: Bool = false,
  decision: Text? = none,
  has_receipt: Bool = false,
  lines: [Line; 3] = [Line {}, Line {}, Line {}],
}

data Books { plan: Scenario, pages: List<Page>, is_storefront_up: Bool = true }

type Status = untouched | held | used | released

const kinds: List<Text> = ["item", "courier", "coupon"]
const sale_verbs: List<Text> = ["sold", "booked", "redeemed"]

fn Line.status(self) -> Status {
  if @held_at is none { return :untouched }
  (outcome, _) = @heard else return :held
  if outcome is :committed { :used } else { :released }
}

// Adds up the baskets, in place of keeping a running total as the services do.
fn Books.total(self, at: Size, name: Str, status: Status) -> Int {
  var total = 0
  for id, page in @pages {
    if page.lines[at].status() == status { total += @plan.orders[id].basket[at].get(name) else 0 }
  }

  total
}

fn Books.free(self, at: Size, name: Str) -> Int {
  @plan.stock[at][name] - @total(at, name, :held) - @total(at, name, :used)
}

fn Books.note(edit self, run: Simulation, step: Step) {
  if step is :scripted(event) { @note_event(event) }
  :arrived(Parcel { attempt: id, envelope, .. }, :delivered) = step else return
  match (envelope.to, envelope.body) {
    (:service(service), :check(_)) => @note_check(id, Int(service), run.now)
    (:service(service), :decided(outcome)) => {
      edit line = @pages[id].lines[Int(service)]
      if line.heard is none { line.heard = (outcome, run.now) }
    }
    (:storefront, _) => @pages[id].has_receipt = true
    (:acceptor(acceptor), :vote(service, _, request)) =>
      @pages[id].lines[Int(service)].race.note_request(acceptor, request, @plan.acceptors)

    // Its announcement is still on its way, so this much has to come from the cluster.
    (:coordinator(number), _) => if @pages[id].decision is none
        and run.cluster.checkouts[id].stages[number] is :done(outcome) {
      @pages[id].decision = "{outcome.name} at {run.now}ms by coordinator-{number + 1}"
    }
    else => panic("no node sends this")
  }
}

fn Books.note_event(edit self, event: Event) {
  match event {
    :place(id) => @pages[id].is_due = true
    :crash(:storefront) => @is_storefront_up = false
    :restart(:storefront) => @is_storefront_up = true
    else => {}
  }

  if not @is_storefront_up { return }
  for edit page in @pages { page.is_placed = page.is_due }
}

fn Books.note_check(edit self, id: Size, at: Size, now: Int) {
  Line { refusal: none, held_at: none, heard: none, .. } = @pages[id].lines[at] else return
  for name, count in @plan.orders[id].basket[at] {
    free = @free(at, name)
    if count <= free { continue }
    @pages[id].lines[at].refusal = if at == 0 {
      "wanted {count} {name}, with {free} free"
    } else {
      "{kinds[at]} {name} isn't available"
    }

    return
  }

  @pages[id].lines[at].held_at = now
}

fn Page.heading(self) -> Text {
  if not @is_placed { return "not placed yet" }
  if @decision is some(decision) {
    return if @has_receipt { decision } else { "{decision}, but the storefront hasn't heard" }
  }

  chosen = @lines.filter_map(line => line.race.winner?.vote)
  if chosen.has(:no) { return "undecided, but it can only abort" }
  if chosen.size == 3 { "undecided, but it can only commit" } else { "undecided" }
}

fn Line.wording(self, at: Size, part: Goods) -> Text {
  chosen = @race.wording()
  if @refusal is some(why) { return "voted no {chosen} held nothing: {why}" }
  began = @held_at else return "did not vote {chosen} held nothing"
  if part.is_empty() { return "voted yes {chosen} held nothing" }

  goods = part.map((name, count) => if at == 0 { "{count} {name}" } else { "{kinds[at]} {name}" })
  (outcome, ended) =
    @heard else return "voted yes {chosen} still holds {goods.join(", ")} since {began}ms"

  verb: Text = if outcome is :committed { sale_verbs[at] } else { "released" }
  "voted yes {chosen} {verb} {goods.join(", ")} at {ended}ms"
}

fn Books.open_holds(self) -> Int {
  var holds = 0
  for id, page in @pages {
    for at, line in page.lines {
      if line.status() is :held and not @plan.orders[id].basket[at].is_empty() { holds += 1 }
    }
  }

  holds
}

// The report's lines, without the blank ones or the spaces that line up its columns.
fn Books.report(self) -> List<Text> {
  var lines = List<Text>()
  for id, order in @plan.orders {
    lines.push("order {order.name}: {@pages[id].heading()}")
    for at, line in @pages[id].lines {
      lines.push("{Service.all[at].name} {line.wording(at, order.basket[at])}")
    }
  }

  lines.push("stock free held used")
  for at, goods in @plan.stock {
    for name, stock in goods {
      taken = "{@total(at, name, :held)} {@total(at, name, :used)}"
      lines.push("{kinds[at]} {name} {stock} {@free(at, name)} {taken}")
    }
  }

  decisions = @pages.filter_map(page => page.decision)
  committed = decisions.count(decision => decision.starts_with("committed"))
  outcomes = "{committed} committed, {decisions.size - committed} aborted"
  holds = @open_holds().with_noun("hold", "holds")
  lines + ["{outcomes}, {@pages.size - decisions.size} undecided, {holds} still open"]
}

fn printed(run: Simulation) -> List<Text> {
  var text = List<u8>()
  write(run, piece => text.extend(piece))
  report = text.utf8_lossy()
  report.lines().filter(line => not line.is_blank()).map(line => line.words().list().join(" "))
}

// A run can stop after any step. Wording a report is slow, so this looks after every tenth.
test "the report and the exit code agree with the mail, wherever a run stops" (sketch: Sketch) {
  plan = sketch.plan("stop 600ms")
  var run = Simulation.new(plan), steps = 0
  var books = Books { plan, pages: List.filled(plan.orders.size, Page {}) }
  while run.step() is some(step) {
    books.note(run, step)
    expect is_settled(run)
      == (books.pages.all(page => page.has_receipt) and books.open_holds() == 0)
    steps += 1
    if steps % 10 == 0 { expect printed(run) == books.report() }
  }

  expect printed(run) == books.report()
}
