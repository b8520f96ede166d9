// The rules that the depot, the courier desk and the promotion service each follow. They differ
// only in what they have in stock.
import ./basket { Goods, Outcome, Restock, amount }
import ./paxos { Vote }

pub data Shortage { name: Text, wanted: Size, free: Size }

// A part of a basket is sold out if it would be short even with every hold released and every
// restock in.
pub type Refusal = for_now | sold_out

// How far one attempt has come at this service.
pub type Record =
  | unasked
  | refused(Shortage, Refusal)
  | holding(Goods)
  | sold(Goods)
  | released(Goods)
  | skipped  // It heard of the abort before it was asked, so it never votes.

pub fn Record.vote(self) -> Vote? {
  match self {
    :unasked | :skipped => none
    :refused(_, _) => :no
    :holding(_) | :sold(_) | :released(_) => :yes
  }
}

// A yes to an empty part of the basket ties nothing up.
pub fn Record.holds_goods(self) -> Bool { self is :holding(goods) and not goods.is_empty() }

// How many of `name` no other attempt can have because of this one.
pub spec fn Record.taken(self, name: Text) -> Int {
  match self {
    :holding(goods) | :sold(goods) => amount(goods, name)
    :unasked | :refused(_, _) | :released(_) | :skipped => 0
  }
}

pub spec fn Record.held(self, name: Text) -> Int {
  if self is :holding(goods) { amount(goods, name) } else { 0 }
}

// Whether this is what hearing of an abort makes of the record `was`.
pub spec fn Record.is_abort_of(self, was: Record) -> Bool {
  match was {
    :unasked => self is :skipped
    :holding(held) => self is :released(goods) and identical(goods, held)
    else => identical(self, was)
  }
}

pub spec fn covers(goods: Goods, wanted: Goods) -> Bool {
  every name, count in wanted { count <= amount(goods, name) }
}

// How far one restock has come.
pub data Shipment { restock: Restock, is_taken_in: Bool = false }

pub spec fn Shipment.received(self, name: Text) -> Int {
  if @is_taken_in and @restock.name == name { @restock.count } else { 0 }
}

pub spec fn Shipment.awaited(self, name: Text) -> Int {
  if not @is_taken_in and @restock.name == name { @restock.count } else { 0 }
}

// All of this is on the service's disk before it replies, so a crash loses none of it.
pub type Participant {
  pub readonly stock: Goods,   // What it started with.
  pub readonly unsold: Goods,  // What would be free with every hold released and every restock in.
  pub readonly free: Goods,
  pub readonly records: List<Record>,      // One for each attempt.
  pub readonly shipments: List<Shipment>,  // One for each restock, even if it isn't due yet.
}
  // All of the stock, and each restock that's been taken in, is free, held or sold. So nothing is
  // promised twice or goes missing.
  claim every name: Text {
    amount(@free, name) + @records.sum(record => record.taken(name))
      == amount(@stock, name) + @shipments.sum(shipment => shipment.received(name))
  }
  claim every name: Text {
    amount(@free, name)
        + @records.sum(record => record.held(name))
        + @shipments.sum(shipment => shipment.awaited(name))
      == amount(@unsold, name)
  }
  claim every method { identical(@stock, old @stock) }
  claim every method except [take_in] { identical(@shipments, old @shipments) }

  // What's sold never comes back.
  claim every method {
    every name: Text { amount(@unsold, name) <= amount(old @unsold, name) }
  }

// Whether these are its restocks, taken in or not.
pub spec fn Participant.has_restocks(self, restocks: [Restock]) -> Bool {
  @shipments.size == restocks.size
    and every number, restock in restocks { @shipments[number].restock == restock }
}

pub fn Participant.new(stock: Goods, attempts: Size, restocks: [Restock] = []) -> Participant {
  claim identical(result.stock, stock)
  claim result.records.size == attempts and every record in result.records { record is :unasked }
  claim result.has_restocks(restocks)
  claim every shipment in result.shipments { not shipment.is_taken_in }

  // Goods that are on their way aren't sold out, since a retry could still commit on them.
  var unsold = copy stock
  shipments = restocks.map(restock => Shipment { restock })
  for at, shipment in shipments {
    invariant every name: Text {
      amount(unsold, name) == amount(stock, name) + shipments[..at].sum(each => each.awaited(name))
    }

    add(edit unsold, shipment.restock)
  }

  Participant { stock, unsold, free: stock, records: List.filled(attempts, :unasked), shipments }
}

// Makes room for the record of one more attempt.
pub fn Participant.add_attempt(edit self) { @records.push(:unasked) }

// Makes a restock's goods free. Taking it in again changes nothing.
pub fn Participant.take_in(edit self, number: Size) {
  claim has_taken_in(old self, self, number)

  if @shipments[number].is_taken_in { return }
  add(edit @free, @shipments[number].restock)
  @shipments[number].is_taken_in = true
}

// This restock is now in, and its goods have become free unless it already was. Nothing else has
// changed, so votes and holds stay as they are.
pub spec fn has_taken_in(was: Participant, now: Participant, number: Size) -> Bool {
  was.shipments.get(number) is some(before)
    and identical(now.shipments, was.shipments.with_item_at(number, Shipment {
      restock: before.restock,
      is_taken_in: true,
    }))
    and identical(now.stock, was.stock)
    and identical(now.unsold, was.unsold)
    and identical(now.records, was.records)
    and every name: Text {
      amount(now.free, name) == amount(was.free, name) + before.awaited(name)
    }
}

// Checks an attempt's goods the first time that it's asked, and gives the same vote ever after.
pub fn Participant.vote(edit self, attempt: Size, wanted: Goods) -> Vote? {
  claim result == @records[attempt].vote()
  claim identical(@records, (old @records).with_item_at(attempt, @records[attempt]))

  // It holds all of the goods if they're all free, and otherwise none of them.
  claim if (old @records)[attempt] is not :unasked {
    identical(self, old self)
  } else if every name, count in wanted { count <= amount(old @free, name) } {
    @records[attempt] is :holding(held) and identical(held, wanted)
  } else {
    @records[attempt] is :refused(_, _) and identical(@free, old @free)
  }

  // It's sold out exactly when it would have said no with every hold released and every restock in.
  claim if (old @records)[attempt] is :unasked {
    (@records[attempt] is :refused(_, :sold_out)) == not covers(@unsold, wanted)
  }

  claim identical(@unsold, old @unsold)

  if @records[attempt] is :unasked {
    if find_shortage(@free, wanted) is some(shortage) {
      refusal: Refusal = if find_shortage(@unsold, wanted) is none { :for_now } else { :sold_out }
      @records[attempt] = :refused(shortage, refusal)
    } else {
      take_out(edit @free, wanted)
      @records[attempt] = :holding(wanted)
    }
  }

  @records[attempt].vote()
}

// Ends the attempt's hold. Hearing the outcome again changes nothing.
pub fn Participant.finish(edit self, attempt: Size, outcome: Outcome) {
  // The outcome never contradicts what this service has done, so the panic below can't happen.
  proved require if outcome is :committed {
    @records[attempt] is :holding(_) | :sold(_)
  } else {
    @records[attempt] is not :sold(_)
  }

  claim identical(@records, (old @records).with_item_at(attempt, @records[attempt]))

  // An abort frees exactly what the attempt held, and nothing else frees anything.
  claim if outcome is :aborted and (old @records)[attempt] is :holding(held) {
    every name: Text {
      amount(@free, name) == amount(old @free, name) + amount(held, name)
    }
  } else {
    identical(@free, old @free)
  }

  match (@records[attempt], outcome) {
    (:holding(held), :committed) => {
      take_out(edit @unsold, held)
      @records[attempt] = :sold(copy held)
    }
    (:holding(held), :aborted) => {
      put_back(edit @free, held)
      @records[attempt] = :released(copy held)
    }
    (:unasked, :aborted) => @records[attempt] = :skipped
    (:sold(_), :committed) | (:released(_) | :refused(_, _) | :skipped, :aborted) => {}
    (:sold(_), :aborted) | (:unasked | :released(_) | :refused(_, _) | :skipped, :committed) =>
      panic("the outcome contradicts this service's record")
  }
}

// Treats these attempts as aborted, just as if it had been told.
pub fn Participant.abandon(edit self, attempts: [Size]) {
  proved require every attempt in attempts {
    attempt < @records.size and @records[attempt] is not :sold(_)
  }

  claim has_abandoned(old self, self, attempts)
  claim every attempt, before in old @records { @records[attempt].vote() == before.vote() }

  for at, attempt in attempts {
    invariant has_abandoned(old self, self, attempts[..at])

    @finish(attempt, :aborted)
  }
}

// Only these attempts' records have changed, and only their holds have become free.
pub spec fn has_abandoned(was: Participant, now: Participant, attempts: [Size]) -> Bool {
  now.records.size == was.records.size
    and identical(now.stock, was.stock)
    and identical(now.unsold, was.unsold)
    and identical(now.shipments, was.shipments)
    and (every attempt, before in was.records {
      if attempts.has(attempt) {
        now.records[attempt].is_abort_of(before)
      } else {
        identical(now.records[attempt], before)
      }
    })
    and (every name: Text { amount(now.free, name) >= amount(was.free, name) })
    and (every attempt in attempts {
      if was.records.get(attempt) is some(:holding(held)) { covers(now.free, held) }
    })
    and ((any attempt in attempts { was.records.get(attempt) is some(:holding(_)) })
      or identical(now.free, was.free))
}

fn find_shortage(free: Goods, wanted: Goods) -> Shortage? {
  for name, count in wanted {
    if count > amount(free, name) {
      return Shortage { name, wanted: count, free: amount(free, name) }
    }
  }

  none
}

fn take_out(edit free: Goods, goods: Goods) {
  claim every name: Text {
    amount(free, name) == amount(old free, name) - amount(goods, name)
  }

  for name, count in goods { free[name] = amount(free, name) - count }
}

fn put_back(edit free: Goods, goods: Goods) {
  claim every name: Text {
    amount(free, name) == amount(old free, name) + amount(goods, name)
  }

  for name, count in goods { free[name] = amount(free, name) + count }
}

fn add(edit goods: Goods, restock: Restock) {
  goods[restock.name] = amount(goods, restock.name) + restock.count
}
