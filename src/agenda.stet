// What's still to happen in a run, in the order in which it will.
import ./mail { Node }
import ./network { Parcel }
import ./scenario { Event }

pub type Pending =
  | scripted(Event)
  | arrival(Parcel)
  | retry(order: Size)          // It's void once the storefront has heard "sold out".
  | timer(attempt: Size, Node)  // It's void unless the node's `Host` has its number.

// Entries for the same time go in the order in which they were made. The heap moves its entries a
// lot, so the large part is kept apart.
pub data Entry { at: Int, number: Int, pending: Frozen<Pending> }

pub type Agenda { pub readonly entries: Heap<Entry> = Heap(), pub readonly next_number: Int = 0 }

pub fn Agenda.new() -> Agenda { Agenda {} }

pub fn Agenda.add(edit self, at: Int, pending: Pending) {
  @entries.push(Entry { at, number: @next_number, pending: Frozen.of(pending) }, is_sooner)
  @next_number += 1
}

pub fn Agenda.next_time(self) -> Int? { @entries.peek()?.at }

pub fn Agenda.take_next(edit self) -> Entry {
  @entries.pop(is_sooner) else panic("the agenda has an entry")
}

fn is_sooner(a: Entry, b: Entry) -> Bool { (a.at, a.number) < (b.at, b.number) }
