// The machine that a node runs on: whether it's up, what it waits on, and what a crash costs it.
import ./scenario { Event }

// A node's wait for the outcome of one attempt. It stays after the node has heard, until a crash,
// so `Cluster.is_waiting` says whether it's over.
pub data Wait {
  tries: Size,
  timer: Int? = none,  // The number of the agenda's entry that's still to go off for it.
}

pub type Host {
  pub readonly is_up: Bool = true,
  // By attempt. A restart follows these up in the order in which they began.
  pub readonly waits: Map<Size, Wait> = Map(),
  in_memory: Set<Size> = Set(),       // The attempts that a crash wipes.
  missed_restocks: List<Event> = [],  // Those that fell due since it went down, in that order.
}

pub fn Host.new() -> Host { Host {} }

// The node has tried this many times so far. This replaces any wait that it had for the attempt.
pub fn Host.begin_wait(edit self, attempt: Size, tries: Size) { @waits[attempt] = Wait { tries } }

// The same, unless the node still has its wait for the attempt.
pub fn Host.resume_wait(edit self, attempt: Size, tries: Size) {
  _ = @waits.get_or_insert(attempt, Wait { tries })
}

pub fn Host.retain_waits(edit self, is_kept: fn(Size) -> Bool) {
  @waits.retain((attempt, _) => is_kept(attempt))
}

// Returns how many tries came before this one.
pub fn Host.count_try(edit self, attempt: Size) -> Size {
  edit wait = @waits[attempt]
  wait.tries += 1
  wait.tries - 1
}

// This makes any earlier timer for the attempt void.
pub fn Host.set_timer(edit self, attempt: Size, entry: Int) { @waits[attempt].timer = entry }

pub fn Host.timer(self, attempt: Size) -> Int? { @waits.get(attempt)?.timer }

// An entry of the agenda has come up. Returns whether it was the attempt's timer, and spends that.
pub fn Host.spend_timer(edit self, attempt: Size, entry: Int) -> Bool {
  edit wait = @waits.get(attempt) else return false
  if wait.timer != entry { return false }
  wait.timer = none
  true
}

pub fn Host.keep_in_memory(edit self, attempt: Size) { @in_memory.add(attempt) }

pub fn Host.miss_restock(edit self, restock: Event) { @missed_restocks.push(restock) }

// Stops every timer, and returns the attempts that the node has to forget.
pub fn Host.crash(edit self) -> Set<Size> {
  @is_up = false
  for _, edit wait in @waits { wait.timer = none }
  replace(edit @in_memory, Set())
}

// Returns the restocks that the node missed.
pub fn Host.restart(edit self) -> List<Event> {
  @is_up = true
  replace(edit @missed_restocks, [])
}
