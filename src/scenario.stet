// What to simulate: the nodes, the network, the stock, and what happens when.
import ./basket { Goods, Order, Restock, Service }
import ./mail { Node }

// The ranges are only there to keep the simulation's arithmetic from overflowing.
pub const max_millis = 365 * 24 * 60 * 60 * 1000
pub type Millis = Int where 0 <= it <= max_millis
pub type NodeCount = Int where 1 <= it <= 65_535
pub type Percent = Int where 0 <= it <= 100

// How long a message takes, unless it's late.
pub data Delay { low: Millis, high: Millis } where 1 <= low <= high

// The chances are for each message.
pub data Weather {
  delay: Delay = Delay { low: 10, high: 10 },
  loss: Percent = 0,
  duplicates: Percent = 0,
  late: Percent = 0,
}

pub type RetryCount = Int where 1 <= it <= 10
pub type RetryWait = Int where 1 <= it <= 60 * 60 * 1000  // In milliseconds.

// How many more attempts an order that aborts may get, and the wait before the first of those.
pub data Retry { count: RetryCount, wait: RetryWait }

pub type Event =
  | place(order: Size)  // That's also the number of its first attempt.
  | crash(Node)
  | restart(Node)
  | cut(Node, Node)  // Nothing gets through between these two, in either direction.
  | mend(Node, Node)
  | restock(Service, number: Size)  // It's numbered among that service's restocks.

pub data Scenario {
  acceptors: NodeCount = 3,
  coordinators: NodeCount = 2,
  weather: Weather = Weather {},
  seed: u64 = 1,
  stop: Millis? = none,
  retry: Retry? = none,
  stock: [Goods; 3] = [Map(), Map(), Map()],    // In the order of `Service.all`.
  restocks: [List<Restock>; 3] = [[], [], []],  // The same.
  orders: List<Order> = [],
  script: List<(Millis, Event)> = [],  // In the order of the file's lines.
}
