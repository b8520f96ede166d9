# Notes

## Open questions
None.

## Rules that must always hold
With `retry`, each attempt has its own votes, outcome and holds. Rules 1 to 9, and the other rules
that don't speak of attempts, apply to it as to an order.

1. An order commits exactly when the chosen votes of the depot, the courier desk and the promotion
   service are all yes. Everyone who hears its outcome hears that one, however it's passed on, and no
   coordinator makes one up because it has waited too long.
2. A chosen vote is never overturned, however many coordinators take over, and nothing that happens
   later changes what the report says of it under "chosen".
3. Nobody says yes for a service. A yes is chosen only if that service set its part of the basket
   aside.
4. An aborted order frees exactly the items, courier and coupon that it held, once, and nothing is
   freed for an order that commits.
5. No item, courier or coupon is promised to more orders than it can serve, and none goes missing.
   Free, held and used goods always add up to the "stock" column, which counts each restock once,
   whatever crashes.
6. Nobody waits for a dead coordinator. A running service ends its hold on any goods, and a running
   storefront hears the outcome of each order that it placed, if it's linked to a running coordinator
   that knows the outcome or can reach a majority of the acceptors. The link may be direct, or through
   any chain of running coordinators. Such an order gets an outcome, even if the coordinator that
   decided has died, or the one that can reach the acceptors has never heard of it. Spare coordinators
   don't keep that from happening. The one exception: if the storefront stays dead and no service has
   said yes, nobody is waiting, and the order may get none.
7. A node acts on its own memory and on mail that was really sent to it. It never reads or changes
   another node's memory, or reads what's recorded for the report.
8. A finished order costs no more time as the run gets longer, whatever is cut or down. An order is
   finished while the storefront has heard its outcome and no service holds goods for it.
9. Nobody who's still waiting on an unfinished order is given up on before the stop time.
10. No customer gets an order twice. An attempt is placed only after all earlier ones have aborted, so
    at most one commits.
11. No service holds goods for two attempts of one order at once, and a late message about an earlier
    attempt never touches a later one's votes or goods.
12. An order is called sold out only if it can never commit.

## Other rules
These are the ones that neither SPEC.md nor README.md gives. A unit is README.md's timeout unit.

### Votes
- The basket names its courier, and the desk only says whether that courier has room. A committed order
  uses up one of that courier's deliveries for the rest of the run.
- A service votes once. It says no if its goods are held by another order, even one that later aborts.
- A name that isn't in stock gets a no from its service, and isn't a mistake in the scenario.
- The promotion service votes on an order with no coupon too, so that order aborts if it stays down.
- A yes can be settled as no if it hasn't reached a majority in time. Its goods are then released.
- A coordinator settles all three votes before it announces an outcome, even after a no. So if one
  service says no while another is silent, the third's hold lasts until the silent one's vote has
  been settled.

### Timeouts
- The coordinator that gets an order asks for the votes, asks again after one unit, and after another
  settles the missing ones by its own ballots.
- A service that has held goods for 4 units asks the coordinator after the order's first, which starts
  ballots at once. The storefront places the order with that one after 8. Both go round all the
  coordinators, and back off by a random time after each round.
- A coordinator repeats its ballots, backing off by a random time, until a majority of the acceptors
  has answered. Only then does it outbid its rivals, and retry once a unit. After 64 such tries, or
  when it's outbid itself, it backs off again until a majority has answered anew.
- Nobody follows a finished order up after a restart, though its messages are still answered. If a late
  hold makes it unfinished again, whoever missed a timeout or a follow-up times out at once, or follows
  it up on restarting.
- With no `stop`, a run gives up 5,000 units, plus 500 for each coordinator, after its last `at` line or
  the time that its latest retry is due. A retry that "sold out" has called off doesn't count. The clock
  ends at 250 million years, so a run gives up then at the latest.

### The search
- A coordinator only asks the others after it has worked on an order for ten units without deciding.
  With N coordinators, its turns to ask come from its timeout number 2N on, or number 10 if that's
  later, at one timeout in every N/3. It only takes one if a service or the storefront has asked it
  since its last turn, or another coordinator ever has.
- The extra turn that another coordinator's first question earns it comes after about ten units, in
  place of any backoff, or at its timeout number 10 if that's later.
- A coordinator that only other coordinators have called on is a helper. It starts ballots at once, and
  asks all the others after about ten units. It then times out every 32N² units, and asks again at one
  timeout in every N/10. Both fractions are rounded up. It goes on at the usual pace as soon as a
  majority of the acceptors answers it, or a service or the storefront calls on it.
- The 19 coordinators that one passes the outcome on to are the first that asked it.
- The search may at most double the time that it takes to simulate an order that can't finish, even
  with thousands of coordinators. The exception is a search that has begun, which may outlive everyone
  who waited, or the coordinator that began it. It then costs no more than if they had lived.

### Crashes, cuts and the order of events
- A message is lost if its link is cut or its recipient is down at the moment that it arrives. One that
  was sent before its sender crashed still arrives.
- Crashing a dead node or restarting a live one does nothing.
- An order or a retry that's due while the storefront is down is placed when that restarts. A crash
  neither loses nor hastens a retry.
- `at` lines may be in any order. Those with the same time happen in the order written, before any
  message that arrives or retry that's due then.
- A service that restarts takes in the restocks that it missed in the order in which they fell due, and
  before any other `at` line or message at that time. Cut links and loss don't affect a restock.

### Retries
- The storefront's wait counts from first hearing that an attempt aborted. The next has the same basket.
- A service that's asked to vote on an attempt first treats the order's earlier attempts as aborted,
  just as if it had been told. So it never votes on one of those that it hadn't voted on.
- Any name in a service's part of the basket can make it say "sold out", even one that isn't in stock.
- "Sold out" is a message like any other. Once the storefront has heard it about any attempt, it doesn't
  even place a retry that it was waiting to place. It still waits for the outcome of one that it has
  placed.

### The report
- "At 270ms by coordinator-2" names the first decision, and never one that was passed on.
- "Via" goes by the order of the run's steps, whether or not any node heard of that majority.
- An order or a retry that the storefront has yet to place is "not placed yet".
- If the storefront has heard of the last attempt's abort and will place no more, that heading ends
  ", sold out" if it has heard so, and otherwise ", no retries left". That's only with `retry`.
- The last line counts the open holds of all attempts. With `retry`, it ends with the number of retries
  that were placed.
- No number in a report has commas.

### Reading a scenario
- Lines end in LF or CR LF. Any other line break is refused, even in a comment.
- A time is rounded down to the microsecond, and then refused unless it's whole milliseconds.
- A restock's stock line has to be of the same kind, and may be anywhere in the scenario. That and the
  name's total are checked once every line has been read, so any other mistake is reported first. For
  the total, the message gives the first restock in the file that takes it over.
