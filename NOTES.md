# Notes

## Open questions
- **Should a run keep going while an order can still finish?** With no `stop`, it gives up at a fixed
  time, so from about 55% loss it can exit with 1 although rule 6 would be met later. It could run on
  while any waiting node can reach a working coordinator, but near 100% loss that would take very long.
- **Is rule 6 enough when links stay cut?** A service keeps its hold if the only coordinators that it
  can reach are cut off from the acceptors, even when another has decided. Coordinators could pass
  outcomes on to each other, at the cost of more messages.
- **Should retries keep slowing down through a long outage?** The backoff has a ceiling, so orders
  finish soon after a repair. But simulating one order through a year's outage takes about two minutes.
  With no ceiling that would be quick, but goods could stay held about as long again after the repair.
- **Are many orders needed together with thousands of coordinators?** Every coordinator has a place in
  every order, so 1,000 orders with 65,535 coordinators would need about 40 GB. Making a place only for
  those that are called on would avoid that, and means reworking most of the claims.

## Rules that must always hold
1. An order commits exactly when the chosen votes of the depot, the courier desk and the promotion
   service are all yes, and everyone who hears its outcome hears the same one.
2. A chosen vote is never overturned, however many coordinators take over.
3. Nobody says yes for a service. A yes is chosen only if that service set its part of the basket
   aside.
4. An aborted order frees exactly the items, courier and coupon that it held, once, and nothing is
   freed for an order that commits.
5. No item, courier or coupon is promised to more orders than it can serve, and none goes missing.
6. Nobody waits for a dead coordinator. The storefront hears every outcome, and a service ends every
   hold, if it's running and can reach any coordinator that can reach a majority of the acceptors.
   Spare coordinators don't keep that from happening.
7. Once a vote is chosen, nothing that happens later changes what the report says under "chosen".
8. A node acts on its own memory and on mail that was really sent to it. It never reads or changes
   another node's memory, or reads what's recorded for the report.

## Other rules
- The basket names its courier, and the desk only says whether that courier has room.
- A coordinator settles all three votes before it announces an outcome, even after a no. So if one
  service says no while another is silent, the third's hold lasts until the silent one's vote has
  been settled.
- A timeout unit is five times the longest delay. The coordinator that gets an order asks for the
  votes, asks again after one unit, and after another settles the missing ones by its own ballots.
- A service that has held goods for 4 units asks the coordinator after the order's first, which starts
  ballots at once. The storefront places the order with that one after 8. Both go round all the
  coordinators, and back off by a random time after each round.
- A coordinator repeats its ballots, backing off by a random time, until a majority of the acceptors
  has answered. Only then does it outbid its rivals, and retry once a unit. After 64 such tries, or
  when it's outbid itself, it backs off again until a majority has answered anew.
- With no `stop`, a run gives up 5,000 units after its last `at` line, plus 500 for each coordinator.
- A yes can be settled as no if it hasn't reached a majority in time. Its goods are then released.
- "Via" goes by the order of the run's steps, whether or not any node heard of that majority.
- A service votes once. It says no if its goods are held by another order, even one that later aborts.
- A name that isn't in stock gets a no from its service, and isn't a mistake in the scenario.
- The promotion service votes on an order with no coupon too, so that order aborts if it stays down.
- A committed order uses up one of its courier's deliveries for the rest of the run.
- A coordinator that crashes forgets everything but its last ballot numbers. The other nodes keep
  everything. A message that was sent before a crash still arrives.
- A message is lost if its link is cut or its recipient is down at the moment that it arrives.
- An order that's due while the storefront is down is placed when that restarts, and is "not
  placed yet" until then. If the storefront stays dead and no service has said yes, nobody is waiting,
  and the order may never get an outcome.
- Lines end in LF or CR LF. Any other line break is refused, even in a comment.
- A time is rounded down to the microsecond, and then refused unless it's whole milliseconds.
- `at` lines may be in any order. Those with the same time happen in the order written, before any
  message that arrives then. Crashing a dead node or restarting a live one does nothing.
