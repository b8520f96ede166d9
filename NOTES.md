# Notes

## Open questions
None.

## Rules that must always hold
With `retry`, each attempt has its own votes, outcome and holds. Rules 1 to 9, 14 and 15, and those
under "Other rules", apply to it as to an order.

1. An order commits exactly when the chosen votes of the depot, the courier desk and the promotion
   service are all yes, and everyone who hears its outcome hears the same one.
2. A chosen vote is never overturned, however many coordinators take over.
3. Nobody says yes for a service. A yes is chosen only if that service set its part of the basket
   aside.
4. An aborted order frees exactly the items, courier and coupon that it held, once, and nothing is
   freed for an order that commits.
5. No item, courier or coupon is promised to more orders than it can serve, and none goes missing.
6. Nobody waits for a dead coordinator. A running service ends its hold on any goods, and a running
   storefront hears the outcome of each order that it placed, if it's linked to a running coordinator
   that knows the outcome or can reach a majority of the acceptors. The link may be direct, or through
   any chain of running coordinators. Such an order gets an outcome, even if the coordinator that
   decided has died, or the one that can reach the acceptors has never heard of it. Spare coordinators
   don't keep that from happening. The one exception: if the storefront stays dead and no service has
   said yes, nobody is waiting, and the order may get none.
7. Once a vote is chosen, nothing that happens later changes what the report says under "chosen".
8. A node acts on its own memory and on mail that was really sent to it. It never reads or changes
   another node's memory, or reads what's recorded for the report.
9. An outcome that's passed on is the one that the chosen votes give. No coordinator makes one up
   because it has waited too long.
10. No customer gets an order twice. An attempt is placed only after all earlier ones have aborted, so
    at most one commits.
11. No service holds goods for two attempts of one order at once, and a late message about an earlier
    attempt never touches a later one's votes or goods.
12. An order is called sold out only if it can never commit.
13. Every restock is counted once, whatever crashes. Free, held and used goods always add up to the
    "stock" column.
14. A finished order costs no more time as the run gets longer, whatever is cut or down. An order is
    finished while the storefront has heard its outcome and no service holds goods for it.
15. Nobody who's still waiting on an unfinished order is given up on before the stop time.

## Other rules
- The basket names its courier, and the desk only says whether that courier has room.
- A coordinator settles all three votes before it announces an outcome, even after a no. So if one
  service says no while another is silent, the third's hold lasts until the silent one's vote has
  been settled.
- A timeout unit is five times the longest delay. The coordinator that gets an order asks for the
  votes, asks again after one unit, and after another settles the missing ones by its own ballots.
- A service that has held goods for 4 units asks the coordinator after the order's first, which starts
  ballots at once. The storefront places the order with that one after 8. Both go round all the
  coordinators, and back off by a random time after each round.
- A coordinator repeats its ballots, backing off by a random time, until a majority of the acceptors
  has answered. Only then does it outbid its rivals, and retry once a unit. After 64 such tries, or
  when it's outbid itself, it backs off again until a majority has answered anew.
- A coordinator only turns to the others after it has worked on an order for ten units without deciding.
  With N coordinators, it asks all of them from its timeout number 2N on, or number 10 if that's later,
  at one timeout in every N/3. It only does so if a service or the storefront has asked it since its
  last turn, or another coordinator ever has.
- The first time that another coordinator asks it, it also takes one extra turn to ask all the others.
  That's after about ten units, in place of any backoff, or at its timeout number 10 if that's later.
- A coordinator that only other coordinators have called on is a helper. It starts ballots at once, and
  asks all the others after about ten units. It then times out every 32N² units, and asks again at one
  timeout in every N/10. Both fractions are rounded up. It goes on at the usual pace as soon as a
  majority of the acceptors answers it, or a service or the storefront calls on it.
- A coordinator that decides, or is told the outcome, tells the services, the storefront and the first
  19 coordinators that asked it. Any other gets the outcome when it next asks.
- No number in a report has commas.
- The report's "at 270ms by coordinator-2" names the first decision, and never one that was passed on.
- While an order is finished, the run lets nobody time out on it or follow it up after a restart. So a
  coordinator, or a service that holds nothing, may never hear the outcome. Messages that are on their
  way still arrive, and are answered.
- If one of those starts a late hold, the order is unfinished again. Whoever missed a timeout or a
  follow-up then times out at once, or follows it up on restarting.
- An order that can't finish may take at most twice as long to simulate as it did before coordinators
  asked each other, even with thousands of them. The exception is a search that has begun, which may
  outlive everyone who waited, or the coordinator that began it. It then costs no more than if they had
  lived.
- With no `stop`, a run gives up 5,000 units after its last `at` line or retry, plus 500 for each
  coordinator.
- A yes can be settled as no if it hasn't reached a majority in time. Its goods are then released.
- "Via" goes by the order of the run's steps, whether or not any node heard of that majority.
- A service votes once. It says no if its goods are held by another order, even one that later aborts.
- A name that isn't in stock gets a no from its service, and isn't a mistake in the scenario.
- The promotion service votes on an order with no coupon too, so that order aborts if it stays down.
- A committed order uses up one of its courier's deliveries for the rest of the run.
- A coordinator that crashes forgets everything but its last ballot numbers. The other nodes keep
  everything. A message that was sent before a crash still arrives.
- A message is lost if its link is cut or its recipient is down at the moment that it arrives.
- An order that's due while the storefront is down is placed when that restarts, and is "not
  placed yet" until then.
- Lines end in LF or CR LF. Any other line break is refused, even in a comment.
- A time is rounded down to the microsecond, and then refused unless it's whole milliseconds.
- `at` lines may be in any order. Those with the same time happen in the order written, before any
  message that arrives then. Crashing a dead node or restarting a live one does nothing.

## Other rules, with restocks
- A restock's goods are free as soon as its service takes it in, and no sooner. Votes that were already
  cast stand, and holds stay as they are. Cut links and loss don't affect it.
- A service that's down takes its restocks in as it restarts, in the order in which they fell due, and
  before any other `at` line or message at that time.
- The "stock" column is the starting count plus the restocks that were taken in by the end of the run.
- The trace shows a restock when it's taken in, and has no line for one that never is.
- A restock's count is at least 1, and its name needs a stock line of the same kind, anywhere in the
  scenario. A name's starting count and all of its restocks may add up to 2^56 at most.
- The name and the total are checked once every line has been read, so any other mistake is reported
  first. For the total, the message gives the first restock in the file that takes it over.

## Other rules, with `retry`
- The storefront waits from first hearing that an attempt aborted, and then places the next with the
  same basket, at the coordinator that it heard that from. The wait doubles for each further retry.
- A crash neither loses nor hastens a retry. One that's due while the storefront is down is placed when
  that restarts. `at` lines happen before a retry that's due at the same time.
- A service that's asked to vote on an attempt first treats the order's earlier attempts as aborted,
  just as if it had been told. It releases their holds, and never votes on one that it hadn't voted on.
- A service that says no, and would have even with every hold released and all of its restocks taken in,
  also tells the storefront "sold out", each time that it's asked for that vote. Any name in its part of
  the basket counts, even one that isn't in stock. It judges that once, as it votes, so a plain no stays
  one if the goods sell later.
- A service counts every restock that's still to come before it says "sold out", even one that's due
  after the last retry or the `stop`. So an order can use up its retries on a van that's hours away.
- "Sold out" is a message like any other. Once the storefront has heard it about any attempt, it places
  no more of that order, not even one that it was waiting to place. It still waits for the outcome of
  one that it has placed.
- With no `stop`, the time to give up counts from when the latest retry is due, if that's after the last
  `at` line. A retry that "sold out" has called off doesn't count. The clock ends at 250 million years,
  so a run gives up then at the latest.
- Time and memory go by the attempts that are made, and not by those allowed.
- Order a's later attempts are `a#2`, `a#3` and so on. Each has a block, right after the one before.
- If the storefront has heard of the last attempt's abort and will place no more, that heading ends
  ", sold out" if it has heard so, and otherwise ", no retries left".
- A retry that the storefront is still waiting to place is "not placed yet", and the run exits with 1.
- The last line counts each order once, by its last block, and the open holds of all attempts. It ends
  with the number of retries that were placed.
