# checkout

When a grocery's checkout server crashes in the middle of an order, it can leave goods and couriers tied
up. This command simulates a checkout that doesn't, because another server can take the order
over. You give it a scenario of stock, orders and failures, and it reports what became of each order.

## A first run
This scenario is in examples/first.txt:

    # Two customers want the same milk, and the first coordinator dies before it decides either order.
    item milk 3
    courier ana 2

    at 0ms order alice: 2 milk, courier ana
    at 5ms order bob: 2 milk, courier ana
    at 18ms crash coordinator-1

Build the command, and run the scenario:

    stet build -o tmp/checkout
    tmp/checkout run examples/first.txt

It prints this report:

    order alice: committed at 270ms by coordinator-2
      depot      voted yes  chosen yes  sold 2 milk at 280ms
      courier    voted yes  chosen yes  booked courier ana at 280ms
      promotion  voted yes  chosen yes  held nothing

    order bob: aborted at 275ms by coordinator-2
      depot      voted no   chosen no   held nothing: wanted 2 milk, with 1 free
      courier    voted yes  chosen yes  released courier ana at 285ms
      promotion  voted yes  chosen yes  held nothing

                 stock  free  held  used
    item milk        3     1     0     2
    courier ana      2     1     0     1

    1 committed, 1 aborted, 0 undecided, 0 holds still open

The second coordinator took both orders over. Alice got her milk. There wasn't enough left for Bob, so
his order aborted, and the courier that had been set aside for him was released.

## How an order is decided
The program follows a protocol called Paxos Commit, among four kinds of node:

- The **storefront** places each order with a coordinator, and waits to hear its outcome.
- A **coordinator** asks the services to vote, and announces the outcome. The order commits if all three
  votes are yes, and otherwise it aborts.
- The three **services** are the depot, the courier desk and the promotion service. One that votes yes
  sets its part of the basket aside until it hears the outcome. That's called a hold.
- The **acceptors** record the votes. A vote is **chosen** once a majority of them has accepted it.

A node that waits too long times out and tries again. After a few tries it backs off, which means that it
waits for a longer, random time. Waits are counted in **timeout units**, each of which is five times the
longest time that a message normally takes. A run gives up on anyone who still waits at its stop time.

A **ballot** is one numbered try at getting the acceptors to accept a vote. A service sends its vote in
ballot 0. A coordinator that's missing a vote opens a later ballot of its own. If any acceptor that
answers already has a vote, the ballot keeps the latest, and otherwise it settles the vote as no. So any
coordinator can finish an order, and none can overturn what was chosen.

A coordinator that can't reach the acceptors asks the other coordinators for the outcome, and they ask
the rest. That's called **the search**. The outcome comes back along the chain of those that asked. A
timeout at which a coordinator asks all the others is its turn, and one that only works on the order
because of a search is said to be helping.

## Reading a report
Each order has a block, with a line for each service. "Voted" is what the service said, and "chosen" is
what a majority accepted. They can differ, as in this block from examples/takeover.txt:

    order bob: aborted at 275ms by coordinator-2
      depot      voted yes     chosen yes                   released 2 milk, 1 bread at 285ms
      courier    voted yes     chosen yes                   released courier ben at 285ms
      promotion  did not vote  chosen no via coordinator-2  held nothing

"Via" means that the vote was first chosen in that coordinator's ballot, and not in the service's own.
After the blocks come a table of the stock, and a line that counts the orders.

## Commands
    tmp/checkout run --trace examples/outage.txt
    tmp/checkout generate --orders 50 --seed 7 | tmp/checkout run

`run` reads a scenario from a file, or else from standard input. With `--trace`, it first prints each
message, timeout and failure, and `--seed N` gives it other luck. `generate` makes up a scenario with
many failures.

`run` exits with 0 if every order finished, whether it committed or aborted, with 1 if the storefront
or any goods are left waiting, with 2 for bad input, and with 3 if output was lost. If its reader
stops early, as `head` does, it ends quietly with 141.

## Writing a scenario
A scenario has one statement on each line, and `#` starts a comment. Settings are optional, and come
before the first `at` line.

| Setting | Default | Meaning |
|-|-|-|
| `acceptors 5`, `coordinators 3` | 3 and 2 | how many there are, up to 65,535 |
| `delay 2ms 20ms` | 10ms 10ms | the shortest and longest time that a message takes |
| `loss 5%`, `duplicates 5%` | 0% | the chance that a message is lost, or sent twice |
| `late 5%` | 0% | the chance that it takes up to 100 times the longest delay |
| `seed 7` | 1 | the same scenario and seed always give the same run |
| `stop 2s` | long after the last `at` or retry | when to give up on anyone who's still waiting |
| `retry 3 100ms` | no retries | how many more attempts an aborted order gets, from 1 to 10, and the first wait, from 1ms to 1h |

| Line | Meaning |
|-|-|
| `item milk 4`, `courier ana 2`, `coupon SAVE5 1` | units in stock, a courier's deliveries, a coupon's uses |
| `at 0ms order alice: 2 milk, courier ana, coupon SAVE5` | items, one courier and at most one coupon |
| `at 0ms order bob via coordinator-2: 1 milk, courier ana` | the same, not starting at coordinator-1 |
| `at 1s restock item milk 5`, or `courier ana 2` or `coupon SAVE5 10` | the service takes that many more in |
| `at 15ms crash NODE`, `at 1s restart NODE` | a node stops, or starts again |
| `at 15ms cut NODE NODE`, `at 1s mend NODE NODE` | a link fails in both directions, or works again |

The nodes are `storefront`, `depot`, `courier`, `promotion`, `coordinator-N` and `acceptor-N`. A time
is a whole number of milliseconds, such as `40ms` or `1.5s`, up to `365d`.

### Restocks
A restock's goods are free as soon as its service takes it in, and votes and holds stay as they are. A
service that's down takes its restocks in as it restarts. The trace shows each one only when it's taken
in, as in `depot restocks milk by 5`, and the table's "stock" column is the starting count plus those
that were taken in. The name needs a stock line, which may be `item milk 0`. A count is at least 1, and
a name's stock and restocks may add up to 2^56.

### Retries
With `retry`, the storefront places an aborted order again, at the coordinator that first told it of the
abort, and the wait doubles each time. It stops early if a service tells it "sold out". That means that
the service would have said no even with every hold released and all of its restocks taken in, even
those that are due after the last retry or the `stop`. Each **attempt** has its own votes, outcome and
holds, and its own block in the report, right after the one before:

    order c: aborted at 46ms by coordinator-1
    order c#2: aborted at 196ms by coordinator-1
    order c#3: aborted at 446ms by coordinator-1, sold out

The last line counts each order once, by its last block. A retry that's still to be placed counts as
undecided, and the run exits with 1. NOTES.md has the exact rules. What the rest of this page says of
an order's votes, outcome, holds and cost goes for each attempt.

## What's proved
`stet prove` proves the rules below from the code. The end of this section says what they leave out.

These hold for any number of orders, acceptors and coordinators, after any sequence of lost, repeated
or reordered messages, timeouts and crashes:

- Yes and no are never both chosen for one vote, and a chosen vote stays chosen.
- The ballot that's recorded for "via" is the first that a majority accepted, and it never changes.
- An order that's announced as committed has three chosen yeses, and one that's announced as aborted
  has a chosen no. The outcome never changes, and the storefront and every coordinator that has it
  have the same one. The storefront never forgets it.
- A yes is chosen only if that service voted yes, and a committed order's whole basket is held or used.
- When a service votes, it holds its whole part of the basket if that's free, or was held for an earlier
  attempt at the same order. Otherwise it holds nothing.
- A hold ends, for good, when its service hears the outcome or is asked to vote on a later attempt. The
  goods are used only if the order committed. They're released only if it aborted, and then exactly
  those goods become free.
- Free, held and used goods always add up to the starting stock plus the restocks that have been taken
  in, and none of them is negative.
- Taking a restock in frees exactly its goods, and changes no vote, hold or other node. None is counted
  twice, and no message, timeout or crash takes one in or undoes one.
- No customer gets an order twice. An attempt is only made after the storefront has heard that all the
  earlier ones aborted, and an order never gets more retries than the setting allows.
- No service holds goods for two attempts of one order at once, and a message about one attempt never
  changes a later attempt's votes or holds.
- If the storefront has heard "sold out" of an order, it makes no more attempts, and none of them has
  committed or ever will.

These are about each step that a node takes, on a message, a timeout or a crash:

- A step changes only that node's memory, and the records that are kept for the report. What the node
  sends and remembers doesn't depend on another node's memory, or on those records. A service's memory
  includes its restocks that aren't due yet.
- An idle coordinator that's given an order, or asked about it, takes it up. It asks the service or
  every acceptor for each vote that it lacks, and again at each timeout until it decides or crashes.
- A coordinator decides as soon as it has learned all three votes. The only other way that it gets
  an outcome is to be told one that was already decided, so no timeout gives it one.
- Once it has the outcome, it sends that to every service, the storefront and up to 19 coordinators
  that have asked it. Any other has to ask again. It answers anyone who asks, until it crashes.
- A coordinator only asks the others at a timeout, and not before its tenth, unless it's just helping
  another coordinator. At each of its turns to ask, it asks all of them. The first question from another
  coordinator earns it a turn, at the next timeout that this allows. Which ones are just helping, and
  that a coordinator remembers a question until its next turn, is only tested.
- A service that's asked sends its vote to every acceptor, unless it heard of the abort before it had
  voted. An acceptor answers every request.
- With `retry`, a service sends "sold out" along with its vote exactly if, when it voted, it would have
  said no even with every hold released and all of its restocks taken in. Without `retry`, it never does.
- When the storefront first hears of an abort, it plans a retry at the coordinator that told it, unless
  none are left or it has heard "sold out".
- When a crash wipes an order from a coordinator, only its last ballot numbers are left. That a crash
  wipes every order that it knew of is only tested. Any other node keeps everything.

And these are about a whole run:

- It starts with the scenario's nodes, stock, restocks and orders, with all of the stock free and no
  restock taken in. The nodes, the orders, the starting stock and each restock's name and count never
  change.
- Every vote that's delivered was really sent, and every outcome was really decided. Every message goes
  to a node that exists and has a rule for it.

All of these proofs have the same limits:

- They don't say when something happens, or that it does. So it's only tested that a message arrives,
  that timeouts come and are counted, that a retry is placed on time, and that a restock is taken in
  when it's due or at the restart.
- They start from the scenario as it was read, and end at the run's records. Reading it and printing
  them are only tested, and that includes "via", "sold out" and the stock table.
- They take a node's disk to be reliable, and don't rule out a panic or running out of memory.

## What's only tested
`stet test --scripts` runs the tests. It's only tested that orders do finish, with or without spare
coordinators or a chain of them, that an order with nothing against it commits, and that a coordinator
learns a vote once a majority answers it. So are the simulated network, the exit codes and the costs
below. These tests use scenarios with random failures, and the rules are those in NOTES.md:

- src/audit.tests checks rules 1 to 6, 10 and 12 from the messages, and that no order is held twice.
- src/search.tests checks rules 1 and 6 with links that stay cut, and that the first decision is named.
  It also checks that a search gets through any tree of up to 20 coordinators without pausing.
- src/report.tests compares the whole report, partway through runs too, with books of its own.
  Those also say when and where each retry is due, and when each restock is taken in.
- src/simulation.tests checks that a dead node hears and does nothing, that a cut link carries nothing,
  and that the storefront and the services finish if they're running, whichever of them stay dead.
  For rule 9, it checks that every running node that waits on an unfinished order has a timer.
- src/finished.tests checks rule 8: nothing is done about a finished order but to answer its mail.

## Costs and limits
### When a run gives up too soon
A run gives up at its stop time, and enough loss can leave an order waiting then, even though a
coordinator and a majority of the acceptors can be reached. With three of five acceptors up, that
begins at about 75% loss for five coordinators. It begins at about 60% for dozens of which only one
works, since the storefront and the services ask each in turn. A later `stop` gives them more time.

With no loss and up to ten coordinators, an outcome gets along any chain before the default stop time.
With N coordinators it takes about 32N² timeout units, so more may need a later `stop`:

| Coordinators | With 10ms delays | By the default stop time? |
|-|-|-|
| 10 | 2 minutes | yes |
| 20 | 10 minutes | nearly always, if the links don't change |
| 25 | 15 minutes | seldom |
| 100 | 4½ hours | no |
| 4,400 | a year, which is the latest `stop` | no |

With up to 20, a chain that branches does as well as a straight one. But the search starts after a
series of random backoffs, so even a straight chain of 20 misses the default stop time on about 4 seeds
in 6,000. With more than 20, a branch can add a further wait, like a lost message.

Each message that's lost along a chain, or link that's mended later, can add that time again, or N/10
times as much with more than ten. So at the default stop time, a chain of ten fails about one time in
four at 10% loss, and a chain of five about one time in forty at 30%.

### Time and memory
A run keeps its history in memory. 100,000 generated orders take about 3 seconds and 600 MB. Each
order takes about 700 bytes for each coordinator, even an idle one, and 900 for each acceptor. So 1,000
orders with 65,535 coordinators would need over 40 GB. 30,000 orders that each use up ten retries take
about 7 seconds and 1.6 GB. A million restocks take under a second and 400 MB.

On runs that finish, time and memory grow no faster than orders times nodes, and retries only cost
anything if they're made. src/limits.tests checks both.

An order is finished while the storefront has heard its outcome and no service holds goods for it. The
run then stops following it, so it costs no more time, whatever is cut or down and however long the run
lasts. A node that never heard the outcome has no more timeouts for it in the trace. Messages that are
on their way still arrive, and if one starts a late hold, the run follows the order again.

An order that can't finish keeps timing out, and every try is simulated. By the default stop time, it
costs about 150 times as much time as one that finishes. The backoff has a ceiling, so a later `stop`
or `at` line adds about 0.3 seconds for each day that it waits, or ten times that with `delay 1ms 1ms`.
So does another order's retry, and `retry 10 1h` can stretch a run to 43 days.

The search takes fewer steps than the rest of such a run. It can take more once it has begun, since the
others can't tell if the coordinator that began it dies for good, or everyone who waited does. Over a
long `stop`, that can take several times as long to simulate as with no search: 3 times with three
acceptors, and 8 with 15. But it costs no more than if they had lived. src/search.tests checks both
limits by counting steps.

## Where things are
SPEC.md is the owner's brief, NOTES.md has the exact rules, and examples/ has scenarios to run. The
modules are in src/, and each is a .stet file.

| Module | What it has |
|-|-|
| basket, paxos, mail | orders and goods, a vote's messages, and the nodes and their mail |
| acceptor, participant, storefront | the rules of an acceptor, a service and the storefront |
| proposer, coordinator | a coordinator's rules for one vote, and for a whole attempt |
| search | the search from start to end, with its turns and waits |
| agreement, checkout, cluster | the nodes joined into one vote, one attempt and all attempts, with the claims |
| claims/invariants | what holds of a cluster all through a run |
| claims/steps, claims/search | what a node does with a message or a timeout |
| claims/attempts | what holds between the attempts at one order |
| claims/locality | that each node keeps to its own memory |
| proofs/agreement, proofs/checkout | why only one vote can be chosen, and why a coordinator keeps to its memory |
| simulation | the run, which has one node take a step at a time |
| agenda, network, host | what's still to happen, what becomes of a message, and a node's machine and timers |
| timeouts, timeline | how long each node waits, and when things happened to an attempt |
| scenario, parser, generator | what to simulate, how it's read, and how it's made up |
| report, narration, main | the report, the trace and the command line |

The tests are beside the modules, and each is a .tests file. paxos, coordinator and narration have a few
short ones of their own too.

| Tests | What they try |
|-|-|
| acceptor, proposer, participant, agreement, checkout, cluster, timeouts, parser | the module of that name |
| simulation | the network, the clock, crashes and takeovers |
| search, finished, retries, restocks | all of that subject, from single rules to whole reports |
| report, via | what the report says, and which coordinator it names after "via" |
| audit | the rules that must always hold, from the messages alone |
| limits | time and memory at the largest sizes |
| main | the command line, the examples and this page's first run |

| Helpers for tests | What they have |
|-|-|
| runs, commands | ways to run a scenario, directly or through the command |
| drawn, layouts | random orders and failures, and networks of cut links |
| race, soundness | a plain model of the acceptors, and a check of each step of a run |

The scripts in test/ run the built command. run.sh tries its exit codes, and spares.sh tries spare
coordinators under heavy loss. large.sh, limits.sh, retries.sh and restocks.sh try the largest inputs.
The folder proofs/found/ has proofs that `stet prove` saved, so that it needn't search for them again.
