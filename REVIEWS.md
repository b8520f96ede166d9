# Reviews

## 2027-01-07, at 7ac931d
One bug, and it's minor. I found no wrong vote, outcome or count, no panic, and nothing wrong with how
restocks are taken in.

### Bug: 20 coordinators can miss the default stop time, with no loss and no change of links
README.md's table says that with no loss, an outcome gets along a chain of 20 coordinators in 10 minutes,
and by the default stop time "if the links don't change". That's so for a straight chain, but not always
for one that branches. This Python prints the input, whose links are all settled at 25ms:

    print("coordinators 20\nseed 3\nitem milk 1\ncourier ana 1\nat 0ms order a: 1 milk, courier ana")
    links = {(c, 10) for c in range(1, 10)} | {(10, 11), (11, 12), (10, 13)}
    links |= {(c, c + 1) for c in range(13, 20)}
    for c in range(1, 21):
        cut = [f"coordinator-{d}" for d in range(c + 1, 21) if (c, d) not in links]
        cut += ["acceptor-1", "acceptor-2", "acceptor-3"] * (c != 20)
        cut += ["depot"] * (c != 12) + ["courier", "promotion", "storefront"] * (c != 1)
        for node in cut: print(f"at 25ms cut coordinator-{c} {node}")

- **The right answer:** the depot is chained to the acceptors through coordinators 12, 11, 10 and 13 to
  20. So its line should say "sold 1 milk", and the run should exit with 0.
- **What it did:** the order commits at 535550ms and the storefront hears, but the depot "still holds
  1 milk since 20ms", and the run exits with 1. With `stop 1h`, the depot hears after 30 minutes.
- **How often:** on 10 of the seeds from 1 to 100, and on 8 with the same shape and 15 coordinators. It
  never happened on 800 random networks of 20, or with up to ten coordinators.

### Known gaps, for the owner to decide
1. **A van that can't come in time still stops "sold out".** This is the open question in NOTES.md.

       retry 10 1h
       stop 1s
       item milk 0
       courier ana 1
       at 0ms order a: 1 milk, courier ana
       at 300d restock item milk 1

   This exits with 1, with the order undecided. Without the last line, which the run never reaches, it's
   "sold out" and exits with 0. With `retry 3 100ms`, it ties up the courier four times and ends "no
   retries left". So a service acts on a van that hasn't come, and the ticket didn't ask for that.
2. **One late restock makes a stuck run slow.** With two of three acceptors down for good, 300 orders a
   second apart take 0.8 seconds to simulate. Adding `at 1d restock item milk 1` makes that 158 seconds.
   You kept the backoff's ceiling, but that was before a scenario had reason to span a day of vans.
3. **A run that finishes can pay that cost too,** which README.md doesn't say. Place 100 orders with no
   coupon at 0ms, cut `promotion` from both coordinators at 25ms, and add a restock at `7d`. All of them
   commit and the run exits with 0, but it takes 22 seconds.
4. **Loss leaves goods held at the default stop time,** about as README.md says, and you've accepted that.
   At 10% loss, a chain of ten failed 54 runs of 200, and a chain of 20 failed all 30. With three of five
   acceptors up and five coordinators, 200 orders all finished at 75% loss, and 45 didn't at 80%.

### What I tried
- All 27 given cases.
- 20,000 random scenarios with restocks, retries, crashes, lasting cuts, bad weather, ties and early
  stops, against a separate model that replays the trace. It checked each vote, the table, the time and
  order of restocks, the time of retries, "sold out", the exit code and, with no loss, rule 6.
- Chains of 2 to 20 coordinators in eight kinds of weather, and 3,000 chains of up to ten with crashes.
- Counts around 2^56, malformed restocks, odd times, names in other scripts, CR LF and a byte order mark.
- A file that's cut short, doubled or behind a link, a report as input, a full disk and a closed pipe.
- 200,000 restocked names, a basket of that many, 150,000 crashes after 50,000 orders, 65,535 acceptors
  or coordinators, delays of a year, and 300 generated scenarios of different shapes.

## 2027-01-07, a second look, at 9807c4d
Two bugs, both in how long a run takes. I found no wrong vote, outcome or count, and no panic.

### Bug: a coordinator that's cut off from the acceptors makes a run that finishes take minutes
This Python prints a day of orders, one a minute. Coordinator-1 is up, but can reach only one acceptor:

    print("item milk 1440\ncourier ana 1440")
    print("at 0ms cut coordinator-1 acceptor-1\nat 0ms cut coordinator-1 acceptor-2")
    for i in range(1440): print(f"at {i}m order o{i}: 1 milk, courier ana")

- **The right answer:** the report, within a second or so. Each order commits by coordinator-2, and the
  storefront and all three services have heard that 280ms after it was placed. With `crash coordinator-1`
  in place of the cuts, the run takes 0.03 seconds. README.md gives a cost for each day only for "an order
  that can't finish", and says that on runs that finish, time grows no faster than orders times nodes.
- **What it did:** it printed the right report and exited with 0, but after 129 seconds. The time grows
  with the square of the orders: the first 720 take 31 seconds. A short scenario does it too: 20,000
  orders 100ms apart take 119 seconds, against 0.3 with the crash.
- **The trace shows it with one order.** The last of those who wait hears on line 119, at 280ms. Then
  come 2,200 more lines, in which coordinator-1 works on that order until the stop time.
- This isn't gap 2 or 3 above. No order is stuck, no service is cut off, and there's no restock or `stop`.

### Bug, minor: an order that can't finish can take more than twice as long as it did before the search

    stop 100d
    item milk 1
    courier ana 1
    at 0ms crash acceptor-1
    at 0ms crash acceptor-2
    at 0ms cut storefront coordinator-2
    at 0ms cut depot coordinator-1
    at 0ms cut courier coordinator-1
    at 0ms cut promotion coordinator-1
    at 0ms order a: 1 milk, courier ana
    at 1m crash coordinator-1

- **The right answer:** at most twice the time that b459b75 takes, which is from before coordinators asked
  each other. That's the rule in NOTES.md. Its one exception is for when everyone who waited has died, and
  here the storefront is running and waiting throughout.
- **What it did:** 2.6 seconds against 1.1. With `acceptors 15` and the first eight down, 9.4 against 1.3.
  With coordinator-1 left running and every link whole, the rule held in all that I tried.

### Known gaps, for the owner to decide
None beyond the four above. I didn't try those or the first review's bug again, and the code hasn't changed.

### What I tried
- Rule 14, against a build of 2ac0efb: 10,000 random scenarios with no restock gave the same trace, report
  and exit code. `generate` printed the same for five shapes.
- On those scenarios, a separate model of the acceptors, with 1 to 6 of them and up to 70% loss. No chosen
  vote was overturned, and "chosen", "via" and each heading's outcome were right, partway through runs too.
  `--trace` never changed the report.
- Rival coordinators, with up to 21 acceptors and often a bare majority up: 1 to 300 of them with up to
  `late 100%`, and 1 to 200 with up to 70% loss. Every order finished by the default stop time.
- The time of stuck orders against a build of b459b75, with 2 to 300 coordinators and 1 to 101 acceptors.
- Wrong and odd arguments, a folder as the file, closed input and output, keywords as names, `#` in a
  name, `stop 0ms`, `loss 100%`, and a storefront that crashes twice as it places an order.
