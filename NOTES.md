# Notes

## Open questions
- **Who picks the courier?** SPEC.md says that each service checks its part of a basket, so here the
  basket names its courier, and the desk only says whether that courier has room.
- **May an order abort before all three votes are chosen?** Paxos Commit allows that on the first
  no. Here a coordinator settles all three first, so that a finished order has every vote to print.
  If one service says no while another is silent, the third's hold lasts until the silent one's vote
  has been settled.

## Rules that must always hold
1. An order commits exactly when the chosen votes of the depot, the courier desk and the promotion
   service are all yes, and everyone who hears its outcome hears the same one.
2. A chosen vote is never overturned, however many coordinators take over.
3. Nobody says yes for a service. A yes is chosen only if that service set its part of the basket
   aside.
4. An aborted order frees exactly the items, courier and coupon that it held, once, and nothing is
   freed for an order that commits.
5. No item, courier or coupon is promised to more orders than it can serve, and none goes missing.
6. Nobody waits for a dead coordinator. While any coordinator and a majority of the acceptors can be
   reached, every order gets an outcome, and every running service ends its hold.
