// What each kind of node does with a message or a timeout, as `Cluster.deliver` and
// `Cluster.try_again` claim. `was` is the cluster before the step, and `now` is the one after it.
part of cluster

// The storefront first hears of an abort, and waits to start a retry at that coordinator, unless
// there are none left or it has heard "sold out". That calls a retry off, and nothing else changes
// its plan.
pub spec fn plans_retry(was: Cluster, now: Cluster, attempt: Size, from: Node, body: Body) -> Bool {
  opaque
  details = was.attempts[attempt]
  (before, after) = (was.customers[details.order], now.customers[details.order])
  if body is :sold_out {
    after.is_sold_out and after.retry_via is none
  } else if body is :decided(:aborted)
      and from is :coordinator(teller)
      and was.checkouts[attempt].receipt is none
      and details.earlier.size < was.retries
      and not before.is_sold_out {
    after.retry_via == teller and not after.is_sold_out
  } else {
    identical(after, before)
  }
}

// A service that's asked to vote first treats the order's earlier attempts as aborted. The first
// time, it says yes exactly when its whole part is free, or was held for one of those. It finds the
// part sold out exactly when that's more than what's free, held or still to come.
pub spec fn decides_vote(was: Cluster, now: Cluster, attempt: Size, me: Service) -> Bool {
  opaque
  (before, after) = (was.services[Int(me)], now.services[Int(me)])
  details = was.attempts[attempt]
  part = was.orders[details.order].basket[Int(me)]
  is_free = participant.covers(before.free, part)
    or any earlier in details.earlier { before.records[earlier] is :holding(_) }
  (every earlier in details.earlier { after.records[earlier].is_abort_of(before.records[earlier]) })
    and if before.records[attempt] is :unasked {
      after.records[attempt].vote() == (if is_free { :yes } else { :no })
        and (after.records[attempt] is :refused(_, :sold_out))
          == not participant.covers(before.unsold, part)
    }
}

// It sends its vote to every acceptor, unless it heard of an abort first. With `retry`, it also
// tells the storefront if that vote found the part sold out.
pub spec fn Cluster.sends_vote(
  self,
  attempt: Size,
  me: Service,
  asker: Size,
  outbox: [Envelope],
) -> Bool {
  opaque
  record = @services[Int(me)].records[attempt]
  acceptors = @checkouts[attempt].acceptor_count()
  (record is :skipped
      or (record.vote() is some(vote)
        and checkout.reaches_all(outbox, acceptors, :vote(me, asker, paxos.own_proposal(vote)))))
    and outbox.has(Envelope { to: :storefront, body: :sold_out })
      == (@retries > 0 and record is :refused(_, :sold_out))
}
