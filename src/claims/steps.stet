// What each kind of node does with a message or a timeout, as `Cluster.deliver` and
// `Cluster.try_again` claim. `was` is the cluster before the step, and `now` is the one after it.
part of cluster

// ---- Any message

// However late a message comes, it doesn't touch a later attempt's votes or goods.
pub spec fn spares_later_attempts(was: Cluster, now: Cluster, attempt: Size) -> Bool {
  every later in attempt + 1..now.attempts.size {
    identical(now.checkouts[later], was.checkouts[later]) and every at in 0..3 {
      identical(now.services[at].records[later], was.services[at].records[later])
    }
  }
}

// A coordinator only gets the outcome by learning all three votes, or by being told. Being told is
// never an attempt's first decision, and it keeps what it's told.
pub spec fn gets_outcome_soundly(
  was: Cluster,
  now: Cluster,
  attempt: Size,
  envelope: Envelope,
) -> Bool {
  if envelope.to is :coordinator(me) and envelope.body is :decided(outcome) {
    was.checkouts[attempt].outcome == outcome
      and now.checkouts[attempt].stages[me] == :done(outcome)
  } else {
    checkout.decides_by_votes(was.checkouts[attempt], now.checkouts[attempt])
  }
}

// ---- A message to a coordinator or an acceptor

// A coordinator that has the outcome answers whoever asks, or places the attempt again. One that
// doesn't know the attempt takes it up, and asks for the votes that it lacks.
pub spec fn coordinator_responds(
  was: Cluster,
  now: Cluster,
  attempt: Size,
  from: Node,
  envelope: Envelope,
  outbox: [Envelope],
) -> Bool {
  if envelope.to is :coordinator(me) and envelope.body is :ask | :place {
    match was.checkouts[attempt].stages.get(me) {
      some(:done(outcome)) => mail.tells(outbox, from, outcome)
      some(:idle) => now.checkouts[attempt].stages[me].is_waiting()
        and now.checkouts[attempt].chases_missing_votes(me, outbox)
      else => true
    }
  }
}

// An acceptor answers every request, to the coordinator that it names.
pub spec fn acceptor_responds(envelope: Envelope, outbox: [Envelope]) -> Bool {
  if envelope.to is :acceptor(_) and envelope.body is :vote(service, asker, _) {
    outbox.size == 1
      and outbox[0].to == :coordinator(asker)
      and outbox[0].body is :vote(about, _, _)
      and about == service
  }
}

// ---- A message to the storefront

// The storefront keeps the outcome that it hears, and plans its retries.
pub spec fn storefront_responds(
  was: Cluster,
  now: Cluster,
  attempt: Size,
  from: Node,
  envelope: Envelope,
) -> Bool {
  if envelope.to is :storefront {
    plans_retry(was, now, attempt, from, envelope.body)
      and if envelope.body is :decided(outcome) { now.checkouts[attempt].receipt == outcome }
  }
}

// The storefront first hears of an abort, and waits to start a retry at that coordinator, unless
// there are none left or it has heard "sold out". That calls a retry off, and nothing else changes
// its plan.
pub spec fn plans_retry(was: Cluster, now: Cluster, attempt: Size, from: Node, body: Body) -> Bool {
  opaque
  details = was.attempts[attempt]
  (before, after) = (was.customers[details.order], now.customers[details.order])
  if body is :sold_out {
    after.is_sold_out and after.retry_via is none
  } else if body is :decided(:aborted)
      and from is :coordinator(teller)
      and was.checkouts[attempt].receipt is none
      and details.earlier.size < was.retries
      and not before.is_sold_out {
    after.retry_via == teller and not after.is_sold_out
  } else {
    identical(after, before)
  }
}

// ---- A message to a service

// A service votes when it's asked to. One that hears the outcome no longer holds anything for it.
pub spec fn service_responds(
  was: Cluster,
  now: Cluster,
  attempt: Size,
  envelope: Envelope,
  outbox: [Envelope],
) -> Bool {
  match (envelope.to, envelope.body) {
    (:service(me), :check(asker)) =>
      decides_vote(was, now, attempt, me) and now.sends_vote(attempt, me, asker, outbox)
    (:service(me), :decided(_)) => now.services[Int(me)].records[attempt] is not :holding(_)
    else => true
  }
}

// A service that's asked to vote first treats the order's earlier attempts as aborted. The first
// time, it says yes exactly when its whole part is free, or was held for one of those. It finds the
// part sold out exactly when that's more than what's free, held or still to come.
pub spec fn decides_vote(was: Cluster, now: Cluster, attempt: Size, me: Service) -> Bool {
  opaque
  (before, after) = (was.services[Int(me)], now.services[Int(me)])
  details = was.attempts[attempt]
  part = was.orders[details.order].basket[Int(me)]
  is_free = participant.covers(before.free, part)
    or any earlier in details.earlier { before.records[earlier] is :holding(_) }
  (every earlier in details.earlier { after.records[earlier].is_abort_of(before.records[earlier]) })
    and if before.records[attempt] is :unasked {
      after.records[attempt].vote() == (if is_free { :yes } else { :no })
        and (after.records[attempt] is :refused(_, :sold_out))
          == not participant.covers(before.unsold, part)
    }
}

// It sends its vote to every acceptor, unless it heard of an abort first. With `retry`, it also
// tells the storefront if that vote found the part sold out.
pub spec fn Cluster.sends_vote(
  self,
  attempt: Size,
  me: Service,
  asker: Size,
  outbox: [Envelope],
) -> Bool {
  opaque
  record = @services[Int(me)].records[attempt]
  acceptors = @checkouts[attempt].acceptor_count()
  (record is :skipped
      or (record.vote() is some(vote)
        and checkout.reaches_all(outbox, acceptors, :vote(me, asker, paxos.own_proposal(vote)))))
    and outbox.has(Envelope { to: :storefront, body: :sold_out })
      == (@retries > 0 and record is :refused(_, :sold_out))
}

// ---- A timeout

// A coordinator never gives up on a vote that it hasn't learned.
pub spec fn keeps_chasing_votes(
  was: Cluster,
  now: Cluster,
  attempt: Size,
  node: Node,
  outbox: [Envelope],
) -> Bool {
  if node is :coordinator(me) and was.checkouts[attempt].stages[me].is_waiting() {
    now.checkouts[attempt].stages[me].is_waiting()
      and now.checkouts[attempt].chases_missing_votes(me, outbox)
  }
}

// Waiting never gives an outcome to an attempt or a coordinator, however long it goes on.
pub spec fn gets_no_outcome(was: Cluster, now: Cluster, attempt: Size) -> Bool {
  now.checkouts[attempt].outcome == was.checkouts[attempt].outcome
    and every me, stage in now.checkouts[attempt].stages {
      (stage is :done(_)) == (was.checkouts[attempt].stages[me] is :done(_))
    }
}
