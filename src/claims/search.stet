// What `Cluster.deliver` and `Cluster.try_again` claim of the search. The numbers and schedules are
// written out here on purpose, so that a slip in src/search.stet doesn't change them too.
part of cluster

// A coordinator notes that it has been asked, and by which coordinator unless it already remembers
// 19. The first coordinator to ask it is owed a turn.
pub spec fn notes_question(
  was: Cluster,
  now: Cluster,
  attempt: Size,
  from: Node,
  envelope: Envelope,
) -> Bool {
  if envelope.to is :coordinator(me) and envelope.body is :ask | :place {
    (before, after) = (was.checkouts[attempt].searches[me], now.checkouts[attempt].searches[me])
    after.is_wanted
      and if envelope.body is :ask and from is :coordinator(asker) {
        (before.askers.size >= 19 or after.askers.has(asker))
          and if before.askers.is_empty() { now.owes_turn(attempt, envelope.to) }
      }
  }
}

// A coordinator only asks the others from its tenth timeout on, unless it's a helper.
pub spec fn asks_no_sooner(
  was: Cluster,
  attempt: Size,
  node: Node,
  tries: Size,
  outbox: [Envelope],
) -> Bool {
  if node is :coordinator(_) and mail.has_question(outbox) {
    tries >= 10 or was.is_helping(attempt, node)
  }
}

// One that owes a turn takes it as soon as that allows.
pub spec fn takes_owed_turn(
  was: Cluster,
  now: Cluster,
  attempt: Size,
  node: Node,
  tries: Size,
  outbox: [Envelope],
) -> Bool {
  if node is :coordinator(me) and was.owes_turn(attempt, node) {
    if tries >= 10 or was.is_helping(attempt, node) {
      mail.asks_others(outbox, me, now.checkouts[attempt].stages.size)
        and not now.owes_turn(attempt, node)
    } else {
      now.owes_turn(attempt, node)
    }
  }
}

// A helper, or one that's being asked, goes on asking all of the others for as long as it waits.
pub spec fn takes_other_turns(
  was: Cluster,
  attempt: Size,
  node: Node,
  tries: Size,
  outbox: [Envelope],
) -> Bool {
  if node is :coordinator(me) {
    before = was.checkouts[attempt]
    total = before.stages.size
    is_turn = if before.stages[me] is :helping(_) {
      (tries - 1) % total.ceil_div(10) == 0
    } else {
      (before.searches[me].is_wanted or before.searches[me].askers.size > 0)
        and tries >= max(10, 2 * total)
        and tries % total.ceil_div(3) == 0
    }

    if is_turn { mail.asks_others(outbox, me, total) }
  }
}
