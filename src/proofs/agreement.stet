// Why one vote at most is ever chosen.
//
// A proposal is *blocked* once a majority has promised a later ballot without accepting it. It then
// stays blocked, and can never be chosen. A coordinator only proposes a vote when every earlier
// proposal of the other vote is blocked, so two chosen proposals always have the same vote.
part of agreement

spec fn is_well_formed(acceptors: [Acceptor], proposers: [Proposer]) -> Bool {
  (every id, each in acceptors { each.id == id }) and every id, each in proposers {
    each.id == id
      and each.acceptor_count == acceptors.size
      and counts_are_right(each)
      and if each.phase is :preparing(promises, count) {
        promises.size == acceptors.size
          and count == promises.count(promise => promise is not none)
          and each.round > 0
      }
  }
}

spec fn counts_are_right(each: Proposer) -> Bool {
  every proposal: Proposal {
    (each.counts.get(proposal) else 0)
      == range_list(0, each.acceptor_count).count(id => each.accepted.get(id) == proposal)
  }
}

// An acceptor only accepts what was proposed, and `last` is the latest of those.
spec fn acceptors_remember(acceptors: [Acceptor], sent: Set<Message>) -> Bool {
  (every each in acceptors {
    if each.last is some(last) {
      sent.has(:propose(last)) and not each.promised.is_before(last.ballot)
    }
  })
    and every id: Size {
      every proposal: Proposal {
        if sent.has(:accepted(id, proposal)) {
          id < acceptors.size
            and sent.has(:propose(proposal))
            and acceptors[id].last is some(last)
            and not last.ballot.is_before(proposal.ballot)
        }
      }
    }
}

// A promise reports the latest proposal that its acceptor has accepted, or ever will, before its
// ballot.
spec fn promises_are_kept(acceptors: [Acceptor], sent: Set<Message>) -> Bool {
  every promise: Promise {
    if sent.has(:promise(promise)) {
      promise.acceptor < acceptors.size
        and not acceptors[promise.acceptor].promised.is_before(promise.ballot)
        and (if promise.last is some(last) { sent.has(:propose(last)) })
        and every earlier: Proposal {
          if sent.has(:accepted(promise.acceptor, earlier))
              and earlier.ballot.is_before(promise.ballot) {
            promise.last is some(top) and not top.ballot.is_before(earlier.ballot)
          }
        }
    }
  }
}

spec fn were_accepted(accepted: Map<Size, Proposal>, sent: Set<Message>) -> Bool {
  every id: Size {
    if accepted.get(id) is some(proposal) { sent.has(:accepted(id, proposal)) }
  }
}

spec fn were_promised(promises: [Promise?], ballot: paxos.Ballot, sent: Set<Message>) -> Bool {
  every id, each in promises {
    if each is some(promise) {
      promise.acceptor == id and promise.ballot == ballot and sent.has(:promise(promise))
    }
  }
}

// All that a coordinator has noted was really sent.
spec fn proposers_heard(proposers: [Proposer], sent: Set<Message>) -> Bool {
  every each in proposers {
    were_accepted(each.accepted, sent) and match each.phase {
      :closed => true
      :preparing(promises, _) => were_promised(promises, each.ballot(), sent)
      :proposing(vote) => sent.has(:propose(Proposal { ballot: each.ballot(), vote }))
    }
  }
}

// Only a ballot's owner proposes in it, and it then gathers no more promises for it.
spec fn ballots_are_owned(own_vote: Vote?, proposers: [Proposer], sent: Set<Message>) -> Bool {
  every proposal: Proposal {
    if sent.has(:propose(proposal)) {
      spec round = proposal.ballot.round
      spec owner = proposal.ballot.coordinator
      if round == 0 {
        owner == 0 and own_vote == proposal.vote
      } else {
        owner < proposers.size
          and round <= proposers[owner].round
          and (round < proposers[owner].round or proposers[owner].phase is not :preparing(_, _))
      }
    }
  }
}

spec fn one_vote_per_ballot(sent: Set<Message>) -> Bool {
  every a: Proposal {
    every b: Proposal {
      if sent.has(:propose(a)) and sent.has(:propose(b)) and a.ballot == b.ballot {
        a.vote == b.vote
      }
    }
  }
}

spec fn yes_is_genuine(own_vote: Vote?, sent: Set<Message>) -> Bool {
  every proposal: Proposal {
    if sent.has(:propose(proposal)) and proposal.vote == :yes { own_vote == :yes }
  }
}

spec fn has_passed_over(each: Acceptor, sent: Set<Message>, proposal: Proposal) -> Bool {
  proposal.ballot.is_before(each.promised) and not sent.has(:accepted(each.id, proposal))
}

spec fn is_blocked(acceptors: [Acceptor], sent: Set<Message>, proposal: Proposal) -> Bool {
  opaque
  2 * acceptors.count(each => has_passed_over(each, sent, proposal)) > acceptors.size
}

spec fn is_safe(acceptors: [Acceptor], sent: Set<Message>, proposal: Proposal) -> Bool {
  every rival: Proposal {
    if rival.ballot.is_before(proposal.ballot) and rival.vote != proposal.vote {
      is_blocked(acceptors, sent, rival)
    }
  }
}

spec fn rivals_are_blocked(acceptors: [Acceptor], sent: Set<Message>) -> Bool {
  every proposal: Proposal {
    if sent.has(:propose(proposal)) { is_safe(acceptors, sent, proposal) }
  }
}

spec fn learned_is_chosen(
  acceptors: [Acceptor],
  proposers: [Proposer],
  sent: Set<Message>,
) -> Bool {
  every each in proposers {
    if each.learned is some(vote) { is_chosen_by(acceptors, sent, vote) }
  }
}

spec fn backers(acceptors: [Acceptor], sent: Set<Message>, proposal: Proposal) -> Int {
  opaque
  acceptors.count(each => sent.has(:accepted(each.id, proposal)))
}

spec fn tally_is_right(acceptors: [Acceptor], sent: Set<Message>, tally: Tally) -> Bool {
  match tally {
    :won(first) => has_majority(acceptors, sent, first)
    :open(counts) => every proposal: Proposal {
      (counts.get(proposal) else 0) == backers(acceptors, sent, proposal)
        and not has_majority(acceptors, sent, proposal)
    }
  }
}

proof fn count_is_at_most<T: Exact, U: Exact>(
  xs: [T],
  f: fn(T) -> Bool,
  ys: [U],
  g: fn(U) -> Bool,
) {
  require xs.size == ys.size,
    every i in 0..xs.size {
      if f(xs[i]) { g(ys[i]) }
    }

  claim xs.count(f) <= ys.count(g)

  if xs.size > 0 { count_is_at_most(xs[..xs.size - 1], f, ys[..ys.size - 1], g) }
}

// No step undoes that a proposal is chosen, or that it's blocked.
proof fn verdicts_last(
  was: [Acceptor],
  was_sent: Set<Message>,
  now: [Acceptor],
  sent: Set<Message>,
) {
  require was.size == now.size
  require every i in 0..was.size {
    was[i].id == now[i].id
      and not now[i].promised.is_before(was[i].promised)
      and every proposal: Proposal {
        if was_sent.has(:accepted(was[i].id, proposal)) {
          sent.has(:accepted(was[i].id, proposal))
        } else {
          if sent.has(:accepted(was[i].id, proposal)) {
            not proposal.ballot.is_before(was[i].promised)
          }
        }
      }
  }

  claim every vote: Vote {
    if is_chosen_by(was, was_sent, vote) { is_chosen_by(now, sent, vote) }
  }

  claim every proposal: Proposal {
    if is_blocked(was, was_sent, proposal) { is_blocked(now, sent, proposal) }
  } by {
    count_is_at_most(
      was,
      each => has_passed_over(each, was_sent, proposal),
      now,
      each => has_passed_over(each, sent, proposal),
    )
  }

  prove every proposal: Proposal {
    if has_majority(was, was_sent, proposal) { has_majority(now, sent, proposal) }
  } by {
    count_is_at_most(
      was,
      each => was_sent.has(:accepted(each.id, proposal)),
      now,
      each => sent.has(:accepted(each.id, proposal)),
    )
  }
}

// A message adds one backer to the proposal that it accepts, unless it's a repeat, and to no other.
proof fn backers_grow(
  was: [Acceptor],
  was_sent: Set<Message>,
  now: [Acceptor],
  sent: Set<Message>,
  message: Message,
) {
  require was.size == now.size, every i in 0..was.size { was[i].id == i and now[i].id == i }
  require every each: Message { sent.has(each) == (was_sent.has(each) or each == message) }
  require if message is :accepted(id, _) { id < now.size }

  claim every proposal: Proposal {
    spec is_gained =
      message is :accepted(_, backed) and backed == proposal and not was_sent.has(message)
    backers(now, sent, proposal) == backers(was, was_sent, proposal) + Int(is_gained)
      and has_majority(was, was_sent, proposal) == (2 * backers(was, was_sent, proposal) > was.size)
      and has_majority(now, sent, proposal) == (2 * backers(now, sent, proposal) > now.size)
  } by {
    // The two counts can only differ at the acceptor that sent it.
    if message is :accepted(id, _) {
      count_differs_at(
        now,
        id,
        each => was_sent.has(:accepted(each.id, proposal)),
        each => sent.has(:accepted(each.id, proposal)),
      )
    }
  }
}

// One acceptor's answer moves a coordinator's counts by that acceptor alone.
proof fn counts_move(was: Proposer, now: Proposer, acceptor: Size) {
  require acceptor < was.acceptor_count
  require every id: Size {
    id == acceptor or now.accepted.get(id) == was.accepted.get(id)
  }

  claim every proposal: Proposal {
    spec ids = range_list(0, was.acceptor_count)
    ids.count(id => was.accepted.get(id) == proposal) - Int(was.accepted.get(acceptor) == proposal)
      == ids.count(id => now.accepted.get(id) == proposal)
        - Int(now.accepted.get(acceptor) == proposal)
  } by {
    count_differs_at(
      range_list(0, was.acceptor_count),
      acceptor,
      id => was.accepted.get(id) == proposal,
      id => now.accepted.get(id) == proposal,
    )
  }
}

// A majority in a coordinator's tally is a real one.
proof fn tally_is_majority(
  acceptors: [Acceptor],
  sent: Set<Message>,
  heard: Proposer,
  proposal: Proposal,
) {
  require heard.acceptor_count == acceptors.size, counts_are_right(heard)
  require were_accepted(heard.accepted, sent), every id, each in acceptors { each.id == id }

  claim if 2 * (heard.counts.get(proposal) else 0) > acceptors.size {
    is_chosen_by(acceptors, sent, proposal.vote)
  }

  count_is_at_most(
    range_list(0, heard.acceptor_count),
    id => heard.accepted.get(id) == proposal,
    acceptors,
    each => sent.has(:accepted(each.id, proposal)),
  )
}

// A rival from before the latest reported proposal was blocked when that was proposed. Any other
// rival is blocked by the majority that made these promises.
proof fn proposal_is_safe(
  acceptors: [Acceptor],
  sent: Set<Message>,
  promises: [Promise?],
  latest: Proposal?,
  proposal: Proposal,
) {
  require every id, each in acceptors { each.id == id }
  require acceptors_remember(acceptors, sent), promises_are_kept(acceptors, sent)
  require one_vote_per_ballot(sent), rivals_are_blocked(acceptors, sent)
  require promises.size == acceptors.size, were_promised(promises, proposal.ballot, sent)
  require 2 * promises.count(each => each is not none) > promises.size
  require proposer.is_latest(promises, latest), if latest is some(top) { top.vote == proposal.vote }

  claim is_safe(acceptors, sent, proposal)
  claim if latest is some(top) { sent.has(:propose(top)) }

  prove every rival: Proposal {
    if rival.ballot.is_before(proposal.ballot) and rival.vote != proposal.vote {
      is_blocked(acceptors, sent, rival)
    }
  } by {
    if not (latest is some(top) and rival.ballot.is_before(top.ballot)) {
      count_is_at_most(
        promises,
        each => each is not none,
        acceptors,
        each => has_passed_over(each, sent, rival),
      )
    }
  }
}
