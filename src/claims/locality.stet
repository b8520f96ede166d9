// One value holds every node's memory, so this proves that the nodes are still separate. A step
// changes only the memory of the node that takes it, and doesn't depend on any other's.
part of cluster

// Whether the node remembers the same about the attempt in both clusters. A service has one stock
// for all attempts, so its memory of the others counts too, and so does the storefront's of the
// attempt's order. What an observer records is no node's memory.
pub spec fn remembers_same(a: Cluster, b: Cluster, attempt: Size, node: Node) -> Bool {
  checkout.remembers_same(a.checkouts[attempt], b.checkouts[attempt], node)
    and if node is :service(me) { identical(a.services[Int(me)], b.services[Int(me)]) }
    and if node is :storefront {
      identical(a.customers[a.attempts[attempt].order], b.customers[b.attempts[attempt].order])
    }
}

// Which of a service's records a step may change. One that's asked to vote may also end the order's
// earlier attempts.
pub spec type Reach = this_attempt | earlier_too

pub spec fn reach_of(body: Body) -> Reach {
  if body is :check(_) { :earlier_too } else { :this_attempt }
}

// Nothing has changed but one node's memory of the attempt, the observer's records of it, and
// whatever else `reach` allows.
pub spec fn changes_only(
  was: Cluster,
  now: Cluster,
  attempt: Size,
  node: Node,
  reach: Reach,
) -> Bool {
  (every other: Node { other == node or remembers_same(was, now, attempt, other) })
    and (every other, before in was.checkouts {
      other == attempt or identical(now.checkouts[other], before)
    })
    and (every order, before in was.customers {
      order == was.attempts[attempt].order or identical(now.customers[order], before)
    })
    and every at in 0..3 {
      every other, before in was.services[at].records {
        other == attempt
          or (reach is :earlier_too and was.attempts[attempt].earlier.has(other))
          or identical(now.services[at].records[other], before)
      }
    }
}

// Nothing has changed but the storefront's memory of this order, and there's one more attempt that
// no service has heard of.
pub spec fn adds_only(was: Cluster, now: Cluster, order: Size) -> Bool {
  (every attempt, before in was.checkouts { identical(now.checkouts[attempt], before) })
    and (every other, before in was.customers {
      other == order or identical(now.customers[other], before)
    })
    and every at, before in was.services {
      identical(now.services[at].free, before.free)
        and identical(now.services[at].unsold, before.unsold)
        and identical(now.services[at].records, before.records + [Record.unasked])
    }
}

// The attempt has the same basket and nodes in both, and this node remembers the same. The other
// nodes' memories and the observer's records may differ in any way.
pub spec fn look_same(a: Cluster, b: Cluster, attempt: Size, node: Node) -> Bool {
  attempt < a.attempts.size
    and attempt < b.attempts.size
    and a.retries == b.retries
    and identical(a.attempts[attempt], b.attempts[attempt])
    and identical(a.orders.get(a.attempts[attempt].order), b.orders.get(b.attempts[attempt].order))
    and b.checkouts[attempt].has_nodes(
      a.checkouts[attempt].acceptor_count(),
      a.checkouts[attempt].stages.size,
    )
    and remembers_same(a, b, attempt, node)
}

// Each of the next three takes one step in two clusters that look the same to the node. It sends
// the same mail in both, and they still look the same to it. The program never runs these.
pub fn delivery_is_local(
  edit a: Cluster,
  edit b: Cluster,
  attempt: Size,
  from: Node,
  envelope: Envelope,
) -> ProofOnly<Bool> {
  proved require look_same(a, b, attempt, envelope.to)
  proved require a.is_genuine(attempt, from, envelope) and b.is_genuine(attempt, from, envelope)

  claim result

  spec (was_a, was_b) = (a.checkouts[attempt], b.checkouts[attempt])
  sent_in_a = a.deliver(attempt, from, envelope)
  sent_in_b = b.deliver(attempt, from, envelope)
  spec is_alike = sent_in_a == sent_in_b and remembers_same(a, b, attempt, envelope.to)
  proof if envelope.to is :coordinator(me) {
    if envelope.body is :vote(service, _, message) {
      checkout.reply_is_local(was_a, was_b, me, from, service, message)
    } else if envelope.body is :place {
      checkout.prompt_is_local(was_a, was_b, me, :placed, from)
    } else if envelope.body is :ask {
      spec prompt: coordinator.Prompt = if from is :coordinator(_) { :searched } else { :asked }
      checkout.prompt_is_local(was_a, was_b, me, prompt, from)
    }
  }

  prove if envelope.to is :acceptor(_) { is_alike }
  prove if envelope.to is :service(_) { is_alike }
  proof_only(sent_in_a == sent_in_b and look_same(a, b, attempt, envelope.to))
}

pub fn timeout_is_local(
  edit a: Cluster,
  edit b: Cluster,
  attempt: Size,
  node: Node,
  tries: Size,
) -> ProofOnly<Bool> {
  proved require look_same(a, b, attempt, node)

  claim result

  proof if node is :coordinator(me) {
    checkout.prompt_is_local(a.checkouts[attempt], b.checkouts[attempt], me, :timed_out, node)
  }

  sent_in_a = a.try_again(attempt, node, tries)
  sent_in_b = b.try_again(attempt, node, tries)
  proof_only(sent_in_a == sent_in_b and look_same(a, b, attempt, node))
}

pub fn crash_is_local(
  edit a: Cluster,
  edit b: Cluster,
  attempt: Size,
  node: Node,
) -> ProofOnly<Bool> {
  proved require look_same(a, b, attempt, node)

  claim result

  a.forget(attempt, node)
  b.forget(attempt, node)
  proof_only(look_same(a, b, attempt, node))
}

// These four decide whether a node's timer goes off, and when, unless the attempt is finished.
pub proof fn waiting_is_local(a: Cluster, b: Cluster, attempt: Size, node: Node) {
  require look_same(a, b, attempt, node), a.checkouts[attempt].has_node(node)

  claim a.is_waiting(attempt, node) == b.is_waiting(attempt, node)
  claim a.is_pressing(attempt, node) == b.is_pressing(attempt, node)
  claim a.is_helping(attempt, node) == b.is_helping(attempt, node)
  claim a.owes_turn(attempt, node) == b.owes_turn(attempt, node)
}
