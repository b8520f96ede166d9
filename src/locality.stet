// One value holds every node's memory, so these say that the nodes are still separate: a step
// changes only the memory of the node that takes it, and depends on nothing else that can change.
part of cluster

// Whether the node remembers the same about order `id` in both clusters. A service has one stock
// for all orders, so its memory of the others counts too. What an observer records is no node's
// memory.
pub spec fn remembers_same(a: Cluster, b: Cluster, id: Size, node: Node) -> Bool {
  checkout.remembers_same(a.checkouts[id], b.checkouts[id], node)
    and if node is :service(me) { identical(a.services[Int(me)], b.services[Int(me)]) }
}

// Nothing has changed but one node's memory of order `id`, and the observer's records of that
// order.
pub spec fn changes_only(was: Cluster, now: Cluster, id: Size, node: Node) -> Bool {
  (every other: Node { other == node or remembers_same(was, now, id, other) })
    and (every other, before in was.checkouts {
      other == id or identical(now.checkouts[other], before)
    })
    and every at in 0..3 {
      every other, before in was.services[at].records {
        other == id or identical(now.services[at].records[other], before)
      }
    }
}
