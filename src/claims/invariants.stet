// What's true of a cluster at the start of a run, and what every step then keeps true.
part of cluster

// Whether the cluster has these nodes, orders and retries, and its services started with this
// stock.
pub spec fn Cluster.is_set_up_with(
  self,
  acceptors: Size,
  coordinators: Size,
  stock: [Goods; 3],
  orders: [Order],
  retries: Size,
) -> Bool {
  identical(@orders, orders)
    and @retries == retries
    and (every at in 0..3 { identical(@services[at].stock, stock[at]) })
    and every each in @checkouts { each.has_nodes(acceptors, coordinators) }
}

pub spec fn Cluster.has_restocks(self, restocks: [List<Restock>; 3]) -> Bool {
  every at in 0..3 { @services[at].has_restocks(restocks[at]) }
}

// Nothing has happened yet, so all of the stock is free.
pub spec fn Cluster.is_fresh(self) -> Bool {
  @attempts.size == @orders.size
    and (every attempt, details in @attempts {
      details.order == attempt and details.first_coordinator == @orders[attempt].first_coordinator
    })
    and (every each in @customers { each.retry_via is none and not each.is_sold_out })
    and (every each in @checkouts { each.is_fresh() })
    and every service in @services {
      identical(service.free, service.stock)
        and (every shipment in service.shipments { not shipment.is_taken_in })
        and every record in service.records { record is :unasked }
    }
}

pub spec fn has_same_setup(a: Cluster, b: Cluster) -> Bool {
  identical(a.orders, b.orders)
    and a.retries == b.retries
    and (every attempt, details in a.attempts { identical(b.attempts[attempt], details) })
    and (every at in 0..3 { identical(a.services[at].stock, b.services[at].stock) })
    and every attempt, each in a.checkouts {
      b.checkouts[attempt].has_nodes(each.acceptor_count(), each.stages.size)
    }
}

// No restock has been taken in or lost.
pub spec fn has_same_shipments(a: Cluster, b: Cluster) -> Bool {
  every at in 0..3 {
    identical(a.services[at].shipments, b.services[at].shipments)
  }
}

// Neither an outcome nor a chosen vote has been overturned.
pub spec fn upholds(was: Cluster, now: Cluster) -> Bool {
  now.checkouts.size >= was.checkouts.size
    and every attempt, before in was.checkouts { checkout.upholds(before, now.checkouts[attempt]) }
}

// The storefront and each service stay as they are with every attempt that has ended for them.
pub spec fn keeps_endings(was: Cluster, now: Cluster) -> Bool {
  (every attempt, before in was.checkouts {
    before.receipt is none or now.checkouts[attempt].receipt == before.receipt
  })
    and (every order, before in was.customers {
      if before.is_sold_out { now.customers[order].is_sold_out }
    })
    and every at in 0..3 {
      every attempt, before in was.services[at].records {
        before is :unasked | :holding(_) or identical(now.services[at].records[attempt], before)
      }
    }
}

pub spec fn Cluster.is_genuine(self, attempt: Size, from: Node, envelope: Envelope) -> Bool {
  attempt < @checkouts.size and match (from, envelope.to, envelope.body) {
    (:service(service), :storefront, :sold_out) =>
      @retries > 0 and @services[Int(service)].records[attempt] is :refused(_, :sold_out)
    else => @checkouts[attempt].is_genuine(from, envelope)
  }
}

// Mail that's on its way can still be delivered, however late and however often.
pub spec fn keeps_mail_genuine(was: Cluster, now: Cluster) -> Bool {
  every attempt: Size {
    every from: Node {
      every envelope: Envelope {
        if was.is_genuine(attempt, from, envelope) { now.is_genuine(attempt, from, envelope) }
      }
    }
  }
}

pub spec fn follows(record: Record, part: Goods, outcome: Outcome?) -> Bool {
  match record {
    :unasked | :refused(_, _) => true
    :holding(goods) => identical(goods, part)
    :sold(goods) => identical(goods, part) and outcome == :committed
    :released(goods) => identical(goods, part) and outcome == :aborted
    :skipped => outcome == :aborted
  }
}

// No customer is told that an attempt has committed unless all of its basket is set aside or sold.
pub proof fn committed_orders_have_their_goods(cluster: Cluster, attempt: Size, at: Size) {
  require attempt < cluster.attempts.size, at < 3

  claim if cluster.checkouts[attempt].outcome == :committed {
    cluster.services[at].records[attempt] is :holding(goods) | :sold(goods)
      and identical(goods, cluster.orders[cluster.attempts[attempt].order].basket[at])
  }
}
