// What holds between the attempts at one order: it's sold at most once, it never competes with
// itself, and it's only called sold out if it can't commit.
part of cluster

pub proof fn no_order_commits_twice(cluster: Cluster, a: Size, b: Size) {
  require a < b < cluster.attempts.size, cluster.attempts[a].order == cluster.attempts[b].order

  claim cluster.checkouts[a].outcome == :aborted
}

pub proof fn no_order_is_held_twice(cluster: Cluster, a: Size, b: Size, at: Size) {
  require a < b < cluster.attempts.size, cluster.attempts[a].order == cluster.attempts[b].order
  require at < 3

  claim not (cluster.services[at].records[a] is :holding(_)
    and cluster.services[at].records[b] is :holding(_))
}

// The storefront never forgets that it has heard "sold out", so this covers later attempts too.
pub proof fn sold_out_orders_never_commit(cluster: Cluster, attempt: Size) {
  require attempt < cluster.attempts.size,
    cluster.customers[cluster.attempts[attempt].order].is_sold_out

  claim cluster.checkouts[attempt].outcome != :committed

  committed_orders_have_their_goods(cluster, attempt, 0)
  committed_orders_have_their_goods(cluster, attempt, 1)
  committed_orders_have_their_goods(cluster, attempt, 2)
}

// Each attempt's `earlier` has exactly the lower numbers that belong to the same order.
spec fn lists_earlier(attempts: [Attempt]) -> Bool {
  every attempt, details in attempts {
    (every other in details.earlier { other < attempt and attempts[other].order == details.order })
      and every other in 0..attempt {
        if attempts[other].order == details.order { details.earlier.has(other) }
      }
  }
}

// An attempt is only made once the storefront has heard that all the earlier ones aborted.
spec fn earlier_have_aborted(attempts: [Attempt], checkouts: [Checkout]) -> Bool {
  every details in attempts {
    every other in details.earlier { checkouts.get(other)?.receipt == :aborted }
  }
}

// The storefront knows each order's latest attempt and how many are left, and only waits to place
// another if it has heard of that one's abort.
spec fn customers_are_current(
  attempts: [Attempt],
  checkouts: [Checkout],
  customers: [Customer],
  retries: Size,
) -> Bool {
  (every attempt, details in attempts {
    customers.get(details.order) is some(each) and attempt <= each.latest
  })
    and every order, customer in customers {
      attempts.get(customer.latest) is some(latest)
        and latest.order == order
        and latest.earlier.size + customer.retries_left == retries
        and (customer.retry_via is none or checkouts.get(customer.latest)?.receipt == :aborted)
    }
}

// A service that has voted on an attempt holds nothing for the earlier ones, and never will.
spec fn earlier_have_ended(attempts: [Attempt], service: Participant) -> Bool {
  every attempt, details in attempts {
    service.records.get(attempt) is some(:unasked | :skipped) or every other in details.earlier {
      service.records.get(other) is not some(:unasked | :holding(_))
    }
  }
}

// The service has too little left for its part of this order, and none of the attempts has it.
spec fn is_gone(attempts: [Attempt], service: Participant, order: Size, part: Goods) -> Bool {
  not participant.covers(service.unsold, part) and every attempt, details in attempts {
    details.order != order or service.records.get(attempt) is not some(:holding(_) | :sold(_))
  }
}
