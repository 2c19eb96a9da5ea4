// Finds which of a purchase's loose strays and orders bear on each other. A stray is linked to each
// order that was sent in time for it, and so to whatever those are linked to.
import graph
import ./loose
import ./names { OrderId }
import ./orders { Order, Purchase }
import ./state { State }
import ./statements { join_periods, Stray }

// Strays and orders that are linked. Past the limit, it only has some of them.
pub data Cluster {
  strays: List<Stray> = [],
  twins: Map<OrderId, Order> = Map(),
  // Whether the sendings in time for those strays are within the limit.
  has_all_twins: Bool = true,
  other_twins: List<OrderId> = [],  // Those past the limit that are known to be linked too.
}

// The clusters of the `concerned` orders, and of the purchase's first strays.
pub fn find_clusters(
  state: State,
  purchase: Purchase,
  concerned: [OrderId],
  limit: Size,
) -> List<Cluster> {
  strays = loose.of_purchase(state, purchase, limit + 1)
  sent = state.orders_sent_for(purchase, strays.map(it => it.version.entry), limit + 1)
  if strays.size <= limit and sent.size <= limit {
    return split(strays, Set.of(sent).map(id => (copy id, state.known_order(id))))
  }

  // There's too much to read it all, so each cluster is found from one of its strays.
  var clusters = List<Cluster>()
  for (id, stray) in loose.one_per_order(state, purchase, sent + concerned, (_, _, _) => true) {
    known =
      clusters.find_last_where(it => it.twins.any((_, twin) => stray.version.entry.fits(twin)))
    if known is none { clusters.push(follow(state, purchase, [stray], limit)) }
    edit cluster = clusters[known else (clusters.size - 1)]
    if not cluster.twins.has(id) { cluster.other_twins.push(id) }
  }

  clusters
}

// A stray that fits none of the orders is in no cluster.
fn split(take strays: List<Stray>, take twins: List<(OrderId, Order)>) -> List<Cluster> {
  var sets = graph.UnionFind.new(), linked = List<(Size, Stray)>()
  for stray in take strays {
    entry = stray.version.entry
    first = twins.find_where(((_, twin)) => entry.fits(twin)) else continue
    for at in first + 1..twins.size {
      if entry.fits(twins[at].1) { _ = sets.union(first, at) }
    }

    linked.push((first, stray))
  }

  var clusters = Map<Size, Cluster>()
  for at, (id, twin) in take twins {
    clusters.get_or_insert(sets.find(at), Cluster {}).twins[id] = twin
  }

  for (at, stray) in take linked { clusters[sets.find(at)].strays.push(stray) }
  clusters.values()
}

// Follows the links from these strays, until it has over `limit` strays or sendings.
pub fn follow(state: State, purchase: Purchase, start: [Stray], limit: Size) -> Cluster {
  var strays = Set.of(start), new_strays = copy start, twins = Map<OrderId, Order>()
  while not new_strays.is_empty() {
    var new_twins = List<Order>()
    for id in state.orders_sent_for(purchase, new_strays.map(it => it.version.entry), limit + 1) {
      if twins.has(id) { continue }
      twins[id] = state.known_order(id)
      new_twins.push(twins[id])
    }

    if strays.size > limit or twins.size > limit { break }
    new_strays =
      loose.near_orders(state, purchase, new_twins, limit + 1).filter(it => not strays.has(it))
    strays.extend(new_strays)
  }

  periods = join_periods(strays.map(it => it.version.entry.sending_period()))
  sendings = twins.map((_, twin) => twin.sendings().count(at => periods.any(it => it.has(at))))
  Cluster { strays: strays.keys(), twins, has_all_twins: sendings.sum() <= limit }
}
