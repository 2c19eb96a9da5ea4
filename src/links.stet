// Finds which of a purchase's loose strays and orders bear on each other. A stray is linked to each
// order that was sent in time for it, and so to whatever those are linked to.
import ./attempts { LineStatus }
import ./names { OrderId }
import ./orders { Order, Purchase }
import ./state { State }
import ./statements { join_periods, Search, Stray }

// Strays and orders that are linked. Past the limit, it only has some of them.
pub data Cluster {
  strays: List<Stray>,
  twins: Map<OrderId, Order>,
  has_all_twins: Bool,  // Whether the sendings in time for those strays are within the limit.
  other_twins: List<OrderId> = [],  // Those past the limit that are known to be linked too.
}

// The clusters of the `concerned` orders, and of the purchase's first strays.
pub fn find_clusters(
  state: State,
  purchase: Purchase,
  concerned: [OrderId],
  limit: Size,
) -> List<Cluster> {
  var clusters = List<Cluster>()
  first_strays = state.loose_strays(purchase, limit + 1)
  for stray in first_strays {
    _ = find_or_add(edit clusters, state, purchase, stray, limit)
  }

  if first_strays.size <= limit { return clusters }

  for (id, stray) in find_strays(state, purchase, concerned, (_, _, _) => true) {
    at = find_or_add(edit clusters, state, purchase, stray, limit) else panic("it fits an order")
    if not clusters[at].twins.has(id) { clusters[at].other_twins.push(id) }
  }

  clusters
}

// Returns the position of the stray's cluster, or none if it fits no order.
fn find_or_add(
  edit clusters: List<Cluster>,
  state: State,
  purchase: Purchase,
  stray: Stray,
  limit: Size,
) -> Int? {
  known = clusters.find_last_where(it => it.twins.any((_, twin) => stray.version.entry.fits(twin)))
  if known is some(at) { return at }
  cluster = follow(state, purchase, [stray], limit)
  if cluster.twins.is_empty() { return none }
  clusters.push(cluster)
  clusters.size - 1
}

// Follows the links from these strays, until it has over `limit` strays or sendings.
pub fn follow(state: State, purchase: Purchase, start: [Stray], limit: Size) -> Cluster {
  var strays = Set.of(start), new_strays = copy start, twins = Map<OrderId, Order>()
  while not new_strays.is_empty() {
    var new_twins = List<Order>()
    for id in state.orders_sent_for(purchase, new_strays.map(it => it.version.entry), limit + 1) {
      if twins.has(id) { continue }
      twins[id] = state.known_order(id)
      new_twins.push(twins[id])
    }

    if strays.size > limit or twins.size > limit { break }
    new_strays =
      state.loose_strays_for(purchase, new_twins, limit + 1).filter(it => not strays.has(it))
    strays.extend(new_strays)
  }

  periods = join_periods(strays.map(it => it.version.entry.sending_period()))
  sendings = twins.map((_, twin) => twin.sendings().count(at => periods.any(it => it.has(at))))
  Cluster { strays: strays.keys(), twins, has_all_twins: sendings.sum() <= limit }
}

// Each of these orders that a loose stray may be for, with that stray. `is_wanted` says which
// statuses to look for, given an order and the index of one of its attempts.
pub fn find_strays(
  state: State,
  purchase: Purchase,
  ids: [OrderId],
  is_wanted: fn(Order, Int, LineStatus) -> Bool,
) -> List<(OrderId, Stray)> {
  var searches = Map<OrderId, List<Search>>()
  for id in Set.of(ids) {
    order = state.known_order(id)
    edit own = searches.get_or_insert(id, [])
    for index, attempt in order.attempts {
      for status in LineStatus.all {
        if not is_wanted(order, index, status) { continue }
        for sent_at in attempt.sendings() { own.push(Search { status, sent_at }) }
      }
    }
  }

  strays = state.find_loose_strays(purchase, searches.values().join([]))
  var found = List<(OrderId, Stray)>()
  for id, own in searches {
    search = own.first_where(it => strays.has(it)) else continue
    found.push((id, strays[search]))
  }

  found
}
