// Finds which of a purchase's loose strays and orders bear on each other. A stray is linked to each
// order that was sent in time for it, and so to whatever those are linked to.
import graph
import ./loose
import ./names { OrderId }
import ./orders { Order, Purchase }
import ./state { State }
import ./statements { join_periods, Stray }

// Each answer may have its order's strays added up, and other writers wait for that. So a cluster
// is only followed to this many strays, and this many sendings in time for them.
pub const max_linked = 200

// How much of what's linked a cluster has.
pub type Extent =
  | whole
  | too_many_strays    // It has some of the strays, and each order that was sent in time for those.
  | too_many_sendings  // It may lack some of those orders too.

// Strays and orders that are linked.
pub data Cluster {
  strays: List<Stray> = [],
  twins: Map<OrderId, Order> = Map(),
  extent: Extent = :whole,
}

pub data Survey {
  clusters: List<Cluster>,
  left_out: List<OrderId> = [],  // These are linked to a cluster that had no room for them.
}

// The clusters of the `concerned` orders, and of the purchase's first strays.
pub fn survey(
  state: State,
  purchase: Purchase,
  concerned: [OrderId],
  limit: Size = max_linked,
) -> Survey {
  strays = loose.of_purchase(state, purchase, limit + 1)
  sent = state.orders_sent_for(purchase, strays.map(it => it.version.entry), limit + 1)
  if strays.size <= limit and sent.size <= limit {
    twins = Set.of(sent).map(id => (copy id, state.known_order(id)))
    return Survey { clusters: split(strays, twins) }
  }

  // There's too much to read it all, so each cluster is found from one of its strays.
  linked = loose.one_per_order(state, purchase, sent + concerned, (_, _, _) => true)
  var clusters = List<Cluster>(), held = Set<OrderId>()
  for (_, stray) in linked {
    // The orders mostly come in order of time, so the latest cluster is the likeliest.
    if clusters.find_last_where(it => it.is_linked_to(stray)) is not none { continue }
    cluster = follow(state, purchase, [stray], limit)
    held.extend(cluster.twins.keys())
    clusters.push(cluster)
  }

  Survey { clusters, left_out: linked.map(((id, _)) => id).filter(id => not held.has(id)) }
}

fn Cluster.is_linked_to(self, stray: Stray) -> Bool {
  @twins.any((_, twin) => stray.version.entry.fits(twin))
}

// A stray that fits none of the orders is in no cluster.
fn split(take strays: List<Stray>, take twins: List<(OrderId, Order)>) -> List<Cluster> {
  var sets = graph.UnionFind.new(), linked = List<(Size, Stray)>()
  for stray in take strays {
    entry = stray.version.entry
    first = twins.find_where(((_, twin)) => entry.fits(twin)) else continue
    for at in first + 1..twins.size {
      if entry.fits(twins[at].1) { _ = sets.union(first, at) }
    }

    linked.push((first, stray))
  }

  var clusters = Map<Size, Cluster>()
  for at, (id, twin) in take twins {
    clusters.get_or_insert(sets.find(at), Cluster {}).twins[id] = twin
  }

  for (at, stray) in take linked { clusters[sets.find(at)].strays.push(stray) }
  clusters.values()
}

// Follows the links from these strays, until it has over `limit` strays or sendings.
pub fn follow(state: State, purchase: Purchase, start: [Stray], limit: Size) -> Cluster {
  var strays = Set.of(start), new_strays = copy start, twins = Map<OrderId, Order>()
  while not new_strays.is_empty() {
    var new_twins = List<Order>()
    for id in state.orders_sent_for(purchase, new_strays.map(it => it.version.entry), limit + 1) {
      if twins.has(id) { continue }
      twins[id] = state.known_order(id)
      new_twins.push(twins[id])
    }

    if strays.size > limit or twins.size > limit { break }
    new_strays =
      loose.near_orders(state, purchase, new_twins, limit + 1).filter(it => not strays.has(it))
    strays.extend(new_strays)
  }

  periods = join_periods(strays.map(it => it.version.entry.sending_period()))
  sendings = twins.map((_, twin) => twin.sendings().count(at => periods.any(it => it.has(at))))
  Cluster { strays: strays.keys(), twins, extent: extent_of(strays.size, sendings.sum(), limit) }
}

fn extent_of(stray_count: Int, sending_count: Int, limit: Size) -> Extent {
  if sending_count > limit { return :too_many_sendings }
  if stray_count > limit { :too_many_strays } else { :whole }
}
