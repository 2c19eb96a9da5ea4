// Puts an order in conflict when a stray objects to it. Orders with the same carrier, phone and
// amount are called twins, and a loose stray (loose.stet) may be for any of them.
import ./links { Cluster, Survey }
import ./loose
import ./names { CarrierName, OrderId }
import ./orders { Order, Purchase, StrayReference }
import ./state { Actor, State }
import ./statements { Entry, Stray }
import ./tally

spec fn is_review(before: State, after: State, carrier: CarrierName?) -> Bool {
  after.builds_on(before)
    and (after.has_sound_matches() or not before.has_sound_matches())
    and carrier is some(name)
    and after.adds_only_disputes(before, name)
}

pub fn dispute(edit state: State, id: OrderId, stray: Stray, actor: Actor) {
  claim is_review(old state, state, (old state).orders.row(id)?.purchase.carrier)
  claim state.orders.row(id) is some(order) and order.is_disputed and order.stage is :conflict(_)

  var order = state.known_order(id)
  order.dispute(actor.now)
  event = "disputed {stray.problem.name} {stray.version.cite(stray.line)}"
  state.save_order(id, order, actor, event)
}

// A statement may name an order before it's placed, as after an older backup has been restored.
pub fn review_new_order(edit state: State, carrier: CarrierName, id: OrderId, actor: Actor) {
  if state.stray_naming(carrier, id) is some(stray) { dispute(edit state, id, stray, actor) }
}

// What a command has done for one purchase.
pub data News {
  // Those that got evidence or a ruling, or are due a job. Even a line that agrees with one may
  // take the attempt that explained a stray.
  orders: List<OrderId> = [],
  strays: List<Entry> = [],  // The loose ones that are new.
}

// Disputes each of a purchase's orders that its strays object to, unless staff have been told.
// `before` is the State as the command found it.
pub fn review(edit state: State, before: State, purchase: Purchase, news: News, actor: Actor) {
  claim is_review(old state, state, purchase.carrier)
  claim state.only_reconciles(old state)

  for id, stray in new_objections(state, before, purchase, news) {
    if state.known_order(id).purchase != purchase { panic("twins are found by their purchase") }
    dispute(edit state, id, stray, actor)
  }
}

// The same, for a command about one order.
pub fn review_order(edit state: State, before: State, id: OrderId, actor: Actor) {
  claim is_review(old state, state, (old state).orders.row(id)?.purchase.carrier)

  purchase = state.known_order(id).purchase
  review(edit state, before, purchase, News { orders: [id] }, actor)
}

// An objection is only put to staff once, so that their ruling on it stands.
fn new_objections(
  state: State,
  before: State,
  purchase: Purchase,
  news: News,
) -> Map<OrderId, Stray> {
  with_new_strays = state.orders_sent_for(purchase, news.strays, none)
  survey = links.survey(state, purchase, with_new_strays + news.orders)
  var found = objections(state, purchase, survey)
  if found.is_empty() { return found }

  background = Background {
    objected_before: objected_to(before, purchase, found.keys()),
    with_new_strays: Set.of(with_new_strays),
    strays: survey.clusters
      .flat_map(it => it.strays)
      .map(it => (it.version.entry, named_order(state, purchase, it))),
  }

  found.retain((id, stray) => {
    order = state.known_order(id)
    not background.was_put_to_staff(id, order)
      and not has_just_disputed(state, before, id, order, stray)
  })

  found
}

// What it takes to tell an old objection from a new one.
data Background {
  objected_before: Set<OrderId>,    // The strays objected to these before the command.
  with_new_strays: Set<OrderId>,    // These were sent in time for a stray that it brought.
  strays: List<(Entry, OrderId?)>,  // Those that were weighed, each with the order that it names.
}

// A ruling stands if the order has been disputed, the objection is older than this command, and
// no stray that may be for the order has come, or begun to count, since.
fn Background.was_put_to_staff(self, id: OrderId, order: Order) -> Bool {
  order.is_disputed
    and @objected_before.has(id)
    and not @with_new_strays.has(id)
    and not @strays.any(((entry, named)) => {
      order.was_disputed_without(reference_to(id, entry, named)) and entry.fits(order)
    })
}

// Whether this command has already disputed the order, as one that the stray names. One event is
// enough to make a ruling stale.
fn has_just_disputed(state: State, before: State, id: OrderId, order: Order, stray: Stray) -> Bool {
  order.stage is :conflict(_)
    and named_order(state, order.purchase, stray) == id
    and state.event_count(id) > before.event_count(id)
}

fn named_order(state: State, purchase: Purchase, stray: Stray) -> OrderId? {
  state.named_attempt(purchase.carrier, stray.version.entry)?.order
}

fn reference_to(id: OrderId, entry: Entry, named: OrderId?) -> StrayReference {
  if entry.reference is none { return :missing }
  if named is none { :garbled } else if named == id { :own } else { :misnamed }
}

// Whether its purchase's strays object to the order. Unlike a review, this changes nothing.
pub fn has_objection(state: State, id: OrderId) -> Bool {
  order = state.known_order(id)
  if order.attempts.is_empty() { return false }
  objected_to(state, order.purchase, [id]).has(id)
}

// Those of a cluster's strays that can't be for an order that's already objected to.
pub fn harmless_strays(state: State, purchase: Purchase, cluster: Cluster) -> List<Stray> {
  opposed = objected_to(state, purchase, cluster.twins.keys()).map(id => state.known_order(id))
  strays_apart_from(cluster.strays, opposed)
}

fn strays_apart_from(strays: [Stray], twins: [Order]) -> List<Stray> {
  strays.filter(it => not twins.any(twin => it.version.entry.fits(twin)))
}

fn objected_to(state: State, purchase: Purchase, concerned: [OrderId]) -> Set<OrderId> {
  Set.of(objections(state, purchase, links.survey(state, purchase, concerned)).keys())
}

// Each order that its cluster's strays object to, with a stray to cite.
fn objections(state: State, purchase: Purchase, survey: Survey) -> Map<OrderId, Stray> {
  unexplained = survey.clusters.filter(it => not (it.extent is :whole and add_up(it.strays, it)))
  ids = unexplained.flat_map(it => it.twins.keys()) + survey.left_out
  contradictions = loose.one_per_order(
    state,
    purchase,
    ids,
    (order, index, status) => order.contradicts(index, status),
  )
  contradicted = contradictions.map(((id, _)) => state.known_order(id))
  var found = Map.of_pairs(contradictions)

  // If the strays that can't be for those orders don't add up either, there are more lines than
  // attempts, and any of their orders may have been done twice. Some of them are enough to show it.
  for cluster in unexplained {
    if cluster.extent is :too_many_sendings { continue }
    others = strays_apart_from(cluster.strays, contradicted)
    if add_up(others.first_items(links.max_linked + 1), cluster) { continue }
    for id, twin in cluster.twins {
      found[id] = others.first_where(it => it.version.entry.fits(twin)) else continue
    }
  }

  found
}

fn add_up(strays: [Stray], cluster: Cluster) -> Bool {
  tally.explain(strays.map(it => it.version.entry), cluster.twins.values()) is not none
}
