// Puts an order in conflict when a stray casts doubt on it. Orders with the same carrier, phone and
// amount are called twins, and a loose stray (State.is_loose) may be for any of them.
import ./attempts { LineStatus }
import ./names { CarrierName, OrderId }
import ./orders { Order, Purchase }
import ./state { Actor, State }
import ./statements { Entry, Search, Stray }
import ./tally

// Each answer may have its order's strays added up, and other writers wait for that. So it isn't
// tried for more than this many strays, or sendings.
const max_tally_size = 200

spec fn is_review(before: State, after: State, carrier: CarrierName?) -> Bool {
  after.builds_on(before)
    and (after.has_sound_matches() or not before.has_sound_matches())
    and carrier is some(name)
    and after.adds_only_disputes(before, name)
}

pub fn dispute(edit state: State, id: OrderId, stray: Stray, actor: Actor) {
  claim is_review(old state, state, (old state).orders.row(id)?.purchase.carrier)
  claim state.orders.row(id) is some(order) and order.is_disputed and order.stage is :conflict(_)

  var order = state.known_order(id)
  order.dispute(actor.now)
  event = "disputed {stray.problem.name} {stray.version.cite(stray.line)}"
  state.save_order(id, order, actor, event)
}

// A statement may name an order before it's placed, as after an older backup has been restored.
pub fn review_new_order(edit state: State, carrier: CarrierName, id: OrderId, actor: Actor) {
  if state.stray_naming(carrier, id) is some(stray) { dispute(edit state, id, stray, actor) }
}

// Weighs an order and its twins against their strays. Here and below, `before` is the State as the
// command found it.
pub fn review_order(edit state: State, before: State, id: OrderId, actor: Actor) {
  claim is_review(old state, state, (old state).orders.row(id)?.purchase.carrier)

  purchase = state.known_order(id).purchase
  review(edit state, before, purchase, [id], has_new_strays: false, actor: actor)
}

// Weighs a purchase's orders against its strays, after an upload that added these ones.
pub fn review_upload(
  edit state: State,
  before: State,
  purchase: Purchase,
  added: [Entry],
  actor: Actor,
) {
  concerned = state.orders_sent_for(purchase, added, none)
  review(edit state, before, purchase, concerned, has_new_strays: true, actor: actor)
}

// Weighs a purchase's orders against its strays, after a close has given lines to these ones.
pub fn review_pairing(
  edit state: State,
  before: State,
  purchase: Purchase,
  paired: [OrderId],
  actor: Actor,
) {
  claim state.only_reconciles(old state)

  review(edit state, before, purchase, paired, has_new_strays: false, actor: actor)
}

// If the strays don't add up, this disputes the orders that they cast doubt on. The `concerned`
// orders are weighed however many twins they have.
fn review(
  edit state: State,
  before: State,
  purchase: Purchase,
  concerned: [OrderId],
  has_new_strays: Bool,
  actor: Actor,
) {
  claim is_review(old state, state, purchase.carrier)

  strays = state.loose_strays(purchase, max_tally_size + 1)
  found = objections(state, purchase, strays, concerned)
  if found.is_empty() { return }

  // A doubt is only put to staff once, so that their ruling on it stands.
  old_strays = before.loose_strays(purchase, max_tally_size + 1)
  var old_doubts = Set.of(objections(before, purchase, old_strays, concerned).map(((id, _)) => id))
  if has_new_strays { old_doubts = old_doubts.difference(Set.of(concerned)) }
  named = strays.map(it => (it.version.entry, named_order(state, purchase, it)))
  for (id, stray) in found {
    order = state.known_order(id)
    if order.purchase != purchase { panic("twins are found by their purchase") }
    was_raised =
      order.is_disputed and old_doubts.has(id) and not has_uncounted_stray(id, order, named)

    // A stray has already disputed the order that it names, and one event makes a ruling stale.
    is_repeat = order.stage is :conflict(_)
      and named_order(state, purchase, stray) == id
      and state.event_count(id) > before.event_count(id)
    if not was_raised and not is_repeat { dispute(edit state, id, stray, actor) }
  }
}

fn named_order(state: State, purchase: Purchase, stray: Stray) -> OrderId? {
  state.named_attempt(purchase.carrier, stray.version.entry)?.order
}

// Whether a stray that may be for the order didn't yet count when it was last disputed. Each comes
// with the order that it names, against which it has always counted.
fn has_uncounted_stray(id: OrderId, order: Order, strays: [(Entry, OrderId?)]) -> Bool {
  strays.any(((entry, named)) => {
    was_counted = if named is none {
      order.is_disputed_on_all_strays or entry.reference is none
    } else {
      order.is_disputed_on_misnamed or named == id
    }

    not was_counted and entry.fits(order)
  })
}

// Whether its purchase's strays cast doubt on the order. Unlike a review, this changes nothing.
pub fn is_cast_in_doubt(state: State, id: OrderId) -> Bool {
  order = state.known_order(id)
  if order.attempts.is_empty() { return false }
  strays = state.loose_strays(order.purchase, max_tally_size + 1)
  objections(state, order.purchase, strays, [id]).any(((doubted, _)) => doubted == id)
}

// Those of a purchase's loose strays that can't be for an order that's already cast in doubt.
pub fn harmless_strays(state: State, purchase: Purchase, strays: [Stray]) -> List<Stray> {
  doubted = objections(state, purchase, strays, []).map(((id, _)) => state.known_order(id))
  strays.filter(it => not doubted.any(order => it.version.entry.fits(order)))
}

// Each order that the strays cast doubt on, with a stray to cite.
fn objections(
  state: State,
  purchase: Purchase,
  strays: [Stray],
  concerned: [OrderId],
) -> List<(OrderId, Stray)> {
  if strays.is_empty() { return [] }
  sent = state.orders_sent_for(purchase, strays.map(it => it.version.entry), max_tally_size + 1)
  ids = Set.of(sent).keys()
  twins = ids.map(id => state.known_order(id))

  has_all_twins = sent.size <= max_tally_size
  if has_all_twins and strays.size <= max_tally_size and add_up(strays, twins) { return [] }

  var found = contradictions(state, purchase, Set.of(ids + concerned).keys())

  // If the strays that can't be for those orders don't add up either, there are more lines than
  // attempts, and any of their orders may have been done twice. Some of them are enough to show it.
  if not has_all_twins { return found }
  contradicted = found.map(((id, _)) => state.known_order(id))
  others = strays.filter(it => not contradicted.any(order => it.version.entry.fits(order)))
  if not add_up(others.first_items(max_tally_size + 1), twins) {
    for index, twin in twins {
      stray = others.first_where(it => it.version.entry.fits(twin)) else continue
      found.push((ids[index], stray))
    }
  }

  found
}

// A stray that fits no attempt says nothing about any order.
fn add_up(strays: [Stray], twins: [Order]) -> Bool {
  entries = strays.map(it => it.version.entry).filter(entry => twins.any(twin => entry.fits(twin)))
  tally.explain(entries, twins) is not none
}

// Each of these orders that a loose stray contradicts, with that stray.
fn contradictions(state: State, purchase: Purchase, ids: [OrderId]) -> List<(OrderId, Stray)> {
  searches = ids.map(id => searches_against(state.known_order(id)))
  strays = state.find_loose_strays(purchase, searches.join([]))

  var found = List<(OrderId, Stray)>()
  for index, id in ids {
    search = searches[index].first_where(it => strays.has(it)) else continue
    found.push((id, strays[search]))
  }

  found
}

// The searches for a stray that may be for one of the order's attempts, and contradicts it.
fn searches_against(order: Order) -> List<Search> {
  var searches = List<Search>()
  for index, attempt in order.attempts {
    for status in LineStatus.all {
      if not order.contradicts(index, status) { continue }
      for sent_at in attempt.sendings() { searches.push(Search { status, sent_at }) }
    }
  }

  searches
}
