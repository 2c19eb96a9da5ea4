// Says which strays are loose, and finds them. A loose stray may be for any order with its carrier,
// phone and amount, since its reference doesn't tie it to one.
import ./attempts { LineStatus }
import ./names { CarrierName, LineId, OrderId }
import ./orders { Order, Purchase }
import ./state { State }
import ./statements { Entry, join_periods, Line, Period, Stray }

// ## What's loose

// This is the rule. A version of a stray is loose if it's unnamed, or is a credit whose reference
// can't be right.
pub fn is_loose(state: State, carrier: CarrierName, id: LineId, entry: Entry) -> Bool {
  reference = state.named_attempt(carrier, entry) else return true
  if entry.status is not :credited { return false }
  order = state.known_order(reference.order)
  attempt = order.attempts.get(reference.attempt - 1) else return true
  order.purchase != entry.purchase(carrier) or (attempt.listing is some(own) and own.line != id)
}

// This is only a shortcut for the index, which can't see the orders. It's false where the line
// alone shows that `is_loose` will always be, so that no search has to wade through such strays.
pub fn is_worth_indexing(line: Line, entry: Entry) -> Bool {
  named = entry.named() else return true
  if entry.status is :credited {
    // If the line settles the attempt that it names, that has the first version's phone and amount,
    // and can never have another line.
    line.settles != named
      or entry.phone != line.first.entry.phone
      or entry.amount != line.first.entry.amount
  } else {
    // It's only loose if its order doesn't exist. These problems come from comparing the line with
    // that order, and so does settling one of its attempts.
    line.problem is not some(:mismatch | :duplicate) and line.settles?.order != named.order
  }
}

// ## Searches

// The purchase's loose strays. If some are left out, there are at least `limit`.
pub fn of_purchase(state: State, purchase: Purchase, limit: Size) -> List<Stray> {
  prefix = (purchase.carrier, purchase.phone, purchase.amount)

  // The index finds a line once for each of its versions.
  var found = List<Stray>(), seen = Set<LineId>()
  for row in state.lines.all_by(it => it.loose).under(prefix) {
    (_, id) = row.key()
    if seen.add(id) {
      found.append(sift_versions(state, id, row.value(), purchase))
    }

    if found.size >= limit { break }
  }

  found
}

// The same, for just those that any of these orders was sent in time for.
pub fn near_orders(state: State, purchase: Purchase, twins: [Order], limit: Size) -> List<Stray> {
  periods = join_periods(twins.flat_map(it => it.sendings()).map(statements.listing_period))
  var found = List<Stray>()
  for status in LineStatus.all {
    for period in periods {
      if found.size >= limit { return found }
      found.append(dated_in(state, purchase, status, period, limit - found.size))
    }
  }

  found
}

// Asks for a stray that has this status, and may be for an attempt that was sent at this time.
data Search { status: LineStatus, sent_at: Moment }

// Each of these orders that a loose stray may be for, with that stray. `is_wanted` says which
// statuses to look for, given an order and the index of one of its attempts.
pub fn one_per_order(
  state: State,
  purchase: Purchase,
  ids: [OrderId],
  is_wanted: fn(Order, Int, LineStatus) -> Bool,
) -> List<(OrderId, Stray)> {
  var searches = Map<OrderId, List<Search>>()
  for id in Set.of(ids) {
    order = state.known_order(id)
    edit own = searches.get_or_insert(id, [])
    for index, attempt in order.attempts {
      for status in LineStatus.all {
        if not is_wanted(order, index, status) { continue }
        for sent_at in attempt.sendings() { own.push(Search { status, sent_at }) }
      }
    }
  }

  strays = run_searches(state, purchase, searches.values().join([]))
  var found = List<(OrderId, Stray)>()
  for id, own in searches {
    search = own.first_where(it => strays.has(it)) else continue
    found.push((id, strays[search]))
  }

  found
}

// A loose stray for each search that any meets. Going in order of time means that the strays which
// aren't loose are passed over once, however many searches there are.
fn run_searches(state: State, purchase: Purchase, searches: [Search]) -> Map<Search, Stray> {
  var found = Map<Search, Stray>()
  for status in LineStatus.all {
    var stray: Stray? = none, searched_to: Moment? = none
    for search in searches.filter(it => it.status == status).sorted_by(it => it.sent_at) {
      period = statements.listing_period(search.sent_at)
      if not (stray is some(previous) and period.has(previous.version.entry.at)) {
        first = max(period.first, searched_to else period.first)
        stray = dated_in(state, purchase, status, Period { ..period, first }, 1).first()
      }

      if stray is some(one) { found[search] = one } else { searched_to = period.last }
    }
  }

  found
}

fn dated_in(
  state: State,
  purchase: Purchase,
  status: LineStatus,
  period: Period,
  limit: Int,
) -> List<Stray> {
  Purchase { carrier, phone, amount } = purchase
  rows = state.lines
    .all_by(it => it.loose)
    .from((carrier, phone, amount, status.name, period.first))
    .through((carrier, phone, amount, status.name, period.last))
  var found = List<Stray>(), seen = Set<LineId>()
  for row in rows {
    (_, id) = row.key()
    if not seen.add(id) { continue }
    for stray in sift_versions(state, id, row.value(), purchase) {
      entry = stray.version.entry
      if entry.status == status and period.has(entry.at) { found.push(stray) }
    }

    if found.size >= limit { break }
  }

  found
}

// Each line that the index gives is held to the rule here.
fn sift_versions(state: State, id: LineId, line: Line, purchase: Purchase) -> List<Stray> {
  line.strays(id).filter(stray => {
    entry = stray.version.entry
    entry.purchase(purchase.carrier) == purchase and is_loose(state, purchase.carrier, id, entry)
  })
}
