// The stored data, and the rules that every change to it has to follow.
part clock_steps

import time
import server/saved_state
import server/store
import ./attempts { Attempt }
import ./carriers { Carrier }
import ./loose
import ./names { Amount, CarrierName, LineId, OrderId, Phone, Reference }
import ./orders { Order, Purchase }
import ./rejection { Rejection }
import ./statements { ClosedPeriod, max_closed_period, Entry, join_periods, Line, Period, Stray }
import ./terms
import ./transitions
import ./unlisted

// Who is making a change, and when.
pub data Actor { name: Text, now: Moment }

// One row of an order's history. `status` is where it left the order.
pub data Event { at: Moment, by: Text, text: Text, status: Text }

pub data OrderIndexes {
  queue: store.Index<(CarrierName, Moment)>,
  wakes: store.Due,
  undelivered: store.Index<Moment>,
  cases: store.Index<OrderId>,
  unsettled: store.Index<(CarrierName, Phone, Amount)>,

  // Every topup and resend, and those whose attempt has no statement line.
  sent: store.Index<(CarrierName, Phone, Amount, Moment)>,
  sent_without_line: store.Index<(CarrierName, Phone, Amount, Moment)>,

  // The orders whose outcome is a credit, by when their last attempt was first sent.
  credits: store.Index<(CarrierName, Moment)>,
}

pub OrderIndexes is store.Indexes<OrderId, Order> {
  fn add_keys(edit self, id: OrderId, order: Order) {
    // An order in conflict is a case, and is neither queued nor owed to the shop.
    claim if order.stage is :conflict(_) | :unresolved(_) | :overdue(_) { @cases.has(id) }
    claim if terms.is_unlisted(order) { @cases.has(id) }
    claim if order.stage is not :settled(_) { identical(@undelivered, old @undelivered) }
    claim if terms.is_settled_or_in_conflict(order) { identical(@queue, old @queue) }
    claim if order.stage is :settled(since) and order.acknowledged < order.revision {
      @undelivered.has(since)
    }

    claim if not order.attempts.is_empty() and not terms.is_settled_or_in_conflict(order) {
      @unsettled.has((order.purchase.carrier, order.purchase.phone, order.purchase.amount))
    }

    if order.queued_since() is some(since) { @queue.add((order.purchase.carrier, since)) }
    @wakes.add(order.wakes_at())
    if order.undelivered_since() is some(since) { @undelivered.add(since) }
    if order.is_case() { @cases.add(id) }

    Purchase { carrier, phone, amount } = order.purchase
    if order.is_unsettled() { @unsettled.add((carrier, phone, amount)) }
    if order.outcome == :credited and order.attempts.last() is some(latest) {
      @credits.add((carrier, latest.sent_at))
    }

    for attempt in order.attempts {
      for sent_at in attempt.sendings() {
        @sent.add((carrier, phone, amount, sent_at))
        if attempt.listing is none { @sent_without_line.add((carrier, phone, amount, sent_at)) }
      }
    }
  }
}

pub type LineKey = (CarrierName, LineId)
pub type DayKey = (CarrierName, time.Date)

pub data LineIndexes {
  days: store.Index<DayKey>,  // Each day that a version was recorded under.
  strays: store.Index<LineKey>,
  strays_by_purchase: store.Index<(CarrierName, Phone, Amount)>,
  strays_by_order: store.Index<(CarrierName, OrderId)>,  // The order may not have been placed.

  // The strays' versions that may be loose, by purchase, status and time.
  loose: store.Index<(CarrierName, Phone, Amount, Text, Moment)>,
}

pub LineIndexes is store.Indexes<LineKey, Line> {
  fn add_keys(edit self, key: LineKey, line: Line) {
    claim if line.problem is not none { @strays.has(key) }
    claim if line.problem is not none {
      every version in [line.first] + line.corrections {
        @strays_by_purchase.has((key.0, version.entry.phone, version.entry.amount))
      }
    }

    @days.add((key.0, line.first.day))
    for version in line.corrections { @days.add((key.0, version.day)) }

    if line.problem is none { return }
    @strays.add(key)
    for version in line.versions() {
      Entry { at, phone, amount, status, .. } = version.entry
      @strays_by_purchase.add((key.0, phone, amount))
      if loose.is_worth_indexing(line, version.entry) {
        @loose.add((key.0, phone, amount, status.name, at))
      }

      if version.entry.named() is some(named) { @strays_by_order.add((key.0, named.order)) }
    }
  }
}

pub type Closure = begun | finished

// Orders are kept forever, since evidence can come at any time, so they're on disk.
pub type State {
  pub readonly carriers: store.Table<CarrierName, Carrier> = store.Table(),
  pub readonly orders: store.Table<OrderId, Order, store.OnDisk, OrderIndexes> = store.Table(),
  pub readonly history: store.Table<(OrderId, Int), Event, store.OnDisk> = store.Table(),
  pub readonly lines: store.Table<LineKey, Line, store.OnDisk, LineIndexes> = store.Table(),
  pub readonly latest_save: Moment? = none,  // The latest time at which a change was saved.

  // The days that have had no new version since a close began.
  pub readonly closed_days: store.Table<DayKey, Closure> = store.Table(),

  // Each period that was ever closed, by its start and end, and the day that first closed it.
  pub readonly closed_periods: store.Table<(CarrierName, Moment, Moment), time.Date> =
    store.Table(),
}

pub State is store.Tables

pub fn State.new() -> State { State {} }

pub const database = saved_state.Database<State>.new()

pub State is saved_state.Stored {
  // A repeated request edits nothing, and so saves nothing.
  fn add_to_change(before: State, edit after: State, edit tx: saved_state.Tx) {
    is_unedited = after.history.all_changes(before.history, (_, _, _) => false)
      and after.orders.all_changes(before.orders, (_, _, _) => false)
      and after.lines.all_changes(before.lines, (_, _, _) => false)
      and after.carriers.all_changes(before.carriers, (_, _, _) => false)
      and after.closed_periods.all_changes(before.closed_periods, (_, _, _) => false)
      and after.closed_days.all_changes(before.closed_days, (_, _, _) => false)
    if not is_unedited {
      after.latest_save = max(tx.now, after.latest_save else tx.now)
    }
  }

  // This runs after every change, and nothing is saved if a rule is broken.
  fn rules(before: State, after: State, edit tx: saved_state.Tx) {
    // Together, these two rules mean that a line settles at most one order.
    lines_stay = after.lines.all_changes(before.lines, (_, old_line, new_line) => {
      earlier = old_line else return true
      new_line is some(line)
        and (earlier.settles is none or line.settles == earlier.settles)
        and line.first == earlier.first
        and earlier.corrections.all(version => line.corrections.has(version))
    })

    kept_lines_stay =
      tx.keeps_rule("a line is never removed, rewritten or moved to another attempt", lines_stay)
    proved require kept_lines_stay

    lines_agree = after.orders.all_changes(before.orders, (id, _, new_order) => {
      new_order is some(order) and after.owns_its_lines(id, order)
    })

    tx.guard_rule("an attempt only has a line that settles it", lines_agree)

    orders_stay = after.orders.all_changes(before.orders, (_, old_order, new_order) => {
      earlier = old_order else return true
      new_order is some(order) and transitions.may_become(earlier, order)
    })

    kept_orders_stay =
      tx.keeps_rule("an order is never removed, and only moves forward", orders_stay)
    proved require kept_orders_stay

    history_stays = after.history.all_old_rows(before.history, _ => false)
    kept_history_stays = tx.keeps_rule("an event is never changed or removed", history_stays)
    proved require kept_history_stays

    periods_stay = after.closed_periods.all_old_rows(before.closed_periods, _ => false)
    kept_periods_stay = tx.keeps_rule("a closed period stays closed", periods_stay)
    proved require kept_periods_stay

    credits_show = after.orders.all_changes(before.orders, (_, _, new_order) => {
      new_order is some(order) and unlisted.period_that_omits(after, order) is none
    })

    tx.guard_rule("an unconfirmed credit in a closed period is a case", credits_show)

    if not tx.skips_proof {
      proved require if before.has_sound_matches() { after.has_sound_matches() }
    }
  }
}

// Whether each line that an attempt has as evidence is stored as settling that very attempt.
pub spec fn State.has_sound_matches(self) -> Bool {
  every id: OrderId {
    if @orders.row(id) is some(order) {
      every i in 0..order.attempts.size {
        if order.attempts[i].listing is some(listing) {
          @lines.row((order.purchase.carrier, listing.line)) is some(line)
            and line.settles is some(reference)
            and reference.order == id
            and reference.attempt == i + 1
        }
      }
    }
  }
}

pub proof fn a_new_state_has_sound_matches() { claim State {}.has_sound_matches() }

// **Statement lines.** Two orders never have the same line as evidence.
pub proof fn a_line_settles_one_order(state: State, a: OrderId, b: OrderId, i: Int, j: Int) {
  require state.has_sound_matches()
  claim if state.orders.row(a) is some(first)
      and state.orders.row(b) is some(second)
      and first.purchase.carrier == second.purchase.carrier
      and first.attempts.get(i)?.listing is some(one)
      and second.attempts.get(j)?.listing is some(other)
      and one.line == other.line {
    a == b and i == j
  }
}

// What the proved rules say, in a form that carries through a loop.
pub spec fn State.builds_on(self, earlier: State) -> Bool {
  lines_stay = every key: LineKey {
    if earlier.lines.row(key) is some(was) {
      @lines.row(key) is some(line)
        and (was.settles is none or line.settles == was.settles)
        and line.first == was.first
        and every version in was.corrections { line.corrections.has(version) }
    }
  }

  orders_stay = every id: OrderId {
    if earlier.orders.row(id) is some(was) {
      @orders.row(id) is some(order) and terms.may_become(was, order)
    }
  }

  history_stays = every key: (OrderId, Int) {
    if earlier.history.row(key) is some(was) { @history.row(key) == was }
  }

  lines_stay and orders_stay and history_stays
}

// Whether all that has happened is that some of this carrier's orders were put in conflict.
pub spec fn State.adds_only_disputes(self, earlier: State, carrier: CarrierName) -> Bool {
  identical(@lines, earlier.lines)
    and identical(@carriers, earlier.carriers)
    and every id: OrderId {
      @orders.row(id) == earlier.orders.row(id)
        or (earlier.orders.row(id) is some(was)
          and @orders.row(id) is some(order)
          and was.purchase.carrier == carrier
          and order.purchase == was.purchase
          and order.attempts == was.attempts
          and order.outcome == was.outcome
          and order.stage is :conflict(_))
    }
}

// Whether the stored rules have been kept, and no order has a new outcome or is nearer to being
// sent.
pub spec fn State.only_reconciles(self, earlier: State) -> Bool {
  orders_stand = every id: OrderId {
    if earlier.orders.row(id) is some(was) {
      @orders.row(id) is some(order) and terms.is_unmoved(was, order)
    }
  }

  orders_stand and @builds_on(earlier) and (@has_sound_matches() or not earlier.has_sound_matches())
}

fn State.owns_its_lines(self, id: OrderId, order: Order) -> Bool {
  for index, attempt in order.attempts {
    listing = attempt.listing else continue
    line = @lines.get((order.purchase.carrier, listing.line)) else return false
    if line.settles != (Reference { order: id, attempt: index + 1 }) { return false }
  }

  true
}

// ## Carriers

pub fn State.declare_carrier(edit self, name: CarrierName, carrier: Carrier, now: Moment) {
  claim @carriers.row(name) is some(stored)
    and stored == (Carrier { ..carrier, forgotten_before: stored.forgotten_before })

  // A carrier may forget an attempt as soon as it isn't covered, so nothing covers it again.
  claim every attempt: Attempt, until: Moment {
    if (old @carriers).row(name) is some(was)
        and attempt.sent_at < now <= until
        and not terms.is_guaranteed(attempt, was, now) {
      @carriers.row(name) is some(stored) and not terms.is_guaranteed(attempt, stored, until)
    }
  }

  earlier = @carriers.get(name) else return @carriers.put(name, carrier)
  @carriers.put(name, carrier.replacing(earlier, now))
}

pub fn State.carrier(self, name: CarrierName) -> Carrier {
  @carriers.get(name) else fail Rejection.missing
}

// ## Orders

pub fn State.order(self, id: OrderId) -> Order { @orders.get(id) else fail Rejection.missing }

// For an id that came from the store itself.
pub fn State.known_order(self, id: OrderId) -> Order {
  @orders.get(id) else panic("an order is never removed")
}

pub fn State.add_order(edit self, id: OrderId, purchase: Purchase, actor: Actor) {
  _ = @carrier(purchase.carrier)
  order = Order(purchase, actor.now)
  @orders.insert(id, order)
  @add_event(id, order, actor, "placed")
}

// `event` says what happened, for the order's history.
pub fn State.save_order(edit self, id: OrderId, order: Order, actor: Actor, event: Text?) {
  // Whichever command saves an order, it follows its evidence, and any new job is safe under the
  // declaration that's stored for its carrier.
  proved require @orders.row(id) is some(was)
    and (terms.follows_evidence(order) or not terms.follows_evidence(was))
    and (terms.have_same_jobs(was, order)
      or (@carriers.row(order.purchase.carrier) is some(carrier)
        and terms.adds_safe_job(was, order, carrier, actor.now)))

  @orders.put(id, order)
  if event is some(text) { @add_event(id, order, actor, text) }
}

pub fn State.first_in_queue(self, carrier: CarrierName) -> OrderId? {
  @orders.all_by(it => it.queue).under(carrier).limit(1).keys().first()
}

pub fn State.undelivered(self, limit: Int) -> List<(OrderId, Order)> {
  @orders.all_by(it => it.undelivered).limit(limit).to_list()
}

pub fn State.cases(self, after: OrderId?, limit: Int) -> List<(OrderId, Order)> {
  @orders.all_by(it => it.cases).after(after).limit(limit).to_list()
}

pub fn State.has_unsettled_order(self, purchase: Purchase) -> Bool {
  @orders.count_by(it => it.unsettled, (purchase.carrier, purchase.phone, purchase.amount)) > 0
}

// Up to `limit` attempts at such a purchase that were sent in this period, and have no line yet.
pub fn State.attempts_without_line(
  self,
  purchase: Purchase,
  period: Period,
  limit: Size,
) -> List<Reference> {
  Purchase { carrier, phone, amount } = purchase
  rows = @orders
    .all_by(it => it.sent_without_line)
    .from((carrier, phone, amount, period.first))
    .through((carrier, phone, amount, period.last))
    .limit(limit * attempts.max_sendings)
    .to_list()

  var found = List<Reference>()
  for (id, order) in rows {
    for index, attempt in order.attempts {
      if attempt.listing is none and period.has_sending_of(attempt) {
        found.push_unique(Reference { order: id, attempt: index + 1 })
      }
    }
  }

  found.truncate(limit)
  found
}

// The orders for such a purchase that were sent in time for any of the entries. There's an id for
// each such sending.
pub fn State.orders_sent_for(
  self,
  purchase: Purchase,
  entries: [Entry],
  limit: Size?,
) -> List<OrderId> {
  Purchase { carrier, phone, amount } = purchase
  var ids = List<OrderId>()
  for period in join_periods(entries.map(entry => entry.sending_period())) {
    walk = @orders
      .all_by(it => it.sent)
      .from((carrier, phone, amount, period.first))
      .through((carrier, phone, amount, period.last))
    ids.append(if limit is some(count) { walk.limit(count - ids.size).keys() } else { walk.keys() })
  }

  ids
}

// ## History

pub fn State.event_count(self, id: OrderId) -> Int { @history.count_under(id) }

fn State.add_event(edit self, id: OrderId, order: Order, actor: Actor, text: Str) {
  event = Event { at: actor.now, by: actor.name, text, status: order.status() }
  @history.insert((id, @event_count(id) + 1), event)
}

// ## Statement lines

pub fn State.line(self, key: LineKey) -> Line { @lines.get(key) else fail Rejection.missing }

pub fn State.save_line(edit self, carrier: CarrierName, id: LineId, line: Line) {
  @lines.put((carrier, id), line)
}

pub fn State.strays(self, after: LineKey?, limit: Int) -> List<(LineKey, Line)> {
  @lines.all_by(it => it.strays).after(after).limit(limit).to_list()
}

pub fn State.strays_like(self, purchase: Purchase, limit: Int) -> List<(LineKey, Line)> {
  key = (purchase.carrier, purchase.phone, purchase.amount)
  @lines.all_with_key(it => it.strays_by_purchase, key).limit(limit).to_list()
}

pub fn State.count_strays_like(self, purchase: Purchase) -> Int {
  @lines.count_by(it => it.strays_by_purchase, (purchase.carrier, purchase.phone, purchase.amount))
}

pub fn State.stray_naming(self, carrier: CarrierName, id: OrderId) -> Stray? {
  rows = @lines.all_with_key(it => it.strays_by_order, (carrier, id)).limit(1).to_list()
  (key, line) = try rows.first()
  line.strays(key.1).first_where(stray => stray.version.entry.named()?.order == id)
}

// The entry's reference, if that's for one of this carrier's orders. Otherwise it's called unnamed.
pub fn State.named_attempt(self, carrier: CarrierName, entry: Entry) -> Reference? {
  reference = try entry.named()
  order = try @orders.get(reference.order)
  if order.purchase.carrier == carrier { reference } else { none }
}

// ## Days

pub fn State.begin_close(edit self, key: DayKey) {
  if not @closed_days.has(key) { @closed_days.put(key, :begun) }
}

// The day stays open if it has had a new version since its close began.
pub fn State.finish_close(edit self, carrier: CarrierName, period: ClosedPeriod) {
  require period.to - period.from <= max_closed_period

  ClosedPeriod { day, from, to } = period
  if @closed_days.get((carrier, day)) == :begun { @closed_days.put((carrier, day), :finished) }
  if not @closed_periods.has((carrier, from, to)) { @closed_periods.put((carrier, from, to), day) }
}

pub fn State.reopen_day(edit self, key: DayKey) {
  if @closed_days.has(key) { @closed_days.remove(key) }
}
