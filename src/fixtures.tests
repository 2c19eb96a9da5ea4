// Helpers for tests that call the commands on a State, with no server. scenes.tests has those for
// tests that run the server.
import big
import time
import server/saved_state
import ./attempts { Answer, LineStatus }
import ./carriers { Carrier }
import ./connectors
import ./matching
import ./names { CarrierWord, LineId, OrderId, Reference }
import ./orders { Outcome, Purchase }
import ./protocol { Closing, Report, Ruling }
import ./shop
import ./staff
import ./state { Actor, State }
import ./statements { ClosedPeriod, Entry, Line, Problem, Statement, Version }
import ./timers

// Unless a test says otherwise, everything happens at this time, and is for this purchase.
pub const start = Moment.epoch()
pub const last_week = start - 24h * 7
pub const purchase = Purchase { carrier: "mtn", phone: "254700000001", amount: 500 }
pub const actor = Actor { name: "test", now: start }

pub fn actor_at(now: Moment) -> Actor { Actor { ..actor, now } }

pub fn one_of<T: Copy>(items: [T]) -> T { items[Random.below(items.size)] }

// A State in which mtn has been declared.
pub fn new_state(carrier: Carrier = Carrier {}) -> State {
  var state = State.new()
  state.declare_carrier("mtn", carrier, start)
  state
}

// A State in which each order has been sent at each of these times, under one reference.
pub fn state_sent_at(ids: [OrderId], times: [Moment]) -> State {
  var state = State.new()
  state.declare_carrier("mtn", Carrier { dedup_seconds: 7 * 86_400 }, times[0])
  for id in ids {
    _ = shop.place_order(edit state, id, purchase, actor_at(times[0]))
  }

  for now in times {
    var tx = saved_state.fake_tx("", now)
    for id in ids {
      while state.order(id).queued_since() is none { timers.wake(edit state, edit tx, id) }
    }

    for _ in ids {
      expect connectors.take_job(edit state, "mtn", actor_at(now)) is not none
    }
  }

  state
}

// ## Orders

// Sends the order's next attempt, having placed it if it's new. Unlike TAKE, this passes over the
// queue and any pause, and makes no review.
pub fn send_topup(
  edit state: State,
  id: OrderId,
  now: Moment = start,
  bought: Purchase = purchase,
) {
  if not state.orders.has(id) { _ = shop.place_order(edit state, id, bought, actor_at(now)) }
  var order = state.order(id)
  order.wake(Carrier {}, now)
  expect order.start_job(Carrier {}, now)?.kind == :topup
  state.save_order(id, order, actor_at(now), none)
}

// Answers the topup of the order's latest attempt.
pub fn answer_topup(edit state: State, id: OrderId, answer: Answer, now: Moment = start) {
  reference = Reference { order: id, attempt: state.order(id).attempts.size }
  report = Report { reference, job: 1, answer, note: "" }
  expect connectors.answer(edit state, "mtn", report, actor_at(now)) == "OK"
}

// Rules on a case, having seen all of its events.
pub fn rule_on(edit state: State, id: OrderId, outcome: Outcome, now: Moment = start) {
  ruling = Ruling { id, events_seen: state.event_count(id), outcome, note: "" }
  expect staff.resolve(edit state, ruling, actor_at(now)) == "OK"
}

// Adds orders for `wrong_references` to name. None of them can explain a credit for the purchase.
pub fn add_other_orders(edit state: State) {
  others: List<(OrderId, Purchase)> = [
    ("p", Purchase { ..purchase, phone: "254700000002" }),
    ("q", Purchase { ..purchase, amount: 600 }),
    ("listed", purchase),
    ("declined", purchase),
  ]
  for (id, bought) in others {
    send_topup(edit state, id, last_week, bought)
    answer_topup(edit state, id, :declined)
  }

  upload_line(edit state, "L", new_entry("listed.1", :failed, last_week))
  _ = shop.place_order(edit state, "unsent", purchase, actor)
}

// After `add_other_orders`, these name an attempt that has another phone, another amount or another
// line, or wasn't made.
pub const wrong_references: List<CarrierWord?> = [
  "p.1", "q.1", "listed.1", "declined.2", "unsent.1",
]

// ## Statements

pub fn new_entry(
  reference: CarrierWord?,
  status: LineStatus = :credited,
  at: Moment = start,
) -> Entry {
  Entry { at, reference, phone: purchase.phone, amount: purchase.amount, status }
}

// The entry, and the same with another time, another phone and another amount.
pub fn variations(entry: Entry, other_time: Moment) -> List<Entry> {
  [
    entry,
    Entry { ..entry, at: other_time },
    Entry { ..entry, phone: "254700000002" },
    Entry { ..entry, amount: 600 },
  ]
}

// Returns the reply.
pub fn upload_rows(
  edit state: State,
  rows: [(LineId, Entry)],
  day: time.Date = time.date(start),
  now: Moment = start,
) -> Text {
  statement = Statement { carrier: "mtn", day, entries: copy rows }
  matching.take_statement(edit state, statement, actor_at(now))
}

pub fn upload_line(edit state: State, id: LineId, entry: Entry) {
  _ = upload_rows(edit state, [(id, entry)])
}

// Stores a stray without matching it or making a review.
pub fn plant_stray(edit state: State, id: LineId, entry: Entry, problem: Problem = :unmatched) {
  state.save_line("mtn", id, Line { first: Version { day: time.date(start), entry }, problem })
}

pub fn new_closing(period: ClosedPeriod, count: Int, total: Int) -> Closing {
  Closing {
    carrier: "mtn",
    period,
    count: big.Integer.from_int(count),
    total: big.Integer.from_int(total),
  }
}
