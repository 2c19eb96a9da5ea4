// Tries every short sequence of answers and statement lines, against a model of conflict that takes
// no notice of their order.
import time
import server/saved_state
import ./attempts { Answer, LineStatus }
import ./carriers { Carrier }
import ./connectors
import ./disputes
import ./fixtures {
  actor, actor_at, answer_topup, new_entry, purchase, rule_on, send_topup, start, upload_line,
  upload_rows, variations,
}
import ./loose
import ./names { CarrierWord, LineId, OrderId }
import ./orders { Outcome, Purchase }
import ./shop
import ./staff
import ./state { State }
import ./statements { Entry }
import ./strays
import ./timers

const max_pieces = 4
const max_pieces_with_rulings = 3
const last_week = start - 24h * 7

// After `add_other_orders`, these name an attempt that has another phone, another amount or another
// line, or wasn't made.
const wrong_references: List<CarrierWord?> = ["p.1", "q.1", "listed.1", "declined.2", "unsent.1"]

// A piece of evidence about an order's first attempt.
type Piece = answer(OrderId, Answer) | line(OrderId?, LineStatus)

fn pieces_about(ids: [OrderId]) -> List<Piece> {
  var pieces = LineStatus.all.map(status => Piece.line(none, status))
  for id in ids {
    pieces.append([:answer(id, :credited), :answer(id, :failed)])
    for status in LineStatus.all { pieces.push(:line(id, status)) }
  }

  pieces
}

// Whether the lines that name no order can be given to orders so that no two pieces clash.
fn could_all_be_true(pieces: [Piece], ids: [OrderId]) -> Bool {
  for index, piece in pieces {
    :line(none, status) = piece else continue
    return ids.any(id => {
      could_all_be_true(pieces[..index] + [Piece.line(id, status)] + pieces[index + 1..], ids)
    })
  }

  every i in 0..pieces.size { not pieces[..i].any(earlier => clash(earlier, pieces[i])) }
}

fn clash(one: Piece, other: Piece) -> Bool {
  match (one, other) {
    (:line(a, _), :line(b, _)) => a == b
    (:answer(a, first), :answer(b, second)) => a == b and first != second
    (:answer(a, answer), :line(b, status)) | (:line(b, status), :answer(a, answer)) =>
      b == a and (answer is :credited) != (status is :credited)
  }
}

// The lines that aren't tied to an order take turns at the `loose_references`. Only a credit is
// given one that names a wrong order.
fn deliver(edit state: State, piece: Piece, number: Int, loose_references: [CarrierWord?]) {
  match piece {
    :answer(order, answer) => answer_topup(edit state, order, answer)
    :line(order, status) => {
      var reference = loose_references[number % loose_references.size]
      if status is not :credited and wrong_references.has(reference) { reference = none }
      if order is some(id) { reference = "{id}.1" }
      upload_line(edit state, "T{number}", new_entry(reference, status))
    }
  }
}

fn explore(state: State, ids: [OrderId], delivered: [Piece], loose_references: [CarrierWord?]) {
  has_conflict = ids.any(id => state.order(id).status() == "conflict")
  expect (delivered, has_conflict) == (delivered, not could_all_be_true(delivered, ids))
  if has_conflict or delivered.size == max_pieces { return }
  for piece in pieces_about(ids) {
    var next = copy state
    deliver(edit next, piece, delivered.size, loose_references)
    explore(next, ids, delivered + [piece], loose_references)
  }
}

// Puts the order in conflict by a line that's then dismissed, and rules on it.
fn dispute_and_rule(edit state: State, id: OrderId, outcome: Outcome) {
  upload_line(edit state, "X{id}", new_entry("{id}.7", :failed))
  _ = strays.dismiss(edit state, ("mtn", "X{id}"), "", actor)
  rule_on(edit state, id, outcome)
}

// Like `explore`, but staff may rule on an order that has no evidence, which counts as an answer.
// An old case may be reopened by evidence that agrees with it, so this only looks for missed
// conflicts.
fn explore_with_rulings(
  state: State,
  ids: [OrderId],
  delivered: [Piece],
  loose_references: [CarrierWord?],
) {
  if ids.any(id => state.order(id).status() == "conflict") { return }
  expect (delivered, could_all_be_true(delivered, ids)) == (delivered, true)
  if delivered.size == max_pieces_with_rulings { return }
  for piece in pieces_about(ids) {
    var next = copy state
    deliver(edit next, piece, delivered.size, loose_references)
    explore_with_rulings(next, ids, delivered + [piece], loose_references)

    if piece is :answer(id, answer) and state.order(id).status() == "sent" {
      var ruled = copy state
      dispute_and_rule(edit ruled, id, if answer is :credited { :credited } else { :failed })
      explore_with_rulings(ruled, ids, delivered + [piece], loose_references)
    }
  }
}

// A State in which each order has been sent at each of these times, under one reference.
fn sent_at(ids: [OrderId], times: [Moment]) -> State {
  var state = State.new()
  state.declare_carrier("mtn", Carrier { dedup_seconds: 7 * 86_400 }, times[0])
  for id in ids {
    _ = shop.place_order(edit state, id, purchase, actor_at(times[0]))
  }

  for now in times {
    var tx = saved_state.fake_tx("", now)
    for id in ids {
      while state.order(id).queued_since() is none { timers.wake(edit state, edit tx, id) }
    }

    for _ in ids {
      expect connectors.take_job(edit state, "mtn", actor_at(now)) is not none
    }
  }

  state
}

test "in whatever order evidence comes, there's a conflict just if it can't all be true" {
  set_time_limit(120s)
  ids = each<List<OrderId>>(["a"], ["a", "b"])

  // The lines are dated on day 0, which may be that of the first send or of either resend.
  days = each<List<Int>>([0], [0, 2], [-2, 0, 2], [-4, -2, 0])
  explore(sent_at(ids, days.map(day => start + 24h * day)), ids, [], [none])
}

test "the same holds whatever references the lines that name no order have" {
  set_time_limit(120s)
  ids = each<List<OrderId>>(["a"], ["a", "b"])
  var state = sent_at(ids, [start])
  state.declare_carrier("glo", Carrier {}, start)
  _ = shop.place_order(edit state, "g", Purchase { ..purchase, carrier: "glo" }, actor)
  explore(state, ids, [], each<List<CarrierWord?>>(["A.1"], ["a", "g.1"], ["g.1", none, "a"]))
}

// None of these orders can explain a credit for the purchase.
fn add_other_orders(edit state: State) {
  others: List<(OrderId, Purchase)> = [
    ("p", Purchase { ..purchase, phone: "254700000002" }),
    ("q", Purchase { ..purchase, amount: 600 }),
    ("listed", purchase),
    ("declined", purchase),
  ]
  for (id, bought) in others {
    send_topup(edit state, id, last_week, bought)
    answer_topup(edit state, id, :declined)
  }

  upload_line(edit state, "L", new_entry("listed.1", :failed, last_week))
  _ = shop.place_order(edit state, "unsent", purchase, actor)
}

test "the same holds if a credit has a reference that can't be right" {
  set_time_limit(120s)
  ids = each<List<OrderId>>(["a"], ["a", "b"])
  var state = sent_at(ids, [start])
  add_other_orders(edit state)
  explore(state, ids, [], each(wrong_references, wrong_references.reversed()))
}

test "any version of a line stops a retry if it's a credit that may be the order's own" {
  set_time_limit(120s)
  var initial = sent_at(["a"], [start])
  add_other_orders(edit initial)
  is_answer_first = each(true, false)
  if is_answer_first { answer_topup(edit initial, "a", :failed) }

  references = wrong_references + [none, "A.1", "declined.1"]
  contents = references.flat_map(reference => LineStatus.all.map(status => (reference, status)))
  for first in contents {
    if first.0 is none { continue }  // That line may be matched with a.1, and not be a stray.
    for second in contents {
      var state = copy initial
      for (reference, status) in [first, second] {
        upload_line(edit state, "T1", new_entry(reference, status))
      }

      expect_loose_versions_indexed(state, "T1")
      answer_topup(edit state, "a", :failed)
      is_own = [first, second].any(it => it.1 is :credited and it.0 != "declined.1")
      is_too_many = first != second and [first, second].all(it => it.0 is none | some("A.1"))
      expect (first, second, state.order("a").status())
        == (first, second, if is_own or is_too_many { "conflict" } else { "queued" })
    }
  }
}

test "a ruling on another dispute never hides a conflict" {
  ids = each<List<OrderId>>(["a"], ["a", "b"])
  explore_with_rulings(sent_at(ids, [start]), ids, [], [each<CarrierWord?>(none, "A.1")])
}

test "strays from another week never hide a conflict" {
  set_time_limit(120s)
  ids = each<List<OrderId>>(["a"], ["a", "b"])
  var state = sent_at(ids, [start])
  send_topup(edit state, "old", last_week)
  for id in ["O1", "O2"] {
    upload_line(edit state, id, new_entry(none, each(LineStatus.all), last_week))
  }

  if each(true, false) { dispute_and_rule(edit state, "old", each(Outcome.all)) }
  explore_with_rulings(state, ids, [], [none])
}

// Tries each statement that has the line T1 once or twice, for any of three days.
fn explore_repeats(state: State, reference: CarrierWord?, uploads_left: Int) {
  if uploads_left == 0 { return }
  contents: List<List<LineStatus>> = [
    [:credited],
    [:failed],
    [:reversed],
    [:credited, :failed],
    [:failed, :credited],
  ]
  for statuses in contents {
    rows = statuses.map(status => {
      id: LineId = "T1"
      (id, new_entry(reference, status))
    })

    for days_later in 0..3 {
      day = time.date(start + 24h * days_later)
      var once = copy state
      _ = upload_rows(edit once, rows, day)
      var twice = copy once
      expect upload_rows(edit twice, rows, day) == "OK matched=0 repeated={rows.size} stray=0"
      expect twice.line(("mtn", "T1")) == once.line(("mtn", "T1"))
      expect staff.show(twice, "a", 0) == staff.show(once, "a", 0)
      explore_repeats(once, reference, uploads_left - 1)
    }
  }
}

test "whatever versions a line has had, repeating the latest upload changes nothing" {
  explore_repeats(sent_at(["a"], [start]), each<CarrierWord?>("a.1", "A.1", none), 3)
}

fn possible_versions() -> List<Entry> {
  references: List<CarrierWord?> = [none, "A.1", "a.1"]
  var entries = List<Entry>()
  for reference in references {
    for status in [LineStatus.credited, LineStatus.failed] {
      entries.append(variations(new_entry(reference, status), start + 24h * 7))
    }
  }

  entries
}

fn expect_loose_versions_indexed(state: State, id: LineId) {
  line = state.line(("mtn", id))
  for stray in line.strays(id) {
    entry = stray.version.entry
    if loose.is_loose(state, "mtn", id, entry) { expect loose.is_worth_indexing(line, entry) }
  }
}

test "whatever a correction changes, its upload leaves no conflict for a later check to find" {
  set_time_limit(120s)
  var initial = sent_at(["a", "b"], [start])
  answer_topup(edit initial, "a", each(:credited, :failed, :unknown))
  answer_topup(edit initial, "b", each(:credited, :failed, :declined))
  if each(true, false) { upload_line(edit initial, "T2", new_entry("b.1", :failed)) }

  is_dismissed = each(false, true)
  for first in possible_versions() {
    var listed = copy initial
    upload_line(edit listed, "T1", first)
    if is_dismissed {
      _ = strays.dismiss(edit listed, ("mtn", "T1"), "", actor) catch _ { continue }
    }

    for second in possible_versions() {
      var state = copy listed
      upload_line(edit state, "T1", second)
      for id in ["a", "b"] {
        is_missed = disputes.has_objection(state, id) and state.order(id).status() != "conflict"
        expect (first, second, is_missed) == (first, second, false)
      }

      expect_loose_versions_indexed(state, "T1")
    }
  }
}

// Tries each statement that begins with these rows. `in_parts` has had them one at a time.
fn explore_statements(initial: State, in_parts: State, rows: [(LineId, Entry)]) {
  var whole = copy initial
  _ = upload_rows(edit whole, rows)
  for (id, _) in rows {
    expect (rows, whole.line(("mtn", id)).versions())
      == (rows, in_parts.line(("mtn", id)).versions())
  }

  expect upload_rows(edit whole, rows) == "OK matched=0 repeated={rows.size} stray=0"
  if rows.size == max_pieces { return }
  for entry in possible_versions() {
    if entry.at != start or entry.purchase("mtn") != purchase { continue }
    for id in ["T1", "T2"] {
      var next = copy in_parts, longer = copy rows
      upload_line(edit next, id, entry)
      longer.push((id, entry))
      explore_statements(initial, next, longer)
    }
  }
}

test "a statement gives each line the versions that it would if it were sent a row at a time" {
  set_time_limit(120s)
  initial = sent_at(["a"], [start])
  explore_statements(initial, initial, [])
}
