// Tries every short sequence of answers and statement lines, against a model of conflict that takes
// no notice of their order.
import ./attempts { Answer, LineStatus }
import ./carriers { Carrier }
import ./fixtures {
  actor, add_other_orders, answer_topup, last_week, new_entry, purchase, rule_on, send_topup, start,
  state_sent_at, upload_line, wrong_references,
}
import ./names { CarrierWord, OrderId }
import ./orders { Outcome, Purchase }
import ./shop
import ./state { State }
import ./strays

const max_pieces = 4
const max_pieces_with_rulings = 3

// A piece of evidence about an order's first attempt.
type Piece = answer(OrderId, Answer) | line(OrderId?, LineStatus)

fn pieces_about(ids: [OrderId]) -> List<Piece> {
  var pieces = LineStatus.all.map(status => Piece.line(none, status))
  for id in ids {
    pieces.append([:answer(id, :credited), :answer(id, :failed)])
    for status in LineStatus.all { pieces.push(:line(id, status)) }
  }

  pieces
}

// Whether the lines that name no order can be given to orders so that no two pieces clash.
fn could_all_be_true(pieces: [Piece], ids: [OrderId]) -> Bool {
  for index, piece in pieces {
    :line(none, status) = piece else continue
    return ids.any(id => {
      could_all_be_true(pieces[..index] + [Piece.line(id, status)] + pieces[index + 1..], ids)
    })
  }

  every i in 0..pieces.size { not pieces[..i].any(earlier => clash(earlier, pieces[i])) }
}

fn clash(one: Piece, other: Piece) -> Bool {
  match (one, other) {
    (:line(a, _), :line(b, _)) => a == b
    (:answer(a, first), :answer(b, second)) => a == b and first != second
    (:answer(a, answer), :line(b, status)) | (:line(b, status), :answer(a, answer)) =>
      b == a and (answer is :credited) != (status is :credited)
  }
}

// The lines that aren't tied to an order take turns at the `loose_references`. Only a credit is
// given one that names a wrong order.
fn deliver(edit state: State, piece: Piece, number: Int, loose_references: [CarrierWord?]) {
  match piece {
    :answer(order, answer) => answer_topup(edit state, order, answer)
    :line(order, status) => {
      var reference = loose_references[number % loose_references.size]
      if status is not :credited and wrong_references.has(reference) { reference = none }
      if order is some(id) { reference = "{id}.1" }
      upload_line(edit state, "T{number}", new_entry(reference, status))
    }
  }
}

fn explore(state: State, ids: [OrderId], delivered: [Piece], loose_references: [CarrierWord?]) {
  has_conflict = ids.any(id => state.order(id).status() == "conflict")
  expect (delivered, has_conflict) == (delivered, not could_all_be_true(delivered, ids))
  if has_conflict or delivered.size == max_pieces { return }
  for piece in pieces_about(ids) {
    var next = copy state
    deliver(edit next, piece, delivered.size, loose_references)
    explore(next, ids, delivered + [piece], loose_references)
  }
}

// Puts the order in conflict by a line that's then dismissed, and rules on it.
fn dispute_and_rule(edit state: State, id: OrderId, outcome: Outcome) {
  upload_line(edit state, "X{id}", new_entry("{id}.7", :failed))
  _ = strays.dismiss(edit state, ("mtn", "X{id}"), "", actor)
  rule_on(edit state, id, outcome)
}

// Like `explore`, but staff may rule on an order that has no evidence, which counts as an answer.
// An old case may be reopened by evidence that agrees with it, so this only looks for missed
// conflicts.
fn explore_with_rulings(
  state: State,
  ids: [OrderId],
  delivered: [Piece],
  loose_references: [CarrierWord?],
) {
  if ids.any(id => state.order(id).status() == "conflict") { return }
  expect (delivered, could_all_be_true(delivered, ids)) == (delivered, true)
  if delivered.size == max_pieces_with_rulings { return }
  for piece in pieces_about(ids) {
    var next = copy state
    deliver(edit next, piece, delivered.size, loose_references)
    explore_with_rulings(next, ids, delivered + [piece], loose_references)

    if piece is :answer(id, answer) and state.order(id).status() == "sent" {
      var ruled = copy state
      dispute_and_rule(edit ruled, id, if answer is :credited { :credited } else { :failed })
      explore_with_rulings(ruled, ids, delivered + [piece], loose_references)
    }
  }
}

test "in whatever order evidence comes, there's a conflict just if it can't all be true" {
  set_time_limit(120s)
  ids = each<List<OrderId>>(["a"], ["a", "b"])

  // The lines are dated on day 0, which may be that of the first send or of either resend.
  days = each<List<Int>>([0], [0, 2], [-2, 0, 2], [-4, -2, 0])
  explore(state_sent_at(ids, days.map(day => start + 24h * day)), ids, [], [none])
}

test "the same holds whatever references the lines that name no order have" {
  set_time_limit(120s)
  ids = each<List<OrderId>>(["a"], ["a", "b"])
  var state = state_sent_at(ids, [start])
  state.declare_carrier("glo", Carrier {}, start)
  _ = shop.place_order(edit state, "g", Purchase { ..purchase, carrier: "glo" }, actor)
  explore(state, ids, [], each<List<CarrierWord?>>(["A.1"], ["a", "g.1"], ["g.1", none, "a"]))
}

test "the same holds if a credit has a reference that can't be right" {
  set_time_limit(120s)
  ids = each<List<OrderId>>(["a"], ["a", "b"])
  var state = state_sent_at(ids, [start])
  add_other_orders(edit state)
  explore(state, ids, [], each(wrong_references, wrong_references.reversed()))
}

test "a ruling on another dispute never hides a conflict" {
  ids = each<List<OrderId>>(["a"], ["a", "b"])
  explore_with_rulings(state_sent_at(ids, [start]), ids, [], [each<CarrierWord?>(none, "A.1")])
}

test "strays from another week never hide a conflict" {
  set_time_limit(120s)
  ids = each<List<OrderId>>(["a"], ["a", "b"])
  var state = state_sent_at(ids, [start])
  send_topup(edit state, "old", last_week)
  for id in ["O1", "O2"] {
    upload_line(edit state, id, new_entry(none, each(LineStatus.all), last_week))
  }

  if each(true, false) { dispute_and_rule(edit state, "old", each(Outcome.all)) }
  explore_with_rulings(state, ids, [], [none])
}
