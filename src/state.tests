// These tests break each rule in `State.rules` on purpose, which the commands never do.
import time
import ./attempts { Listing }
import ./matching
import ./statements { Entry, Statement }

const actor = Actor { name: "ann", now: Moment.epoch() }
const purchase = Purchase { carrier: "mtn", phone: "254700000001", amount: 500 }

// Returns whether the rules allow this edit, starting from a State in which the orders "a" and "b"
// have been sent, and the line T1 has settled "a".
fn is_allowed(make_edit: fn(edit State) fails Rejection) -> Bool {
  var before = State {}
  before.declare_carrier("mtn", Carrier {})
  for id in ["a", "b"] {
    var order = Order(purchase, actor.now)
    _ = order.start_job(Carrier {}, actor.now)
    before.save_order(id, order, actor, "sent")
  }

  upload(edit before, "T1", "a.1")

  var after = copy before, tx = saved_state.fake_tx("", actor.now)
  make_edit(edit after)
  saved_state.run_rules(before, after, edit tx)
  tx.broken_rule is none
}

fn upload(edit state: State, id: LineId, reference: Str) {
  entry = Entry { at: actor.now, reference, phone: purchase.phone, amount: 500, status: :credited }
  statement = Statement { carrier: "mtn", day: time.date(actor.now), entries: [(id, entry)] }
  _ = matching.take_statement(edit state, statement, actor)
}

test "a line can't be given to a second order, moved or removed" {
  expect is_allowed(state => upload(edit state, "T2", "b.1"))
  expect not is_allowed(state => {
    var order = state.order("b")
    order.record_listing(1, Listing { line: "T1", status: :credited }, Carrier {}, actor.now)
    state.save_order("b", order, actor, "matched")
  })

  expect not is_allowed(state => {
    line = state.line(("mtn", "T1"))
    state.save_line("mtn", "T1", Line { ..line, settles: Reference.read("b.1") })
  })

  expect not is_allowed(state => state.lines.remove(("mtn", "T1")))
}

test "an order can't be removed, or made to buy something else" {
  expect not is_allowed(state => state.orders.remove("b"))
  expect not is_allowed(state => {
    state.save_order("b", Order(Purchase { ..purchase, amount: 5 }, actor.now), actor, none)
  })
}

test "history can't be removed" {
  expect not is_allowed(state => state.history.remove(("a", 1)))
}
