// These tests break each rule in `State.rules` on purpose, which the commands never do.
import time
import ./attempts { Listing }
import ./fixtures {
  actor, actor_at, new_entry, new_state, purchase, send_topup, start, upload_line,
}

// Returns whether the rules allow this edit, starting from a State in which the orders "a" and "b"
// have been sent, and the line T1 has settled "a".
fn is_allowed(make_edit: fn(edit State) fails Rejection) -> Bool {
  var before = new_state()
  for id in ["a", "b"] { send_topup(edit before, id) }
  upload_line(edit before, "T1", new_entry("a.1"))

  var after = copy before, tx = saved_state.fake_tx("", start)
  make_edit(edit after)
  saved_state.run_rules(before, after, edit tx)
  tx.broken_rule is none
}

test "a line can't be given to a second order, moved or removed" {
  expect is_allowed(state => upload_line(edit state, "T2", new_entry("b.1")))
  expect not is_allowed(state => {
    var order = state.order("b")
    order.record_listing(1, Listing { line: "T1", status: :credited }, Carrier {}, start)
    state.save_order("b", order, actor, "matched")
  })

  expect not is_allowed(state => {
    line = state.line(("mtn", "T1"))
    state.save_line("mtn", "T1", Line { ..line, settles: Reference.read("b.1") })
  })

  expect not is_allowed(state => state.lines.remove(("mtn", "T1")))
}

test "a line can't be rewritten" {
  expect not is_allowed(state => {
    var line = state.line(("mtn", "T1"))
    line.first.entry.status = :failed
    state.save_line("mtn", "T1", line)
  })
}

test "an order can't be removed, or made to buy something else" {
  expect not is_allowed(state => state.orders.remove("b"))
  expect not is_allowed(state => {
    var order = Order(Purchase { ..purchase, amount: 5 }, start)
    _ = order.start_job(Carrier {}, start)
    state.orders.put("b", order)
  })
}

test "history can't be removed" {
  expect not is_allowed(state => state.history.remove(("a", 1)))
}

test "a closed period can't be removed, or have a credit that nobody has confirmed or can see" {
  period = ClosedPeriod { day: time.date(start), from: start, to: start + 1h }
  is_reviewed = each(true, false)
  expect is_reviewed == is_allowed(state => {
    state.finish_close("mtn", period)
    var order = state.order("b")
    _ = order.record_answer(1, 1, :credited, Carrier {}, start)
    state.save_order("b", order, actor, "answered")
    if is_reviewed { unlisted.review_credit(edit state, "b", actor) }
  })

  var before = State {}
  before.finish_close("mtn", period)
  var after = copy before, tx = saved_state.fake_tx("", start)
  after.closed_periods.remove(("mtn", period.from, period.to))
  saved_state.run_rules(before, after, edit tx)
  expect tx.broken_rule is not none
}

// One order, at each point in its life.
fn life_of_order() -> List<Order> {
  (carrier, now) = (Carrier { takes_inquiries: true }, start)
  var order = Order(purchase, now)
  var life: List<Order> = [order]
  for step in 0..12 {
    match step {
      0 | 2 | 4 => {
        order.wake(carrier, now)
        expect order.start_job(carrier, now) is not none
      }
      1 => _ = order.record_answer(1, 1, :unknown, carrier, now)
      3 => _ = order.record_answer(1, 2, :failed, carrier, now)
      5 => _ = order.record_answer(2, 1, :credited, carrier, now)
      6 => _ = order.acknowledge(1)
      7 | 9 => order.dispute(now)
      8 => order.resolve(:credited, now)
      10 => order.resolve(:failed, now)
      else => _ = order.acknowledge(2)
    }

    life.push(order)
  }

  life
}

test "an order can be replaced by a later copy, and never by a fresh or older one" {
  life = life_of_order()
  for i, stored in life {
    for j, replacement in life {
      var before = State {}
      before.orders.put("a", stored)
      var after = copy before, tx = saved_state.fake_tx("", start)
      after.orders.put("a", replacement)
      saved_state.run_rules(before, after, edit tx)
      expect (i, j, tx.broken_rule is none) == (i, j, i <= j)
    }
  }
}

test "an order can't lose its statement line" {
  expect not is_allowed(state => {
    var order = state.order("b")
    _ = order.record_answer(1, 1, :credited, Carrier {}, start)
    state.orders.put("a", order)
  })
}

test "an older build's latest save is taken from its history, in whatever order that is" {
  var state = new_state()
  for (id, delay) in [("a", 1h), ("b", 3h), ("c", 2h)] {
    state.add_order(id, purchase, actor_at(start + delay))
  }

  state.recall_latest_save()
  expect state.latest_save == start + 3h
}
