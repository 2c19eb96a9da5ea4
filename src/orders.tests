import time
import ./disputes
import ./names { CarrierWord }
import ./state { Actor, State }
import ./statements { Entry, Line, Version }

test "an older build's ruling is reopened once by a stored stray that it didn't add up" {
  (reference, counted_garbled, expected) = each<(CarrierWord?, Bool, Text)>(
    (none, false, "failed"),
    ("A.1", false, "conflict"),
    ("A.1", true, "failed"),
    ("b.1", true, "conflict"),
    ("a.2", false, "failed"),
  )
  now = Moment.epoch()
  actor = Actor { name: "test", now }
  entry = Entry { at: now, reference, phone: "254700000001", amount: 5, status: :credited }

  var state = State.new(), order = Order(entry.purchase("mtn"), now)
  _ = order.start_job(Carrier {}, now)
  order.dispute(now)
  order.resolve(:failed, now)
  order.is_disputed_on_all_strays = counted_garbled
  order.is_disputed_on_misnamed = false
  state.save_order("a", order, actor, none)
  state.save_order("b", Order(entry.purchase("mtn"), now), actor, none)
  first = Version { day: time.date(now), entry }
  state.save_line("mtn", "T1", Line { first, problem: :unmatched })

  for status in [expected, "failed"] {
    disputes.review_order(edit state, copy state, "a", actor)
    order = state.order("a")
    expect order.status() == status
    if order.is_case() { order.resolve(:failed, now) }
    state.save_order("a", order, actor, none)
  }
}
