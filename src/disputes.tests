import tasks
import server/saved_state
import server/scenarios { wait }
import ./carriers { Carrier }
import ./connectors
import ./fixtures {
  actor, answer_topup, new_entry, new_state, plant_stray, purchase, send_topup, start,
}
import ./names { CarrierWord }
import ./statements { Problem }
import ./scenes {
  answer, hours_before, line, next_job, other_phone, place, reconnect_all, rule, send,
  send_attempts, status, two_days_later, upload, with_carrier, with_unresolved_orders,
  without_times,
}
import ./timers

with scenarios

fn two_credits() -> List<Text> { [line("T1", "-"), line("T2", "-")] }

test "two credits for two attempts conflict with a failure of either, whichever comes first" {
  failure = each("failed", "declined")
  is_upload_first = each(true, false)
  with_unresolved_orders(["a", "b"], () => {
    answer("a.1 1 credited")
    if not is_upload_first { answer("b.1 1 {failure}") }
    expect upload(two_credits()) == "OK matched=0 repeated=0 stray=2"
    if is_upload_first {
      expect status("b") == "unresolved"
      answer("b.1 1 {failure}")
    }

    expect (status("a"), status("b")) == ("credited", "conflict")
    wait(2s)
    expect next_job() == "none"
    expect send("shop", "OUTCOMES") == "OK 1\na 1 credited"
    expect without_times(send("ann", "SHOW b"))
      .contains(" conflict disputed ambiguous statement 2027-03-01 line T1 - ")
  })
}

test "a failure and the statement that contradicts it may come at once" {
  with_unresolved_orders(["a", "b"], () => {
    simulate(only: [], () => {
      _ = tasks.all(() => upload(two_credits()), () => answer("b.1 1 failed"))
    })

    wait(2s)
    expect (status("b"), next_job()) == ("conflict", "none")
  })
}

test "a credit that a twin explains doesn't hold up a retry" {
  twin_answer = each("credited", "unknown")
  with_unresolved_orders(["a", "b"], () => {
    answer("a.1 1 {twin_answer}")
    _ = upload([line("T1", "-"), line("T0", "-", at: "2026-01-01T00:00:00Z")])
    answer("b.1 1 failed")
    wait(2s)
    expect next_job() == "topup b.2 1"
  })
}

test "a retry is stopped once its twin no longer explains the credit" {
  (client, request) = each(
    ("mtn/a", "ANSWER a.1 1 declined"),
    ("ann", "RESOLVE a 3 failed by phone"),
    ("ann", "ASSIGN mtn T2 a.1"),
    ("ann", "STATEMENT mtn 2027-03-01 1\n{line("T3", "a.1")}"),
  )
  with_unresolved_orders(["a", "b"], () => {
    // T2 is too early to be added up, but staff can still assign it.
    _ = upload([line("T1", "-"), line("T2", "x", at: hours_before)])
    answer("b.1 1 failed")
    expect status("b") == "queued"
    expect send(client, request).starts_with("OK")
    expect status("b") == "conflict"
  })
}

test "a line with no reference conflicts with an answer, whichever comes first" {
  (answered, listed) =
    each(("credited", "failed"), ("credited", "reversed"), ("failed", "credited"))
  is_line_first = each(true, false)
  with_unresolved_orders(["a"], () => {
    if not is_line_first { answer("a.1 1 {answered}") }
    _ = upload([line("T1", "-", listed)])
    if is_line_first { answer("a.1 1 {answered}") }
    expect (status("a"), send("shop", "OUTCOMES")) == ("conflict", "OK 0")
  })
}

test "a line with no reference conflicts with a ruling, and a second ruling stands" {
  is_line_first = each(true, false)
  with_unresolved_orders(["a"], () => {
    if not is_line_first { rule("a", "credited") }
    _ = upload([line("T1", "-", "failed")])
    if is_line_first { rule("a", "credited") }
    expect (status("a"), send("shop", "OUTCOMES")) == ("conflict", "OK 0")
    rule("a", "credited")
    expect send("shop", "OUTCOMES") == "OK 1\na 1 credited"
  })
}

test "a ruling on strays is reopened by a new stray, and not by news of a twin" {
  with_unresolved_orders(["a", "b"], () => {
    answer("b.1 1 failed")
    _ = upload(two_credits())
    rule("b", "failed")
    answer("a.1 1 credited")
    _ = upload(two_credits() + [line("T3", "a.1")])
    expect status("b") == "failed"
    _ = upload([line("T4", "-")])
    expect status("b") == "conflict"
  })
}

// Puts the order in conflict with a line that has nothing to do with its other strays.
fn dispute_by_misfit(id: Str) {
  _ = upload([line("X", "{id}.7", "failed")])
  expect send("ann", "DISMISS mtn X a typo") == "OK"
}

test "a ruling on a dispute is reopened once a twin no longer explains a stray" {
  is_line_first = each(true, false)
  with_unresolved_orders(["a", "b"], () => {
    dispute_by_misfit("a")
    if not is_line_first { rule("a", "failed") }
    _ = upload([line("T1", "-")])
    if is_line_first { rule("a", "failed") }
    expect status("a") == "failed"

    _ = upload([line("T2", "b.1")])
    expect (status("a"), status("b")) == ("conflict", "credited")
    rule("a", "failed")
    answer("b.1 1 credited")
    expect status("a") == "failed"
  })
}

test "a ruling on a dispute doesn't overrule a stray that came while the person was deciding" {
  with_unresolved_orders(["a", "b"], () => {
    answer("b.1 1 declined")
    dispute_by_misfit("a")
    expect send("ann", "CASES") == "OK 1\na mtn 254700000001 500 conflict - 4"
    _ = upload([line("T1", "-")], by: "bo")
    expect send("ann", "RESOLVE a 4 failed by phone") == "OK"
    expect (status("a"), send("shop", "OUTCOMES")) == ("conflict", "OK 0")
  })
}

test "a credit stops a retry, even if the attempt has another line or the credit is a correction" {
  id = each("T1", "T2")
  is_answer_first = each(true, false)
  with_unresolved_orders(["a"], () => {
    if is_answer_first { answer("a.1 1 failed") }
    _ = upload([line("T1", "-", "failed"), line(id, "-")])
    if not is_answer_first { answer("a.1 1 failed") }
    wait(2s)
    expect (status("a"), next_job()) == ("conflict", "none")
  })
}

test "more lines than attempts put the orders in conflict, even if they all agree" {
  with_unresolved_orders(["a", "b"], () => {
    _ = upload(two_credits() + [line("T3", "-")])
    expect (status("a"), status("b")) == ("conflict", "conflict")
  })
}

test "an old contradiction doesn't hide that a later order was credited twice" {
  with_unresolved_orders(["a"], () => {
    _ = upload([line("T0", "-", "failed")])
    answer("a.1 1 credited")
    rule("a", "credited")
    wait(48h)
    reconnect_all()

    place("b")
    expect next_job() == "topup b.1 1"
    _ = upload(["T1", "T2"].map(id => line(id, "-", at: two_days_later)))
    expect (status("a"), status("b")) == ("credited", "conflict")
  })
}

test "more lines than can be added up are still too many for two attempts" {
  with_unresolved_orders(["a", "b"], () => {
    _ = upload(List.filled_by(links.max_linked + 1, i => line("T{i}", "-")))
    answer("a.1 1 credited")
    answer("b.1 1 failed")
    expect (status("a"), status("b")) == ("conflict", "conflict")
  })
}

test "a stray that's dismissed, or is for another purchase or day, holds up no order" {
  reference = each("-", "A.1")
  with_carrier("pause=1", () => {
    _ = upload([
      line("T1", reference),
      line("T2", reference, amount: 50),
      line("T3", reference, phone: other_phone),
      line("T4", reference, at: two_days_later),
    ])
    _ = upload([line("T1", reference)], carrier: "glo")
    expect send("ann", "DISMISS mtn T1 not ours") == "OK"
    place("a")
    expect next_job() == "topup a.1 1"
    answer("a.1 1 failed")
    wait(2s)
    expect next_job() == "topup a.2 1"
  })
}

test "a stray that a twin may explain only holds up an order if too many are linked to it" {
  reference = each("-", "A.1")
  (year, expected) = each((2026, ["credited", "queued"]), (2027, ["conflict", "conflict"]))
  at = "{year}-03-01T09:01:00Z"
  with_unresolved_orders(["a", "b"], () => {
    answer("a.1 1 credited")
    others = List.filled_by(links.max_linked, i => line("T{i}", reference, "failed", at))
    _ = upload(others + [line("U", reference)])
    answer("b.1 1 failed")
    expect (status("a"), status("b")) == (expected[0], expected[1])
  })
}

test "a retry is stopped by a stray that no review has seen yet" {
  reference = each<CarrierWord?>(none, "A.1", "a", "b.1")
  problems: List<Problem> = if reference == "b.1" {
    [:mismatch, :duplicate]
  } else {
    [:ambiguous, :unmatched]
  }

  var state = new_state(), tx = saved_state.fake_tx("", start)
  send_topup(edit state, "a")
  answer_topup(edit state, "a", :failed)
  timers.wake(edit state, edit tx, "a")

  state.add_order("b", purchase, actor)
  plant_stray(edit state, "T1", new_entry(reference), each(problems))
  expect state.first_in_queue("mtn") == "a"
  expect connectors.take_job(edit state, "mtn", actor) is none
  expect state.order("a").status() == "conflict"
}

test "an order that was listed before it was placed isn't sent" {
  with_carrier("pause=1", () => {
    _ = upload([line("T1", "a.1"), line("T2", "x"), line("T2", "b.2"), line("T3", "c.1")])
    _ = upload([line("T1", "c.1")], carrier: "glo")
    expect send("ann", "DISMISS mtn T3 not ours") == "OK"
    for id in ["a", "b"] {
      expect send("shop", "ORDER {id} mtn 254700000001 500") == "OK conflict"
    }

    place("c")
    expect [next_job(), next_job()] == ["topup c.1 1", "none"]
  })
}

test "a ruling is stale if another stray has contradicted the order meanwhile" {
  with_unresolved_orders(["a", "b"], () => {
    answer("b.1 1 failed")
    _ = upload(two_credits())
    expect send("ann", "CASES a") == "OK 1\nb mtn 254700000001 500 conflict - 5"
    _ = upload([line("T3", "-")])
    expect send("ann", "RESOLVE b 5 failed by phone") == "ERR stale"
  })
}

test "a credit with a garbled reference stops a retry" {
  reference = each("A.1", "a")
  with_unresolved_orders(["a"], () => {
    answer("a.1 1 failed")
    expect upload([line("T1", reference)]) == "OK matched=0 repeated=0 stray=1"
    expect (status("a"), send("mtn/a", "TAKE 2")) == ("conflict", "OK none")
    expect send("ann", "STRAYS").starts_with("OK 1\nmtn T1 unmatched ")
  })
}

test "a credit with a garbled reference settles nothing, but contradicts a late failure" {
  with_unresolved_orders(["a"], () => {
    _ = upload([line("T1", "A.1")])
    expect status("a") == "unresolved"
    answer("a.1 1 failed")
    expect (status("a"), send("mtn/a", "TAKE 2")) == ("conflict", "OK none")
  })
}

test "a credited order explains one credit with a garbled reference, and not two" {
  with_unresolved_orders(["a"], () => {
    answer("a.1 1 credited")
    _ = upload([line("T1", "A.1")])
    expect status("a") == "credited"
    _ = upload([line("T2", "A.1")])
    expect status("a") == "conflict"
  })
}

test "failures that name an order aren't added up, and hide no other stray, whenever it was placed" {
  is_placed_first = each(true, false)
  listed = each("failed", "reversed")
  with_unresolved_orders(["a", "b"], () => {
    answer("a.1 1 credited")
    if is_placed_first { place("z") }
    _ = upload(List.filled_by(links.max_linked + 1, i => line("S{i}", "z.1", listed)))
    expect send("shop", "ORDER z mtn 254700000001 500") == "OK conflict"

    _ = upload([line("T1", "x")])
    answer("b.1 1 failed")
    expect status("b") == "queued"
    _ = upload([line("T2", "x")])
    expect status("b") == "conflict"
  })
}

test "a credit under the reference of another phone's order stops a retry" {
  with_carrier("pause=1", () => {
    place("a", other_phone)
    expect next_job() == "topup a.1 1"
    answer("a.1 1 credited")
    send_attempts(["b.1 failed"])
    expect upload([line("T1", "a.1")]) == "OK matched=0 repeated=0 stray=1"
    expect send("ann", "STRAYS").starts_with("OK 1\nmtn T1 mismatch ")
    expect (status("a"), status("b")) == ("conflict", "conflict")
    expect send("mtn/a", "TAKE 2") == "OK none"
  })
}

test "a second credit under a twin's reference stops a retry, and settles nothing" {
  (said, expected) =
    each(("failed", "conflict"), ("credited", "credited"), ("unknown", "unresolved"))
  with_carrier("pause=1", () => {
    send_attempts(["a.1 credited", "b.1 {said}"])
    expect upload([line("T1", "a.1"), line("T2", "a.1")]) == "OK matched=1 repeated=0 stray=1"
    expect send("ann", "STRAYS").starts_with("OK 1\nmtn T2 duplicate ")
    expect (status("a"), status("b")) == ("conflict", expected)
    expect send("mtn/a", "TAKE 2") == "OK none"
  })
}

test "a second credit for an attempt is one event, and one ruling settles it" {
  with_carrier("pause=1", () => {
    send_attempts(["a.1 credited"])
    _ = upload([line("T1", "a.1"), line("T2", "a.1")])
    expect send("ann", "RESOLVE a 5 credited by phone") == "OK"
    expect status("a") == "credited"
  })
}

test "a changed credit only counts against a twin once its attempt has another line" {
  with_carrier("pause=1", () => {
    send_attempts(["a.1 credited", "b.1 credited", "c.1 failed"])
    _ = upload([line("T1", "a.1"), line("T1", "a.1", at: "2027-03-01T09:02:00Z")])
    _ = upload([line("T2", "x", "failed"), line("T2", "b.1")])
    expect ["a", "b", "c"].map(id => status(id)) == ["conflict", "conflict", "queued"]
    expect upload([line("T3", "b.1")]) == "OK matched=1 repeated=0 stray=0"
    expect status("c") == "conflict"
  })
}

test "correcting a line's phone or amount weighs its first version at once" {
  correction = each(line("T1", "-", amount: 600), line("T1", "-", phone: other_phone))
  with_carrier("pause=1", () => {
    send_attempts(["a.1 credited", "b.1 failed"])
    expect upload([line("T1", "-"), line("T2", "b.1", "failed")])
      == "OK matched=2 repeated=0 stray=0"
    _ = upload([correction])
    expect send("ann", "CASES").count(" 500 conflict ") == 2
  })
}

test "a correction to another amount reopens a ruling just if it brings a dismissed credit back" {
  is_dismissed = each(true, false)
  with_carrier("pause=1", () => {
    send_attempts(["a.1 declined"])
    _ = upload([line("T1", "A.1"), line("T2", "A.1")])
    rule("a", "failed")
    if is_dismissed { expect send("ann", "DISMISS mtn T1 not ours") == "OK" }
    _ = upload([line("T1", "A.1", amount: 600)])
    expect status("a") == if is_dismissed { "conflict" } else { "failed" }
  })
}

test "an upload reopens a ruling just if one of its strays is in time for the order" {
  times = ["03-01T08:00", "03-01T08:56", "03-02T08:59", "03-02T10:00"]
  chosen = [each(0..4), each(0..4)]
  with_carrier("pause=1", () => {
    send_attempts(["a.1 declined"])
    _ = upload([line("T1", "A.1")])
    rule("a", "failed")
    _ = upload(List.filled_by(2, i => line("U{i}", "x", at: "2027-{times[chosen[i]]}:00Z")))
    expect status("a") == if chosen.any(it => it is 1 | 2) { "conflict" } else { "failed" }
  })
}

test "old strays don't count toward an order's limits" {
  with_carrier("pause=1", () => {
    _ = upload(List.filled_by(201, i => line("O{i}", "-", at: "2027-02-26T09:01:00Z")))
    send_attempts(["a.1 failed", "a.2 credited"])
    expect upload([line("T1", "-", "failed"), line("T2", "-")]) == "OK matched=0 repeated=0 stray=2"
    expect (status("a"), send("ann", "CASES")) == ("credited", "OK 0")
    _ = upload([line("T3", "-")])
    expect status("a") == "conflict"
  })
}

test "an older build's ruling is reopened once by a stored stray that it didn't add up" {
  (reference, counted_garbled, expected) = each<(CarrierWord?, Bool, Text)>(
    (none, false, "failed"),
    ("A.1", false, "conflict"),
    ("A.1", true, "failed"),
    ("b.1", true, "conflict"),
    ("a.2", false, "failed"),
  )
  var state = new_state(), order = Order(purchase, start)
  _ = order.start_job(Carrier {}, start)
  orders.dispute_as_older_build(edit order, start, counted_garbled)
  order.resolve(:failed, start)
  state.save_order("a", order, actor, none)
  state.add_order("b", purchase, actor)
  plant_stray(edit state, "T1", new_entry(reference))

  for status in [expected, "failed"] {
    review_order(edit state, copy state, "a", actor)
    order = state.order("a")
    expect order.status() == status
    if order.is_case() { order.resolve(:failed, start) }
    state.save_order("a", order, actor, none)
  }
}
