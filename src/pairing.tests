import tasks
import server/scenarios { move_clock }
import ./scenes {
  answer, close_day, line, next_job, place, rule, send, send_attempts, show_day, status,
  two_days_later, upload, with_carrier,
}

with scenarios

// The attempt that each of these lines settles, or "-".
fn settled(ids: [Str]) -> Text {
  ids.map(id => "{send("ann", "LINE mtn {id}").cut_text("\nsettles ").1 else "-"}").join(" ")
}

// A line with no reference, at this time of the day in which a scene begins at 09:00.
fn line_at(id: Str, clock: Str, said: Str) -> Text {
  line(id, "-", said, at: "2027-03-01T{clock}:00Z")
}

test "a repeat buyer's lines are paired in order of time" {
  with_carrier("pause=1", () => {
    send_attempts(["a.1 failed", "a.2 credited", "b.1 credited"])
    expect upload([line("T3", "-"), line("T2", "-"), line("T1", "-", "failed")])
      == "OK matched=0 repeated=0 stray=3"
    expect close_day("3 1000") == "OK paired=3 unlisted=0 sold=1000"
    expect (send("ann", "STRAYS"), settled(["T1", "T2", "T3"])) == ("OK 0", "a.1 a.2 b.1")
    expect show_day() == "OK closed lines=3 billed=1000 matched=1000 stray=0 dismissed=0"
    expect send("shop", "OUTCOMES") == "OK 2\na 1 credited\nb 1 credited"
    expect close_day("3 1000") == "OK paired=0 unlisted=0 sold=1000"

    // As with any matched line that has no reference, a change disputes the twin too.
    _ = upload([line("T2", "-", "failed")])
    expect (status("a"), status("b")) == ("conflict", "conflict")
  })
}

test "a failed attempt may be left over" {
  with_carrier("pause=1", () => {
    send_attempts(["a.1 failed", "a.2 credited", "b.1 credited"])
    _ = upload([line("T2", "-"), line("T3", "-")])
    expect close_day("2 1000") == "OK paired=2 unlisted=0 sold=1000"
    expect settled(["T2", "T3"]) == "a.2 b.1"
  })
}

test "the order of time isn't that of ids, and runs across credits and failures" {
  with_carrier("pause=1", () => {
    send_attempts(["d.1 declined", "c.1 credited", "b.1 credited", "a.1 declined"])
    _ = upload([
      line_at("T1", "09:03", "failed"),
      line_at("T2", "09:02", "credited"),
      line_at("T3", "09:01", "credited"),
    ])
    expect close_day("3 1000") == "OK paired=3 unlisted=0 sold=1000"
    expect settled(["T1", "T2", "T3"]) == "a.1 b.1 c.1"
  })
}

test "lines that can't be paired in order of time are paired in another way" {
  with_carrier("pause=1", () => {
    send_attempts(["a.1 failed", "a.2 credited", "b.1 credited"])
    _ = upload([line("T1", "-"), line("T2", "-"), line("T3", "-", "failed")])
    expect close_day("3 1000") == "OK paired=3 unlisted=0 sold=1000"
    expect settled(["T1", "T2", "T3"]) == "a.2 b.1 a.1"
  })
}

test "an attempt is left for a stray that has no other" {
  (reference, day, bill) = each(("A.1", "2027-03-01", "2 0"), ("-", "2027-03-02", "1 0"))
  with_carrier("pause=1", () => {
    send_attempts(["a.1 declined"])
    move_clock(1h)
    send_attempts(["b.1 declined"])
    _ = upload([line("X1", reference, "failed")], day: day)
    _ = upload([line_at("T1", "10:01", "failed")])
    expect close_day(bill) == "OK paired=1 unlisted=0 sold=0"
    expect (settled(["T1"]), send("ann", "CASES")) == ("b.1", "OK 0")
  })
}

test "the lines stay in order of time when an attempt is left for another stray" {
  with_carrier("pause=1", () => {
    send_attempts(["a.1 declined"])
    move_clock(1h)
    send_attempts(["b.1 declined", "c.1 declined"])
    _ = upload([line("X1", "A.1", "failed")])
    _ = upload([line_at("T1", "10:01", "failed"), line_at("T2", "10:02", "failed")])
    expect close_day("3 0") == "OK paired=2 unlisted=0 sold=0"
    expect settled(["T1", "T2"]) == "b.1 c.1"
  })
}

test "where strays already don't add up, a line isn't put where one would contradict it" {
  with_carrier("pause=1", () => {
    send_attempts(["a.1 declined", "b.1 credited"])
    _ = upload([line("T0", "b.1")])
    move_clock(1h)
    send_attempts(["c.1 declined"])
    _ = upload([line("X1", "x", "failed"), line("X2", "y", "failed")])
    _ = upload([line_at("T1", "10:01", "reversed")])
    rule("b", "credited")
    expect close_day("4 500") == "OK paired=1 unlisted=0 sold=500"
    expect (settled(["T1"]), send("ann", "CASES")) == ("c.1", "OK 0")
  })
}

test "closing again pairs unlisted orders, once all their lines have come" {
  with_carrier("pause=1", () => {
    send_attempts(["a.1 credited", "b.1 credited"])
    _ = upload([line("T1", "-")])
    expect close_day("1 500") == "OK paired=0 unlisted=2 sold=1000"
    _ = upload([line("T2", "-")])
    expect close_day("2 1000") == "OK paired=2 unlisted=0 sold=1000"
    expect send("ann", "CASES") == "OK 0"
  })
}

test "nothing is paired while one of the orders is doubtful, or waits for a retry" {
  said = each("unknown", "failed")
  with_carrier("pause=1", () => {
    send_attempts(["a.1 credited", "b.1 {said}"])
    _ = upload([line("T1", "-"), line("T2", "-", "failed")])
    expect close_day("2 500") == "OK paired=0 unlisted=1 sold=500"
    expect next_job() == if said == "failed" { "topup b.2 1" } else { "none" }
  })
}

test "only the day's ambiguous strays are paired" {
  with_carrier("pause=1", () => {
    send_attempts(["a.1 credited", "b.1 credited"])
    _ = upload([line("T1", "-")])
    _ = upload([line("T2", "-")], day: "2027-03-02")
    expect close_day("1 500") == "OK paired=0 unlisted=2 sold=1000"
    expect send("ann", "DISMISS mtn T2 not ours") == "OK"
    _ = upload([line("T3", "B.1")])
    expect close_day("2 1000") == "OK paired=0 unlisted=2 sold=1000"
  })
}

test "an attempt whose time suits none of the strays plays no part" {
  with_carrier("pause=1", () => {
    send_attempts(["a.1 credited", "b.1 declined"])
    move_clock(1h)
    send_attempts(["c.1 unknown"])
    move_clock(47h)
    send_attempts(["d.1 credited", "e.1 declined"])
    _ = upload([line("T1", "-"), line("T2", "-", at: two_days_later)])
    expect close_day("2 1000") == "OK paired=2 unlisted=0 sold=500"
    expect (settled(["T1", "T2"]), status("c")) == ("a.1 d.1", "unresolved")
  })
}

test "a ruling that a line would reopen is left alone" {
  with_carrier("pause=1", () => {
    send_attempts(["a.1 credited", "b.1 credited"])
    _ = upload([line("X1", "b.2", amount: 5)], day: "2027-03-02")
    rule("b", "credited")
    _ = upload([line("T1", "-"), line("T2", "-")])
    expect close_day("2 1000") == "OK paired=0 unlisted=1 sold=1000"
    expect (settled(["T1", "T2"]), status("b")) == ("- -", "credited")
  })
}

test "an order that was ruled on only for doubt is paired" {
  with_carrier("pause=1", () => {
    send_attempts(["a.1 unknown", "b.1 unknown"])
    rule("a", "failed")
    rule("b", "credited")
    _ = upload([line("T1", "-", "failed"), line("T2", "-")])
    expect close_day("2 500") == "OK paired=2 unlisted=0 sold=500"
    expect (status("a"), status("b")) == ("failed", "credited")
  })
}

test "a pairing is dropped if it would leave another stray with no attempt" {
  with_carrier("pause=1", () => {
    send_attempts(["a.1 declined"])
    move_clock(1h)
    send_attempts(["b.1 declined"])
    _ = upload([line("X1", "b.2", "failed", amount: 5)], day: "2027-03-02")
    rule("b", "failed")

    // Only a.1 suits X2, and T1 can't have b.1 without reopening its ruling.
    _ = upload([line("X2", "A.1", "failed"), line_at("T1", "10:01", "failed")])
    history = send("ann", "SHOW a")
    expect close_day("2 0") == "OK paired=0 unlisted=0 sold=0"
    expect (send("ann", "SHOW a"), send("ann", "CASES")) == (history, "OK 0")

    expect send("ann", "DISMISS mtn X2 not ours") == "OK"
    expect close_day("2 0") == "OK paired=1 unlisted=0 sold=0"
  })
}

test "two closes and an assignment at the same time match each line once" {
  with_carrier("pause=1", () => {
    send_attempts(["a.1 credited", "b.1 credited"])
    _ = upload([line("T1", "-"), line("T2", "-")])
    expect close_day("0 0") == "ERR mismatch"
    delay = each(0ms, 1ms, 100ms)
    replies = tasks.map(["ann", "bo"], name => {
      if name == "ann" { return ("", close_day("2 1000")) }
      _ = tasks.sleep(delay)
      (send(name, "ASSIGN mtn T1 b.1"), close_day("2 1000", by: name))
    })

    was_assigned = replies[1].0 == "OK credited"
    expect settled(["T1", "T2"]) == if was_assigned { "b.1 a.1" } else { "a.1 b.1" }
    closes = replies.map(it => it.1).sorted()
    paired = [0, if was_assigned { 1 } else { 2 }]
    expect closes == paired.map(count => "OK paired={count} unlisted=0 sold=1000")
  })
}

// Places this many orders, which are each sent and credited. Returns their ids.
fn credit_orders(count: Size) -> List<Text> {
  ids = List.filled_by(count, n => "o{n}")
  for id in ids {
    place(id)
    expect next_job() == "topup {id}.1 1"
    answer("{id}.1 1 credited")
  }

  ids
}

test "200 strays are paired with 200 attempts" {
  set_time_limit(120s)
  with_carrier("", () => {
    ids = credit_orders(200)
    _ = upload(ids.map(id => line_at("T{id}", "12:00", "credited")))
    expect close_day("200 100000") == "OK paired=200 unlisted=0 sold=100000"
  })
}

test "201 strays for 201 attempts make no case, and aren't paired" {
  set_time_limit(120s)
  with_carrier("pause=1", () => {
    ids = credit_orders(201)
    expect upload(ids.map(id => line_at("T{id}", "12:00", "credited")))
      == "OK matched=0 repeated=0 stray=201"
    expect send("ann", "CASES") == "OK 0"
    expect close_day("201 100500") == "OK paired=0 unlisted=201 sold=100500"
  })
}
