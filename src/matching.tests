import tasks
import server/scenarios { wait, write_bytes }
import ./scenes {
  answer, close_day, line, next_job, other_phone, place, reconnect_all, rule, send, send_attempts,
  show_day, status, two_days_later, upload, with_carrier, with_unresolved_orders, without_times,
}

with scenarios

const one_matched = "OK matched=1 repeated=0 stray=0"
const one_repeated = "OK matched=0 repeated=1 stray=0"
const one_stray = "OK matched=0 repeated=0 stray=1"

test "a statement settles the doubtful orders that it names, and says nothing of the rest" {
  with_unresolved_orders(["a", "b", "c", "d"], () => {
    lines = [line("T1", "a.1"), line("T2", "b.1", "failed"), line("T3", "c.1", "reversed")]
    expect upload(lines) == "OK matched=3 repeated=0 stray=0"
    expect ["a", "b", "c", "d"].map(id => status(id))
      == ["credited", "queued", "queued", "unresolved"]

    wait(2s)
    expect [next_job(), next_job(), next_job()] == ["topup b.2 1", "topup c.2 1", "none"]
    expect upload(lines, day: "2027-03-02") == "OK matched=0 repeated=3 stray=0"
    expect status("b") == "sent"
  })
}

test "a line that contradicts a connector goes to a person, whichever comes first" {
  (answered, listed) =
    each(("credited", "failed"), ("credited", "reversed"), ("failed", "credited"))
  is_line_first = each(true, false)
  with_unresolved_orders(["a"], () => {
    if not is_line_first { answer("a.1 1 {answered}") }
    expect upload([line("T1", "a.1", listed)]) == one_matched
    if is_line_first { answer("a.1 1 {answered}") }
    wait(2s)
    expect (status("a"), next_job()) == ("conflict", "none")
  })
}

test "a line that shows a credit conflicts with a confirmed reversal" {
  with_carrier("reversal pause=1", () => {
    place("a")
    expect next_job() == "topup a.1 1"
    answer("a.1 1 unknown")
    wait(2s)
    expect next_job() == "reversal a.1 2"
    answer("a.1 2 reversed")
    expect upload([line("T1", "a.1")]) == one_matched
    expect status("a") == "conflict"
  })
}

test "a line that names an order but doesn't fit it puts the order in conflict" {
  misfit = each(
    line("T1", "a.1", amount: 50),
    line("T1", "a.1", phone: other_phone),
    line("T1", "a.2"),
    line("T1", "a.0"),
  )
  with_unresolved_orders(["a"], () => {
    expect upload([misfit]) == one_stray
    expect status("a") == "conflict"
  })
}

test "an order that's listed before it was sent isn't sent" {
  with_carrier("pause=1", () => {
    place("a")
    expect upload([line("T1", "a.1")]) == one_stray
    expect (status("a"), next_job()) == ("conflict", "none")
  })
}

test "a second line for one attempt puts the order in conflict" {
  with_unresolved_orders(["a"], () => {
    expect upload([line("T1", "a.1"), line("T2", "a.1")]) == "OK matched=1 repeated=0 stray=1"
    expect status("a") == "conflict"
  })
}

test "a line that comes again with another reference doesn't settle a second order" {
  with_unresolved_orders(["a", "b"], () => {
    expect upload([line("T1", "a.1")]) == one_matched
    expect upload([line("T1", "b.1")]) == one_stray
    expect (status("a"), status("b")) == ("conflict", "conflict")
    expect upload([line("T1", "a.1"), line("T1", "b.1")]) == "OK matched=0 repeated=2 stray=0"
  })
}

test "a line that changes reopens a ruling on an order that an earlier version named" {
  with_unresolved_orders(["a", "b", "c"], () => {
    _ = upload([line("T1", "a.1"), line("T1", "b.1")])
    rule("a", "failed")
    rule("b", "credited")
    expect upload([line("T1", "c.1")]) == one_stray
    expect ["a", "b", "c"].all(id => status(id) == "conflict")
  })
}

// Runs a scene in which a credit was corrected to a failure the next day, and staff have agreed.
fn with_accepted_correction(scene: fn()) {
  with_unresolved_orders(["a"], () => {
    answer("a.1 1 credited")
    expect upload([line("T1", "a.1")], day: "2027-01-08") == one_matched
    expect upload([line("T1", "a.1", "failed")], day: "2027-01-09") == one_stray
    rule("a", "failed")
    expect send("ann", "DISMISS mtn T1 refunded") == "OK"
    scene()
  })
}

test "a correction that's taken back on a later day goes to staff, once" {
  with_accepted_correction(() => {
    expect upload([line("T1", "a.1")], day: "2027-01-10") == one_stray
    expect status("a") == "conflict"
    expect send("ann", "STRAYS").starts_with("OK 1\nmtn T1 changed ")
    expect upload([line("T1", "a.1")], day: "2027-01-10") == one_repeated
  })
}

test "old contents under an old day, or the newest under any, are only repeats" {
  with_accepted_correction(() => {
    for (listed, day) in [("credited", "08"), ("credited", "09"), ("failed", "10")] {
      expect upload([line("T1", "a.1", listed)], day: "2027-01-{day}") == one_repeated
      expect (status("a"), send("ann", "STRAYS")) == ("failed", "OK 0")
    }
  })
}

test "a line's newest version is the last that was recorded, whatever its day" {
  with_carrier("pause=1", () => {
    send_attempts(["a.1 credited"])
    expect upload([line("T1", "a.1", "failed")], day: "2027-01-02") == one_matched
    expect upload([line("T1", "a.1")], day: "2027-01-01") == one_stray
    expect upload([line("T1", "a.1")], day: "2027-01-03") == one_repeated
    expect status("a") == "conflict"
  })
}

test "a line that goes back and forth has ten versions at most" {
  with_carrier("pause=1", () => {
    for day in 11..=21 {
      listed = if day % 2 == 0 { "failed" } else { "credited" }
      expect upload([line("T1", "x", listed)], day: "2027-01-{day}")
        == if day <= 20 { one_stray } else { "ERR full" }
    }
  })
}

test "another carrier's line, or an unknown reference, doesn't settle an order" {
  reference = each("b.1", "a")
  with_unresolved_orders(["a"], () => {
    expect upload([line("T1", "a.1")], carrier: "glo") == one_stray
    expect upload([line("T1", reference)]) == one_stray
    expect status("a") == "unresolved"
  })
}

test "a rejected statement changes nothing, and closes the connection" {
  good = line("T1", "a.1")
  versions = List.filled_by(10, i => line("T1", "x.{i}")).join("\n")
  (client, request, rejection) = each<(Text, Text, Text)>(
    ("bo", "STATEMENT mtn 2027-03-01 2\n{good}\nT2 today", "bad 2"),
    ("bo", "STATEMENT mtn 2027-02-30 1\n{good}", "bad"),
    ("bo", "STATEMENT mtn 2027-03-01 10001\n{good}", "bad"),
    ("bo", "STATEMENT other 2027-03-01 1\n{good}", "missing"),
    ("bo", "STATEMENT mtn 2027-03-01 11\n{good}\n{versions}", "full"),
    ("mtn/a", "STATEMENT mtn 2027-03-01 1\n{good}", "forbidden"),
  )
  with_unresolved_orders(["a"], () => {
    reply = write_bytes(client, "{request}\n", 5s)
    expect reply.bytes() == "ERR {rejection}\n" and reply.is_closed()
    expect status("a") == "unresolved"
  })
}

test "a statement that hasn't all arrived in a minute gets no reply, and isn't saved" {
  with_carrier("pause=1", () => {
    began = Clock.monotonic()
    silence = write_bytes("bo", "STATEMENT mtn 2027-03-01 2\n", 40s)
    expect silence.bytes() == "" and not silence.is_closed()
    ending = write_bytes("bo", "{line("T1", "-")}\n", 2m)
    expect ending.bytes() == "" and ending.is_closed()
    expect 60s <= Clock.monotonic() - began < 61s

    reconnect_all()
    expect send("bo", "STRAYS") == "OK 0"
  })
}

test "when two people upload one statement at once, it's matched once" {
  with_unresolved_orders(["a"], () => {
    replies = simulate(only: [], () => {
      tasks.map(["ann", "bo"], name => upload([line("T1", "a.1")], by: name))
    })

    expect replies.sorted() == ["OK matched=0 repeated=1 stray=0", one_matched]
    expect status("a") == "credited"
  })
}

test "a line with no reference settles the one order that it fits, and never a second" {
  with_unresolved_orders(["a"], () => {
    expect upload([line("T1", "-")]) == one_matched
    expect status("a") == "credited"

    place("b")
    expect next_job() == "topup b.1 1"
    expect upload([line("T1", "-")], day: "2027-03-02") == "OK matched=0 repeated=1 stray=0"
    expect status("b") == "sent"
  })
}

test "a line with no reference that fits two orders settles neither, even if one is settled" {
  is_twin_settled = each(true, false)
  with_unresolved_orders(["a", "b"], () => {
    if is_twin_settled { answer("a.1 1 credited") }
    expect upload([line("T1", "-")]) == one_stray
    expect status("b") == "unresolved"
  })
}

test "an order that has its own line isn't a candidate for another" {
  with_unresolved_orders(["a", "b"], () => {
    expect upload([line("T1", "-"), line("T2", "a.1")]) == "OK matched=2 repeated=0 stray=0"
    expect status("b") == "credited"
  })
}

test "a line with no reference doesn't prove a failure, but can contradict a credit" {
  listed = each("failed", "reversed")
  with_unresolved_orders(["a"], () => {
    expect upload([line("T1", "-", listed)]) == one_stray
    expect status("a") == "unresolved"

    answer("a.1 1 credited")
    expect upload([line("T2", "-", listed)]) == one_matched
    expect status("a") == "conflict"
  })
}

test "a line with no reference has to be from the day after the order was sent" {
  (at, reply) = each(
    ("0000-01-01T00:00:00Z", one_stray),
    ("2027-03-01T08:54:00Z", one_stray),
    ("2027-03-01T08:56:00Z", one_matched),
    ("2027-03-02T08:59:00Z", one_matched),
    ("2027-03-02T09:02:00Z", one_stray),
    ("9999-12-31T23:59:59Z", one_stray),
  )
  with_unresolved_orders(["a"], () => { expect upload([line("T1", "-", at: at)]) == reply })
}

// Runs a scene in which the order "a" has just been resent, two days after it was first sent.
fn with_late_resend(scene: fn()) {
  with_carrier("dedup=604800", () => {
    place("a")
    expect next_job() == "topup a.1 1"
    wait(48h)
    reconnect_all()
    expect next_job() == "resend a.1 2"
    scene()
  })
}

test "a line with no reference that may be for a late resend doesn't settle a twin" {
  with_late_resend(() => {
    place("b")
    expect next_job() == "topup b.1 1"
    _ = upload([line("T1", "-", at: two_days_later)])
    expect (status("a"), status("b")) == ("doubtful", "sent")
  })
}

test "a line with no reference contradicts the answer to a late resend" {
  with_late_resend(() => {
    answer("a.1 2 failed")
    _ = upload([line("T1", "-", at: two_days_later)])
    expect status("a") == "conflict"
  })
}

test "an attempt that has been sent three times is one candidate, and doesn't hide its twin" {
  has_twin = each(true, false)
  with_carrier("dedup=3600 timeout=1 pause=1", () => {
    place("a")
    for job in 1..=3 {
      expect next_job().ends_with("a.1 {job}")
      wait(3s)
    }

    place("b")
    if has_twin { expect next_job() == "topup b.1 1" }
    expect upload([line("T1", "-")]) == if has_twin { one_stray } else { one_matched }
  })
}

test "a line and its correction in one statement are recorded in that order" {
  with_unresolved_orders(["a"], () => {
    answer("a.1 1 declined")
    _ = upload([line("T1", "-"), line("T1", "a.1", "failed")])
    expect without_times(send("ann", "LINE mtn T1")) == """
      OK 3
      line mtn T1 changed 2027-03-01 - 254700000001 500 credited
      correction 2027-03-01 a.1 254700000001 500 failed
      settles a.1
      """
    expect status("a") == "conflict"
    expect show_day() == "OK open lines=1 billed=0 matched=0 stray=0 dismissed=0"
    expect close_day("1 0") == "OK paired=0 unlisted=0 sold=0"
  })
}
