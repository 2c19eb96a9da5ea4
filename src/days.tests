import time
import server/scenarios { move_clock }
import ./fixtures {
  actor, actor_at, answer_topup, new_closing, new_entry, new_state, purchase, send_topup, start,
  upload_line, upload_rows,
}
import ./names { LineId }
import ./orders { Purchase }
import ./statements { Entry }
import ./strays
import ./scenes {
  close_day, line, restart_after_power_loss, send, send_attempts, show_day, upload, with_carrier,
}

with scenarios

// Closes a day that has no lines.
fn close_period(from: Str, to: Str) -> Text { send("ann", "CLOSE mtn 2027-01-01 {from} {to} 0 0") }

test "a day's total is split by what has become of its credited lines" {
  with_carrier("pause=1", () => {
    expect show_day() == "OK open lines=0 billed=0 matched=0 stray=0 dismissed=0"
    send_attempts(["a.1 failed", "a.2 credited"])
    _ = upload([line("T1", "a.1", "failed"), line("T2", "a.2")])
    _ = upload([line("T3", "x", amount: 30), line("T4", "x", amount: 4)])
    _ = upload([line("T5", "x", "reversed", amount: 4)])
    _ = upload([line("T6", "x")], carrier: "glo")
    expect send("ann", "DISMISS mtn T4 a test") == "OK"
    expect show_day() == "OK open lines=5 billed=534 matched=500 stray=30 dismissed=4"
  })
}

test "a line counts once under each of its days, by its last version there" {
  with_carrier("pause=1", () => {
    send_attempts(["a.1 credited"])
    _ = upload([line("T1", "a.1")])
    _ = upload([line("T1", "a.1", "failed")], day: "2027-03-02")
    expect show_day() == "OK open lines=1 billed=500 matched=0 stray=500 dismissed=0"
    expect show_day("2027-03-02") == "OK open lines=1 billed=0 matched=0 stray=0 dismissed=0"

    _ = upload([line("T1", "a.1", amount: 70)])
    expect send("ann", "DISMISS mtn T1 checked") == "OK"
    expect show_day() == "OK open lines=1 billed=70 matched=70 stray=0 dismissed=0"
  })
}

test "a line that's only repeated under a day isn't one of its lines" {
  with_carrier("", () => {
    for day in ["2027-03-01", "2027-03-02"] { _ = upload([line("T1", "-")], day: day) }
    expect show_day("2027-03-02") == "OK open lines=0 billed=0 matched=0 stray=0 dismissed=0"
  })
}

test "totals are exact, however large" {
  with_carrier("", () => {
    expect close_day("0 0") == "OK paired=0 unlisted=0 sold=0"
    _ = upload(["T1", "T2"].map(id => line(id, "-", amount: Int.max_value())))
    total = "18446744073709551614"
    expect show_day() == "OK open lines=2 billed={total} matched=0 stray={total} dismissed=0"
    for wrong in ["18446744073709551615", "9".repeat(50)] {
      expect close_day("2 {wrong}") == "ERR mismatch"
    }

    expect close_day("2 {total}") == "OK paired=0 unlisted=0 sold=0"

    for id in ["a", "b"] {
      _ = send("shop", "ORDER {id} mtn 254700000002 9223372036854775807")
      _ = send("mtn/a", "TAKE")
      _ = send("mtn/a", "ANSWER {id}.1 1 credited")
    }

    move_clock(1h)
    expect close_period("2027-03-02T00:00:00Z", "2027-03-02T01:00:00Z").ends_with(" sold={total}")
  })
}

test "DAY needs a declared carrier and a date" {
  with_carrier("", () => {
    expect send("ann", "DAY x 2027-03-01") == "ERR missing"
    for arguments in ["", "mtn", "mtn 2027-02-30", "mtn 2027-03-01 1"] {
      expect send("ann", "DAY {arguments}") == "ERR bad"
    }
  })
}

test "a day is closed by a bill that agrees with it, until it gets a new version" {
  with_carrier("pause=1", () => {
    send_attempts(["a.1 credited"])
    _ = upload([line("T1", "a.1")])
    for bill in ["2 1000", "1 499", "2 500"] { expect close_day(bill) == "ERR mismatch" }
    expect show_day().starts_with("OK open ")
    expect close_day("1 500") == "OK paired=0 unlisted=0 sold=500"

    restart_after_power_loss()
    _ = upload([line("T1", "a.1")])
    _ = upload([line("T2", "x")], carrier: "glo")
    _ = upload([line("T1", "a.1", "failed")], day: "2027-03-02")
    expect show_day() == "OK closed lines=1 billed=500 matched=0 stray=500 dismissed=0"
    expect show_day("2027-03-02").starts_with("OK open ")

    _ = upload([each(line("T2", "x"), line("T1", "a.1", "reversed"))])
    expect show_day().starts_with("OK open ")
  })
}

test "an order that's in conflict stays so, and its credit counts as sold" {
  with_carrier("pause=1", () => {
    send_attempts(["a.1 credited"])
    _ = upload([line("T1", "a.1")])
    _ = upload([line("T1", "a.1", "failed")], day: "2027-03-02")
    expect close_day("1 500") == "OK paired=0 unlisted=0 sold=500"
    expect send("shop", "STATUS a") == "OK conflict"
  })
}

test "a period has to be over, and to last for more than nothing and at most 48 hours" {
  with_carrier("", () => {
    now = Clock.now()
    for (from, to) in [(1h, 1h), (1h, 2h), (1h, -1h), (49h + 1us, 1h)] {
      expect close_period(time.format(now - from), time.format(now - to)) == "ERR bad"
    }

    expect close_period("2027-02-01", "2027-02-02") == "ERR bad"
    for bill in ["0", "0 0 0", "0 -0", "+0 0", "0 0.0"] { expect close_day(bill) == "ERR bad" }
    expect send("ann", "CLOSE x 2027-03-01 {now - 1h} {now} 0 0") == "ERR missing"
    expect send("ann", "DAY mtn 2027-01-01").starts_with("OK open ")
    for length in [1us, 48h] {
      expect close_period(time.format(now - length), time.format(now)).starts_with("OK ")
    }
  })
}

test "a close checks its period, then its carrier, and then the bill" {
  with_carrier("pause=1", () => {
    (from, to) = (Clock.now() - 1h, Clock.now())
    expect send("ann", "CLOSE x 2027-03-01 {to} {from} 1 500") == "ERR bad"
    expect send("ann", "CLOSE x 2027-03-01 {from} {to} 1 500") == "ERR missing"
    expect send("ann", "CLOSE mtn 2027-03-01 {from} {to} 1 500") == "ERR mismatch"
  })
}

test "other requests may come between the steps of a close" {
  var state = new_state(), rows = List<(LineId, Entry)>()
  for (id, amount) in [("a", 1), ("b", 1), ("c", 2), ("d", 2), ("e", 3), ("f", 4), ("g", 5)] {
    send_topup(edit state, id, bought: Purchase { ..purchase, amount })
    if id != "e" { answer_topup(edit state, id, :credited) }
    if amount <= 2 { rows.push(("T{id}", Entry { ..new_entry(none), amount })) }
  }

  _ = upload_rows(edit state, rows)
  day = time.date(start)
  closing = new_closing(ClosedPeriod { day, from: start, to: start + 1h }, 4, 6)

  (request, after_step, counts, status) = each<(Text, Int, Text, Text)>(
    ("nothing", 0, "paired=4 unlisted=2 sold=15", "closed"),
    ("dismissal", 1, "paired=2 unlisted=4 sold=15", "closed"),
    ("upload", 1, "paired=4 unlisted=2 sold=15", "open"),
    ("answer", 3, "paired=4 unlisted=3 sold=18", "closed"),
  )
  var so_far: Progress? = none, steps = 0
  loop {
    match close(edit state, closing, so_far, actor_at(start + 1h), batch_size: 1) {
      :more(progress) => so_far = progress
      :done(reply) => {
        expect reply == "OK {counts}" and steps >= max(after_step, 3)
        break
      }
    }

    expect show(state, "mtn", day).starts_with("OK open ") and state.closed_periods.size() == 0
    steps += 1
    if steps != after_step { continue }
    match request {
      "dismissal" => _ = strays.dismiss(edit state, ("mtn", "Ta"), "", actor)
      "answer" => answer_topup(edit state, "e", :credited)
      else => upload_line(edit state, "X", Entry { ..new_entry(none), amount: 9 })
    }
  }

  expect show(state, "mtn", day).starts_with("OK {status} ")
}

test "a repeated close saves nothing, so it doesn't make the clock seem behind" {
  with_carrier("dedup=3600 timeout=600 pause=1", () => {
    expect close_day("0 0").starts_with("OK ")
    _ = send("shop", "ORDER a mtn 254700000001 500")
    expect send("mtn/a", "TAKE").starts_with("OK topup a.1 ")
    move_clock(2m)
    expect close_day("0 0").starts_with("OK ")
    move_clock(-90s)
    expect send("mtn/a", "ANSWER a.1 1 unknown") == "OK"
    expect send("mtn/a", "TAKE 3").starts_with("OK resend a.1 2 ")
  })
}
