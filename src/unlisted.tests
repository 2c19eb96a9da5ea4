// Tests of credits that a closed day's statement leaves out.
import time
import server/scenarios { move_clock, wait }
import ./scenes {
  answer, close_day, line, next_job, restart_after_power_loss, rule, send, send_attempts, show_day,
  status, upload, with_carrier, without_times,
}

with scenarios

// Runs a scene after a close that finds "a" on the statement, and "b" left off it.
fn with_unlisted_order(scene: fn()) {
  with_carrier("pause=1", () => {
    send_attempts(["a.1 credited", "b.1 credited"])
    _ = upload([line("T1", "a.1")])
    for bill in ["2 1000", "1 499"] { expect close_day(bill) == "ERR mismatch" }
    expect status("b") == "credited"
    expect show_day() == "OK open lines=1 billed=500 matched=500 stray=0 dismissed=0"
    expect close_day("1 500") == "OK paired=0 unlisted=1 sold=1000"
    scene()
  })
}

test "a credit with no line is a case, and the shop still gets it" {
  with_unlisted_order(() => {
    expect (status("a"), status("b")) == ("credited", "unlisted")
    expect send("ann", "CASES") == "OK 1\nb mtn 254700000001 500 unlisted credited 4"
    expect send("shop", "OUTCOMES") == "OK 2\na 1 credited\nb 1 credited"
    history = send("ann", "SHOW b")
    expect without_times(history).ends_with(
      "event 4 ann unlisted found no line for b.1 in statement 2027-03-01, closed from to"
    )

    restart_after_power_loss()
    expect show_day().starts_with("OK closed ")
    expect close_day("1 500") == "OK paired=0 unlisted=1 sold=1000"
    expect send("ann", "SHOW b") == history

    expect send("shop", "ACK b 1") == "OK"
    expect (send("shop", "OUTCOMES"), status("b")) == ("OK 1\na 1 credited", "unlisted")
  })
}

test "a late line ends the case" {
  reference = each("b.1", "-")
  with_unlisted_order(() => {
    _ = upload([line("T1", "a.1")])
    expect show_day().starts_with("OK closed ")
    _ = upload([line("T2", reference)])
    expect (status("b"), send("ann", "CASES")) == ("credited", "OK 0")
    expect send("shop", "OUTCOMES") == "OK 2\na 1 credited\nb 1 credited"
    expect show_day() == "OK open lines=2 billed=1000 matched=1000 stray=0 dismissed=0"
  })
}

test "a late line or answer that says it failed puts it in conflict" {
  with_unlisted_order(() => {
    if each(true, false) {
      _ = upload([line("T2", "b.1", "failed")])
    } else {
      answer("b.1 1 failed")
    }

    expect (status("b"), send("shop", "OUTCOMES")) == ("conflict", "OK 1\na 1 credited")
  })
}

test "a ruling ends the case for good" {
  (outcome, revision, sold) = each(("failed", 2, 500), ("credited", 1, 1000))
  with_unlisted_order(() => {
    rule("b", outcome)
    expect send("shop", "OUTCOMES") == "OK 2\na 1 credited\nb {revision} {outcome}"
    expect close_day("1 500") == "OK paired=0 unlisted=0 sold={sold}"
    expect (status("b"), send("mtn/a", "TAKE 2")) == (outcome, "OK none")
  })
}

test "a late line reopens a ruling that it failed" {
  with_unlisted_order(() => {
    rule("b", "failed")
    _ = upload([line("T2", "b.1")])
    expect status("b") == "conflict"
  })
}

test "assigning a stray ends the case, and dismissing one doesn't" {
  with_carrier("pause=1", () => {
    send_attempts(["a.1 credited", "b.1 credited", "c.1 credited"])
    _ = upload([line("T1", "-"), line("T2", "-")])
    expect close_day("2 1000") == "OK paired=0 unlisted=3 sold=1500"
    expect send("ann", "ASSIGN mtn T1 a.1") == "OK credited"
    expect send("ann", "DISMISS mtn T2 not ours") == "OK"
    expect show_day() == "OK closed lines=2 billed=1000 matched=500 stray=0 dismissed=500"
    expect (status("b"), status("c")) == ("unlisted", "unlisted")
  })
}

test "a doubtful order stays so, and is unlisted if it's credited later" {
  with_carrier("pause=1", () => {
    send_attempts(["a.1 credited", "b.1 unknown"])
    _ = upload([line("T1", "-")])
    expect close_day("1 500") == "OK paired=0 unlisted=1 sold=500"
    expect (status("a"), status("b")) == ("unlisted", "unresolved")
    expect send("mtn/a", "TAKE 2") == "OK none"

    // The period stays closed, though its day is opened, and closed with another.
    if each(false, true) {
      _ = upload([line("T2", "x", "failed", amount: 5)])
      expect send("ann", "CLOSE mtn 2027-03-01 2027-03-01T00:00:00Z 2027-03-01T01:00:00Z 2 500")
        == "OK paired=0 unlisted=0 sold=0"
      restart_after_power_loss()
    }

    answer("b.1 1 credited")
    expect status("b") == "unlisted"
    expect send("shop", "OUTCOMES") == "OK 2\na 1 credited\nb 1 credited"
  })
}

test "an order is in a period if its last attempt was first sent in it" {
  is_answered_late = each(false, true)
  (start, end, is_inside) = each(
    (0us, 1us, true),
    (1us - 48h, 1us, true),
    (-1h, 0us, false),  // This has its first attempt.
    (1us, 1h, false),   // This has the resend.
  )
  with_carrier("dedup=3600 pause=1", () => {
    send_attempts(["a.1 failed"])
    deadline = send("mtn/a", "TAKE").words().list().last() else panic("no job")
    sent_at = (time.parse(deadline) else panic("not a time")) - 1m
    answer("a.2 1 unknown")
    wait(2s)
    expect next_job() == "resend a.2 2"
    if not is_answered_late { answer("a.2 2 credited") }

    move_clock(2h)
    period = "{time.format(sent_at + start)} {time.format(sent_at + end)}"
    expect send("ann", "CLOSE glo 2027-03-01 {sent_at - 1h} {sent_at + 1h} 0 0")
      == "OK paired=0 unlisted=0 sold=0"
    found = if is_inside and not is_answered_late { 1 } else { 0 }
    expect send("ann", "CLOSE mtn 2027-03-01 {period} 0 0")
      == "OK paired=0 unlisted={found} sold={found * 500}"
    answer("a.2 2 credited")
    expect status("a") == if is_inside { "unlisted" } else { "credited" }
  })
}

test "a line for a failed attempt doesn't confirm its retry" {
  with_carrier("pause=1", () => {
    send_attempts(["a.1 failed", "a.2 credited"])
    expect close_day("0 0") == "OK paired=0 unlisted=1 sold=500"
    _ = upload([line("T1", "a.1", "failed")])
    expect status("a") == "unlisted"
  })
}
