// Tests of what follows when the server's clock is set back.
import server/scenarios { move_clock, wait }
import ./scenes {
  answer, line, next_job, place, reconnect_all, restart_after_power_loss, send, status, upload,
  with_carrier,
}

with scenarios

test "an order that was out when the clock went back isn't resent, but a later one is" {
  with_carrier("dedup=3600 pause=1", () => {
    place("a")
    expect next_job() == "topup a.1 1"
    move_clock(-2h)
    place("b")
    expect next_job() == "topup b.1 1"
    answer("b.1 1 credited")
    expect status("b") == "credited"

    restart_after_power_loss()
    wait(2h + 2m)
    reconnect_all()
    expect (send("mtn/a", "TAKE 2"), status("a")) == ("OK none", "unresolved")

    wait(1m)
    place("c")
    expect next_job() == "topup c.1 1"
    answer("c.1 1 unknown")
    expect send("mtn/a", "TAKE 2").starts_with("OK resend c.1 2 ")
  })
}

test "whichever change sees a step, of whatever size, no carrier's earlier attempt is resent" {
  set_time_limit(120s)
  step = each(0s, 4s, 6s, 59s, 2h)
  (client, request) = each<(Text, Text)>(
    ("shop", "ORDER c other 254700000001 500"),
    ("mtn/b", "TAKE"),
    ("mtn/b", "ANSWER a.1 1 unknown"),
    ("ann", "CARRIER new"),
    ("ann", "STATEMENT other 2027-03-01 1\n{line("T1", "-")}"),
  )
  restart = each("never", "before", "after")
  with_carrier("dedup=3600 pause=1", () => {
    for settings in ["glo dedup=3600 pause=1", "other"] { _ = send("ann", "CARRIER {settings}") }
    place("a")
    expect send("shop", "ORDER g glo 254700000001 500") == "OK queued"
    expect [next_job(), next_job("glo/a")] == ["topup a.1 1", "topup g.1 1"]
    wait(10s)
    place("b")

    move_clock(-step)
    if restart == "before" {
      stopped_at = Clock.monotonic()
      restart_after_power_loss()
      move_clock(stopped_at - Clock.monotonic())  // The restart's own time would shrink the step.
    }

    expect send(client, request).starts_with("OK")
    if restart == "after" { restart_after_power_loss() }
    move_clock(step + 2m)
    wait(5s)

    _ = send("ann", "CARRIER mtn dedup=7200")
    expect [next_job(), next_job()].has("resend a.1 2") == (step <= 5s)
    expect (next_job("glo/a") == "resend g.1 2") == (step <= 5s)
  })
}

test "a step is seen by the very TAKE that would resend" {
  with_carrier("dedup=3600 pause=1", () => {
    place("a")
    expect next_job() == "topup a.1 1"
    wait(65s)
    move_clock(-20s)
    expect (next_job(), status("a")) == ("none", "unresolved")
  })
}

test "inquiries, reversals and retries go on while the clock is behind" {
  with_carrier("inquiry reversal dedup=3600 pause=1", () => {
    place("a")
    expect next_job() == "topup a.1 1"
    move_clock(-2h)
    for done, kind in ["inquiry", "inquiry", "inquiry", "reversal"] {
      answer("a.1 {done + 1} unknown")
      expect send("mtn/a", "TAKE 3").starts_with("OK {kind} a.1 {done + 2} ")
    }

    answer("a.1 5 reversed")
    expect send("mtn/a", "TAKE 3").starts_with("OK topup a.2 1 ")
  })
}

test "neither a line from the future nor a repeated upload makes the clock seem behind" {
  with_carrier("dedup=3600 timeout=600 pause=1", () => {
    place("a")
    expect next_job() == "topup a.1 1"
    lines = [line("T1", "-", at: "2030-03-01T09:01:00Z")]
    _ = upload(lines, day: "2030-03-01")
    wait(2m)
    expect upload(lines, day: "2030-03-01") == "OK matched=0 repeated=1 stray=0"
    move_clock(-90s)
    answer("a.1 1 unknown")
    expect send("mtn/a", "TAKE 3").starts_with("OK resend a.1 2 ")
  })
}
