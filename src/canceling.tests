// Tests of CANCEL.
import tasks
import server/scenarios { wait }
import ./scenes {
  answer, line, next_job, place, reconnect_all, restart_after_power_loss, rule, send, send_attempts,
  status, upload, with_carrier, with_unresolved_orders, without_times,
}

with scenarios

fn cancel(id: Str) -> Text { send("shop", "CANCEL {id}") }

fn events(id: Str) -> List<Text> {
  without_times(send("ann", "SHOW {id}")).lines().filter_map(row => {
    event: Text = try row.strip_prefix("event ")
    event
  })
}

// Expects that a cancel gets this reply, and leaves the order and the outcomes as they were.
fn expect_no_change(id: Str, reply: Str) {
  before = (send("ann", "SHOW {id}"), send("shop", "OUTCOMES"))
  expect cancel(id) == reply
  expect (send("ann", "SHOW {id}"), send("shop", "OUTCOMES")) == before
}

test "a canceled order has failed, and stays so through a restart and any repeat" {
  with_carrier("pause=1", () => {
    for id in ["a", "b"] { place(id) }
    expect (cancel("a"), status("a")) == ("OK failed", "failed")
    expect send("shop", "OUTCOMES") == "OK 1\na 1 failed"
    expect events("a") == ["1 shop queued placed", "2 shop failed canceled"]
    expect [next_job(), next_job()] == ["topup b.1 1", "none"]

    restart_after_power_loss()
    expect_no_change("a", "OK failed")
    expect send("shop", "ORDER a mtn 254700000001 500") == "OK failed"
    expect (events("a").size, next_job()) == (2, "none")

    expect send("shop", "ACK a 1") == "OK"
    expect (cancel("a"), send("shop", "OUTCOMES")) == ("OK failed", "OK 0")
  })
}

test "a cancel is under its caller's name, and the other orders keep their places" {
  with_carrier("", () => {
    for id in ["d", "c", "b", "a"] { place(id) }
    restart_after_power_loss()
    expect send("shop-2", "CANCEL c") == "OK failed"
    expect events("c") == ["1 shop queued placed", "2 shop-2 failed canceled"]
    for job in ["topup d.1 1", "topup b.1 1", "topup a.1 1", "none"] { expect next_job() == job }
  })
}

test "a retry can be canceled in its pause or in the queue, and a late credit is a conflict" {
  delay = each(0s, 2s)
  with_carrier("pause=1", () => {
    place("a")
    expect next_job() == "topup a.1 1"
    answer("a.1 1 failed")
    wait(delay)
    expect cancel("a") == "OK failed"
    expect send("shop", "OUTCOMES") == "OK 1\na 1 failed"
    expect send("mtn/a", "TAKE 2") == "OK none"

    answer("a.1 1 credited")
    expect status("a") == "conflict"
    expect_no_change("a", "ERR too_late")
  })
}

test "it's too late once an order is out or credited, and one that has failed doesn't change" {
  with_carrier("pause=1", () => {
    place("a")
    expect next_job() == "topup a.1 1"
    expect_no_change("a", "ERR too_late")
    expect status("a") == "sent"
    answer("a.1 1 credited")
    expect_no_change("a", "ERR too_late")
    expect send("shop", "OUTCOMES") == "OK 1\na 1 credited"

    send_attempts(["b.1 declined"])
    expect_no_change("b", "OK failed")
    expect events("b").size == 3
  })
}

test "a line only puts an order that was never sent in conflict if it names it" {
  with_carrier("pause=1", () => {
    place("a")
    expect cancel("a") == "OK failed"
    expect upload([line("T1", "-")]) == "OK matched=0 repeated=0 stray=1"
    expect send("ann", "STRAYS").starts_with("OK 1\nmtn T1 unmatched ")
    expect status("a") == "failed"

    expect upload([line("T2", "a.1")]) == "OK matched=0 repeated=0 stray=1"
    expect (status("a"), send("shop", "OUTCOMES"), next_job()) == ("conflict", "OK 0", "none")
  })
}

test "a cancel needs one id that exists, and is only for the shop" {
  with_carrier("pause=1", () => {
    place("a")
    expect cancel("x") == "ERR missing"
    for request in ["CANCEL", "CANCEL a b", "CANCEL a.1"] {
      expect send("shop", request) == "ERR bad"
    }

    for name in ["ann", "mtn/a"] { expect send(name, "CANCEL a") == "ERR forbidden" }
    expect status("a") == "queued"
  })
}

test "a doubtful order can't be canceled while it waits, and still gets its next job" {
  (ability, job) = each(("inquiry", "inquiry"), ("reversal", "reversal"), ("dedup=86400", "resend"))
  (delay, expected) = each((0s, "doubtful"), (1m, "doubtful"), (2h, "overdue"))
  with_carrier("{ability} pause=5", () => {
    place("a")
    expect next_job() == "topup a.1 1"
    answer("a.1 1 unknown")
    wait(delay, jumps: 10)
    reconnect_all()
    expect status("a") == expected
    expect_no_change("a", "ERR too_late")
    expect send("mtn/a", "TAKE 6").starts_with("OK {job} a.1 2 ")
  })
}

test "a doubtful retry can only be canceled once it's proved to have failed too" {
  proof_of_failure = each("failed", "reversed")
  with_carrier("inquiry pause=1", () => {
    send_attempts(["a.1 failed", "a.2 unknown"])
    expect next_job() == "inquiry a.2 2"
    answer("a.2 2 not_found")
    expect_no_change("a", "ERR too_late")

    answer("a.2 2 {proof_of_failure}")
    expect (cancel("a"), send("mtn/a", "TAKE 2")) == ("OK failed", "OK none")
  })
}

test "an order can be canceled while a resend of its failed attempt is still out" {
  with_carrier("dedup=600 pause=1", () => {
    send_attempts(["a.1 unknown"])
    expect send("mtn/a", "TAKE 2").starts_with("OK resend a.1 2 ")
    expect cancel("a") == "ERR too_late"
    answer("a.1 1 failed")
    expect cancel("a") == "OK failed"
    answer("a.1 2 credited")
    expect (status("a"), send("shop", "OUTCOMES")) == ("conflict", "OK 0")
  })
}

test "a case is left to staff, and a cancel then follows their ruling" {
  (outcome, reply) = each(("failed", "OK failed"), ("credited", "ERR too_late"))
  with_unresolved_orders(["a"], () => {
    expect status("a") == "unresolved"
    expect_no_change("a", "ERR too_late")
    rule("a", outcome)
    expect_no_change("a", reply)
  })
}

test "later evidence is weighed as for any failed order, and never brings back the retry" {
  (reference, line_status, expected) = each(
    ("a.1", "failed", "failed"),
    ("-", "failed", "failed"),
    ("a.1", "credited", "conflict"),
    ("-", "credited", "conflict"),
    ("A.1", "credited", "conflict"),
    ("a.2", "failed", "conflict"),
  )
  with_carrier("pause=1", () => {
    send_attempts(["a.1 failed"])
    expect cancel("a") == "OK failed"
    answer("a.1 1 declined")
    _ = upload([line("T1", reference, line_status)])
    expect (status("a"), send("mtn/a", "TAKE 2")) == (expected, "OK none")
    expect send("shop", "OUTCOMES")
      == if expected == "failed" { "OK 1\na 1 failed" } else { "OK 0" }
  })
}

test "a retry can be canceled while a twin explains a stray credit, until it no longer does" {
  with_carrier("pause=600", () => {
    send_attempts(["a.1 unknown", "b.1 failed"])
    _ = upload([line("T1", "-")])
    expect cancel("b") == "OK failed"
    answer("a.1 1 failed")
    expect (status("b"), send("shop", "OUTCOMES")) == ("conflict", "OK 0")
  })
}

test "a cancel doesn't hide a stray credit that would have stopped the retry" {
  with_carrier("pause=600", () => {
    send_attempts(["a.1 unknown", "b.1 failed"])
    _ = upload([line("T1", "-")])

    // These make too many twins to add up, and a first job brings no review.
    for i in 0..200 {
      place("t{i}")
      expect next_job() == "topup t{i}.1 1"
    }

    expect status("b") == "queued"
    expect_no_change("b", "ERR too_late")

    // The stray can't be for an order that was never sent.
    place("c")
    expect cancel("c") == "OK failed"

    wait(10m, jumps: 10)
    reconnect_all()
    expect (next_job(), status("b")) == ("none", "conflict")
  })
}

test "when two cancels and a connector go for one order at once, it's canceled or sent, not both" {
  is_retry = each(false, true)
  with_carrier("pause=1", () => {
    if is_retry { send_attempts(["a.1 failed"]) } else { place("a") }
    earlier_events = events("a").size
    replies = simulate(only: [], () => {
      tasks.map(["shop", "mtn/a", "shop-2"], name => {
        if name == "mtn/a" { next_job() } else { send(name, "CANCEL a") }
      })
    })

    job = "topup a.{if is_retry { 2 } else { 1 }} 1"
    expect (replies, status("a"))
      == if replies[1] == "none" {
        (["OK failed", "none", "OK failed"], "failed")
      } else {
        (["ERR too_late", job, "ERR too_late"], "sent")
      }

    expect (events("a").size, next_job()) == (earlier_events + 1, "none")
  })
}
