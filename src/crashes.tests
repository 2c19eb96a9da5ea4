// Each test runs many times, with a different fault inside `simulate`: a crash, a power loss, a
// full disk or a failed sync, at each write in turn.
import server/scenarios { wait }
import ./scenes {
  answer, close_day, line, next_job, other_phone, place, reconnect_all, restart_after_power_loss,
  send, send_attempts, show_day, status, upload, with_carrier, with_unresolved_orders,
}

with scenarios

test "whatever fails, a confirmed order is kept, and a repeated one is sent once" {
  with_carrier("", () => {
    reply = simulate(() => send("shop", "ORDER a mtn 254700000001 500"))
    reconnect_all()
    if reply == "OK queued" { expect status("a") == "queued" }

    place("a")
    expect [next_job(), next_job()] == ["topup a.1 1", "none"]
  })
}

test "whatever fails, an order that a connector has seen isn't handed out again" {
  with_carrier("timeout=2 pause=1", () => {
    place("a")
    first = simulate(() => next_job())
    restart_after_power_loss()
    wait(4s)
    second = next_job()
    if first == "topup a.1 1" { expect (second, status("a")) == ("none", "unresolved") }
    expect (second, status("a")) is ("none", "unresolved") | ("topup a.1 1", "sent")
  })
}

test "whatever fails, a canceled order isn't sent, and one that's sent isn't canceled" {
  with_carrier("", () => {
    place("a")
    reply = simulate(() => send("shop", "CANCEL a"))
    restart_after_power_loss()
    after = (next_job(), send("shop", "CANCEL a"), send("shop", "OUTCOMES"))
    was_saved = after == ("none", "OK failed", "OK 1\na 1 failed")
    was_dropped = after == ("topup a.1 1", "ERR too_late", "OK 0")
    expect was_saved or (was_dropped and reply != "OK failed")
  })
}

test "whatever fails, a confirmed answer's outcome reaches the shop" {
  with_unresolved_orders(["a"], () => {
    reply = simulate(() => send("mtn/a", "ANSWER a.1 1 credited"))
    restart_after_power_loss()
    if reply != "OK" { expect send("mtn/a", "ANSWER a.1 1 credited") == "OK" }
    expect send("shop", "OUTCOMES") == "OK 1\na 1 credited"
  })
}

test "whatever fails, a statement is matched whole or not at all" {
  with_unresolved_orders(["a", "b"], () => {
    lines = [line("T1", "a.1"), line("T2", "b.1")]
    reply = simulate(() => upload(lines))
    restart_after_power_loss()

    again = upload(lines)
    was_saved = again == "OK matched=0 repeated=2 stray=0"
    was_dropped = again == "OK matched=2 repeated=0 stray=0"
    expect was_saved or (was_dropped and not reply.starts_with("OK"))
    expect (status("a"), status("b")) == ("credited", "credited")
  })
}

test "whatever fails, a close of an ordinary size is saved whole or not at all" {
  set_time_limit(120s)
  with_carrier("pause=1", () => {
    send_attempts(["a.1 credited", "b.1 credited"])
    place("c", other_phone)
    expect next_job() == "topup c.1 1"
    answer("c.1 1 credited")
    _ = upload([line("T1", "-"), line("T2", "-")])
    expect close_day("0 0") == "ERR mismatch"
    reply = simulate(() => close_day("2 1000"))
    restart_after_power_loss()

    was_saved = show_day().starts_with("OK closed ")
    expect was_saved or not reply.starts_with("OK")
    expect status("c") == if was_saved { "unlisted" } else { "credited" }
    expect close_day("2 1000") == "OK paired={if was_saved { 0 } else { 2 }} unlisted=1 sold=1500"
  })
}
