// Each test runs many times, with a different fault inside `simulate`: a crash, a power loss, a
// full disk or a failed sync, at each write in turn.
import server/scenarios { wait }
import ./scenes {
  line, next_job, place, reconnect_all, restart_after_power_loss, send, status, upload,
  with_carrier, with_doubtful_orders,
}

with scenarios

test "whatever fails, a confirmed order is kept, and a repeated one is sent once" {
  with_carrier("", () => {
    reply = simulate(() => send("shop", "ORDER a mtn 254700000001 500"))
    reconnect_all()
    if reply == "OK queued" { expect status("a") == "queued" }

    place("a")
    expect [next_job(), next_job()] == ["topup a.1 1", "none"]
  })
}

test "whatever fails, an order that a connector has seen isn't handed out again" {
  with_carrier("timeout=2 pause=1", () => {
    place("a")
    first = simulate(() => next_job())
    restart_after_power_loss()
    wait(4s)
    second = next_job()
    if first == "topup a.1 1" { expect (second, status("a")) == ("none", "unresolved") }
    expect (second, status("a")) is ("none", "unresolved") | ("topup a.1 1", "sent")
  })
}

test "whatever fails, a confirmed answer's outcome reaches the shop" {
  with_doubtful_orders(["a"], () => {
    reply = simulate(() => send("mtn/a", "ANSWER a.1 1 credited"))
    restart_after_power_loss()
    if reply != "OK" { expect send("mtn/a", "ANSWER a.1 1 credited") == "OK" }
    expect send("shop", "OUTCOMES") == "OK 1\na 1 credited"
  })
}

test "whatever fails, a statement is matched whole or not at all" {
  with_doubtful_orders(["a", "b"], () => {
    lines = [line("T1", "a.1"), line("T2", "b.1")]
    reply = simulate(() => upload(lines))
    restart_after_power_loss()

    again = upload(lines)
    was_saved = again == "OK matched=0 repeated=2 stray=0"
    was_dropped = again == "OK matched=2 repeated=0 stray=0"
    expect was_saved or (was_dropped and not reply.starts_with("OK"))
    expect (status("a"), status("b")) == ("credited", "credited")
  })
}
