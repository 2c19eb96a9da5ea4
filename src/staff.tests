import tasks
import server/scenarios { wait, write_bytes }
import ./scenes {
  answer, next_job, place, reconnect_all, send, status, with_carrier, without_times,
}

with scenarios

test "staff see all that happened to an order, and who did it" {
  with_carrier("inquiry timeout=5 pause=1", () => {
    place("a")
    expect next_job("mtn/b") == "topup a.1 1"
    wait(7s)
    expect next_job() == "inquiry a.1 2"
    for _ in 0..2 { answer("a.1 2 credited receipt nº 81") }
    expect send("shop", "ACK a 1") == "OK"

    expect without_times(send("ann", "SHOW a")) == """
      OK 7
      order a mtn 254700000001 500 credited credited 6
      event 1 shop queued placed
      event 2 mtn/b sent took topup a.1 1
      event 3 - doubtful timed out
      event 4 mtn/a doubtful took inquiry a.1 2
      event 5 mtn/a credited answered a.1 2 credited receipt nº 81
      event 6 shop credited acknowledged 1
      """
    expect send("ann", "SHOW a 5").starts_with("OK 2\n")
    expect send("ann", "SHOW b") == "ERR missing"
    expect send("shop", "SHOW a") == "ERR forbidden"
  })
}

test "a note's white space becomes one space, and a repeated answer's note is ignored" {
  with_carrier("pause=1", () => {
    place("a")
    expect next_job() == "topup a.1 1"
    answer("a.1 1 credited receipt  \t 81")
    answer("a.1 1 credited receipt 82")
    history = send("ann", "SHOW a")
    expect history.count("\nevent ") == 3
    expect history.ends_with(" answered a.1 1 credited receipt 81")
  })
}

test "an answer is kept, without the characters that would disguise its note on a terminal" {
  mark = each("\u{200f}", "\u{1b}", "\u{2028}", "\u{0}")
  with_carrier("", () => {
    place("a")
    expect next_job() == "topup a.1 1"
    expect send("mtn/a", "ANSWER a.1 1 credited receipt{mark}81") == "OK"
    expect status("a") == "credited"
    expect send("ann", "SHOW a").ends_with(" answered a.1 1 credited receipt\u{fffd}81")
  })
}

test "a request's limit is on the bytes that were sent, however much its note grows" {
  with_carrier("", () => {
    place("a")
    expect next_job() == "topup a.1 1"
    request = "ANSWER a.1 1 credited ".pad_end(1_024, '\u{1b}')
    expect send("mtn/b", "{request}x") == "ERR bad"
    expect send("mtn/a", request) == "OK"
    expect send("ann", "SHOW a").ends_with(" credited " + "\u{fffd}".repeat(1_002))
  })
}

test "an answer is kept even if its note isn't UTF-8" {
  with_carrier("", () => {
    place("a")
    expect next_job() == "topup a.1 1"
    request = concat(["ANSWER a.1 1 credited re", [0xe7], "u\n"])
    expect write_bytes("mtn/a", request, 10s).bytes() == "OK\n"
    expect send("ann", "SHOW a").ends_with(" credited answered a.1 1 credited re\u{fffd}u")
  })
}

// Runs a scene in which the order "a" is unresolved, after three events.
fn with_case(scene: fn()) {
  with_carrier("pause=1", () => {
    place("a")
    expect next_job() == "topup a.1 1"
    expect send("ann", "RESOLVE a 2 failed too early") == "ERR not_open"
    answer("a.1 1 unknown")
    scene()
  })
}

test "a person's ruling ends a case, and reaches the shop" {
  with_case(() => {
    expect send("ann", "CASES") == "OK 1\na mtn 254700000001 500 unresolved - 3"
    expect send("ann", "CASES a") == "OK 0"
    expect send("ann", "RESOLVE a 3 failed") == "ERR bad"
    expect send("ann", "RESOLVE a 2 failed the carrier has no record") == "ERR stale"
    expect send("ann", "RESOLVE a 3 failed the carrier has no record") == "OK"
    expect send("ann", "CASES") == "OK 0"
    expect send("shop", "OUTCOMES") == "OK 1\na 1 failed"

    // Evidence that agrees with it neither reopens the case nor causes a retry.
    answer("a.1 1 failed")
    wait(2s)
    expect (status("a"), next_job()) == ("failed", "none")
  })
}

test "evidence against a ruling reopens the case, and the shop gets any correction" {
  (ruled, shown) = each(("failed", "credited"), ("credited", "failed"))
  is_corrected = each(true, false)
  with_case(() => {
    expect send("ann", "RESOLVE a 3 {ruled} by phone") == "OK"
    expect send("shop", "ACK a 1") == "OK"
    answer("a.1 1 {shown}")
    expect send("ann", "CASES") == "OK 1\na mtn 254700000001 500 conflict {ruled} 6"

    expect send("bo", "RESOLVE a 6 {if is_corrected { shown } else { ruled }} checked") == "OK"
    expect send("shop", "ACK a 1") == "OK"
    expect send("shop", "OUTCOMES") == if is_corrected { "OK 1\na 2 {shown}" } else { "OK 0" }
  })
}

test "when two people rule at once, only one ruling counts" {
  with_case(() => {
    (first, second) = simulate(
      only: [],
      () => tasks.all(
        () => send("ann", "RESOLVE a 3 failed by phone"),
        () => send("bo", "RESOLVE a 3 credited by mail"),
      ),
    )
    expect [first, second].sorted() == ["ERR stale", "OK"]
    expect status("a") == if first == "OK" { "failed" } else { "credited" }
  })
}

test "a doubtful order that no connector comes for is shown to staff, and stays in the queue" {
  with_carrier("inquiry", () => {
    place("a")
    expect next_job() == "topup a.1 1"
    place("b")
    wait(55m)
    reconnect_all()
    expect send("ann", "CASES") == "OK 0"
    wait(11m)
    reconnect_all()
    expect send("ann", "CASES") == "OK 1\na mtn 254700000001 500 overdue - 3"

    expect [next_job(), next_job()] == ["topup b.1 1", "inquiry a.1 2"]
    expect send("ann", "CASES") == "OK 0"
  })
}

test "a ruling on a conflict stands until there's new evidence, and sends nothing" {
  with_case(() => {
    for report in ["a.1 1 failed", "a.1 1 credited"] { answer(report) }
    expect send("ann", "RESOLVE a 5 failed the carrier confirmed it") == "OK"
    answer("a.1 1 credited")
    wait(2s)
    expect (status("a"), next_job()) == ("failed", "none")

    answer("a.1 1 declined")
    expect status("a") == "conflict"
  })
}
