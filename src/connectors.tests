import tasks
import server/scenarios { checkpoint, close, send_sigterm, wait, write_bytes }
import ./scenes {
  listen, next_job, place, restart_after_power_loss, send, status, with_carrier, with_server,
}

with scenarios

test "a connector takes its own carrier's orders, oldest first, and answers them" {
  with_carrier("", () => {
    for id in ["b", "a"] { place(id) }
    expect send("glo/a", "TAKE") == "OK none"
    expect send("mtn/a", "TAKE").starts_with("OK topup b.1 1 254700000001 500 2027-03-01T09:01:")
    expect next_job() == "topup a.1 1"
    expect next_job() == "none"
    expect status("a") == "sent"

    expect send("glo/a", "ANSWER a.1 1 credited") == "ERR missing"
    expect send("shop", "ANSWER a.1 1 credited") == "ERR forbidden"
    for job in ["a.2 1", "a.0 1", "a.1 2", "a.1 0", "c.1 1"] {
      expect send("mtn/a", "ANSWER {job} credited") == "ERR missing"
    }

    for _ in 0..2 { expect send("mtn/a", "ANSWER a.1 1 credited") == "OK" }
    expect send("mtn/a", "ANSWER b.1 1 declined") == "OK"
    expect (status("a"), status("b")) == ("credited", "failed")
  })
}

test "an order that failed is tried three times, each after a pause and with a new reference" {
  with_carrier("pause=5", () => {
    place("a")
    for attempt in 1..=3 {
      expect next_job() == "topup a.{attempt} 1"
      expect send("mtn/a", "ANSWER a.{attempt} 1 failed") == "OK"
      expect next_job() == "none"
      wait(6s)
    }

    expect next_job() == "none"
    expect status("a") == "failed"
  })
}

test "an unanswered order isn't sent again, even after a power loss, and a late answer settles it" {
  with_carrier("timeout=10 pause=1", () => {
    place("a")
    expect next_job() == "topup a.1 1"
    restart_after_power_loss()
    wait(20s)
    expect status("a") == "unresolved"
    expect next_job() == "none"

    expect send("mtn/c", "ANSWER a.1 1 credited") == "OK"
    expect status("a") == "credited"
  })
}

test "a credit for an attempt that was said to have failed stops the retry" {
  with_carrier("pause=1", () => {
    place("a")
    expect next_job() == "topup a.1 1"
    expect send("mtn/a", "ANSWER a.1 1 failed") == "OK"
    wait(2s)
    expect send("mtn/a", "ANSWER a.1 1 credited") == "OK"
    expect status("a") == "conflict"
    expect next_job() == "none"
  })
}

test "when three connectors ask at once, each order goes to only one" {
  with_carrier("", () => {
    for id in ["a", "b"] { place(id) }
    jobs = simulate(only: [], () => tasks.map(["mtn/a", "mtn/b", "mtn/c"], name => next_job(name)))
    expect jobs.sorted() == ["none", "topup a.1 1", "topup b.1 1"]
  })
}

test "one waiting connector gets an order as soon as it's placed, and the other waits on" {
  with_carrier("", () => {
    simulate(only: [], () => {
      for name in ["mtn/a", "mtn/b"] { expect write_bytes(name, "TAKE 5\n", 10ms).bytes() == "" }
      place("a")
      replies = ["mtn/a", "mtn/b"].map(name => (listen(name, 100ms), name)).sorted()
      expect replies[1].0.starts_with("OK topup a.1 1 ")

      (silence, other) = replies[0]
      expect silence == "" and listen(other, 3s) == ""
      expect listen(other, 3s) == "OK none"
    })
  })
}

test "a connector that hung up while it waited isn't given an order" {
  requests = "TAKE 60\n".repeat(each(1..=3))
  with_carrier("", () => {
    expect write_bytes("mtn/b", requests, 10ms).bytes() == ""
    close("mtn/b")
    place("a")
    expect next_job() == "topup a.1 1"
  })
}

test "a shutdown ends a wait" {
  with_carrier("", () => {
    expect send("mtn/a", "TAKE 61") == "ERR bad"
    expect write_bytes("mtn/a", "TAKE 60\n", 10ms).bytes() == ""
    since = checkpoint()
    send_sigterm()
    expect since.exit_codes() == [0]
    expect listen("mtn/a", 1s) == "OK none"
  })
}

test "a connector is told if its carrier hasn't been declared" {
  with_server(() => { expect send("mtn/a", "TAKE 5") == "ERR missing" })
}
