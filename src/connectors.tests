import tasks
import server/scenarios { wait }
import ./scenes { next_job, place, restart_after_power_loss, send, status, with_carrier }

with scenarios

test "a connector takes its own carrier's orders, oldest first, and answers them" {
  with_carrier("", () => {
    for id in ["b", "a"] { place(id) }
    expect send("glo/a", "TAKE") == "OK none"
    expect send("mtn/a", "TAKE").starts_with("OK topup b.1 1 254700000001 500 2027-03-01T09:01:")
    expect next_job() == "topup a.1 1"
    expect next_job() == "none"
    expect status("a") == "sent"

    expect send("glo/a", "ANSWER a.1 1 credited") == "ERR missing"
    expect send("shop", "ANSWER a.1 1 credited") == "ERR forbidden"
    for job in ["a.2 1", "a.0 1", "a.1 2", "a.1 0", "c.1 1"] {
      expect send("mtn/a", "ANSWER {job} credited") == "ERR missing"
    }

    for _ in 0..2 { expect send("mtn/a", "ANSWER a.1 1 credited") == "OK" }
    expect send("mtn/a", "ANSWER b.1 1 declined") == "OK"
    expect (status("a"), status("b")) == ("credited", "failed")
  })
}

test "an order that failed is tried three times, each after a pause and with a new reference" {
  with_carrier("pause=5", () => {
    place("a")
    for attempt in 1..=3 {
      expect next_job() == "topup a.{attempt} 1"
      expect send("mtn/a", "ANSWER a.{attempt} 1 failed") == "OK"
      expect next_job() == "none"
      wait(6s)
    }

    expect next_job() == "none"
    expect status("a") == "failed"
  })
}

test "an unanswered order isn't sent again, even after a power loss, and a late answer settles it" {
  with_carrier("timeout=10 pause=1", () => {
    place("a")
    expect next_job() == "topup a.1 1"
    restart_after_power_loss()
    wait(20s)
    expect status("a") == "unresolved"
    expect next_job() == "none"

    expect send("mtn/c", "ANSWER a.1 1 credited") == "OK"
    expect status("a") == "credited"
  })
}

test "a credit for an attempt that was said to have failed stops the retry" {
  with_carrier("pause=1", () => {
    place("a")
    expect next_job() == "topup a.1 1"
    expect send("mtn/a", "ANSWER a.1 1 failed") == "OK"
    wait(2s)
    expect send("mtn/a", "ANSWER a.1 1 credited") == "OK"
    expect status("a") == "conflict"
    expect next_job() == "none"
  })
}

test "when three connectors ask at once, each order goes to only one" {
  with_carrier("", () => {
    for id in ["a", "b"] { place(id) }
    jobs = simulate(only: [], () => tasks.map(["mtn/a", "mtn/b", "mtn/c"], name => next_job(name)))
    expect jobs.sorted() == ["none", "topup a.1 1", "topup b.1 1"]
  })
}
