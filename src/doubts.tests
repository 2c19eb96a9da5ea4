// Tests of what follows a lost acknowledgment.
import server/scenarios { move_clock, wait }
import ./scenes { answer, next_job, place, send, send_attempts, status, with_carrier }

with scenarios

// Runs a scene in which a connector has taken the order "a", and then vanished.
fn with_vanished_connector(abilities: Str, scene: fn()) {
  with_carrier("{abilities} timeout=5 pause=1", () => {
    place("a")
    expect next_job("mtn/b") == "topup a.1 1"
    scene()
  })
}

// Returns the next job, once any that's out has timed out.
fn later_job() -> Text {
  wait(7s)
  next_job()
}

test "an inquiry that finds the credit settles the order" {
  with_vanished_connector("inquiry reversal", () => {
    expect later_job() == "inquiry a.1 2"
    expect status("a") == "doubtful"
    expect send("mtn/a", "ANSWER a.1 2 refused") == "ERR bad"
    answer("a.1 2 credited")
    expect status("a") == "credited"
    expect later_job() == "none"
  })
}

test "an inquiry that finds a failure allows a retry" {
  with_vanished_connector("inquiry", () => {
    expect later_job() == "inquiry a.1 2"
    answer("a.1 2 failed")
    expect status("a") == "queued"
    expect later_job() == "topup a.2 1"
  })
}

test "not being found isn't proof of failure" {
  with_vanished_connector("inquiry", () => {
    for job in 2..=4 {
      expect later_job() == "inquiry a.1 {job}"
      answer("a.1 {job} not_found")
    }

    expect status("a") == "unresolved"
    expect later_job() == "none"
  })
}

test "reversals follow inquiries, and a confirmed one allows a retry" {
  with_vanished_connector("inquiry reversal", () => {
    for job in 2..=4 { expect later_job() == "inquiry a.1 {job}" }
    expect later_job() == "reversal a.1 5"
    answer("a.1 5 reversed")
    expect later_job() == "topup a.2 1"

    // The reversal explains this late answer.
    answer("a.1 1 credited")
    expect status("a") == "sent"
    answer("a.2 1 credited")
    expect status("a") == "credited"
  })
}

test "a credit isn't final until every reversal that was handed out has been refused" {
  with_vanished_connector("reversal", () => {
    for job in 2..=3 { expect later_job() == "reversal a.1 {job}" }
    answer("a.1 1 credited")
    answer("a.1 3 refused")
    expect status("a") == "unresolved"
    answer("a.1 2 refused")
    expect status("a") == "credited"
  })
}

test "a reversal that nobody asked for conflicts with a credit" {
  with_vanished_connector("inquiry", () => {
    expect later_job() == "inquiry a.1 2"
    answer("a.1 1 credited")
    answer("a.1 2 reversed")
    expect status("a") == "conflict"
  })
}

test "a late answer to an earlier job doesn't end the one that's out" {
  with_vanished_connector("inquiry", () => {
    expect later_job() == "inquiry a.1 2"
    answer("a.1 1 unknown")
    wait(2s)
    expect next_job() == "none"
  })
}

test "a carrier isn't asked for what it has stopped doing" {
  with_vanished_connector("inquiry", () => {
    wait(7s)
    place("b")
    expect send("ann", "CARRIER mtn").starts_with("OK")
    expect next_job() == "topup b.1 1"
    expect status("a") == "unresolved"
  })
}

test "an unresolved order isn't queued for a new ability, but a late failure allows its retry" {
  with_carrier("pause=1", () => {
    send_attempts(["a.1 unknown"])
    expect send("ann", "CARRIER mtn inquiry pause=1").starts_with("OK")
    expect (send("mtn/a", "TAKE 2"), status("a")) == ("OK none", "unresolved")
    answer("a.1 1 failed")
    expect send("mtn/a", "TAKE 2").starts_with("OK topup a.2 1 ")
  })
}

test "with a guarantee against duplicates, the same reference is sent again, last of all" {
  with_vanished_connector("inquiry reversal dedup=3600", () => {
    for job in 2..=4 { expect later_job() == "inquiry a.1 {job}" }
    for job in 5..=7 { expect later_job() == "reversal a.1 {job}" }
    for job in 8..=9 { expect later_job() == "resend a.1 {job}" }
    expect later_job() == "none"
    expect status("a") == "unresolved"
  })
}

test "the answer to a resend settles the order" {
  with_vanished_connector("dedup=3600", () => {
    expect later_job() == "resend a.1 2"
    answer("a.1 2 credited")
    expect status("a") == "credited"
  })
}

test "nothing is sent again if the guarantee could run out before the job's deadline" {
  (seconds, job) = each((11, "none"), (13, "resend a.1 2"))
  with_vanished_connector("dedup={seconds}", () => { expect later_job() == job })
}

test "a guarantee has to hold both when the order is first sent and when it's sent again" {
  (first, later) = each(("", "dedup=3600"), ("dedup=3600", ""), ("dedup=8", "dedup=3600"))
  with_vanished_connector(first, () => {
    expect send("ann", "CARRIER mtn {later} timeout=5 pause=1").starts_with("OK")
    expect later_job() == "none"
    expect status("a") == "unresolved"
  })
}

test "a guarantee that has lapsed for an attempt isn't brought back by a new declaration" {
  (meanwhile, job) = each(("", "none"), ("dedup=1", "none"), ("dedup=60", "resend a.1 2"))
  with_vanished_connector("dedup=3600", () => {
    expect send("ann", "CARRIER mtn {meanwhile}").starts_with("OK")
    wait(2s)
    expect send("ann", "CARRIER mtn dedup=3600 timeout=5 pause=1").starts_with("OK")
    expect later_job() == job
  })
}

test "a new guarantee covers what's sent after it's declared" {
  with_carrier("", () => {
    expect send("ann", "CARRIER mtn dedup=3600 timeout=5 pause=1").starts_with("OK")
    place("a")
    expect [next_job(), later_job()] == ["topup a.1 1", "resend a.1 2"]
  })
}

test "nothing is sent again once the clock has gone back past the first send" {
  with_vanished_connector("dedup=3600", () => {
    wait(7s)
    move_clock(-2h)
    expect next_job() == "none"
  })
}
