import server/scenarios
import ./scenes { line, send, send_attempts, show_day, upload, with_carrier }

with scenarios

test "a day's total is split by what has become of its credited lines" {
  with_carrier("pause=1", () => {
    expect show_day() == "OK open lines=0 billed=0 matched=0 stray=0 dismissed=0"
    send_attempts(["a.1 failed", "a.2 credited"])
    _ = upload([line("T1", "a.1", "failed"), line("T2", "a.2")])
    _ = upload([line("T3", "x").replace(" 500 ", " 30 "), line("T4", "x").replace(" 500 ", " 4 ")])
    _ = upload([line("T5", "x", "reversed").replace(" 500 ", " 4 ")])
    _ = upload([line("T6", "x")], carrier: "glo")
    expect send("ann", "DISMISS mtn T4 a test") == "OK"
    expect show_day() == "OK open lines=5 billed=534 matched=500 stray=30 dismissed=4"
  })
}

test "a line counts once under each of its days, by its last version there" {
  with_carrier("pause=1", () => {
    send_attempts(["a.1 credited"])
    _ = upload([line("T1", "a.1")])
    _ = upload([line("T1", "a.1", "failed")], day: "2027-03-02")
    expect show_day() == "OK open lines=1 billed=500 matched=0 stray=500 dismissed=0"
    expect show_day("2027-03-02") == "OK open lines=1 billed=0 matched=0 stray=0 dismissed=0"

    _ = upload([line("T1", "a.1").replace(" 500 ", " 70 ")])
    expect send("ann", "DISMISS mtn T1 checked") == "OK"
    expect show_day() == "OK open lines=1 billed=70 matched=70 stray=0 dismissed=0"
  })
}

test "a line that's only repeated under a day isn't one of its lines" {
  with_carrier("", () => {
    for day in ["2027-03-01", "2027-03-02"] { _ = upload([line("T1", "-")], day: day) }
    expect show_day("2027-03-02") == "OK open lines=0 billed=0 matched=0 stray=0 dismissed=0"
  })
}

test "totals are exact, however large" {
  with_carrier("", () => {
    _ = upload(["T1", "T2"].map(id => line(id, "-").replace(" 500 ", " 9223372036854775807 ")))
    total = "18446744073709551614"
    expect show_day() == "OK open lines=2 billed={total} matched=0 stray={total} dismissed=0"
  })
}

test "DAY needs a declared carrier and a date" {
  with_carrier("", () => {
    expect send("ann", "DAY x 2027-03-01") == "ERR missing"
    for arguments in ["", "mtn", "mtn 2027-02-30", "mtn 2027-03-01 1"] {
      expect send("ann", "DAY {arguments}") == "ERR bad"
    }
  })
}
