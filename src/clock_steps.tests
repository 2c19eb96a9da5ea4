// Tests of what follows when the server's clock is set back.
import server/scenarios { move_clock, wait }
import ./scenes {
  answer, next_job, place, reconnect_all, restart_after_power_loss, send, status, with_carrier,
}

with scenarios

test "an order that was out when the clock went back isn't resent, but a later one is" {
  with_carrier("dedup=3600 pause=1", () => {
    place("a")
    expect next_job() == "topup a.1 1"
    move_clock(-2h)
    place("b")
    expect next_job() == "topup b.1 1"
    answer("b.1 1 credited")
    expect status("b") == "credited"

    restart_after_power_loss()
    wait(2h + 2m)
    reconnect_all()
    expect (send("mtn/a", "TAKE 2"), status("a")) == ("OK none", "unresolved")

    wait(1m)
    place("c")
    expect next_job() == "topup c.1 1"
    answer("c.1 1 unknown")
    expect send("mtn/a", "TAKE 2").starts_with("OK resend c.1 2 ")
  })
}
