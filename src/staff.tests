import server/scenarios { wait }
import ./scenes { answer, next_job, place, send, with_carrier, without_times }

with scenarios

test "staff see all that happened to an order, and who did it" {
  with_carrier("inquiry timeout=5 pause=1", () => {
    place("a")
    expect next_job("mtn/b") == "topup a.1 1"
    wait(7s)
    expect next_job() == "inquiry a.1 2"
    for _ in 0..2 { answer("a.1 2 credited receipt nº 81") }
    expect send("shop", "ACK a 1") == "OK"

    expect without_times(send("ann", "SHOW a")) == """
      OK 7
      order a mtn 254700000001 500 credited credited 6
      event 1 shop queued placed
      event 2 mtn/b sent took topup a.1 1
      event 3 - doubtful timed out
      event 4 mtn/a doubtful took inquiry a.1 2
      event 5 mtn/a credited answered a.1 2 credited receipt nº 81
      event 6 shop credited acknowledged 1
      """
    expect send("ann", "SHOW a 5").starts_with("OK 2\n")
    expect send("ann", "SHOW b") == "ERR missing"
    expect send("shop", "SHOW a") == "ERR forbidden"
  })
}

test "a note can't hold characters that would disguise it on a terminal" {
  with_carrier("", () => {
    place("a")
    expect next_job() == "topup a.1 1"
    expect send("mtn/a", "ANSWER a.1 1 failed \u{1b}[2K") == "ERR bad"
  })
}
