import tasks
import server/scenarios { write_bytes }
import ./scenes { answer, listen, next_job, place, restart_after_power_loss, send, with_carrier }

with scenarios

test "an order is queued once, however often the shop repeats it" {
  with_carrier("", () => {
    expect send("shop", "STATUS a") == "ERR missing"
    for _ in 0..2 {
      expect send("shop", "ORDER a mtn 254700000001 500") == "OK queued"
    }

    expect send("shop", "ORDER a mtn 254700000001 501") == "ERR exists"
    expect send("shop", "ORDER a mtn 254700000002 500") == "ERR exists"
    expect send("shop", "ORDER a glo 254700000001 500") == "ERR exists"

    restart_after_power_loss()
    expect send("shop", "STATUS a") == "OK queued"
  })
}

test "an order needs a declared carrier, a phone number in one spelling, and an amount" {
  with_carrier("", () => {
    expect send("shop", "ORDER a other 254700000001 500") == "ERR missing"
    expect send("ann", "ORDER a mtn 254700000001 500") == "ERR forbidden"
    for arguments in [
      "a.1 mtn 254700000001 500",
      "a mtn +254700000001 500",
      "a mtn 0700000001 500",
      "a mtn 2547000000010000 500",
      "a mtn 254700000001 0",
      "a mtn 254700000001 5.00",
      "a mtn 254700000001 99999999999999999999",
      "a mtn 254700000001",
    ] {
      expect send("shop", "ORDER {arguments}") == "ERR bad"
    }
  })
}

test "when two different orders ask for one id at once, only one gets it" {
  with_carrier("", () => {
    replies = simulate(only: [], () => {
      tasks.map(["shop", "shop-2"], name => send(name, "ORDER a mtn 254700000001 {name.size}"))
    })

    expect replies.sorted() == ["ERR exists", "OK queued"]
  })
}

test "an outcome is listed until it's acknowledged, even across a power loss" {
  with_carrier("", () => {
    for id in ["a", "b", "c"] {
      place(id)
      expect next_job() == "topup {id}.1 1"
    }

    expect send("shop", "OUTCOMES") == "OK 0"
    expect send("shop", "ACK a 1") == "ERR missing"
    answer("b.1 1 declined")
    answer("a.1 1 credited")
    expect send("shop", "OUTCOMES") == "OK 2\nb 1 failed\na 1 credited"
    expect send("shop", "ACK b 2") == "ERR missing"
    for _ in 0..2 { expect send("shop", "ACK b 1") == "OK" }

    restart_after_power_loss()
    expect send("shop", "OUTCOMES") == "OK 1\na 1 credited"
  })
}

test "an outcome is held back while its evidence conflicts" {
  with_carrier("", () => {
    place("a")
    expect next_job() == "topup a.1 1"
    answer("a.1 1 declined")
    answer("a.1 1 credited")
    expect send("shop", "OUTCOMES") == "OK 0"
  })
}

test "a waiting shop hears of an outcome at once" {
  with_carrier("", () => {
    place("a")
    expect next_job() == "topup a.1 1"
    expect send("shop", "OUTCOMES 2") == "OK 0"
    expect write_bytes("shop", "OUTCOMES 60\n", 10ms).bytes() == ""
    answer("a.1 1 credited")
    expect listen("shop", 10ms) == "OK 1\na 1 credited"
  })
}
