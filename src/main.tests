// Tests of the connection, whatever the command.
import server/scenarios { checkpoint, send_sigterm, start_command, write_bytes }
import ./scenes { send, token_of, with_server }

with scenarios

test "a client has to begin with a valid token" {
  with_server(() => {
    for line in ["AUTH wrong", "AUTH", "CARRIER plain", "AUTH {token_of("ann")} extra"] {
      reply = write_bytes(line, "{line}\nCARRIER plain\n", 1s)
      expect reply.bytes() == "ERR denied\n"
      expect reply.is_closed()
    }
  })
}

test "a command is only for its own role" {
  with_server(() => {
    for name in ["shop", "mtn/a"] { expect send(name, "CARRIER plain") == "ERR forbidden" }
  })
}

test "the server doesn't start if it can't tell a client's role" {
  tokens = each(
    "ann 4 {token_of("a")}\n",
    "ann 1 {token_of("a")}\nann 3 {token_of("b")}\n",
    "no-carrier 2 {token_of("a")}\n",
  )
  scenarios.run(main, autostart: false, files: [("tokens", tokens.bytes)], () => {
    expect start_command("--listen 127.0.0.1:8090 --tokens tokens").wait_for_exit(5s) == 2
  })
}

test "a carrier is declared with its abilities" {
  with_server(() => {
    expect send("ann", "CARRIER plain") == "OK timeout=60 pause=30"
    expect send("ann", "CARRIER able pause=5 reversal dedup=3600 inquiry timeout=9")
      == "OK inquiry reversal dedup=3600 timeout=9 pause=5"

    for settings in ["", "a/b", "a refunds", "a dedup", "a dedup=0", "a inquiry=1", "a pause=-1"] {
      expect send("ann", "CARRIER {settings}") == "ERR bad"
    }
  })
}

test "a line that isn't a command closes the connection, and the lines after it aren't run" {
  with_server(() => {
    reply = write_bytes("ann", "HELLO\nCARRIER plain\n", 1s)
    expect reply.bytes() == "ERR unknown\n"
    expect reply.is_closed()
  })
}

test "a line that's too long closes the connection" {
  with_server(() => {
    reply = write_bytes("ann", "CARRIER {"a".repeat(2_000)}\n", 1s)
    expect reply.bytes() == "ERR bad\n"
    expect reply.is_closed()
  })
}

test "a shutdown doesn't wait for an idle client" {
  with_server(() => {
    expect send("ann", "CARRIER plain").starts_with("OK")
    since = checkpoint()
    send_sigterm()
    expect since.exit_codes() == [0]
    expect checkpoint().at - since.at < 1000
  })
}

test "every command is forbidden to the other two roles" {
  commands: List<(Text, List<Text>)> = [
    (
      "shop",
      ["ORDER a mtn 254700000001 5", "STATUS a", "CANCEL a", "OUTCOMES", "OUTCOMES 0", "ACK a 1"],
    ),
    ("mtn/a", ["TAKE", "TAKE 0", "ANSWER a.1 1 failed"]),
    (
      "ann",
      [
        "CARRIER mtn",
        "CASES",
        "CASES a",
        "SHOW a",
        "SHOW a 1",
        "RESOLVE a 1 failed why",
        "STRAYS",
        "STRAYS mtn T1",
        "LINE mtn T1",
        "ASSIGN mtn T1 a.1",
        "DISMISS mtn T1 why",
        "DAY mtn 2027-03-01",
        "CLOSE mtn 2027-03-01 2027-03-01T00:00:00Z 2027-03-02T00:00:00Z 0 0",
        "STATEMENT mtn 2027-03-01 0",
      ],
    ),
  ]

  with_server(() => {
    for (owner, requests) in commands {
      for request in requests {
        for (name, _) in commands {
          expect (request, send(name, request) == "ERR forbidden") == (request, name != owner)
        }
      }
    }
  })
}
