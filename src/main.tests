// Tests of the connection, whatever the command.
import server/scenarios { checkpoint, send_sigterm, write_bytes }
import ./scenes { send, with_server }

with scenarios

test "a carrier is declared with its abilities" {
  with_server(() => {
    expect send("ann", "CARRIER plain") == "OK timeout=60 pause=30"
    expect send("ann", "CARRIER able pause=5 reversal dedup=3600 inquiry timeout=9")
      == "OK inquiry reversal dedup=3600 timeout=9 pause=5"

    for settings in ["", "a/b", "a refunds", "a dedup", "a dedup=0", "a inquiry=1", "a pause=-1"] {
      expect send("ann", "CARRIER {settings}") == "ERR bad"
    }
  })
}

test "a line that isn't a command closes the connection, and the lines after it aren't run" {
  with_server(() => {
    reply = write_bytes("ann", "HELLO\nCARRIER plain\n", 1s)
    expect reply.bytes() == "ERR unknown\n"
    expect reply.is_closed()
  })
}

test "a line that's too long closes the connection" {
  with_server(() => {
    reply = write_bytes("ann", "CARRIER {"a".repeat(2_000)}\n", 1s)
    expect reply.bytes() == "ERR bad\n"
    expect reply.is_closed()
  })
}

test "a shutdown doesn't wait for an idle client" {
  with_server(() => {
    expect send("ann", "CARRIER plain").starts_with("OK")
    since = checkpoint()
    send_sigterm()
    expect since.exit_codes() == [0]
    expect checkpoint().at - since.at < 1000
  })
}
