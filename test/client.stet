// Helpers for the scripts that run the built server on real sockets.
import exec
import io
import net
import server/listener

pub fn sign_in(
  port: net.Port,
  name: Str,
  talk: concurrent fn(edit listener.Connection) fails listener.EndReason,
) {
  socket = net.connect("127.0.0.1", port)
  var connection = listener.wrap_outgoing(socket.id(), 1m)
  check(ask(edit connection, "AUTH the-secret-token-of-{name}"), "OK {name}")
  talk(edit connection)
}

pub fn ask(edit connection: listener.Connection, request: Str) -> Text {
  connection.send("{request}\n")
  next_line(edit connection)
}

pub fn next_line(edit connection: listener.Connection) -> Text {
  connection.read_line(2_000).utf8_lossy()
}

pub fn check(got: Str, wanted: Str) {
  if got != wanted { panic("wanted {wanted}, but got {got}") }
}

pub fn phone_of(order: Int) -> Int { 254_700_000_000 + order }

pub fn start_server(port: net.Port) -> exec.Child {
  program = Env.get("PROGRAM") else panic("PROGRAM isn't set")
  command = exec.any_program(program, ["--listen", "127.0.0.1:{port}", "--tokens", "tokens"])
  :started(server) = exec.start(command, exec.Start { output: :pipe, error: :inherit })
    else panic("the server didn't start")
  if Exec.stream(server, :output)?.next() is none { panic("the server didn't start") }
  server
}

pub fn save_tokens() {
  clients = [("shop", 1), ("mtn/a", 2), ("glo/a", 2), ("ann", 3)]
  io.save(
    "tokens",
    clients.map(((name, role)) => "{name} {role} the-secret-token-of-{name}\n").join(""),
  )
}
