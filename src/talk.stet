// Handles one connection. A write gets its reply only once it's safely on disk, and a read sees
// only what's on disk.
import error
import net
import server/listener
import server/marks
import server/rules
import server/store
import ./callers { Caller, Callers }
import ./connectors
import ./names { CarrierName }
import ./protocol { ConnectorRequest, ShopRequest, StaffRequest }
import ./rejection { Rejection }
import ./shop
import ./state { database, State }

const max_line_size = 1_024

pub const options: listener.Options = listener.Options {
  idle_timeout: 5m,
  request_read_timeout: 1m,
  shutdown_timeout: 4s,
  files_per_connection: 0,
}

pub fn handle_connection(edit connection: listener.Connection, callers: Callers) {
  connection.mark_idle()
  first_line = connection.read_line(max_line_size)
  caller = callers.sign_in(connection.socket, protocol.parse_sign_in(first_line)) catch reason {
    return connection.send("ERR {reason.name}\n")
  }

  connection.send("OK {caller.name}\n")
  loop {
    connection.mark_idle()  // A shutdown doesn't wait for a connection that is between requests.
    line = connection.read_line(max_line_size)
    reply = respond(caller, line) catch e {
      match e {
        // The client may be speaking another protocol, so its later lines mustn't run as commands.
        Rejection(:unknown) => return connection.send("ERR unknown\n")
        Rejection(reason) => "ERR {reason.name}"
        error.Error(failure) => {
          Log.line("the store failed: {failure}")
          return connection.send("ERR down\n")
        }
      }
    }

    connection.send("{reply}\n")
  }
}

pub fn send_goodbye(socket: net.Conn, reason: listener.EndReason) {
  match reason {
    :full => _ = Net.write(socket, "ERR down\n")
    :too_long => _ = Net.write(socket, "ERR bad\n")
    :draining | :idle | :stopped(_) | :closed | :aborted => {}
  }
}

// This is the one place that decides who may do what.
fn respond(caller: Caller, line: [u8]) -> Text {
  match (caller.role, protocol.parse(line)) {
    (:shop, :shop(request)) => serve_shop(request)
    (:connector(carrier), :connector(request)) => serve_connector(carrier, request)
    (:staff, :staff(request)) => serve_staff(request)
    else => fail Rejection.forbidden
  }
}

fn serve_shop(request: ShopRequest) -> Text {
  match request {
    :place_order(id, purchase) =>
      change((state, now) => shop.place_order(edit state, id, purchase, now))
    :status(id) => store.read_state(database.state(), state => shop.status(state, id))
    :outcomes => store.read_state(database.state(), shop.outcomes)
    :acknowledge(id, revision) => change((state, _) => shop.acknowledge(edit state, id, revision))
  }
}

fn serve_connector(carrier: CarrierName, request: ConnectorRequest) -> Text {
  match request {
    :take_job =>
      change((state, now) => connectors.take_job(edit state, carrier, now)) else "OK none"
    :answer(report) => change((state, now) => connectors.answer(edit state, carrier, report, now))
  }
}

fn serve_staff(request: StaffRequest) -> Text {
  match request {
    :declare_carrier(name, carrier) => {
      change((state, _) => state.declare_carrier(name, carrier))
      "OK {carrier.describe()}"
    }
  }
}

// Runs `apply` on a draft of the State, and waits until its edits are on disk. If it fails, they're
// discarded.
fn change<T: Copy + Owned>(
  apply: pure fn(edit State, Moment) -> T fails Rejection allowing marks.InTx,
) -> T {
  database.change(rules.no_caller(), (state, tx) => apply(edit state, tx.now))
}
