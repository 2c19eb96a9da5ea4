// Handles one connection. A write gets its reply only once it's safely on disk, and a read sees
// only what's on disk.
import error
import net
import server/listener
import server/marks
import server/rules
import server/store
import ./callers { Caller, Callers }
import ./connectors
import ./days
import ./matching
import ./names { CarrierName, LineId }
import ./protocol { Closing, ConnectorRequest, ShopRequest, StaffRequest }
import ./rejection { Rejection }
import ./shop
import ./staff
import ./state { Actor, database, State }
import ./statements { Entry, Statement }
import ./strays

const max_line_size = 1_024

pub const options: listener.Options = listener.Options {
  idle_timeout: 5m,
  request_read_timeout: 1m,
  shutdown_timeout: 4s,
  files_per_connection: 0,
}

pub fn handle_connection(edit connection: listener.Connection, callers: Callers) {
  connection.mark_idle()
  first_line = connection.read_line(max_line_size)
  caller = callers.sign_in(connection.socket, protocol.parse_sign_in(first_line)) catch reason {
    return connection.send("ERR {reason.name}\n")
  }

  connection.send("OK {caller.name}\n")
  loop {
    connection.mark_idle()  // A shutdown doesn't wait for a connection that is between requests.
    line = connection.read_line(max_line_size)
    reply = respond(edit connection, caller, line) catch e {
      match e {
        // The client may be speaking another protocol, so its later lines mustn't run as commands.
        Rejection(:unknown) => return connection.send("ERR unknown\n")
        // Nor must the rest of a statement.
        Rejection(reason) if protocol.has_body(line) =>
          return connection.send("ERR {reason.name}\n")
        BadEntry(bad) => return connection.send("ERR bad {bad.number}\n")
        Rejection(reason) => "ERR {reason.name}"
        listener.EndReason(reason) => fail reason
        error.Error(failure) => {
          Log.line("the store failed: {failure}")
          return connection.send("ERR down\n")
        }
      }
    }

    connection.send("{reply}\n")
  }
}

pub fn send_goodbye(socket: net.Conn, reason: listener.EndReason) {
  match reason {
    :full => _ = Net.write(socket, "ERR down\n")
    :too_long => _ = Net.write(socket, "ERR bad\n")
    :draining | :idle | :stopped(_) | :closed | :aborted => {}
  }
}

// This is the one place that decides who may do what.
fn respond(edit connection: listener.Connection, caller: Caller, line: [u8]) -> Text {
  claim before serve_shop(_, _, _) { caller.role is :shop }
  claim before serve_staff(_, _, _) { caller.role is :staff }
  claim before connectors.take_job(_, carrier, _) { caller.role == :connector(carrier) }
  claim before connectors.answer(_, carrier, _, _) { caller.role == :connector(carrier) }

  match (caller.role, protocol.parse(line)) {
    (:shop, :shop(request)) => serve_shop(edit connection, caller, request)
    (:connector(carrier), :connector(request)) =>
      serve_connector(edit connection, caller, carrier, request)
    (:staff, :staff(request)) => serve_staff(edit connection, caller, request)
    else => fail Rejection.forbidden
  }
}

fn serve_shop(edit connection: listener.Connection, caller: Caller, request: ShopRequest) -> Text {
  match request {
    :place_order(id, purchase) =>
      change(caller, (state, actor) => shop.place_order(edit state, id, purchase, actor))
    :status(id) => store.read_state(database.state(), state => shop.status(state, id))
    :cancel(id) => change(caller, (state, actor) => shop.cancel(edit state, id, actor))
    :outcomes(wait) => {
      deadline = Clock.monotonic() + wait
      _ = wait_until(edit connection, deadline, state => not state.undelivered(1).is_empty())
      store.read_state(database.state(), shop.outcomes)
    }
    :acknowledge(id, revision) =>
      change(caller, (state, actor) => shop.acknowledge(edit state, id, revision, actor))
  }
}

fn serve_connector(
  edit connection: listener.Connection,
  caller: Caller,
  carrier: CarrierName,
  request: ConnectorRequest,
) -> Text {
  // These two are proved to keep to their own carrier.
  claim never uses State.save_order except [connectors.take_job, connectors.answer]

  match request {
    :take_job(wait) => {
      _ = database.state().carrier(carrier)

      // Another connector may get to a job first, and then this one goes on waiting.
      deadline = Clock.monotonic() + wait
      while wait_until(
        edit connection,
        deadline,
        state => state.first_in_queue(carrier) is not none,
      ) {
        job = change(caller, (state, actor) => connectors.take_job(edit state, carrier, actor))
        if job is some(reply) { return reply }
      }

      "OK none"
    }
    :answer(report) =>
      change(caller, (state, actor) => connectors.answer(edit state, carrier, report, actor))
  }
}

fn serve_staff(
  edit connection: listener.Connection,
  caller: Caller,
  request: StaffRequest,
) -> Text {
  match request {
    :declare_carrier(name, carrier) => {
      change(caller, (state, actor) => state.declare_carrier(name, carrier, actor.now))
      "OK {carrier.describe()}"
    }
    :show(id, after) => store.read_state(database.state(), state => staff.show(state, id, after))
    :cases(after) => store.read_state(database.state(), state => staff.cases(state, after))
    :resolve(ruling) => change(caller, (state, actor) => staff.resolve(edit state, ruling, actor))
    :upload(carrier, day, line_count) => {
      statement = Statement { carrier, day, entries: read_entries(edit connection, line_count) }
      change(caller, (state, actor) => matching.take_statement(edit state, statement, actor))
    }
    :strays(after) => store.read_state(database.state(), state => strays.list(state, after))
    :show_line(key) => store.read_state(database.state(), state => strays.show(state, key))
    :assign(key, reference) =>
      change(caller, (state, actor) => strays.assign(edit state, key, reference, actor))
    :dismiss(key, note) =>
      change(caller, (state, actor) => strays.dismiss(edit state, key, note, actor))
    :show_day(carrier, day) =>
      store.read_state(database.state(), state => days.show(state, carrier, day))
    :close_day(closing) => close_day(caller, closing)
  }
}

fn close_day(caller: Caller, closing: Closing) -> Text {
  var so_far: days.Progress? = none
  loop {
    match change(caller, (state, actor) => days.close(edit state, closing, so_far, actor)) {
      :more(progress) => so_far = progress
      :done(reply) => return reply
    }
  }
}

data BadEntry { number: Int }

fn read_entries(edit connection: listener.Connection, count: Int) -> List<(LineId, Entry)> {
  var entries = List<(LineId, Entry)>()
  for number in 1..=count {
    line = connection.read_line(max_line_size)
    entries.push(protocol.parse_entry(line) else fail BadEntry { number })
  }

  entries
}

// Returns true as soon as `test` does. Returns false at the deadline or at a shutdown. If the
// client hangs up, this ends the connection, so that none of its later requests takes a job.
fn wait_until(
  edit connection: listener.Connection,
  deadline: MonotonicTime,
  test: pure fn(State) -> Bool allowing marks.Rows,
) -> Bool {
  while not store.read_state(database.state(), test) {
    time_left = deadline - Clock.monotonic()
    if time_left <= 0s or listener.is_draining() { return false }

    connection.flush()
    news = database.watch(test)

    // A shutdown doesn't end this wait, so it's kept short.
    ending = connection.wait_for(news.key, min(time_left, 1s), () => news.is_due())
    if ending is :peer_closed { fail listener.EndReason.closed }
  }

  true
}

// Runs `apply` on a draft of the State, and waits until its edits are on disk. If it fails, they're
// discarded.
fn change<T: Copy + Owned>(
  caller: Caller,
  apply: pure fn(edit State, Actor) -> T fails Rejection allowing marks.InTx,
) -> T {
  database.change(rules.no_caller(), (state, tx) => {
    state.check_clock(Clock.now())
    apply(edit state, Actor { name: caller.name, now: tx.now })
  })
}
