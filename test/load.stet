// Runs the built server on real sockets: 20 clients at once, a kill while orders are out, and the
// largest statement that's allowed, when it matches and when it's all strays or corrections. Then a
// backlog is canceled, before another kill.
import exec
import settings
import tasks
import time
import server/listener
import ./client { ask, check, next_line, phone_of, save_tokens, sign_in, start_server }

const order_count = 10_000
const client_count = 20

fn place_orders(edit shop: listener.Connection, first: Int) {
  for order in first..order_count by client_count {
    check(ask(edit shop, "ORDER o{order} mtn {phone_of(order)} 500"), "OK queued")
  }
}

// Takes jobs and never answers them.
fn take_jobs(edit connector: listener.Connection) {
  for _ in 0..order_count / client_count {
    check(ask(edit connector, "TAKE").first_bytes(8), "OK topup")
  }
}

// Every other line has no reference.
fn upload_statement(edit staff: listener.Connection) {
  now = Clock.now()
  var request = "STATEMENT mtn {time.date(now)} {order_count}"
  for order in 0..order_count {
    reference: Text = if order % 2 == 0 { "o{order}.1" } else { "-" }
    id = order.zero_pad(128)
    request.add("\n{id} {now} {reference} {phone_of(order)} 500 credited")
  }

  check(ask(edit staff, request), "OK matched={order_count} repeated=0 stray=0")
  check(ask(edit staff, request), "OK matched=0 repeated={order_count} stray=0")
  check(ask(edit staff, "CASES"), "OK 0")
}

// The first half of the lines are all for one phone. The rest contradict fifty orders, with few
// enough lines for each that they're added up.
fn upload_strays(edit staff: listener.Connection) {
  now = Clock.now()
  var request = "STATEMENT mtn {time.date(now)} {order_count}"
  for line in 0..order_count {
    order = if line < order_count / 2 { 50 } else { line % 50 }
    request.add("\nS{line} {now} - {phone_of(order)} 500 failed")
  }

  check(ask(edit staff, request), "OK matched=0 repeated=0 stray={order_count}")
  check(ask(edit staff, "CASES"), "OK 51")
}

// Each order gets a second credit, under the first order's reference. Then each of those is
// corrected to another amount.
fn upload_wrong_references(edit staff: listener.Connection) {
  now = Clock.now()
  for amount in [500, 600] {
    var request = "STATEMENT mtn {time.date(now)} {order_count}"
    for order in 0..order_count {
      request.add("\nW{order} {now} o0.1 {phone_of(order)} {amount} credited")
    }

    check(ask(edit staff, request), "OK matched=0 repeated=0 stray={order_count}")
  }

  check(ask(edit staff, "CASES o9990"), "OK 9")
}

fn collect_outcomes(edit shop: listener.Connection) {
  var ids = Set<Text>()
  while ask(edit shop, "OUTCOMES").trim_prefix("OK ").to_int() is some(count) and count > 0 {
    var rows = List<Text>()
    for _ in 0..count { rows.push(next_line(edit shop)) }
    for row in rows {
      id = row.strip_suffix(" 1 credited") else panic("a wrong outcome: {row}")
      if not ids.add(id) { panic("{id} came again after it was acknowledged") }
      check(ask(edit shop, "ACK {id} 1"), "OK")
    }
  }

  check("{ids.size}", "{order_count}")
}

// Its orders are all for the phone that has the most strays.
fn cancel_backlog(edit shop: listener.Connection, first: Int) {
  for order in first..order_count by client_count {
    check(ask(edit shop, "ORDER c{order} mtn {phone_of(50)} 500"), "OK queued")
  }

  for order in first..order_count by client_count {
    check(ask(edit shop, "CANCEL c{order}"), "OK failed")
  }
}

fn main() {
  port = settings.port("PORT") else panic("PORT isn't set")
  save_tokens()

  first_run = start_server(port)
  sign_in(
    port,
    "ann",
    staff => check(ask(edit staff, "CARRIER mtn timeout=1"), "OK timeout=1 pause=30"),
  )
  _ = tasks.map_index(client_count, i => sign_in(port, "shop", shop => place_orders(edit shop, i)))
  _ = tasks.map_index(client_count, _ => sign_in(port, "mtn/a", take_jobs))
  _ = exec.stop(first_run, :kill, 10s)

  second_run = start_server(port)
  sign_in(port, "mtn/a", connector => check(ask(edit connector, "TAKE 2"), "OK none"))
  sign_in(port, "ann", upload_statement)
  sign_in(port, "shop", collect_outcomes)
  sign_in(port, "ann", upload_strays)
  sign_in(port, "ann", upload_wrong_references)
  _ = tasks.map_index(
    client_count,
    i => sign_in(port, "shop", shop => cancel_backlog(edit shop, i)),
  )
  _ = exec.stop(second_run, :kill, 10s)

  third_run = start_server(port)
  sign_in(port, "mtn/a", connector => check(ask(edit connector, "TAKE"), "OK none"))
  if exec.stop(third_run, :term, 10s) is not :exited(0) { panic("the server didn't stop cleanly") }
}
