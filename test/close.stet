// Has the built server close a day of 100,000 lines with the longest ids, which takes two steps.
import exec
import settings
import tasks
import time
import server/listener
import ./client { ask, check, phone_of, save_tokens, sign_in, start_server }

const day_size = 100_000
const order_count = 12_000
const client_count = 20

// Each phone buys twice.
fn place_orders(edit shop: listener.Connection, first: Int) {
  for order in first..order_count by client_count {
    check(ask(edit shop, "ORDER {order.zero_pad(64)} glo {phone_of(order / 2)} 500"), "OK queued")
  }
}

fn credit_orders(edit connector: listener.Connection) {
  for _ in 0..order_count / client_count {
    job = ask(edit connector, "TAKE")
    ["OK", "topup", reference, ..] = job.words().list() else panic("not a topup: {job}")
    check(ask(edit connector, "ANSWER {reference} 1 credited"), "OK")
  }
}

// Half of the orders have a line with no reference, and the other lines fit no order.
fn close_day(edit staff: listener.Connection) {
  now = Clock.now()
  (day, half) = (time.date(now), order_count / 2)
  for first in 0..day_size by 10_000 {
    var request = "STATEMENT glo {day} 10000"
    for line in first..first + 10_000 {
      phone = phone_of(if line < half { line / 2 } else { line })
      request.add("\n{line.zero_pad(128)} {now} - {phone} 500 credited")
    }

    check(ask(edit staff, request), "OK matched=0 repeated=0 stray=10000")
  }

  close = "CLOSE glo {day} {now - 1h} {now} {day_size} {day_size * 500}"
  for paired in [half, 0] {
    check(ask(edit staff, close), "OK paired={paired} unlisted={half} sold={order_count * 500}")
  }

  totals = "billed={day_size * 500} matched={half * 500} stray={(day_size - half) * 500}"
  check(ask(edit staff, "DAY glo {day}"), "OK closed lines={day_size} {totals} dismissed=0")
}

fn main() {
  port = settings.port("PORT") else panic("PORT isn't set")
  save_tokens()
  server = start_server(port)
  sign_in(port, "ann", staff => check(ask(edit staff, "CARRIER glo"), "OK timeout=60 pause=30"))
  _ = tasks.map_index(client_count, i => sign_in(port, "shop", shop => place_orders(edit shop, i)))
  _ = tasks.map_index(client_count, _ => sign_in(port, "glo/a", credit_orders))
  sign_in(port, "ann", close_day)
  if exec.stop(server, :term, 10s) is not :exited(0) { panic("the server didn't stop cleanly") }
}
