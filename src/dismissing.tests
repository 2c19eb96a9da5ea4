// Tries to dismiss each kind of stray beside an order with each status.
import time
import ./attempts { Answer, LineStatus }
import ./carriers { Carrier }
import ./fixtures { actor, new_entry, purchase, start, variations }
import ./names { CarrierName, CarrierWord }
import ./orders { Order }
import ./state { State }
import ./statements { Entry, Line, Version }
import ./strays

type Step = send | wake | answer(Answer) | dispute | leave_off

// Adds an order for each status, stage and number of attempts that so many steps lead to.
fn find_orders(order: Order, steps_left: Int, edit found: Map<Text, Order>) {
  found["{order.status()} {order.stage} {order.attempts.size}"] = order
  if steps_left == 0 { return }
  steps: List<Step> = [
    :send,
    :wake,
    :answer(:credited),
    :answer(:failed),
    :answer(:declined),
    :dispute,
    :leave_off,
  ]
  for carrier in [Carrier {}, Carrier { takes_inquiries: true }] {
    for step in steps {
      var next = copy order
      match step {
        :send => _ = next.start_job(carrier, start)
        :wake => next.wake(carrier, start)
        :answer(said) => if not next.attempts.is_empty() {
          _ = next.record_answer(next.attempts.size, 1, said, carrier, start)
        }
        :dispute => next.dispute(start)
        :leave_off => next.mark_left_off()
      }

      if next != order { find_orders(next, steps_left - 1, edit found) }
    }
  }
}

fn entries(reference: CarrierWord?) -> List<Entry> {
  LineStatus.all.flat_map(status => variations(new_entry(reference, status), start - 24h * 400))
}

fn check_dismissal(order: Order, carrier: CarrierName, contents: [Entry]) {
  var state = State.new()
  state.save_order("a", order, actor, none)
  versions = contents.map(entry => Version { day: time.date(start), entry })
  line = Line { first: versions[0], corrections: copy versions[1..], problem: :changed }
  state.save_line(carrier, "T1", line)

  is_refused = carrier == "mtn"
    and not order.attempts.is_empty()
    and order.status() is "queued" | "sent" | "doubtful" | "overdue" | "unresolved"
    and contents.any(
      it => it.status is :credited and it.phone == purchase.phone and it.amount == purchase.amount
    )
  reply = strays.dismiss(edit state, (carrier, "T1"), "", actor) catch why { "ERR {why.name}" }
  expect (order.status(), contents, reply)
    == (order.status(), contents, if is_refused { "ERR unsettled" } else { "OK" })
  expect (state.line((carrier, "T1")) == line) == is_refused
}

test "a stray can be dismissed just if no version is a credit like an unsettled order" {
  var found = Map<Text, Order>()
  find_orders(Order(purchase, start), 4, edit found)
  expect Set.of(found.map((_, order) => order.status())).size == 9

  (carrier, reference) = each<(Text, CarrierWord?)>(("mtn", none), ("mtn", "a.1"), ("glo", none))
  contents = entries(reference)
  for _, order in found {
    for first in contents {
      check_dismissal(order, carrier, [first])
      for second in contents { check_dismissal(order, carrier, [first, second, first]) }
    }
  }
}
