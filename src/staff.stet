// The commands with which staff look into orders. Each returns its reply.
import time
import ./names { OrderId }
import ./orders { Order }
import ./protocol { listing, page_size }
import ./state { State }

// An order, and then its history after the event with this number.
pub fn show(state: State, id: OrderId, after: Int) -> Text {
  var rows: List<Text> = ["order {summary(state, id, state.order(id))}"]
  for (key, event) in state.history.all().under(id).after((id, after)).limit(page_size).to_list() {
    rows.push("event {key.1} {time.format_ms(event.at)} {event.by} {event.status} {event.text}")
  }

  listing(rows)
}

fn summary(state: State, id: OrderId, order: Order) -> Text {
  outcome: Str = order.outcome?.name else "-"
  "{id} {order.purchase.describe()} {order.status()} {outcome} {state.event_count(id)}"
}
