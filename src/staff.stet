// The commands with which staff look into orders and decide cases. Each returns its reply.
import time
import ./disputes
import ./names { OrderId }
import ./orders { Order }
import ./protocol { reply_with_rows, page_size, Ruling }
import ./rejection { Rejection }
import ./state { Actor, State }
import ./strays

pub fn cases(state: State, after: OrderId?) -> Text {
  reply_with_rows(state.cases(after, page_size).map(((id, order)) => summary(state, id, order)))
}

// An order, its history after the event with this number, and any strays that may be for it.
pub fn show(state: State, id: OrderId, after: Int) -> Text {
  order = state.order(id)
  var rows: List<Text> = ["order {summary(state, id, order)}"]
  for (key, event) in state.history.all().under(id).after((id, after)).limit(page_size).to_list() {
    rows.push("event {key.1} {time.format_ms(event.at)} {event.by} {event.status} {event.text}")
  }

  for (key, line) in state.strays_like(order.purchase, page_size) {
    rows.push("stray {strays.summary(key, line)}")
  }

  reply_with_rows(rows)
}

fn summary(state: State, id: OrderId, order: Order) -> Text {
  outcome: Str = order.outcome?.name else "-"
  "{id} {order.purchase.describe()} {order.status()} {outcome} {state.event_count(id)}"
}

// A ruling says how many events it's based on, so that it can't overrule evidence that came while
// the person was deciding.
pub fn resolve(edit state: State, ruling: Ruling, actor: Actor) -> Text {
  claim if succeeds {
    state.orders.row(ruling.id)?.outcome == ruling.outcome
      and (old state).history.count_in(:under(ruling.id)) == ruling.events_seen
  }

  Ruling { id, events_seen, outcome, note } = ruling
  var order = state.order(id)
  if events_seen != state.event_count(id) { fail Rejection.stale }

  before = copy state
  order.resolve(outcome, actor.now)
  state.save_order(id, order, actor, "resolved {outcome.name} {note}")
  disputes.review_order(edit state, before, id, actor)
  "OK"
}
