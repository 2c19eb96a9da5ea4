// Finds the credits that a closed period's statement leaves out, and makes their orders unlisted.
import ./names { CarrierName, OrderId, Reference }
import ./orders { Order }
import ./state { Actor, State }
import ./statements { ClosedPeriod, max_closed_period }

// The credited orders whose last attempt was first sent in the period.
pub fn credits_in(state: State, carrier: CarrierName, period: ClosedPeriod) -> List<OrderId> {
  state.orders
    .all_by(it => it.credits)
    .from((carrier, period.from))
    .before((carrier, period.to))
    .keys()
}

// Makes the order unlisted, if it's an unconfirmed credit in a closed period.
pub fn review_credit(edit state: State, id: OrderId, actor: Actor) {
  claim identical(state.lines, (old state).lines)
    and identical(state.carriers, (old state).carriers)
  claim every other: OrderId {
    if other != id { state.orders.row(other) == (old state).orders.row(other) }
  }

  claim (old state).orders.row(id) is some(was)
    and state.orders.row(id) is some(order)
    and order.purchase == was.purchase
    and order.attempts == was.attempts

  period = period_that_omits(state, state.known_order(id)) else return
  mark_left_off(edit state, id, period, actor)
}

pub fn mark_left_off(edit state: State, id: OrderId, period: ClosedPeriod, actor: Actor) {
  claim state.only_reconciles(old state)
    and identical(state.closed_periods, (old state).closed_periods)

  var order = state.known_order(id)
  order.mark_left_off()
  ClosedPeriod { day, from, to } = period
  reference = Reference { order: id, attempt: order.attempts.size }
  event = "found no line for {reference} in statement {day}, closed from {from} to {to}"
  state.save_order(id, order, actor, event)
}

// A closed period that the order is in, if it's an unconfirmed credit that isn't yet a case.
pub fn period_that_omits(state: State, order: Order) -> ClosedPeriod? {
  if order.is_unlisted() or not order.is_unconfirmed() { return none }
  (carrier, sent_at) = (order.purchase.carrier, (try order.attempts.last()).sent_at)
  nearby = state.closed_periods.all()
    .from((carrier, sent_at - max_closed_period))
    .through((carrier, sent_at))
  ((_, from, to), day) = try nearby.to_list().first_where(((key, _)) => sent_at < key.2)
  ClosedPeriod { day, from, to }
}
