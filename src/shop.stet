// The shop's commands. Each returns its reply.
import ./disputes
import ./names { OrderId }
import ./orders { Purchase }
import ./protocol { listing, page_size }
import ./rejection { Rejection }
import ./state { Actor, State }

// The shop chooses the id, so it can safely repeat a request whose reply was lost.
pub fn place_order(edit state: State, id: OrderId, purchase: Purchase, actor: Actor) -> Text {
  if state.orders.get(id) is some(order) {
    if order.purchase != purchase { fail Rejection.exists }
  } else {
    state.add_order(id, purchase, actor)
    disputes.review_new_order(edit state, purchase.carrier, id, actor)
  }

  status(state, id)
}

pub fn status(state: State, id: OrderId) -> Text { "OK {state.order(id).status()}" }

pub fn cancel(edit state: State, id: OrderId, actor: Actor) -> Text {
  var order = state.order(id)
  if order.cancel(actor.now) {
    // A review of a twin may not have reached this order, and it will have no next job to get one.
    if disputes.is_cast_in_doubt(state, id) { fail Rejection.too_late }
    state.save_order(id, order, actor, "canceled")
  }

  "OK failed"
}

// Each outcome is listed until the shop acknowledges it.
pub fn outcomes(state: State) -> Text {
  listing(
    state.undelivered(page_size)
      .map(((id, order)) => "{id} {order.revision} {order.settled_outcome().name}")
  )
}

pub fn acknowledge(edit state: State, id: OrderId, revision: Int, actor: Actor) -> Text {
  var order = state.order(id)
  if order.acknowledge(revision) {
    state.save_order(id, order, actor, "acknowledged {revision}")
  }

  "OK"
}
