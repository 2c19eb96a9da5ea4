// The shop's commands. Each returns its reply.
import ./disputes
import ./names { OrderId }
import ./orders { Purchase }
import ./protocol { reply_with_rows, page_size }
import ./rejection { Rejection }
import ./state { Actor, State }
import ./terms

// The shop chooses the id, so it can safely repeat a request whose reply was lost.
pub fn place_order(edit state: State, id: OrderId, purchase: Purchase, actor: Actor) -> Text {
  if state.orders.get(id) is some(order) {
    if order.purchase != purchase { fail Rejection.exists }
  } else {
    state.add_order(id, purchase, actor)
    disputes.review_new_order(edit state, purchase.carrier, id, actor)
  }

  status(state, id)
}

pub fn status(state: State, id: OrderId) -> Text { "OK {state.order(id).status()}" }

pub fn cancel(edit state: State, id: OrderId, actor: Actor) -> Text {
  // A confirmed cancel leaves the order settled, so it never gets another job.
  claim if succeeds {
    state.orders.row(id) is some(order) and terms.has_failed(order)
  }

  claim every other: OrderId {
    if other != id { state.orders.row(other) == (old state).orders.row(other) }
  }

  // It can't bring a refund for a phone that has the credit, or may yet get it.
  claim if succeeds and (old state).orders.row(id) is some(was) and not terms.has_failed(was) {
    every attempt in was.attempts {
      terms.has_proof_of_failure(attempt) and not terms.is_contradictory(attempt)
    }
  }

  // An order that has never been sent can be canceled, and a repeat changes nothing.
  claim if (old state).orders.row(id) is some(was)
      and terms.is_waiting(was)
      and was.attempts.is_empty()
      and not was.is_disputed {
    succeeds
  }

  claim if (old state).orders.row(id) is some(was) and terms.has_failed(was) {
    succeeds and identical(state, old state)
  }

  var order = state.order(id)
  if order.cancel(actor.now) {
    // A review of a twin may not have reached this order, and it will have no next job to get one.
    if disputes.has_objection(state, id) { fail Rejection.too_late }
    state.save_order(id, order, actor, "canceled")
  }

  "OK failed"
}

// Each outcome is listed until the shop acknowledges it.
pub fn outcomes(state: State) -> Text {
  reply_with_rows(
    state.undelivered(page_size)
      .map(((id, order)) => "{id} {order.revision} {order.settled_outcome().name}")
  )
}

pub fn acknowledge(edit state: State, id: OrderId, revision: Int, actor: Actor) -> Text {
  var order = state.order(id)
  if order.acknowledge(revision) {
    state.save_order(id, order, actor, "acknowledged {revision}")
  }

  "OK"
}
