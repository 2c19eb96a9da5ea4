// A connector's commands, which only reach its own carrier's orders.
import time
import ./disputes
import ./names { CarrierName, Reference }
import ./protocol { Report }
import ./rejection { Rejection }
import ./state { Actor, State }

// Takes the job that has waited longest, and returns the reply. The job is saved before the
// connector sees it, so no crash can hide that an order may have been sent.
pub fn take_job(edit state: State, carrier_name: CarrierName, actor: Actor) -> Text? {
  carrier = state.carrier(carrier_name)
  id = try state.first_in_queue(carrier_name)
  var order = state.order(id)

  // A review of a twin may not have reached this order, and sending it again can't be undone.
  if not order.attempts.is_empty() {
    disputes.review_order(edit state, id, actor)
    order = state.order(id)
    if order.stage is :conflict(_) { return none }
  }

  job = order.start_job(carrier, actor.now) else {
    state.save_order(id, order, actor, "found nothing left to ask")
    return none
  }

  title = "{job.kind.name} {Reference { order: id, attempt: job.attempt }} {job.job}"
  state.save_order(id, order, actor, "took {title}")
  "OK {title} {order.purchase.phone} {order.purchase.amount} {time.format_ms(job.deadline)}"
}

pub fn answer(edit state: State, carrier_name: CarrierName, report: Report, actor: Actor) -> Text {
  Report { reference, job, answer, note } = report
  var order = state.order(reference.order)
  if order.purchase.carrier != carrier_name { fail Rejection.missing }

  if order.record_answer(reference.attempt, job, answer, state.carrier(carrier_name), actor.now) {
    event = "answered {reference} {job} {answer.name} {note}"
    state.save_order(reference.order, order, actor, event.trim_end())
    disputes.review_order(edit state, reference.order, actor)
  }

  "OK"
}
