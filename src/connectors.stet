// A connector's commands, which only reach its own carrier's orders.
import time
import ./attempts
import ./disputes
import ./names { CarrierName, OrderId, Reference }
import ./orders { Order }
import ./protocol { Report }
import ./rejection { Rejection }
import ./state { Actor, State }
import ./terms
import ./unlisted

spec fn changes_only_orders_of(carrier: CarrierName, before: State, after: State) -> Bool {
  identical(after.lines, before.lines)
    and identical(after.carriers, before.carriers)
    and every id: OrderId {
      after.orders.row(id) == before.orders.row(id)
        or before.orders.row(id)?.purchase.carrier == carrier
    }
}

spec fn gains_job(id: OrderId, before: State, after: State) -> Bool {
  before.orders.row(id) is some(was)
    and after.orders.row(id) is some(order)
    and not terms.have_same_jobs(was, order)
}

// The reply that gives the order's latest job. Only the claim uses this.
fn announcement(id: OrderId, order: Order) -> Text? {
  :working(deadline) = order.stage else return none
  attempt = try order.attempts.last()
  job = try attempt.jobs.last()
  reference = Reference { order: id, attempt: order.attempts.size }
  title = "{job.kind.name} {reference} {attempt.jobs.size}"
  "OK {title} {order.purchase.phone} {order.purchase.amount} {time.format_ms(deadline)}"
}

// Takes the job that has waited longest, and returns the reply. The job is saved before the
// connector sees it, so no crash can hide that an order may have been sent.
pub fn take_job(edit state: State, carrier_name: CarrierName, actor: Actor) -> Text? {
  claim if succeeds { changes_only_orders_of(carrier_name, old state, state) }

  // A connector is told of a job just when one is saved, and as it's saved.
  claim if succeeds and result is not none {
    any id: OrderId { gains_job(id, old state, state) }
  }

  claim every id: OrderId {
    if succeeds and gains_job(id, old state, state) {
      result is some(reply)
        and state.orders.row(id) is some(order)
        and announcement(id, order) == reply
    }
  }

  carrier = state.carrier(carrier_name)
  id = try state.first_in_queue(carrier_name)
  var order = state.order(id)
  if order.purchase.carrier != carrier_name { panic("each carrier has its own queue") }

  // A review of a twin may not have reached this order, and sending it again can't be undone.
  if not order.attempts.is_empty() {
    before = copy state  // TAKE brings no evidence, so it only finds what was there all along.
    disputes.review_order(edit state, before, id, actor)
    order = state.order(id)
    if order.stage is :conflict(_) { return none }
  }

  job = order.start_job(carrier, actor.now) else {
    state.save_order(id, order, actor, "found nothing left to ask")
    return none
  }

  title = "{job.kind.name} {Reference { order: id, attempt: job.attempt }} {job.job}"
  state.save_order(id, order, actor, "took {title}")
  "OK {title} {order.purchase.phone} {order.purchase.amount} {time.format_ms(job.deadline)}"
}

pub fn answer(edit state: State, carrier_name: CarrierName, report: Report, actor: Actor) -> Text {
  claim if succeeds { changes_only_orders_of(carrier_name, old state, state) }

  // Another carrier's order looks just like one that doesn't exist.
  claim if (old state).orders.row(report.reference.order)?.purchase.carrier != carrier_name {
    fails :missing
  }

  // An answer that suits one of the carrier's jobs is accepted, and one that's accepted is saved.
  claim if (old state).carriers.row(carrier_name) is not none
      and (old state).orders.row(report.reference.order) is some(order)
      and order.purchase.carrier == carrier_name
      and order.attempts.get(report.reference.attempt - 1) is some(attempt)
      and attempt.jobs.get(report.job - 1) is some(job)
      and attempts.can_answer(job.kind, report.answer) {
    succeeds
  }

  claim if succeeds {
    state.orders.row(report.reference.order) is some(order)
      and terms.has_answer(order, report.reference.attempt, report.job, report.answer)
  }

  Report { reference, job, answer, note } = report
  var order = state.order(reference.order)
  if order.purchase.carrier != carrier_name { fail Rejection.missing }

  if order.record_answer(reference.attempt, job, answer, state.carrier(carrier_name), actor.now) {
    before = copy state
    event = "answered {reference} {job} {answer.name} {note}"
    state.save_order(reference.order, order, actor, event.trim_end())
    disputes.review_order(edit state, before, reference.order, actor)
    unlisted.review_credit(edit state, reference.order, actor)
  }

  "OK"
}
