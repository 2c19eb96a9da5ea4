// A connector's commands, which only reach its own carrier's orders.
import time
import ./names { CarrierName, Reference }
import ./protocol { Report }
import ./rejection { Rejection }
import ./state { State }

// Takes the job that has waited longest, and returns the reply. The job is saved before the
// connector sees it, so no crash can hide that an order may have been sent.
pub fn take_job(edit state: State, carrier_name: CarrierName, now: Moment) -> Text? {
  carrier = state.carrier(carrier_name)
  id = try state.first_in_queue(carrier_name)
  var order = state.order(id)
  started = order.start_job(carrier, now)
  state.save_order(id, order)

  job = try started
  reference = Reference { order: id, attempt: job.attempt }
  purchase = order.purchase
  deadline = time.format_ms(job.deadline)
  "OK {job.kind.name} {reference} {job.job} {purchase.phone} {purchase.amount} {deadline}"
}

pub fn answer(edit state: State, carrier_name: CarrierName, report: Report, now: Moment) -> Text {
  Reference { order: id, attempt } = report.reference
  var order = state.order(id)
  if order.purchase.carrier != carrier_name { fail Rejection.missing }

  if order.record_answer(attempt, report.job, report.answer, state.carrier(carrier_name), now) {
    state.save_order(id, order)
  }

  "OK"
}
