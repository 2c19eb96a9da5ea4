// The terms in which the claims about orders are stated. They're written apart from the code's own
// tests on purpose, and call none of them, so that one slip can't change both.
import ./attempts { Answer, Attempt, LineStatus, Listing }
import ./carriers { Carrier, Seconds }
import ./names { LineId }
import ./orders { Order, Outcome }
import ./statements { Entry }
import ./tally { Slot }

// ## One attempt

spec fn was_answered(attempt: Attempt, answer: Answer) -> Bool {
  any job in attempt.jobs { job.answers.has(answer) }
}

spec fn was_listed(attempt: Attempt, status: LineStatus) -> Bool {
  attempt.listing is some(listing) and listing.status == status
}

spec fn is_said_credited(attempt: Attempt) -> Bool {
  was_answered(attempt, :credited) or was_listed(attempt, :credited)
}

spec fn is_said_failed(attempt: Attempt) -> Bool {
  was_answered(attempt, :failed) or was_answered(attempt, :declined) or was_listed(attempt, :failed)
}

spec fn is_said_reversed(attempt: Attempt) -> Bool {
  was_answered(attempt, :reversed) or was_listed(attempt, :reversed)
}

spec fn has_unrefused_reversal(attempt: Attempt) -> Bool {
  any job in attempt.jobs { job.kind is :reversal and not job.answers.has(:refused) }
}

pub spec fn has_proof_of_failure(attempt: Attempt) -> Bool {
  is_said_failed(attempt) or is_said_reversed(attempt)
}

pub spec fn has_proof_of_credit(attempt: Attempt) -> Bool {
  is_said_credited(attempt)
    and not has_proof_of_failure(attempt)
    and not has_unrefused_reversal(attempt)
}

pub spec fn is_contradictory(attempt: Attempt) -> Bool {
  is_unexplained = is_said_reversed(attempt) and not has_unrefused_reversal(attempt)
  has_two_faced_job = any job in attempt.jobs {
    job.answers.has(:refused) and job.answers.has(:reversed)
  }

  (is_said_credited(attempt) and is_said_failed(attempt))
    or (was_listed(attempt, :credited) and is_said_reversed(attempt))
    or (is_unexplained and (is_said_credited(attempt) or was_answered(attempt, :refused)))
    or has_two_faced_job
}

// Whether the attempt would be contradictory with this line, or has one that says otherwise.
pub spec fn clashes_with(attempt: Attempt, listing: Listing) -> Bool {
  is_contradictory(Attempt { ..attempt, listing })
    or (attempt.listing is some(other) and other.status != listing.status)
}

// Whether the carrier's guarantee against duplicates covers the attempt until this time.
pub spec fn is_guaranteed(attempt: Attempt, carrier: Carrier, until: Moment) -> Bool {
  is_covered(attempt, attempt.dedup_seconds, until)
    and is_covered(attempt, carrier.dedup_seconds, until)
    and not (carrier.forgotten_before is some(limit) and attempt.sent_at < limit)
}

spec fn is_covered(attempt: Attempt, guarantee: Seconds?, until: Moment) -> Bool {
  guarantee is some(seconds) and until <= attempt.sent_at + Duration.from_seconds(seconds)
}

// ## One order

pub spec fn has_conflicting_evidence(order: Order) -> Bool {
  order.is_disputed or any attempt in order.attempts { is_contradictory(attempt) }
}

// Whether the evidence proves this outcome: one credit and no more, or none at all.
pub spec fn proves(order: Order, outcome: Outcome) -> Bool {
  latest = order.attempts.last() else return outcome is :failed and not order.is_disputed
  earlier_ones_failed = every i in 0..order.attempts.size - 1 {
    has_proof_of_failure(order.attempts[i])
  }

  earlier_ones_failed and not has_conflicting_evidence(order) and match outcome {
    :credited => has_proof_of_credit(latest)
    :failed => has_proof_of_failure(latest)
  }
}

// Whether the latest attempt's evidence says the opposite of the order's outcome.
pub spec fn belies_outcome(order: Order) -> Bool {
  latest = order.attempts.last() else return false
  match order.outcome {
    some(:credited) => has_proof_of_failure(latest)
    some(:failed) => is_said_credited(latest) and not has_proof_of_failure(latest)
    none => false
  }
}

// Whether an order that nobody has ruled on stands just where its evidence puts it.
pub spec fn follows_evidence(order: Order) -> Bool {
  if order.rulings > 0 {
    return order.outcome is not none and is_settled_or_in_conflict(order)
  }

  if has_conflicting_evidence(order) { return order.stage is :conflict(_) }
  if proves(order, :credited) {
    return order.stage is :settled(_) and order.outcome == :credited
  }

  if not proves(order, :failed) {
    return order.outcome is none and not is_settled_or_in_conflict(order)
  }

  // One that could be tried again only fails by a cancel, which is a claim on Order.
  has_failed(order) or (is_waiting(order) and not is_out_of_tries(order))
}

pub spec fn is_out_of_tries(order: Order) -> Bool {
  order.attempts.size >= 3
    or (order.attempts.last() is some(latest) and was_answered(latest, :declined))
}

pub spec fn is_waiting(order: Order) -> Bool {
  order.stage is :pausing(_) | :ready(_) and order.outcome is none
}

pub spec fn has_failed(order: Order) -> Bool {
  order.stage is :settled(_) and order.outcome == :failed
}

pub spec fn is_settled_or_in_conflict(order: Order) -> Bool {
  order.stage is :conflict(_) | :settled(_)
}

// Whether it's credited and out of conflict, with neither a line for that credit nor a ruling.
pub spec fn is_unconfirmed(order: Order) -> Bool {
  order.outcome == :credited
    and order.stage is :settled(_)
    and listing_of(order, order.attempts.size) is none
    and order.rulings == 0
}

pub spec fn is_unlisted(order: Order) -> Bool { is_unconfirmed(order) and order.was_left_off }

// ## An order before and after a change

pub spec fn have_same_jobs(before: Order, after: Order) -> Bool {
  after.attempts.size == before.attempts.size and every i in 0..after.attempts.size {
    after.attempts[i].jobs.size == before.attempts[i].jobs.size
  }
}

// Whether the order has gained just one job, which is safe under this declaration.
pub spec fn adds_safe_job(before: Order, after: Order, carrier: Carrier, now: Moment) -> Bool {
  :working(deadline) = after.stage else return false
  latest = after.attempts.last() else return false
  job = latest.jobs.last() else return false
  index = after.attempts.size - 1
  jobs_before = before.attempts.get(index)?.jobs.size else 0

  latest.jobs.size == jobs_before + 1
    and before.attempts.size == (if job.kind is :topup { index } else { index + 1 })
    and (every i in 0..index { after.attempts[i] == before.attempts[i] })
    and match job.kind {
      :topup => latest.sent_at == now
        and latest.dedup_seconds == carrier.dedup_seconds
        and every it in before.attempts { has_proof_of_failure(it) and not is_contradictory(it) }
      :resend => is_guaranteed(latest, carrier, deadline) and latest.resent_at.has(now)
      :inquiry => carrier.takes_inquiries
      :reversal => carrier.takes_reversals
    }
}

// Whether every attempt, job, answer, line and dispute is still recorded, as it was.
pub spec fn keeps_record(before: Order, after: Order) -> Bool {
  after.purchase == before.purchase
    and (after.is_disputed or not before.is_disputed)
    and before.attempts.size <= after.attempts.size
    and every i in 0..before.attempts.size { keeps_attempt(before.attempts[i], after.attempts[i]) }
}

pub spec fn keeps_attempt(before: Attempt, after: Attempt) -> Bool {
  after.sent_at == before.sent_at
    and after.dedup_seconds == before.dedup_seconds
    and (every moment in before.resent_at { after.resent_at.has(moment) })
    and (before.listing is none or after.listing == before.listing)
    and before.jobs.size <= after.jobs.size
    and every j in 0..before.jobs.size {
      after.jobs[j].kind == before.jobs[j].kind
        and every answer in before.jobs[j].answers { after.jobs[j].answers.has(answer) }
    }
}

// An order keeps its record. One that's settled or in conflict gets no more jobs, and it takes a
// ruling to end a conflict or change an outcome.
pub spec fn may_become(before: Order, after: Order) -> Bool {
  opaque
  keeps_standing = (before.outcome is none or after.outcome == before.outcome)
    and (before.stage is not :conflict(_) or after.stage is :conflict(_))

  keeps_record(before, after)
    and (not is_settled_or_in_conflict(before)
      or (is_settled_or_in_conflict(after) and have_same_jobs(before, after)))
    and (before.rulings < after.rulings or (before.rulings == after.rulings and keeps_standing))
    and before.revision <= after.revision
    and before.acknowledged <= after.acknowledged
}

pub proof fn an_order_may_stay(order: Order) {
  about may_become
  claim may_become(order, order)
}

pub proof fn steps_combine(first: Order, second: Order, third: Order) {
  about may_become(first, second), may_become(second, third)
  claim if may_become(first, second) and may_become(second, third) { may_become(first, third) }
}

// Whether the order has the same outcome, and is no nearer to being sent. Unless it's now in
// conflict, it's at the same stage, and has only had evidence if that's settled.
pub spec fn is_unmoved(before: Order, after: Order) -> Bool {
  after.outcome == before.outcome
    and (after.stage is :conflict(_)
      or (after.stage == before.stage
        and (after.stage is :settled(_) or after.attempts == before.attempts)))
}

// Whether this job has this answer. Here and below, attempts and jobs count from 1.
pub spec fn has_answer(order: Order, attempt: Int, job: Int, answer: Answer) -> Bool {
  order.attempts.get(attempt - 1) is some(made)
    and made.jobs.get(job - 1) is some(asked)
    and asked.answers.has(answer)
}

pub spec fn listing_of(order: Order, attempt: Int) -> Listing? {
  order.attempts.get(attempt - 1)?.listing
}

// ## Strays

spec fn is_in_time(entry: Entry, sent_at: Moment) -> Bool {
  entry.at - 24h <= sent_at <= entry.at + 5m
}

// Whether the entry could be the line of this attempt, without a conflict.
pub spec fn could_be_for(entry: Entry, twins: [Order], slot: Slot) -> Bool {
  order = twins.get(slot.order) else return false
  attempt = order.attempts.get(slot.attempt) else return false
  suits_outcome = slot.attempt < order.attempts.size - 1
    or order.outcome is none
    or (order.outcome == :credited) == (entry.status is :credited)

  attempt.listing is none
    and (is_in_time(entry, attempt.sent_at)
      or any moment in attempt.resent_at { is_in_time(entry, moment) })
    and suits_outcome
    and every line: LineId {
      not clashes_with(attempt, Listing { line, status: entry.status })
    }
}
