// The store's test that a change takes an order forward, and never back to a fresh or older copy.
import ./attempts { Attempt }
import ./orders { Order }
import ./terms

pub fn may_become(before: Order, after: Order) -> Bool {
  claim result == terms.may_become(before, after)

  gets_no_jobs = before.stage is :conflict(_) | :settled(_)
  needs_ruling = (before.outcome is not none and after.outcome != before.outcome)
    or (before.stage is :conflict(_) and after.stage is not :conflict(_))

  keeps_record(before, after)
    and before.revision <= after.revision
    and before.acknowledged <= after.acknowledged
    and before.rulings <= after.rulings
    and (not needs_ruling or before.rulings < after.rulings)
    and (not gets_no_jobs
      or (after.stage is :conflict(_) | :settled(_) and has_same_jobs(before, after)))
}

fn keeps_record(before: Order, after: Order) -> Bool {
  after.purchase == before.purchase
    and (after.is_disputed or not before.is_disputed)
    and before.attempts.size <= after.attempts.size
    and every i in 0..before.attempts.size { keeps_attempt(before.attempts[i], after.attempts[i]) }
}

fn keeps_attempt(before: Attempt, after: Attempt) -> Bool {
  (after.sent_at, after.dedup_seconds) == (before.sent_at, before.dedup_seconds)
    and before.resent_at.all(moment => after.resent_at.has(moment))
    and (before.listing is none or after.listing == before.listing)
    and before.jobs.size <= after.jobs.size
    and every j, job in before.jobs {
      after.jobs[j].kind == job.kind
        and job.answers.all(answer => after.jobs[j].answers.has(answer))
    }
}

fn has_same_jobs(before: Order, after: Order) -> Bool {
  before.attempts.size == after.attempts.size
    and every i, attempt in before.attempts { after.attempts[i].jobs.size == attempt.jobs.size }
}
