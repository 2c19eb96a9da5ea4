// One order, and the rules for changing it. Other modules can't write its fields.
import server/store
import ./attempts { Answer, Attempt, Job, JobKind, LineStatus, Listing }
import ./carriers { Carrier }
import ./names { Amount, CarrierName, Phone }
import ./rejection { Rejection }
import ./terms

const max_attempts = 3
const max_doubtful_wait = 1h  // After this long in the queue, a doubtful order is shown to staff.

pub data Purchase { carrier: CarrierName, phone: Phone, amount: Amount }

pub fn Purchase.describe(self) -> Text { "{@carrier} {@phone} {@amount}" }

pub type Stage =
  | ready(since: Moment)       // It's in the queue, for a connector to take its next job.
  | overdue(since: Moment)     // The same, but it's doubtful and no connector has come for it.
  | working(deadline: Moment)  // A connector has its latest job.
  | pausing(until: Moment)     // It's between two jobs.
  | unresolved(since: Moment)  // It's doubtful, and there's nothing left to ask the carrier.
  | conflict(since: Moment)    // Its evidence conflicts.
  | settled(since: Moment)

pub type Outcome = credited | failed

// What a stray's reference is, to an order that it may be for.
pub type StrayReference =
  | missing
  | own       // It names this order.
  | garbled   // It names none of the carrier's orders.
  | misnamed  // It names another of them.

// A job that a connector has taken. Attempts count from 1, and so do each attempt's jobs.
pub data Assignment { kind: JobKind, attempt: Int, job: Int, deadline: Moment }

pub type Order {
  pub readonly purchase: Purchase,
  pub readonly stage: Stage,
  pub readonly attempts: List<Attempt> = [],
  pub readonly is_disputed: Bool = false,  // Whether a stray has put it in conflict.
  pub readonly outcome: Outcome? = none,
  pub readonly revision: Size = 0,      // How many outcomes it has had.
  pub readonly acknowledged: Size = 0,  // The latest revision that the shop has confirmed.
  pub readonly rulings: Size = 0,       // How many times a person has ruled on it.

  // Whether its credit has ever been found to have no line in a closed period.
  pub readonly was_left_off: Bool = false,

  // These are only here for older data, and `was_disputed_without` is how to read them. Joining
  // them would take a new version of Order, and so a backup to go back to an earlier build.
  counted_garbled: Bool = false,
  counted_misnamed: Bool = false,
}
  claim if @stage is :settled(_) { @outcome is not none }
  claim @acknowledged <= @revision

  // Only the latest attempt can be in doubt, or have left a credit.
  claim every i in 0..@attempts.size - 1 { terms.has_proof_of_failure(@attempts[i]) }

  // This is what the store asks of each change.
  claim every pub method { terms.may_become(old self, self) }

  // **Sending.** Only start_job adds a job.
  claim every pub method except [start_job] { terms.have_same_jobs(old self, self) }

  // **Evidence.** Nothing that's recorded is lost or changed, and each kind has one way in.
  claim every pub method { terms.keeps_record(old self, self) }
  claim every pub method except [record_answer] {
    every attempt: Int, job: Int, answer: Answer {
      terms.has_answer(self, attempt, job, answer)
        == terms.has_answer(old self, attempt, job, answer)
    }
  }
  claim every pub method except [record_listing] {
    every attempt: Int {
      terms.listing_of(self, attempt) == terms.listing_of(old self, attempt)
    }
  }
  claim every pub method except [dispute] { @is_disputed == old @is_disputed }
  claim every pub method except [mark_left_off] { @was_left_off == old @was_left_off }
  claim every pub method except [resolve] { @rulings == old @rulings }

  // Clear evidence settles an order, or queues its retry, and only a real conflict holds it up.
  claim every pub method {
    if terms.follows_evidence(old self) { terms.follows_evidence(self) }
  }

  // **Conflicts.** As soon as evidence conflicts, with other evidence or with the outcome, the
  // order is in conflict. Only a person's ruling takes it out, and it never goes back to the queue.
  claim every pub method except [resolve] {
    if (old @stage) is :conflict(_)
        or (terms.has_conflicting_evidence(self) and not terms.has_conflicting_evidence(old self))
        or (terms.belies_outcome(self) and not terms.belies_outcome(old self)) {
      @stage is :conflict(_)
    }
  }
  claim every pub method {
    if (old @stage) is :conflict(_) | :settled(_) { @stage is :conflict(_) | :settled(_) }
  }

  // **Outcomes.** Without a person, an order gets one outcome, and only one that's proved.
  claim every pub method except [resolve] {
    if @outcome != old @outcome {
      (old @outcome) is none and @outcome is some(outcome) and terms.proves(self, outcome)
    }
  }

  // Unless it's canceled, it doesn't fail while it could be tried again.
  claim every pub method except [resolve, cancel] {
    if terms.has_failed(self) and not terms.has_failed(old self) { terms.is_out_of_tries(self) }
  }

  // An outcome that changes is owed to the shop again.
  claim every pub method {
    if @outcome != old @outcome {
      @acknowledged < @revision and @revision > old @revision and @stage is :settled(_)
    }
  }

pub Order is store.Row {
  counted_garbled as "is_disputed_on_all_strays"
  counted_misnamed as "is_disputed_on_misnamed"
}

pub fn Order.new(purchase: Purchase, now: Moment) -> Order {
  claim terms.follows_evidence(result)

  Order { purchase, stage: :ready(now) }
}

// One word for where the order stands.
pub fn Order.status(self) -> Text {
  match @stage {
    :ready(_) | :pausing(_) => if @is_doubtful() { "doubtful" } else { "queued" }
    :working(_) => if @attempts.last()?.jobs.size == 1 { "sent" } else { "doubtful" }
    :overdue(_) => "overdue"
    :unresolved(_) => "unresolved"
    :conflict(_) => "conflict"
    :settled(_) => if @is_unlisted() { "unlisted" } else { @settled_outcome().name }
  }
}

fn Order.is_doubtful(self) -> Bool { @attempts.any(attempt => attempt.verdict() is :doubtful) }

// Whether it has been sent, and may yet be sent again.
pub fn Order.is_unsettled(self) -> Bool {
  not @attempts.is_empty() and @stage is not :conflict(_) | :settled(_)
}

// ## Jobs

// Each time at which it had a topup or a resend.
pub fn Order.sendings(self) -> List<Moment> {
  Set.of(@attempts.flat_map(attempt => attempt.sendings())).keys()
}

pub fn Order.queued_since(self) -> Moment? {
  if @stage is :ready(since) | :overdue(since) { since } else { none }
}

// The job is chosen only when it's taken, so that it follows the carrier's latest declaration.
fn Order.next_job(self, carrier: Carrier, now: Moment) -> JobKind? {
  if @attempts.all(attempt => attempt.verdict() is :failed) { return :topup }
  (try @attempts.last()).follow_up(carrier, now)
}

// Takes the order out of the queue, and starts its next job if it has one.
pub fn Order.start_job(edit self, carrier: Carrier, now: Moment) -> Assignment? {
  // **No second credit.** A new reference needs proof that every earlier one failed. An old one is
  // only sent again if the guarantee of then, and that of now, both last until the job's deadline.
  claim if result is some(job) and job.kind is :topup {
    job.attempt == (old @attempts).size + 1 and every attempt in old @attempts {
      terms.has_proof_of_failure(attempt) and not terms.is_contradictory(attempt)
    }
  }

  claim if result is some(job) and job.kind is :resend {
    (old @attempts).last() is some(latest) and terms.is_guaranteed(latest, carrier, job.deadline)
  }

  claim if result is some(job) {
    job.attempt == @attempts.size
      and (job.kind is :topup or @attempts.size == (old @attempts).size)
      and (job.kind is not :inquiry or carrier.takes_inquiries)
      and (job.kind is not :reversal or carrier.takes_reversals)
  }

  // Later decisions rest on this record of what was handed out, and under what guarantee.
  claim if result is some(job) {
    @attempts.last() is some(latest)
      and latest.jobs.last()?.kind == job.kind
      and (job.kind is not :topup
        or (latest.sent_at == now and latest.dedup_seconds == carrier.dedup_seconds))
  }

  claim if (old @stage) is :working(_) | :conflict(_) | :settled(_) { result is none }

  claim if result is some(job) {
    terms.adds_safe_job(old self, self, carrier, now)
      and @attempts.last()?.jobs.size == job.job
      and @stage == :working(job.deadline)
  } else {
    @attempts == old @attempts
  }

  // A new order does get sent, and so does a retry.
  claim if (old @stage) is :ready(_)
      and ((old @attempts).is_empty() or terms.proves(old self, :failed)) {
    result?.kind == :topup
  }

  if @queued_since() is none { return none }
  kind = @next_job(carrier, now) else {
    @stage = :unresolved(now)
    return none
  }

  if kind is :topup {
    @attempts.push(Attempt { sent_at: now, dedup_seconds: carrier.dedup_seconds })
  }

  attempt = @attempts.size
  @attempts[attempt - 1].jobs.push(Job { kind })
  if kind is :resend { @attempts[attempt - 1].resent_at.push(now) }

  deadline = now + carrier.timeout()
  @stage = :working(deadline)
  Assignment { kind, attempt, job: @attempts[attempt - 1].jobs.size, deadline }
}

// When `wake` is due.
pub fn Order.wakes_at(self) -> Moment? {
  match @stage {
    :working(time) | :pausing(time) => time
    :ready(since) => if @is_doubtful() { since + max_doubtful_wait } else { none }
    :overdue(_) | :unresolved(_) | :conflict(_) | :settled(_) => none
  }
}

// Ends a pause, or stops waiting for a connector.
pub fn Order.wake(edit self, carrier: Carrier, now: Moment) {
  match @stage {
    :working(_) => @end_job(carrier, now)
    :pausing(_) => @stage = :ready(now)
    :ready(since) => if @is_doubtful() { @stage = :overdue(since) }
    :overdue(_) | :unresolved(_) | :conflict(_) | :settled(_) => {}
  }
}

// The latest job is over, and has left the order doubtful.
fn Order.end_job(edit self, carrier: Carrier, now: Moment) {
  has_more_to_ask = @next_job(carrier, now) is not none
  @stage = if has_more_to_ask { :pausing(now + carrier.pause()) } else { :unresolved(now) }
}

// ## Evidence

// Records the answer to any job that the order has had, however late it is. Returns false if it's a
// repeat, which changes nothing.
pub fn Order.record_answer(
  edit self,
  attempt_number: Int,
  job_number: Int,
  answer: Answer,
  carrier: Carrier,
  now: Moment,
) -> Bool {
  // Any answer that suits its job is accepted and recorded, and no other is added.
  claim succeeds
    == ((old @attempts).get(attempt_number - 1) is some(attempt)
      and attempt.jobs.get(job_number - 1) is some(job)
      and attempts.can_answer(job.kind, answer))
  claim if succeeds {
    every attempt: Int, job: Int, said: Answer {
      terms.has_answer(self, attempt, job, said)
        == (terms.has_answer(old self, attempt, job, said)
          or (attempt == attempt_number and job == job_number and said == answer))
    }
  }

  claim if fails or not result { self == old self }

  if not (1 <= attempt_number <= @attempts.size) { fail Rejection.missing }
  jobs = @attempts[attempt_number - 1].jobs
  if not (1 <= job_number <= jobs.size) { fail Rejection.missing }
  if not attempts.can_answer(jobs[job_number - 1].kind, answer) { fail Rejection.bad }
  if jobs[job_number - 1].answers.has(answer) { return false }

  is_latest_job = attempt_number == @attempts.size and job_number == jobs.size
  @attempts[attempt_number - 1].jobs[job_number - 1].answers.push(answer)
  if answer.is_definite() { @weigh_evidence(carrier, now) }
  if is_latest_job and @stage is :working(_) { @end_job(carrier, now) }
  true
}

// Records the statement line for an attempt that has none yet.
pub fn Order.record_listing(
  edit self,
  attempt_number: Int,
  listing: Listing,
  carrier: Carrier,
  now: Moment,
) {
  require 1 <= attempt_number <= @attempts.size
  require @attempts[attempt_number - 1].listing is none
  claim if (old @stage) is :settled(_) { terms.is_unmoved(old self, self) }
  claim every attempt: Int {
    terms.listing_of(self, attempt)
      == if attempt == attempt_number { some(listing) } else { terms.listing_of(old self, attempt) }
  }

  @attempts[attempt_number - 1].listing = listing
  @weigh_evidence(carrier, now)
}

// Records a statement line that concerns the order, but can't be matched with it.
pub fn Order.dispute(edit self, now: Moment) {
  claim @is_disputed and @stage is :conflict(_)

  @is_disputed = true
  @counted_garbled = true
  @counted_misnamed = true
  if @stage is not :conflict(_) { @stage = :conflict(now) }
}

// Whether its last dispute is from an older build, which didn't yet count such strays.
pub fn Order.was_disputed_without(self, reference: StrayReference) -> Bool {
  @is_disputed and match reference {
    :missing | :own => false
    :garbled => not @counted_garbled
    :misnamed => not @counted_misnamed
  }
}

fn Order.has_conflict(self) -> Bool {
  @is_disputed or @attempts.any(attempt => attempt.verdict() is :conflicting)
}

// Moves the order to wherever its evidence now points.
fn Order.weigh_evidence(edit self, carrier: Carrier, now: Moment) {
  if @stage is :conflict(_) { return }
  if @has_conflict() or @contradicts_outcome() {
    @stage = :conflict(now)
    return
  }

  if @outcome is not none { return }
  latest = @attempts.last() else return
  match latest.verdict() {
    :credited => @settle(:credited, now)
    :failed if latest.has_answer(:declined) or @attempts.size >= max_attempts =>
      @settle(:failed, now)
    :failed => if @stage is not :ready(_) | :pausing(_) { @stage = :pausing(now + carrier.pause()) }
    :doubtful | :conflicting => {}
  }
}

// Evidence can come after staff have decided a case without it.
fn Order.contradicts_outcome(self) -> Bool {
  latest = @attempts.last() else return false
  match @outcome {
    some(:credited) => latest.verdict() is :failed
    some(:failed) => latest.shows_credit() and latest.verdict() is not :failed
    none => false
  }
}

// Whether a statement line with this status would conflict with the evidence or the outcome, if it
// were for the attempt at this index.
pub fn Order.contradicts(self, index: Int, status: LineStatus) -> Bool {
  require 0 <= index < @attempts.size

  shown: Outcome = if status is :credited { :credited } else { :failed }
  @attempts[index].contradicts(status)
    or (index == @attempts.size - 1 and @outcome is not none and @outcome != shown)
}

// Whether a ruling on it would be reopened even by a line that agrees with the attempt at this
// index.
pub fn Order.is_reopened_by_any_line(self, index: Int) -> Bool {
  @has_conflict() or (index < @attempts.size - 1 and @contradicts_outcome())
}

// ## Cases

// Whether the order is waiting for a person.
pub fn Order.is_case(self) -> Bool {
  @stage is :overdue(_) | :unresolved(_) | :conflict(_) or @is_unlisted()
}

// Whether it's credited on a connector's word alone.
pub fn Order.is_unconfirmed(self) -> Bool {
  @stage is :settled(_)
    and @outcome == :credited
    and @rulings == 0
    and @attempts.last()?.listing is none
}

// An unlisted order is still settled. The case ends with a line, a ruling or a conflict.
pub fn Order.is_unlisted(self) -> Bool { @was_left_off and @is_unconfirmed() }

pub fn Order.mark_left_off(edit self) { @was_left_off = true }

// Settles a case as a person has decided.
pub fn Order.resolve(edit self, outcome: Outcome, now: Moment) {
  claim succeeds
    == ((old @stage) is :overdue(_) | :unresolved(_) | :conflict(_) or terms.is_unlisted(old self))
  claim if succeeds {
    @outcome == outcome and @stage is :settled(_) and @rulings == old @rulings + 1
  }

  if not @is_case() { fail Rejection.not_open }
  @rulings += 1
  @settle(outcome, now)
}

// ## Canceling

// Withdraws an order that's waiting to be sent. Returns false if it has already failed, which
// changes nothing.
pub fn Order.cancel(edit self, now: Moment) -> Bool {
  claim succeeds
    == (terms.has_failed(old self)
      or (terms.is_waiting(old self) and terms.proves(old self, :failed)))
  claim if succeeds {
    terms.has_failed(self) and result == not terms.has_failed(old self)
  }

  claim if fails or not result { self == old self }

  if @stage is :settled(_) and @outcome == :failed { return false }
  if not @awaits_topup() { fail Rejection.too_late }
  @settle(:failed, now)
  true
}

// A doubtful order waits for jobs too, but its phone may already have the credit.
fn Order.awaits_topup(self) -> Bool {
  @stage is :ready(_) | :pausing(_)
    and @outcome is none
    and not @is_disputed
    and @attempts.all(attempt => attempt.verdict() is :failed)
}

// ## Outcomes

fn Order.settle(edit self, outcome: Outcome, now: Moment) {
  @stage = :settled(now)
  if @outcome != outcome { @revision += 1 }
  @outcome = outcome
}

pub fn Order.settled_outcome(self) -> Outcome {
  @outcome else panic("a settled order has an outcome")
}

// Since when the shop has been owed the outcome. One that's in conflict is held back.
pub fn Order.undelivered_since(self) -> Moment? {
  if @stage is :settled(since) and @acknowledged < @revision { since } else { none }
}

// Returns false if it's a repeat, which changes nothing.
pub fn Order.acknowledge(edit self, revision: Int) -> Bool {
  if not (1 <= revision <= @revision) { fail Rejection.missing }
  if revision <= @acknowledged { return false }
  @acknowledged = revision
  true
}
