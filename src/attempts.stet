// An attempt is one try at crediting a phone, which the carrier knows by one reference. This module
// says what the evidence about an attempt shows, and what to ask when it's doubtful. Evidence is
// only ever added.
import ./carriers { Carrier, Seconds }
import ./names { LineId }
import ./terms

const max_inquiries = 3
const max_reversals = 3
const max_resends = 2
pub const max_sendings = 1 + max_resends

// A topup begins an attempt, and a resend repeats it under the same reference.
pub type JobKind = topup | inquiry | reversal | resend

// What the carrier said about a reference, as a connector reports it.
pub type Answer =
  | credited   // The phone got its credit.
  | failed     // It didn't, and this reference never will credit it.
  | declined   // The same, and trying again won't help.
  | reversed   // Any credit has been taken back, and this reference never will credit the phone.
  | refused    // The carrier did nothing about this request for a reversal.
  | not_found  // The carrier hasn't seen the reference, which may still be on its way.
  | unknown    // The connector got no clear answer.

pub fn Answer.is_definite(self) -> Bool { self is not :not_found | :unknown }

pub table can_answer(kind: JobKind, answer: Answer) -> Bool {
  _                             | :unknown                          => true
  :topup or :resend or :inquiry | :credited or :failed or :declined => true
  :inquiry or :reversal         | :reversed                         => true
  :inquiry                      | :not_found                        => true
  :reversal                     | :refused                          => true
  _                             | _                                 => false
}

// A connector may answer a job more than once, as when it learns more after it gave up.
pub data Job { kind: JobKind, answers: List<Answer> = [] }

pub type LineStatus = credited | failed | reversed

// The statement line that has been matched with an attempt.
pub data Listing { line: LineId, status: LineStatus }

pub data Attempt {
  sent_at: Moment,
  dedup_seconds: Seconds?,  // The carrier's guarantee against duplicates at that time.
  jobs: List<Job> = [],
  listing: Listing? = none,
  resent_at: List<Moment> = [],
}

// The carrier may have acted on any one of these.
pub fn Attempt.sendings(self) -> List<Moment> { [@sent_at] + @resent_at }

// ## What the evidence shows

pub type Verdict = credited | failed | doubtful | conflicting

pub fn Attempt.verdict(self) -> Verdict {
  claim (result is :conflicting) == terms.is_contradictory(self)
  claim if result is not :conflicting {
    (result is :failed) == terms.has_proof_of_failure(self)
      and (result is :credited) == terms.has_proof_of_credit(self)
  }

  if @has_conflict() { return :conflicting }
  if @shows_failure() or @shows_reversal() { return :failed }
  if @shows_credit() and not @may_be_reversed() { :credited } else { :doubtful }
}

pub fn Attempt.has_answer(self, answer: Answer) -> Bool {
  @jobs.any(job => job.answers.has(answer))
}

fn Attempt.is_listed_as(self, status: LineStatus) -> Bool { @listing?.status == status }

pub fn Attempt.shows_credit(self) -> Bool { @has_answer(:credited) or @is_listed_as(:credited) }

fn Attempt.shows_failure(self) -> Bool {
  @has_answer(:failed) or @has_answer(:declined) or @is_listed_as(:failed)
}

fn Attempt.shows_reversal(self) -> Bool { @has_answer(:reversed) or @is_listed_as(:reversed) }

// A reversal that was handed out may take effect at any time, unless the carrier refused it.
fn Attempt.may_be_reversed(self) -> Bool {
  @jobs.any(job => job.kind is :reversal and not job.answers.has(:refused))
}

fn Attempt.has_conflict(self) -> Bool {
  if @shows_credit() and @shows_failure() { return true }
  if @jobs.any(job => job.answers.has(:refused) and job.answers.has(:reversed)) { return true }

  // A statement shows how a transaction ended, so its credit may have outlasted the reversal.
  if @is_listed_as(:credited) and @shows_reversal() { return true }

  // A credit and its reversal only agree if one of our requests could have caused that.
  @shows_reversal() and (@shows_credit() or @has_answer(:refused)) and not @may_be_reversed()
}

// Whether a statement line with this status would conflict with the evidence, if it were for this
// attempt.
pub fn Attempt.contradicts(self, status: LineStatus) -> Bool {
  claim every line: LineId { result == terms.clashes_with(self, Listing { line, status }) }

  if @has_conflict() or (@listing is not none and not @is_listed_as(status)) { return true }
  match status {
    :credited => @shows_failure() or @shows_reversal()
    :failed => @shows_credit()
    :reversed => (@shows_credit() or @has_answer(:refused)) and not @may_be_reversed()
  }
}

// ## What to ask

// The next job for a doubtful attempt, if the carrier can do any more. Inquiries come first,
// because they change nothing, and sending it again comes last.
pub fn Attempt.follow_up(self, carrier: Carrier, now: Moment) -> JobKind? {
  if carrier.takes_inquiries and @count(:inquiry) < max_inquiries { return :inquiry }
  if carrier.takes_reversals and @count(:reversal) < max_reversals and not @has_answer(:refused) {
    return :reversal
  }

  if @count(:resend) < max_resends and not @shows_credit() and @is_guaranteed(carrier, now) {
    return :resend
  }

  none
}

// Whether the carrier would recognize a duplicate at any time that a job starting now could send
// it. A guarantee doesn't cover what was sent before it was declared, or outlast its withdrawal.
fn Attempt.is_guaranteed(self, carrier: Carrier, now: Moment) -> Bool {
  seconds = min(@dedup_seconds else return false, carrier.dedup_seconds else return false)
  if carrier.forgotten_before is some(limit) and @sent_at < limit { return false }

  // If the clock has been set back to before the attempt, its age is unknown.
  @sent_at <= now and now - @sent_at + carrier.timeout() <= Duration.from_seconds(seconds)
}

fn Attempt.count(self, kind: JobKind) -> Int { @jobs.count(job => job.kind == kind) }
