// An attempt is one try at crediting a phone, which the carrier knows by one reference. This module
// says what the evidence about an attempt shows. Evidence is only ever added.

pub type JobKind = topup

// What the carrier said about a reference, as a connector reports it.
pub type Answer =
  | credited  // The phone got its credit.
  | failed    // It didn't, and this reference never will credit it.
  | declined  // The same, and trying again won't help.
  | unknown   // The connector got no clear answer.

// A connector may answer a job more than once, as when it learns more after it gave up.
pub data Job { kind: JobKind, answers: List<Answer> = [] }

pub data Attempt { sent_at: Moment, jobs: List<Job> }

pub type Verdict = credited | failed | doubtful | conflicting

pub fn Attempt.verdict(self) -> Verdict {
  if @has_conflict() { return :conflicting }
  if @shows_failure() { return :failed }
  if @shows_credit() { :credited } else { :doubtful }
}

pub fn Attempt.has_answer(self, answer: Answer) -> Bool {
  @jobs.any(job => job.answers.has(answer))
}

fn Attempt.shows_credit(self) -> Bool { @has_answer(:credited) }

fn Attempt.shows_failure(self) -> Bool { @has_answer(:failed) or @has_answer(:declined) }

fn Attempt.has_conflict(self) -> Bool { @shows_credit() and @shows_failure() }
