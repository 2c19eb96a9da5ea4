// The lines of a carrier's daily statement.
import time
import ./attempts { Attempt, LineStatus }
import ./names { Amount, CarrierName, CarrierWord, LineId, Note, Phone, Reference }
import ./orders { Order, Purchase }

pub const match_window = 24h  // How long after an attempt is sent the carrier may act on it.
const max_clock_error = 5m    // How far a carrier's clock may be behind ours.

// Both ends are included.
pub data Period { first: Moment, last: Moment }

pub fn Period.has(self, moment: Moment) -> Bool { @first <= moment <= @last }

pub fn Period.has_sending_of(self, attempt: Attempt) -> Bool {
  @has(attempt.sent_at) or attempt.resent_at.any(moment => @has(moment))
}

// The same times, as periods that are in order and don't overlap.
pub fn join_periods(periods: [Period]) -> List<Period> {
  var joined = List<Period>()
  for period in periods.sorted_by(it => it.first) {
    if joined.last() is some(latest) and period.first <= latest.last {
      joined[joined.size - 1].last = max(latest.last, period.last)
    } else {
      joined.push(period)
    }
  }

  joined
}

pub const max_closed_period = 48h

// The time that a complete statement covers, from `from` up to, but not including, `to`.
pub data ClosedPeriod { day: time.Date, from: Moment, to: Moment }

// What a statement says about one transaction.
pub data Entry {
  at: Moment,
  reference: CarrierWord?,  // Some carriers don't print it.
  phone: Phone,
  amount: Amount,
  status: LineStatus,
}

pub fn Entry.purchase(self, carrier: CarrierName) -> Purchase {
  Purchase { carrier, phone: @phone, amount: @amount }
}

// Its reference, if that has the form of ours.
pub fn Entry.named(self) -> Reference? { Reference.read(try @reference) }

// When the attempt that it's for can have been sent.
pub fn Entry.sending_period(self) -> Period {
  Period { first: @at - match_window, last: @at + max_clock_error }
}

// When the line for an attempt that was sent at this time can be dated.
pub fn listing_period(sent_at: Moment) -> Period {
  Period { first: sent_at - max_clock_error, last: sent_at + match_window }
}

// Whether its time suits one of the order's attempts.
pub fn Entry.fits(self, order: Order) -> Bool {
  order.attempts.any(attempt => @sending_period().has_sending_of(attempt))
}

pub fn Entry.describe(self) -> Text {
  "{time.format_ms(@at)} {@reference else "-"} {@phone} {@amount} {@status.name}"
}

// An upload.
pub data Statement { carrier: CarrierName, day: time.Date, entries: List<(LineId, Entry)> }

// Why a line needs a person. Such a line is called a stray.
pub type Problem =
  | unmatched  // It fits no order, or has a reference that names none of its carrier's.
  // It names an order, but has another phone or amount, or an attempt that wasn't made. Or it says
  // that a doubtful attempt failed before it was sent.
  | mismatch
  | duplicate  // Another line has the attempt that it names.
  | ambiguous  // It has no reference, and fits several attempts.
  // It has no reference, so it can't prove that the doubtful attempt it fits has failed.
  | unproven
  | changed  // It has been uploaded again with different contents.

pub data Version { day: time.Date, entry: Entry }

pub fn Version.describe(self) -> Text { "{@day} {@entry.describe()}" }

pub fn Version.cite(self, id: LineId) -> Text { "statement {@day} line {id} {@entry.describe()}" }

// One version of a line that's a stray.
pub data Stray { line: LineId, version: Version, problem: Problem }

pub data Dismissal { at: Moment, by: Text, note: Note }

// A line as it's stored. Only its first version can settle an order.
pub data Line {
  first: Version,
  corrections: List<Version> = [],
  settles: Reference? = none,
  problem: Problem? = none,
  dismissals: List<Dismissal> = [],
}

pub fn Line.versions(self) -> List<Version> { [@first] + @corrections }

// An old file may be uploaded again, but old contents on a later day take back a correction.
pub fn Line.is_repeated_by(self, version: Version) -> Bool {
  newest = @corrections.last() else @first
  if version.entry == newest.entry { return true }
  versions = @versions()
  versions.any(it => it.entry == version.entry) and versions.any(it => version.day <= it.day)
}

// Each of its versions, if it's a stray.
pub fn Line.strays(self, id: LineId) -> List<Stray> {
  problem = @problem else return []
  @versions().map(version => Stray { line: id, version, problem })
}
