// The lines of a carrier's daily statement.
import time
import ./attempts { LineStatus }
import ./names { Amount, CarrierName, CarrierWord, LineId, Note, Phone, Reference }
import ./orders { Purchase }

// What a statement says about one transaction.
pub data Entry {
  at: Moment,
  reference: CarrierWord?,  // Some carriers don't print it.
  phone: Phone,
  amount: Amount,
  status: LineStatus,
}

pub fn Entry.purchase(self, carrier: CarrierName) -> Purchase {
  Purchase { carrier, phone: @phone, amount: @amount }
}

pub fn Entry.describe(self) -> Text {
  "{time.format_ms(@at)} {@reference else "-"} {@phone} {@amount} {@status.name}"
}

// An upload.
pub data Statement { carrier: CarrierName, day: time.Date, entries: List<(LineId, Entry)> }

// Why a line needs a person. Such a line is called a stray.
pub type Problem =
  | unmatched  // It fits no order.
  | mismatch  // It names an order, but has another phone or amount, or an attempt that wasn't made.
  | duplicate  // Another line has the attempt that it names.
  | ambiguous  // It has no reference, and fits several attempts.
  // It has no reference, so it can't prove that the doubtful attempt it fits has failed.
  | unproven
  | changed  // It has been uploaded again with different contents.

pub data Version { day: time.Date, entry: Entry }

pub fn Version.describe(self) -> Text { "{@day} {@entry.describe()}" }

pub data Dismissal { at: Moment, by: Text, note: Note }

// A line as it's stored. Only its first version can settle an order.
pub data Line {
  first: Version,
  corrections: List<Version> = [],
  settles: Reference? = none,
  problem: Problem? = none,
  dismissals: List<Dismissal> = [],
}

pub fn Line.versions(self) -> List<Version> { [@first] + @corrections }
