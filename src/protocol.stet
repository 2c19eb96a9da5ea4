// Parses a line into a request, and lays out a reply's rows. README.md lists the commands.
import big
import time
import ./attempts { Answer, LineStatus }
import ./carriers { Carrier, Seconds }
import ./names { Amount, CarrierName, CarrierWord, LineId, Note, OrderId, Phone, Reference }
import ./orders { Outcome, Purchase }
import ./rejection { Rejection }
import ./state { LineKey }
import ./statements { ClosedPeriod, Entry }

pub const page_size = 100  // The most rows in one reply.

type WaitSeconds = Int where 0 <= it <= 60

// Other writers wait for an upload, so a longer statement is sent in parts.
type LineCount = Int where 0 <= it <= 10_000

pub type Request = shop(ShopRequest) | connector(ConnectorRequest) | staff(StaffRequest)

pub type ShopRequest =
  | place_order(id: OrderId, purchase: Purchase)
  | status(id: OrderId)
  | cancel(id: OrderId)
  | outcomes(wait: Duration)
  | acknowledge(id: OrderId, revision: Int)

pub type ConnectorRequest = take_job(wait: Duration) | answer(Report)

// A connector's answer to one job.
pub data Report { reference: Reference, job: Int, answer: Answer, note: Note }

pub type StaffRequest =
  | declare_carrier(name: CarrierName, carrier: Carrier)
  | show(id: OrderId, after: Int)
  | cases(after: OrderId?)
  | resolve(Ruling)
  | upload(carrier: CarrierName, day: time.Date, line_count: LineCount)
  | strays(after: LineKey?)
  | show_line(key: LineKey)
  | assign(key: LineKey, reference: Reference)
  | dismiss(key: LineKey, note: Note)
  | show_day(carrier: CarrierName, day: time.Date)
  | close_day(Closing)

// A person's decision on a case.
pub data Ruling { id: OrderId, events_seen: Int, outcome: Outcome, note: Note }

// Says that a day's statement is complete. `count` and `total` are from the carrier's bill.
pub data Closing {
  carrier: CarrierName,
  period: ClosedPeriod,
  count: big.Integer,
  total: big.Integer,
}

pub fn reply_with_rows(rows: [Text]) -> Text {
  var reply = "OK {rows.size}"
  for row in rows { reply.add("\n{row}") }
  reply
}

// Returns the token in a connection's first line.
pub fn parse_sign_in(line: [u8]) -> Text {
  text = line.utf8() else fail Rejection.denied
  ["AUTH", token] = text.words().list() else fail Rejection.denied
  token
}

pub fn parse(line: [u8]) -> Request {
  text = line.utf8_lossy()  // A note may quote a carrier. All the other words have to be ASCII.
  words = text.words().list()
  match words[..] {
    ["ORDER", id, carrier, phone, amount] =>
      :shop(:place_order(parse_order_id(id), parse_purchase(carrier, phone, amount)))
    ["STATUS", id] => :shop(:status(parse_order_id(id)))
    ["CANCEL", id] => :shop(:cancel(parse_order_id(id)))
    ["OUTCOMES"] => :shop(:outcomes(0s))
    ["OUTCOMES", wait] => :shop(:outcomes(parse_wait(wait)))
    ["ACK", id, revision] => :shop(:acknowledge(parse_order_id(id), parse_number(revision)))
    ["TAKE"] => :connector(:take_job(0s))
    ["TAKE", wait] => :connector(:take_job(parse_wait(wait)))
    ["ANSWER", reference, job, answer, ..] => :connector(:answer(Report {
      reference: parse_reference(reference),
      job: parse_number(job),
      answer: Answer.from_name(answer) else fail Rejection.bad,
      note: parse_note(words[4..]),
    }))
    ["CARRIER", name, ..] =>
      :staff(:declare_carrier(parse_carrier_name(name), parse_carrier(words[2..])))
    ["SHOW", id] => :staff(:show(parse_order_id(id), 0))
    ["SHOW", id, after] => :staff(:show(parse_order_id(id), parse_number(after)))
    ["CASES"] => :staff(:cases(none))
    ["CASES", after] => :staff(:cases(parse_order_id(after)))
    ["RESOLVE", id, events_seen, outcome, _, ..] => :staff(:resolve(Ruling {
      id: parse_order_id(id),
      events_seen: parse_number(events_seen),
      outcome: Outcome.from_name(outcome) else fail Rejection.bad,
      note: parse_note(words[4..]),
    }))
    ["STATEMENT", carrier, day, line_count] => :staff(
      :upload(
        parse_carrier_name(carrier),
        parse_day(day),
        LineCount.of(parse_number(line_count)) else fail Rejection.bad,
      )
    )
    ["STRAYS"] => :staff(:strays(none))
    ["STRAYS", carrier, id] => :staff(:strays(parse_line_key(carrier, id)))
    ["LINE", carrier, id] => :staff(:show_line(parse_line_key(carrier, id)))
    ["ASSIGN", carrier, id, reference] =>
      :staff(:assign(parse_line_key(carrier, id), parse_reference(reference)))
    ["DISMISS", carrier, id, _, ..] =>
      :staff(:dismiss(parse_line_key(carrier, id), parse_note(words[3..])))
    ["DAY", carrier, day] => :staff(:show_day(parse_carrier_name(carrier), parse_day(day)))
    ["CLOSE", carrier, day, from, to, count, total] => :staff(:close_day(Closing {
      carrier: parse_carrier_name(carrier),
      period: ClosedPeriod { day: parse_day(day), from: parse_time(from), to: parse_time(to) },
      count: parse_big_number(count),
      total: parse_big_number(total),
    }))
    [word, ..] if is_command(word) => fail Rejection.bad
    else => fail Rejection.unknown
  }
}

fn is_command(word: Str) -> Bool {
  word is "ORDER" | "STATUS" | "OUTCOMES" | "ACK" | "TAKE" | "ANSWER" | "CARRIER" | "SHOW" | "CASES"
    | "RESOLVE" | "STATEMENT" | "STRAYS" | "LINE" | "ASSIGN" | "DISMISS" | "DAY" | "CLOSE"
    | "CANCEL"
}

// Whether more lines follow this one, as part of its request.
pub fn has_body(line: [u8]) -> Bool { line.words().first() is some(word) and word == "STATEMENT" }

// Parses one line of a statement.
pub fn parse_entry(line: [u8]) -> (LineId, Entry)? {
  [id, at, reference, phone, amount, status] = (try line.utf8()).words().list() else return none
  entry = Entry {
    at: try time.parse(at),
    reference: if reference == "-" { none } else { try CarrierWord.of(reference) },
    phone: try Phone.of(phone),
    amount: try Amount.of(try amount.parse_digits(10)),
    status: try LineStatus.from_name(status),
  }

  (try LineId.of(id), entry)
}

fn parse_carrier(settings: [Str]) -> Carrier {
  var carrier = Carrier {}
  for setting in settings {
    match setting.cut('=') {
      ("inquiry", none) => carrier.takes_inquiries = true
      ("reversal", none) => carrier.takes_reversals = true
      ("dedup", some(value)) => carrier.dedup_seconds = parse_seconds(value)
      ("timeout", some(value)) => carrier.timeout_seconds = parse_seconds(value)
      ("pause", some(value)) => carrier.pause_seconds = parse_seconds(value)
      else => fail Rejection.bad
    }
  }

  carrier
}

fn parse_purchase(carrier: Str, phone: Str, amount: Str) -> Purchase {
  Purchase {
    carrier: parse_carrier_name(carrier),
    phone: Phone.of(phone) else fail Rejection.bad,
    amount: Amount.of(parse_number(amount)) else fail Rejection.bad,
  }
}

fn parse_line_key(carrier: Str, id: Str) -> LineKey {
  (parse_carrier_name(carrier), LineId.of(id) else fail Rejection.bad)
}

fn parse_number(word: Str) -> Int { word.parse_digits(10) else fail Rejection.bad }

fn parse_big_number(word: Str) -> big.Integer {
  (big.Nat.parse_decimal(word) else fail Rejection.bad).to_integer()
}

fn parse_seconds(word: Str) -> Seconds { Seconds.of(parse_number(word)) else fail Rejection.bad }

fn parse_wait(word: Str) -> Duration {
  Duration.from_seconds(WaitSeconds.of(parse_number(word)) else fail Rejection.bad)
}

fn parse_day(word: Str) -> time.Date { time.Date.read(word) else fail Rejection.bad }

fn parse_time(word: Str) -> Moment { time.parse(word) else fail Rejection.bad }

fn parse_carrier_name(word: Str) -> CarrierName { CarrierName.of(word) else fail Rejection.bad }

fn parse_order_id(word: Str) -> OrderId { OrderId.of(word) else fail Rejection.bad }

fn parse_reference(word: Str) -> Reference { Reference.read(word) else fail Rejection.bad }

// This can't fail, so that what a note says never decides whether its request counts.
fn parse_note(words: [Str]) -> Note {
  var note = ""
  for char in words.join(" ").chars {
    note.push_char(if char.is_unsafe_to_print() { '\u{fffd}' } else { char })
  }

  note
}
