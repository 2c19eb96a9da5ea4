// Parses a line into a request. README.md lists the commands.
import ./carriers { Carrier, Seconds }
import ./names { CarrierName }
import ./rejection { Rejection }

pub type Request = staff(StaffRequest)

pub type StaffRequest = declare_carrier(name: CarrierName, carrier: Carrier)

// Returns the token in a connection's first line.
pub fn parse_sign_in(line: [u8]) -> Text {
  text = line.utf8() else fail Rejection.denied
  ["AUTH", token] = text.words().list() else fail Rejection.denied
  token
}

pub fn parse(line: [u8]) -> Request {
  text = line.utf8() else fail Rejection.unknown
  words = text.words().list()
  match words[..] {
    ["CARRIER", name, ..] =>
      :staff(:declare_carrier(parse_carrier_name(name), parse_carrier(words[2..])))
    [word, ..] if is_command(word) => fail Rejection.bad
    else => fail Rejection.unknown
  }
}

fn is_command(word: Str) -> Bool { word is "CARRIER" }

fn parse_carrier(settings: [Str]) -> Carrier {
  var carrier = Carrier {}
  for setting in settings {
    match setting.cut('=') {
      ("inquiry", none) => carrier.takes_inquiries = true
      ("reversal", none) => carrier.takes_reversals = true
      ("dedup", some(value)) => carrier.dedup_seconds = parse_seconds(value)
      ("timeout", some(value)) => carrier.timeout_seconds = parse_seconds(value)
      ("pause", some(value)) => carrier.pause_seconds = parse_seconds(value)
      else => fail Rejection.bad
    }
  }

  carrier
}

fn parse_number(word: Str) -> Int { word.parse_digits(10) else fail Rejection.bad }

fn parse_seconds(word: Str) -> Seconds { Seconds.of(parse_number(word)) else fail Rejection.bad }

fn parse_carrier_name(word: Str) -> CarrierName { CarrierName.of(word) else fail Rejection.bad }
