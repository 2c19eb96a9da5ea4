// The words and numbers that requests carry. Each one's range is part of its type, so it's checked
// once, where it's read.

pub type CarrierName = Text where is_identifier(it)
pub type OrderId = Text where is_identifier(it)

// An international number with no plus sign. Each phone has one spelling, so numbers can be
// compared as text.
pub type Phone = Text where is_phone(it)

pub type Amount = Int where it >= 1  // In the smallest unit of the carrier's currency.

// An id or a reference in a statement, where the carrier chooses the spelling.
pub type CarrierWord = Text where is_carrier_word(it)
pub type LineId = CarrierWord

// Free text for staff to read, such as a receipt or an error message.
pub type Note = Text where is_printable(it)

// What a carrier knows one attempt at an order by, as in "A17.2".
pub data Reference { order: OrderId, attempt: Int }

pub Reference is Shown {
  fn text(self) -> Text { "{@order}.{@attempt}" }
}

pub Reference is FromText {
  fn read(word: Str) -> Reference? {
    (order, attempt) = word.cut('.')
    Reference { order: try OrderId.of(order), attempt: try (try attempt).parse_digits(10) }
  }
}

fn is_identifier(text: Str) -> Bool {
  1 <= text.size <= 64 and text.bytes.all(c => c is 'a'..='z' | 'A'..='Z' | '0'..='9' | '-' | '_')
}

fn is_carrier_word(text: Str) -> Bool {
  1 <= text.size <= 128 and text.bytes.all(c => c is '!'..='~')
}

fn is_phone(text: Str) -> Bool {
  6 <= text.size <= 15 and not text.starts_with("0") and text.bytes.all(c => c.is_digit())
}

fn is_printable(text: Str) -> Bool { not text.char_list().any(c => c.is_unsafe_to_print()) }
