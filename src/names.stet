// The words and numbers that requests carry. Each one's range is part of its type, so it's checked
// once, where it's read.

pub type CarrierName = Text where is_identifier(it)

fn is_identifier(text: Str) -> Bool {
  1 <= text.size <= 64 and text.bytes.all(c => c is 'a'..='z' | 'A'..='Z' | '0'..='9' | '-' | '_')
}
