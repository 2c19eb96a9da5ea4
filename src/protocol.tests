// Returns the note as it's kept, which has to be the same for each command that takes one.
fn check_note(note: [u8]) -> Text {
  :connector(:answer(report)) =
    parse(concat(["ANSWER a.2 3 credited <", note, ">"])) else panic("not an answer")
  expect "{report.reference} {report.job} {report.answer.name}" == "a.2 3 credited"
  ruling = Ruling { id: "a", events_seen: 3, outcome: :failed, note: report.note }
  expect parse(concat(["RESOLVE a 3 failed <", note, ">"])) == :staff(:resolve(ruling))
  expect parse(concat(["DISMISS m T1 <", note, ">"])) == :staff(:dismiss(("m", "T1"), report.note))
  report.note
}

test "a note never changes a request, or has it rejected" (note: List<u8>) {
  _ = check_note(note)
  :connector(:answer(report)) =
    parse(concat(["ANSWER a.2 3 credited ", note])) else panic("not an answer")
  expect "{report.reference} {report.job} {report.answer.name}" == "a.2 3 credited"
}

test "a note keeps each character that's safe to print, and has a mark for each other" {
  set_time_limit(120s)
  for code in 0..=0x10ffff {
    char = Char.of(u32(code)) else continue
    is_space = char is ' ' | '\t' | '\n' | '\r' | '\u{c}'
    kept: Char = if is_space { ' ' } else if char.is_unsafe_to_print() { '\u{fffd}' } else { char }
    expect check_note("{char}") == "<{kept}>"
  }
}

// Returns whether it's a statement line.
fn check_entry(line: [u8]) -> Bool {
  (id, entry) = parse_entry(line) else return false
  (same_id, shown) = parse_entry("{id} {entry.describe()}") else panic("it can't be read back")
  expect (same_id, Entry { ..shown, at: entry.at }) == (id, entry)
  expect 0s <= entry.at - shown.at < 1ms
  true
}

test "a damaged statement line is rejected, or shown to staff as it was read" (
  at: u8,
  damage: List<u8>,
) {
  sample = "T81 2027-03-01T12:01:00.123456+03:00 A17.1 254700000001 500 credited".bytes
  expect check_entry(sample)
  cut = Int(at) % sample.size
  _ = check_entry(concat([sample[..cut], damage, sample[cut + 1..]]))
}
