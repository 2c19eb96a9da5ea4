test "a note never changes an answer, and is at worst rejected as bad" (note: List<u8>) {
  request = parse(concat(["ANSWER a.2 3 credited ", note])) catch rejection {
    expect rejection is :bad and note.utf8_lossy().char_list().any(c => c.is_unsafe_to_print())
    return
  }

  :connector(:answer(report)) = request else panic("not an answer")
  expect "{report.reference} {report.job} {report.answer.name}" == "a.2 3 credited"
}

// Returns whether it's a statement line.
fn check_entry(line: [u8]) -> Bool {
  (id, entry) = parse_entry(line) else return false
  (same_id, shown) = parse_entry("{id} {entry.describe()}") else panic("it can't be read back")
  expect (same_id, Entry { ..shown, at: entry.at }) == (id, entry)
  expect 0s <= entry.at - shown.at < 1ms
  true
}

test "a damaged statement line is rejected, or shown to staff as it was read" (
  at: u8,
  damage: List<u8>,
) {
  sample = "T81 2027-03-01T12:01:00.123456+03:00 A17.1 254700000001 500 credited".bytes
  expect check_entry(sample)
  cut = Int(at) % sample.size
  _ = check_entry(concat([sample[..cut], damage, sample[cut + 1..]]))
}
