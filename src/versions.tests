// Tries every short history of a statement line's versions.
import time
import ./attempts { LineStatus }
import ./disputes
import ./fixtures {
  actor, add_other_orders, answer_topup, new_entry, purchase, start, state_sent_at, upload_line,
  upload_rows, variations, wrong_references,
}
import ./loose
import ./names { CarrierWord, LineId }
import ./staff
import ./state { State }
import ./statements { Entry }
import ./strays

const max_rows = 4

// The index's shortcut must never hide a loose stray.
fn expect_loose_versions_indexed(state: State, id: LineId) {
  line = state.line(("mtn", id))
  for stray in line.strays(id) {
    entry = stray.version.entry
    if loose.is_loose(state, "mtn", id, entry) { expect loose.is_worth_indexing(line, entry) }
  }
}

test "any version of a line stops a retry if it's a credit that may be the order's own" {
  set_time_limit(120s)
  var initial = state_sent_at(["a"], [start])
  add_other_orders(edit initial)
  is_answer_first = each(true, false)
  if is_answer_first { answer_topup(edit initial, "a", :failed) }

  references = wrong_references + [none, "A.1", "declined.1"]
  contents = references.flat_map(reference => LineStatus.all.map(status => (reference, status)))
  for first in contents {
    if first.0 is none { continue }  // That line may be matched with a.1, and not be a stray.
    for second in contents {
      var state = copy initial
      for (reference, status) in [first, second] {
        upload_line(edit state, "T1", new_entry(reference, status))
      }

      expect_loose_versions_indexed(state, "T1")
      answer_topup(edit state, "a", :failed)
      is_own = [first, second].any(it => it.1 is :credited and it.0 != "declined.1")
      is_too_many = first != second and [first, second].all(it => it.0 is none | some("A.1"))
      expect (first, second, state.order("a").status())
        == (first, second, if is_own or is_too_many { "conflict" } else { "queued" })
    }
  }
}

// Tries each statement that has the line T1 once or twice, for any of three days.
fn explore_repeats(state: State, reference: CarrierWord?, uploads_left: Int) {
  if uploads_left == 0 { return }
  contents: List<List<LineStatus>> = [
    [:credited],
    [:failed],
    [:reversed],
    [:credited, :failed],
    [:failed, :credited],
  ]
  for statuses in contents {
    rows = statuses.map(status => {
      id: LineId = "T1"
      (id, new_entry(reference, status))
    })

    for days_later in 0..3 {
      day = time.date(start + 24h * days_later)
      var once = copy state
      _ = upload_rows(edit once, rows, day)
      var twice = copy once
      expect upload_rows(edit twice, rows, day) == "OK matched=0 repeated={rows.size} stray=0"
      expect twice.line(("mtn", "T1")) == once.line(("mtn", "T1"))
      expect staff.show(twice, "a", 0) == staff.show(once, "a", 0)
      explore_repeats(once, reference, uploads_left - 1)
    }
  }
}

test "whatever versions a line has had, repeating the latest upload changes nothing" {
  explore_repeats(state_sent_at(["a"], [start]), each<CarrierWord?>("a.1", "A.1", none), 3)
}

fn possible_versions() -> List<Entry> {
  references: List<CarrierWord?> = [none, "A.1", "a.1"]
  var entries = List<Entry>()
  for reference in references {
    for status in [LineStatus.credited, LineStatus.failed] {
      entries.append(variations(new_entry(reference, status), start + 24h * 7))
    }
  }

  entries
}

test "whatever a correction changes, its upload leaves no conflict for a later check to find" {
  set_time_limit(120s)
  var initial = state_sent_at(["a", "b"], [start])
  answer_topup(edit initial, "a", each(:credited, :failed, :unknown))
  answer_topup(edit initial, "b", each(:credited, :failed, :declined))
  if each(true, false) { upload_line(edit initial, "T2", new_entry("b.1", :failed)) }

  is_dismissed = each(false, true)
  for first in possible_versions() {
    var listed = copy initial
    upload_line(edit listed, "T1", first)
    if is_dismissed {
      _ = strays.dismiss(edit listed, ("mtn", "T1"), "", actor) catch _ { continue }
    }

    for second in possible_versions() {
      var state = copy listed
      upload_line(edit state, "T1", second)
      for id in ["a", "b"] {
        is_missed = disputes.has_objection(state, id) and state.order(id).status() != "conflict"
        expect (first, second, is_missed) == (first, second, false)
      }

      expect_loose_versions_indexed(state, "T1")
    }
  }
}

// Tries each statement that begins with these rows. `in_parts` has had them one at a time.
fn explore_statements(initial: State, in_parts: State, rows: [(LineId, Entry)]) {
  var whole = copy initial
  _ = upload_rows(edit whole, rows)
  for (id, _) in rows {
    expect (rows, whole.line(("mtn", id)).versions())
      == (rows, in_parts.line(("mtn", id)).versions())
  }

  expect upload_rows(edit whole, rows) == "OK matched=0 repeated={rows.size} stray=0"
  if rows.size == max_rows { return }
  for entry in possible_versions() {
    if entry.at != start or entry.purchase("mtn") != purchase { continue }
    for id in ["T1", "T2"] {
      var next = copy in_parts, longer = copy rows
      upload_line(edit next, id, entry)
      longer.push((id, entry))
      explore_statements(initial, next, longer)
    }
  }
}

test "a statement gives each line the versions that it would if it were sent a row at a time" {
  set_time_limit(120s)
  initial = state_sent_at(["a"], [start])
  explore_statements(initial, initial, [])
}
