// The commands with which staff deal with the statement lines that matching left for them. Each
// returns its reply.
import time
import ./disputes
import ./matching
import ./names { Note, Reference }
import ./protocol { reply_with_rows, page_size }
import ./rejection { Rejection }
import ./state { Actor, LineKey, State }
import ./statements { Dismissal, Line }

pub fn list(state: State, after: LineKey?) -> Text {
  reply_with_rows(state.strays(after, page_size).map(((key, line)) => summary(key, line)))
}

// All that's known of a line, which needn't be a stray.
pub fn show(state: State, key: LineKey) -> Text {
  line = state.line(key)
  var rows: List<Text> = ["line {summary(key, line)}"]
  for version in line.corrections { rows.push("correction {version.describe()}") }
  for dismissal in line.dismissals {
    rows.push("dismissed {time.format_ms(dismissal.at)} {dismissal.by} {dismissal.note}")
  }

  if line.settles is some(reference) {
    rows.push("settles {reference}")
  } else {
    for reference in matching.candidates(state, key.0, line.first.entry, page_size) {
      rows.push("candidate {reference} {state.order(reference.order).status()}")
    }
  }

  reply_with_rows(rows)
}

pub fn summary(key: LineKey, line: Line) -> Text {
  problem: Str = line.problem?.name else "-"
  "{key.0} {key.1} {problem} {line.first.describe()}"
}

// Matches a stray with the attempt that a person has found it to be for.
pub fn assign(edit state: State, key: LineKey, reference: Reference, actor: Actor) -> Text {
  (carrier, id) = key
  line = state.line(key)
  if line.problem is none or line.settles is not none { fail Rejection.not_open }

  // Of a line's several versions, none can be trusted.
  if not line.corrections.is_empty() { fail Rejection.mismatch }
  if matching.misfit(state, carrier, line.first.entry, reference) is not none {
    fail Rejection.mismatch
  }

  // One order's failure is no proof about another.
  if line.first.entry.status is not :credited
      and state.named_attempt(carrier, line.first.entry) is some(named)
      and named.order != reference.order {
    fail Rejection.mismatch
  }

  before = copy state
  matching.settle(edit state, carrier, id, line, reference, actor)
  disputes.review_order(edit state, before, reference.order, actor)
  "OK {state.order(reference.order).status()}"
}

// Takes a stray off the list. It's kept, and comes back if it gets a new version.
pub fn dismiss(edit state: State, key: LineKey, note: Note, actor: Actor) -> Text {
  var line = state.line(key)
  if line.problem is none { fail Rejection.not_open }

  // A credit may be all that would stop such an order from being sent again.
  for version in line.versions() {
    entry = version.entry
    if entry.status is :credited and state.has_unsettled_order(entry.purchase(key.0)) {
      fail Rejection.unsettled
    }
  }

  line.problem = none
  line.dismissals.push(Dismissal { at: actor.now, by: actor.name, note })
  state.save_line(key.0, key.1, line)
  "OK"
}
