// Matches a statement's lines with orders. A line that can't be matched for certain is left for a
// person.
import ./attempts { Attempt, Listing }
import ./disputes { dispute, News }
import ./loose
import ./names { CarrierName, LineId, OrderId, Reference }
import ./orders { Purchase }
import ./rejection { Rejection }
import ./state { Actor, State }
import ./statements { Entry, Line, match_window, Period, Problem, Statement, Stray, Version }
import ./terms

const max_corrections = 9

type Effect = matched | repeated | stray

spec fn is_stored(state: State, carrier: CarrierName, id: LineId, entry: Entry) -> Bool {
  state.lines.row((carrier, id)) is some(line)
    and (line.first.entry == entry or any version in line.corrections { version.entry == entry })
}

// Whether the line has had these contents, and they're its newest or aren't from a later day.
spec fn is_old_news(state: State, carrier: CarrierName, id: LineId, version: Version) -> Bool {
  is_stored(state, carrier, id, version.entry)
    and state.lines.row((carrier, id)) is some(line)
    and ((line.corrections.last() else line.first).entry == version.entry
      or version.day <= line.first.day
      or any correction in line.corrections { version.day <= correction.day })
}

// Whether the attempt is for the entry's purchase, and has the line as evidence.
spec fn is_evidence(
  state: State,
  carrier: CarrierName,
  id: LineId,
  entry: Entry,
  reference: Reference,
) -> Bool {
  state.orders.row(reference.order) is some(order)
    and order.purchase == (Purchase { carrier, phone: entry.phone, amount: entry.amount })
    and terms.listing_of(order, reference.attempt) == (Listing { line: id, status: entry.status })
}

spec fn is_in_conflict(state: State, id: OrderId) -> Bool {
  state.orders.row(id)?.stage is some(:conflict(_))
}

// Whether the order that the line settled is in conflict, and so is each that a version names.
spec fn disputes_change(
  before: State,
  after: State,
  carrier: CarrierName,
  line: Line,
  version: Version,
) -> Bool {
  if line.settles is some(reference) and not is_in_conflict(after, reference.order) { return false }
  every each in [line.first] + line.corrections + [version] {
    if each.entry.named() is some(named)
        and before.orders.row(named.order)?.purchase.carrier == carrier {
      is_in_conflict(after, named.order)
    }
  }
}

// Returns the reply. Repeating an upload changes nothing.
pub fn take_statement(edit state: State, statement: Statement, actor: Actor) -> Text {
  claim if succeeds { state.builds_on(old state) }
  claim if succeeds and (old state).has_sound_matches() { state.has_sound_matches() }
  claim if succeeds {
    every row in statement.entries { is_stored(state, statement.carrier, row.0, row.1) }
  }

  Statement { carrier, day, entries } = statement
  _ = state.carrier(carrier)
  before = copy state

  var effects = List<Effect>(), recorded = Set<LineId>()
  rows = in_matching_order(entries)
  for at, (id, entry) in rows {
    invariant every row in rows[..at] { is_stored(state, carrier, row.0, row.1) }

    effect = take_line(edit state, carrier, id, Version { day, entry }, actor)
    effects.push(effect)
    if effect is not :repeated { recorded.add(id) }
  }

  for purchase, news in gather_news(before, state, carrier, recorded.keys()) {
    invariant every row in entries { is_stored(state, carrier, row.0, row.1) }

    disputes.review(edit state, before, purchase, news, actor)
  }

  if not recorded.is_empty() { state.reopen_day((carrier, day)) }

  counts = Effect.all.map(effect => "{effect.name}={effects.count(each => each == effect)}")
  "OK {counts.join(" ")}"
}

// Rows with references go first, which leaves fewer candidates for the others. But none goes ahead
// of an earlier version of its own line.
fn in_matching_order(rows: [(LineId, Entry)]) -> List<(LineId, Entry)> {
  claim every row in rows { result.has(row) }

  var early = List<(LineId, Entry)>(), late = List<(LineId, Entry)>(), late_ids = Set<LineId>()
  for (id, entry) in rows {
    if entry.reference is none { late_ids.add(id) }
    if late_ids.has(id) { late.push((id, entry)) } else { early.push((id, entry)) }
  }

  early + late
}

// The news for each purchase that any version of these lines has.
fn gather_news(
  before: State,
  after: State,
  carrier: CarrierName,
  ids: [LineId],
) -> Map<Purchase, News> {
  var found = Map<Purchase, News>()
  for id in ids {
    line = after.lines.get((carrier, id)) else panic("a line is never removed")
    old_strays = before.lines.get((carrier, id))?.strays(id) else []
    for version in line.versions() {
      edit news = found.get_or_insert(version.entry.purchase(carrier), News {})
      if version == line.first and line.settles is some(reference) {
        news.orders.push(reference.order)
      }

      is_new = line.problem is not none and not old_strays.any(it => it.version == version)
      if is_new and loose.is_loose(after, carrier, id, version.entry) {
        news.strays.push(version.entry)
      }
    }
  }

  found
}

// A line is known by its carrier and id, whichever day's statement it's in.
fn take_line(
  edit state: State,
  carrier: CarrierName,
  id: LineId,
  version: Version,
  actor: Actor,
) -> Effect {
  claim if succeeds { state.builds_on(old state) }
  claim if succeeds and (old state).has_sound_matches() { state.has_sound_matches() }
  claim if succeeds { is_stored(state, carrier, id, version.entry) }

  // A new line becomes a stray or an attempt's evidence.
  spec is_new = (old state).lines.row((carrier, id)) is none
  claim if is_new and (old state).carriers.row(carrier) is not none {
    succeeds and state.lines.row((carrier, id)) is some(line) and match line.settles {
      some(reference) => is_evidence(state, carrier, id, version.entry, reference)
      none => line.problem is not none
    }
  }

  // If it names one of the carrier's orders, that has it as evidence, or is in conflict.
  claim if succeeds
      and is_new
      and version.entry.named() is some(named)
      and (old state).orders.row(named.order)?.purchase.carrier == carrier {
    is_evidence(state, carrier, id, version.entry, named) or is_in_conflict(state, named.order)
  }

  // One that has no reference is never what allows a retry.
  claim if succeeds
      and is_new
      and version.entry.reference is none
      and state.lines.row((carrier, id))?.settles is some(reference) {
    version.entry.status is :credited
      or is_in_conflict(state, reference.order)
      or ((old state).orders.row(reference.order) is some(was)
        and was.attempts.get(reference.attempt - 1) is some(attempt)
        and terms.has_proof_of_failure(attempt))
  }

  // Whatever is news about a known line is recorded and goes to staff, and nothing else does.
  claim if succeeds
      and (old state).lines.row((carrier, id)) is some(line)
      and not is_old_news(old state, carrier, id, version) {
    disputes_change(old state, state, carrier, line, version)
      and state.lines.row((carrier, id)) is some(changed)
      and changed.corrections == line.corrections + [version]
      and changed.problem == :changed
  }

  claim if is_old_news(old state, carrier, id, version) {
    succeeds and result is :repeated and identical(state, old state)
  }

  if state.lines.get((carrier, id)) is some(line) {
    if line.is_repeated_by(version) { return :repeated }
    correct_line(edit state, carrier, id, line, version, actor)
    return :stray
  }

  var line = Line { first: version }
  reference = find_attempt(state, carrier, version.entry) catch Problem(problem) {
    line.problem = problem
    state.save_line(carrier, id, line)
    if state.named_attempt(carrier, version.entry) is some(named) {
      dispute(edit state, named.order, Stray { line: id, version, problem }, actor)
    }

    return :stray
  }

  settle(edit state, carrier, id, line, reference, actor)
  :matched
}

fn find_attempt(state: State, carrier: CarrierName, entry: Entry) -> Reference {
  claim if succeeds and entry.reference is none and entry.status is not :credited {
    state.orders.row(result.order) is some(order)
      and order.attempts.get(result.attempt - 1) is some(attempt)
      and (terms.has_proof_of_failure(attempt) or terms.has_proof_of_credit(attempt))
  }

  reference = if entry.reference is none {
    find_by_details(state, carrier, entry)
  } else {
    state.named_attempt(carrier, entry) else fail Problem.unmatched
  }

  if misfit(state, carrier, entry, reference) is some(problem) { fail problem }
  reference
}

fn find_by_details(state: State, carrier: CarrierName, entry: Entry) -> Reference {
  found = candidates(state, carrier, entry, 2)
  if found.size > 1 { fail Problem.ambiguous }
  reference = found.first() else fail Problem.unmatched

  order = state.orders.get(reference.order) else panic("a candidate exists")
  attempt = order.attempts[reference.attempt - 1]
  if not entry.sending_period().has_sending_of(attempt) { fail Problem.unmatched }

  // This match is only an inference, so it mustn't be what lets an order be sent again.
  if would_allow_retry(entry, attempt) { fail Problem.unproven }
  reference
}

// The attempts that an entry might be for, going by its phone, amount and time. Settled ones count,
// or a line for one of those would settle its doubtful twin.
pub fn candidates(
  state: State,
  carrier: CarrierName,
  entry: Entry,
  limit: Size,
) -> List<Reference> {
  period = Period { first: entry.at - match_window, last: entry.at + match_window }
  state.attempts_without_line(entry.purchase(carrier), period, limit)
}

// Why the entry can't be the line for this attempt.
pub fn misfit(state: State, carrier: CarrierName, entry: Entry, reference: Reference) -> Problem? {
  order = state.orders.get(reference.order) else return :unmatched
  attempt = order.attempts.get(reference.attempt - 1) else return :mismatch
  if order.purchase != entry.purchase(carrier) { return :mismatch }
  if attempt.listing is not none { return :duplicate }

  is_too_early = entry.sending_period().last < attempt.sent_at
  if is_too_early and would_allow_retry(entry, attempt) { :mismatch } else { none }
}

fn would_allow_retry(entry: Entry, attempt: Attempt) -> Bool {
  entry.status is not :credited and attempt.verdict() is :doubtful
}

pub fn settle(
  edit state: State,
  carrier: CarrierName,
  id: LineId,
  line: Line,
  reference: Reference,
  actor: Actor,
) {
  proved require state.lines.row((carrier, id))?.settles is none
  proved require state.orders.row(reference.order)?.purchase.carrier == carrier

  // One order's failure is never evidence about another.
  proved require if line.first.entry.status is :failed | :reversed
      and line.first.entry.named() is some(named)
      and state.orders.row(named.order)?.purchase.carrier == carrier {
    named.order == reference.order
  }

  // What ended before an attempt was sent is never the proof that lets it be retried.
  proved require if line.first.entry.status is not :credited
      and state.orders.row(reference.order) is some(was)
      and was.attempts.get(reference.attempt - 1) is some(attempt)
      and line.first.entry.at + 5m < attempt.sent_at {
    terms.has_proof_of_failure(attempt) or terms.has_proof_of_credit(attempt)
  }

  claim if succeeds and (old state).has_sound_matches() { state.has_sound_matches() }
  claim if succeeds
      and (old state).lines.row((carrier, id)) == line
      and (old state).orders.row(reference.order)?.stage is some(:settled(_)) {
    state.only_reconciles(old state)
  }

  claim if succeeds {
    state.orders.row(reference.order) is some(order)
      and terms.listing_of(order, reference.attempt)
        == (Listing { line: id, status: line.first.entry.status })
  }

  claim if succeeds
      and line.first.entry.status is not :credited
      and (old state).orders.row(reference.order) is some(was)
      and was.attempts.get(reference.attempt - 1) is some(attempt)
      and terms.has_proof_of_credit(attempt) {
    is_in_conflict(state, reference.order)
  }

  var order = state.order(reference.order)
  listing = Listing { line: id, status: line.first.entry.status }
  order.record_listing(reference.attempt, listing, state.carrier(carrier), actor.now)
  state.save_order(reference.order, order, actor, "matched {reference} {line.first.cite(id)}")
  state.save_line(carrier, id, Line { ..line, settles: reference, problem: none })
}

// Two versions of a line conflict, which disputes each order that they concern.
fn correct_line(
  edit state: State,
  carrier: CarrierName,
  id: LineId,
  line: Line,
  version: Version,
  actor: Actor,
) {
  claim if succeeds { disputes_change(old state, state, carrier, line, version) }

  if line.corrections.size >= max_corrections { fail Rejection.full }
  changed = Line { ..line, corrections: line.corrections + [version], problem: :changed }
  state.save_line(carrier, id, changed)

  stray = Stray { line: id, version, problem: :changed }
  order_ids = concerned_orders(state, carrier, changed)
  for at, order_id in order_ids {
    invariant every done in order_ids[..at] { is_in_conflict(state, done) }

    dispute(edit state, order_id, stray, actor)
  }
}

fn concerned_orders(state: State, carrier: CarrierName, line: Line) -> List<OrderId> {
  claim if line.settles is some(reference) { result.has(reference.order) }
  claim every version in [line.first] + line.corrections {
    if version.entry.named() is some(named)
        and state.orders.row(named.order)?.purchase.carrier == carrier {
      result.has(named.order)
    }
  }

  var ids = List<OrderId>()
  if line.settles is some(reference) { ids.push(reference.order) }
  for version in line.versions() {
    if state.named_attempt(carrier, version.entry) is some(named) { ids.push_unique(named.order) }
  }

  ids
}
