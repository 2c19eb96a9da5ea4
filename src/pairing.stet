// Pairs a day's ambiguous strays with the attempts of repeat buyers, as the day is closed.
import time
import ./disputes
import ./matching
import ./names { CarrierName, LineId, Reference }
import ./orders { Order, Purchase }
import ./state { Actor, State }
import ./statements { Entry, Period }
import ./tally

const max_group_size = 200  // The most strays, or attempts, for one phone and amount.

// An attempt that has no line.
data Candidate { reference: Reference, order: Order }

fn Candidate.index(self) -> Int { @reference.attempt - 1 }

fn Candidate.sent_at(self) -> Moment { @order.attempts[@index()].sent_at }

fn Candidate.needs_line(self) -> Bool {
  @order.outcome == :credited and @reference.attempt == @order.attempts.size
}

fn Candidate.can_take(self, entry: Entry) -> Bool {
  tally.can_explain(@order, @index(), entry) and not @order.is_reopened_by_any_line(@index())
}

// Returns how many lines it paired.
pub fn pair_day(edit state: State, carrier: CarrierName, day: time.Date, actor: Actor) -> Int {
  var groups = Map<Purchase, List<(LineId, Entry)>>()
  for row in state.lines.all_with_key(it => it.days, (carrier, day)) {
    line = row.value()
    if line.problem != :ambiguous { continue }
    entry = line.first.entry
    groups.get_or_insert(entry.purchase(carrier), []).push((row.key().1, entry))
  }

  var paired = 0
  for purchase, strays in groups {
    sorted = strays.sorted_by(((id, entry)) => (entry.at, id[..]))
    if pair_group(edit state, purchase, sorted, actor) { paired += strays.size }
  }

  paired
}

// Matches all of these strays, which are in order of time, or else changes nothing.
fn pair_group(
  edit state: State,
  purchase: Purchase,
  strays: [(LineId, Entry)],
  actor: Actor,
) -> Bool {
  if strays.size > max_group_size { return false }
  entries = strays.map(((_, entry)) => entry)
  candidates = find_candidates(state, purchase, entries) else return false
  if candidates.any(it => it.order.stage is not :settled(_)) { return false }
  chosen = choose(entries, candidates) else return false

  var after = copy state
  for at, (id, _) in strays {
    match_stray(edit after, purchase.carrier, id, candidates[chosen[at]].reference, actor)
  }

  // A match may take the attempt that explained another stray.
  ids = chosen.map(at => candidates[at].reference.order)
  disputes.review_pairing(edit after, state, purchase, ids, actor)
  if candidates.any(it => after.known_order(it.reference.order).stage is not :settled(_)) {
    return false
  }

  state = after
  true
}

fn match_stray(
  edit state: State,
  carrier: CarrierName,
  id: LineId,
  reference: Reference,
  actor: Actor,
) {
  line = state.line((carrier, id))
  entry = line.first.entry
  if line.settles is not none or entry.reference is not none { panic("it isn't ambiguous") }
  if matching.misfit(state, carrier, entry, reference) is not none { panic("it doesn't fit") }
  if state.known_order(reference.order).stage is not :settled(_) { panic("it isn't settled") }
  matching.settle(edit state, carrier, id, line, reference, actor)
}

// The attempts with no line whose time suits any of the entries, or none if there are too many.
// Both are in order of time.
fn find_candidates(state: State, purchase: Purchase, entries: [Entry]) -> List<Candidate>? {
  var references = Set<Reference>()
  for period in sending_periods(entries) {
    references.extend(state.unlisted_attempts(purchase, period, max_group_size + 1))
    if references.size > max_group_size { return none }
  }

  references
    .map(reference => Candidate { reference, order: state.known_order(reference.order) })
    .sorted_by(it => it.sent_at())
}

// Those that overlap are joined. The entries are in order of time.
fn sending_periods(entries: [Entry]) -> List<Period> {
  var periods = List<Period>()
  for entry in entries {
    period = entry.sending_period()
    if periods.last() is some(latest) and period.first <= latest.last {
      periods[periods.size - 1].last = period.last
    } else {
      periods.push(period)
    }
  }

  periods
}

// The position of each entry's attempt, if each can have its own with no credit left over.
fn choose(entries: [Entry], candidates: [Candidate]) -> List<Int>? {
  chosen = try choose_in_order(entries, candidates)
  for at, candidate in candidates {
    if candidate.needs_line() and not chosen.has(at) { return none }
  }

  chosen
}

fn choose_in_order(entries: [Entry], candidates: [Candidate]) -> List<Int>? {
  var chosen = List<Int>(), next = 0
  for entry in entries {
    at = next + try candidates[next..].find_where(it => it.can_take(entry))
    chosen.push(at)
    next = at + 1
  }

  chosen
}
