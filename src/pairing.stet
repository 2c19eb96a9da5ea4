// Pairs a day's ambiguous strays with the attempts of repeat buyers, as the day is closed.
import time
import ./disputes
import ./matching
import ./names { CarrierName, LineId, Reference }
import ./orders { Order, Purchase }
import ./seating { Seating }
import ./state { Actor, State }
import ./statements { Entry, Period }
import ./tally

const max_group_size = 200  // The most strays, or attempts, for one phone and amount.

// An attempt that has no line.
data Candidate { reference: Reference, order: Order }

fn Candidate.index(self) -> Int { @reference.attempt - 1 }

fn Candidate.sent_at(self) -> Moment { @order.attempts[@index()].sent_at }

fn Candidate.needs_line(self) -> Bool {
  @order.outcome == :credited and @reference.attempt == @order.attempts.size
}

fn Candidate.can_explain(self, entry: Entry) -> Bool { tally.can_explain(@order, @index(), entry) }

fn Candidate.can_take(self, entry: Entry) -> Bool {
  @can_explain(entry) and not @order.is_reopened_by_any_line(@index())
}

// A day's ambiguous strays for one phone and amount.
pub data Group { purchase: Purchase, lines: List<LineId> }

// Those of the day's groups that aren't too large to pair.
pub fn find_groups(state: State, carrier: CarrierName, day: time.Date) -> List<Group> {
  var groups = Map<Purchase, List<LineId>>()
  for row in state.lines.all_with_key(it => it.days, (carrier, day)) {
    line = row.value()
    if line.problem != :ambiguous { continue }
    groups.get_or_insert(line.first.entry.purchase(carrier), []).push(row.key().1)
  }

  groups
    .map((purchase, lines) => Group { purchase, lines })
    .filter(group => group.lines.size <= max_group_size)
}

// Returns how many lines it paired.
pub fn pair_groups(edit state: State, groups: [Group], actor: Actor) -> Int {
  // No purchase's pairing bears on another's, so each is planned on the State as it was. That has
  // few edits, which makes it cheap to copy.
  before = copy state
  var paired = 0
  for group in groups {
    pairs = plan(before, group.purchase, strays_left(before, group), actor) else continue
    match_pairs(edit state, before, group.purchase, pairs, actor)
    paired += pairs.size
  }

  paired
}

// The group's lines that are still ambiguous, in order of time.
fn strays_left(state: State, group: Group) -> List<(LineId, Entry)> {
  var strays = List<(LineId, Entry)>()
  for id in group.lines {
    line = state.line((group.purchase.carrier, id))
    if line.problem == :ambiguous { strays.push((id, line.first.entry)) }
  }

  strays.sorted_by(((id, entry)) => (entry.at, id[..]))
}

// An attempt for each of these strays, which are in order of time, if they may all be matched.
fn plan(
  state: State,
  purchase: Purchase,
  strays: [(LineId, Entry)],
  actor: Actor,
) -> List<(LineId, Reference)>? {
  if strays.is_empty() { return none }
  entries = strays.map(((_, entry)) => entry)
  candidates = try find_candidates(state, purchase, entries)
  if candidates.any(it => it.order.stage is not :settled(_)) { return none }

  rivals = find_rivals(state, purchase, strays)
  spares = (find_candidates(state, purchase, rivals) else []).filter(spare => {
    not candidates.any(it => it.reference == spare.reference)
  })

  chosen = try choose(entries, candidates, rivals, spares)
  pairs = List.filled_by(strays.size, at => (strays[at].0, candidates[chosen[at]].reference))
  if rivals.is_empty() { return pairs }

  // A match may still take the attempt that explained a rival, which makes a conflict.
  var trial = copy state

  // allow(lost-edit): it's a dry run
  match_pairs(edit trial, state, purchase, pairs, actor)
  if candidates.any(it => trial.known_order(it.reference.order).stage is not :settled(_)) {
    return none
  }

  pairs
}

fn match_pairs(
  edit state: State,
  before: State,
  purchase: Purchase,
  pairs: [(LineId, Reference)],
  actor: Actor,
) {
  for (id, reference) in pairs {
    match_stray(edit state, purchase.carrier, id, reference, actor)
  }

  ids = pairs.map(((_, reference)) => reference.order)
  disputes.review_pairing(edit state, before, purchase, ids, actor)
}

fn match_stray(
  edit state: State,
  carrier: CarrierName,
  id: LineId,
  reference: Reference,
  actor: Actor,
) {
  line = state.line((carrier, id))
  entry = line.first.entry
  if line.settles is not none or entry.reference is not none { panic("it isn't ambiguous") }
  if matching.misfit(state, carrier, entry, reference) is not none { panic("it doesn't fit") }
  if state.known_order(reference.order).stage is not :settled(_) { panic("it isn't settled") }
  matching.settle(edit state, carrier, id, line, reference, actor)
}

// The attempts with no line whose time suits any of the entries, or none if there are too many.
// Both are in order of time.
fn find_candidates(state: State, purchase: Purchase, entries: [Entry]) -> List<Candidate>? {
  var references = Set<Reference>()
  for period in sending_periods(entries) {
    references.extend(state.unlisted_attempts(purchase, period, max_group_size + 1))
    if references.size > max_group_size { return none }
  }

  references
    .map(reference => Candidate { reference, order: state.known_order(reference.order) })
    .sorted_by(it => it.sent_at())
}

// Those that overlap are joined. The entries are in order of time.
fn sending_periods(entries: [Entry]) -> List<Period> {
  var periods = List<Period>()
  for entry in entries {
    period = entry.sending_period()
    if periods.last() is some(latest) and period.first <= latest.last {
      periods[periods.size - 1].last = period.last
    } else {
      periods.push(period)
    }
  }

  periods
}

// Up to `max_group_size` of the purchase's other unnamed strays, in order of time.
fn find_rivals(state: State, purchase: Purchase, strays: [(LineId, Entry)]) -> List<Entry> {
  ids = Set.of(strays.map(((id, _)) => id))
  others =
    state.unnamed_strays(purchase, strays.size + max_group_size).filter(it => not ids.has(it.line))
  others.first_items(max_group_size).map(it => it.version.entry).sorted_by(entry => entry.at)
}

// The position of each entry's attempt, if each can have its own with no credit left over. As far
// as possible, it leaves an attempt for each rival too, among the candidates or the `spares`.
fn choose(
  entries: [Entry],
  candidates: [Candidate],
  rivals: [Entry],
  spares: [Candidate],
) -> List<Int>? {
  // Here a credit only agrees with an attempt that needs a line, and nothing else does.
  credit_count = entries.count(entry => entry.status is :credited)
  if credit_count != candidates.count(it => it.needs_line()) { return none }
  in_order = choose_in_order(entries, candidates)
  if in_order is not none and rivals.is_empty() { return in_order }

  attempts = candidates + spares
  options = entries.map(entry => positions(candidates, it => it.can_take(entry)))
    + rivals.map(entry => positions(attempts, it => it.can_explain(entry)))
  var seating = Seating(options, attempts.size)
  for guest in 0..entries.size {
    if in_order is some(seats) {
      seating.put(guest, seats[guest])
    } else if not seating.add(guest, []) {
      return none
    }
  }

  // The entries are only moved for a rival that has no other way.
  first_choice = seats_of(seating, entries.size)
  var left_out = List<Int>()
  for guest in entries.size..options.size {
    if not seating.add(guest, first_choice) { left_out.push(guest) }
  }

  for guest in left_out { _ = seating.add(guest, []) }
  seats_of(seating, entries.size)
}

fn positions(candidates: [Candidate], test: fn(Candidate) -> Bool) -> List<Int> {
  List.filled_by(candidates.size, at => at).filter(at => test(candidates[at]))
}

fn seats_of(seating: Seating, count: Size) -> List<Int> {
  List.filled_by(count, guest => seating.seat_of(guest) else panic("a guest keeps a seat"))
}

fn choose_in_order(entries: [Entry], candidates: [Candidate]) -> List<Int>? {
  var chosen = List<Int>(), next = 0
  for entry in entries {
    at = next + try candidates[next..].find_where(it => it.can_take(entry))
    chosen.push(at)
    next = at + 1
  }

  chosen
}
