// Pairs a day's ambiguous strays with the attempts of repeat buyers, as the day is closed.
import time
import ./attempts { LineStatus }
import ./disputes { News }
import ./links
import ./loose
import ./matching
import ./names { CarrierName, LineId, Reference }
import ./orders { Order, Purchase }
import ./seating { Seating }
import ./state { Actor, State }
import ./statements { Entry, join_periods, Stray }
import ./tally

const max_group_size = 200  // The most strays, or attempts, for one phone and amount.

// An attempt that has no line.
data Candidate {
  reference: Reference,
  order: Order,
  said: List<LineStatus> = [],  // What other strays say of it, which its line mustn't contradict.
}

fn Candidate.index(self) -> Int { @reference.attempt - 1 }

fn Candidate.sent_at(self) -> Moment { @order.attempts[@index()].sent_at }

fn Candidate.suits(self, entry: Entry) -> Bool {
  entry.sending_period().has_sending_of(@order.attempts[@index()])
}

fn Candidate.needs_line(self) -> Bool {
  @order.outcome == :credited and @reference.attempt == @order.attempts.size
}

fn Candidate.can_explain(self, entry: Entry) -> Bool { tally.can_explain(@order, @index(), entry) }

fn Candidate.can_take(self, entry: Entry) -> Bool {
  @can_explain(entry)
    and not @order.is_reopened_by_any_line(@index())
    and @said.all(status => status == entry.status)
}

// The same attempt, but only for a line that none of these strays would contradict.
fn Candidate.wary_of(self, others: [Entry]) -> Candidate {
  Candidate { ..self, said: others.filter(entry => @suits(entry)).map(entry => entry.status) }
}

// A day's ambiguous strays for one phone and amount.
pub data Group { purchase: Purchase, lines: List<LineId> }

// Those of the day's groups that aren't too large to pair.
pub fn find_groups(state: State, carrier: CarrierName, day: time.Date) -> List<Group> {
  var groups = Map<Purchase, List<LineId>>()
  for row in state.lines.all_with_key(it => it.days, (carrier, day)) {
    line = row.value()
    if line.problem != :ambiguous { continue }
    groups.get_or_insert(line.first.entry.purchase(carrier), []).push(row.key().1)
  }

  groups
    .map((purchase, lines) => Group { purchase, lines })
    .filter(group => group.lines.size <= max_group_size)
}

// Returns how many lines it paired.
pub fn pair_groups(edit state: State, groups: [Group], actor: Actor) -> Int {
  claim if succeeds { state.only_reconciles(old state) }

  // No purchase's pairing bears on another's, so each is planned on the State as it was. That has
  // few edits, which makes it cheap to copy.
  before = copy state
  var paired = 0
  for group in groups {
    pairs = plan(before, group.purchase, strays_left(before, group), actor) else continue
    match_pairs(edit state, before, group.purchase, pairs, actor)
    paired += pairs.size
  }

  paired
}

// The group's lines that are still ambiguous, in order of time.
fn strays_left(state: State, group: Group) -> List<(LineId, Entry)> {
  var strays = List<(LineId, Entry)>()
  for id in group.lines {
    line = state.line((group.purchase.carrier, id))
    if line.problem == :ambiguous { strays.push((id, line.first.entry)) }
  }

  strays.sorted_by(((id, entry)) => (entry.at, id[..]))
}

// An attempt for each of these strays, which are in order of time, if they may all be matched.
fn plan(
  state: State,
  purchase: Purchase,
  strays: [(LineId, Entry)],
  actor: Actor,
) -> List<(LineId, Reference)>? {
  entries = strays.map(((_, entry)) => entry)
  candidates = try find_candidates(state, purchase, entries)
  if not may_pair(entries, candidates) { return none }
  rivals = find_rivals(state, purchase, strays, candidates)
    else return choose(strays, candidates, Rivals {})

  // Where the strays already don't add up, a line that another contradicts makes a conflict too,
  // unless the paired lines were its only link to the trouble. So that's avoided if it can be.
  if rivals.troubled is some(others) {
    wary = candidates.map(it => it.wary_of(others))
    if try_pairing(state, purchase, strays, wary, rivals, actor) is some(pairs) { return pairs }
  }

  try_pairing(state, purchase, strays, candidates, rivals, actor)
}

fn may_pair(entries: [Entry], candidates: [Candidate]) -> Bool {
  // A credit only agrees with an attempt that needs a line, and nothing else does. So if there are
  // as many of each, no pairing leaves one over.
  not entries.is_empty()
    and candidates.all(it => it.order.stage is :settled(_))
    and entries.count(it => it.status is :credited) == candidates.count(it => it.needs_line())
}

// The other strays that are linked to a group. They have to go on adding up, so they're rivals for
// its attempts.
data Rivals {
  entries: List<Entry> = [],      // Those that hold up no order yet, and so need an attempt.
  spares: List<Candidate> = [],   // The attempts that suit those, and none of the group.
  troubled: List<Entry>? = none,  // All of them, if the linked strays already don't add up.
}

// Returns none if the group's strays are the only ones.
fn find_rivals(
  state: State,
  purchase: Purchase,
  strays: [(LineId, Entry)],
  candidates: [Candidate],
) -> Rivals? {
  // The group's own strays don't count toward the limit, since pairing takes them away.
  limit = strays.size + links.max_linked
  ids = Set.of(strays.map(((id, _)) => id))
  nearby = loose.near_orders(state, purchase, candidates.map(it => it.order), limit)
  if nearby.all(it => ids.has(it.line)) { return none }

  cluster = links.follow(state, purchase, nearby, limit)
  harmless = disputes.harmless_strays(state, purchase, cluster)
  entries = entries_without(harmless, ids)
  spares = (find_candidates(state, purchase, entries) else []).filter(spare => {
    not candidates.any(it => it.reference == spare.reference)
  })

  if harmless.size == cluster.strays.size { return Rivals { entries, spares } }
  Rivals { entries, spares, troubled: entries_without(cluster.strays, ids) }
}

// Chooses a pairing, and returns it if the candidates' orders would all stay settled. If a rival
// had to go without an attempt, the review may find a conflict.
fn try_pairing(
  state: State,
  purchase: Purchase,
  strays: [(LineId, Entry)],
  candidates: [Candidate],
  rivals: Rivals,
  actor: Actor,
) -> List<(LineId, Reference)>? {
  pairs = try choose(strays, candidates, rivals)
  var trial = copy state

  // allow(lost-edit): it's a dry run
  match_pairs(edit trial, state, purchase, pairs, actor)
  stays_settled = candidates.all(it => trial.known_order(it.reference.order).stage is :settled(_))
  if stays_settled { pairs } else { none }
}

// In order of time.
fn entries_without(strays: [Stray], ids: Set<LineId>) -> List<Entry> {
  strays.filter(it => not ids.has(it.line)).map(it => it.version.entry).sorted_by(entry => entry.at)
}

fn match_pairs(
  edit state: State,
  before: State,
  purchase: Purchase,
  pairs: [(LineId, Reference)],
  actor: Actor,
) {
  claim if succeeds { state.only_reconciles(old state) }

  for (id, reference) in pairs {
    match_stray(edit state, purchase.carrier, id, reference, actor)
  }

  news = News { orders: pairs.map(((_, reference)) => reference.order) }
  disputes.review(edit state, before, purchase, news, actor)
}

fn match_stray(
  edit state: State,
  carrier: CarrierName,
  id: LineId,
  reference: Reference,
  actor: Actor,
) {
  claim if succeeds { state.only_reconciles(old state) }

  line = state.line((carrier, id))
  entry = line.first.entry
  if line.settles is not none or entry.reference is not none { panic("it isn't ambiguous") }
  if matching.misfit(state, carrier, entry, reference) is not none { panic("it doesn't fit") }
  if state.known_order(reference.order).stage is not :settled(_) { panic("it isn't settled") }
  matching.settle(edit state, carrier, id, line, reference, actor)
}

// The attempts with no line whose time suits any of the entries, or none if there are too many.
// They're in order of time.
fn find_candidates(state: State, purchase: Purchase, entries: [Entry]) -> List<Candidate>? {
  var references = Set<Reference>()
  for period in join_periods(entries.map(entry => entry.sending_period())) {
    references.extend(state.attempts_without_line(purchase, period, max_group_size + 1))
    if references.size > max_group_size { return none }
  }

  references
    .map(reference => Candidate { reference, order: state.known_order(reference.order) })
    .sorted_by(it => it.sent_at())
}

// An attempt for each stray, if each can have its own. As far as possible, it leaves an attempt
// for each rival too, among the candidates or the spares.
fn choose(
  strays: [(LineId, Entry)],
  candidates: [Candidate],
  rivals: Rivals,
) -> List<(LineId, Reference)>? {
  entries = strays.map(((_, entry)) => entry)
  attempts = candidates + rivals.spares
  rival_seats = rivals.entries.map(entry => positions(attempts, it => it.can_explain(entry)))
  seating = Seating(attempts.size)
  chosen = choose_in_order(entries, candidates, rival_seats, seating)
    else try choose_in_any_way(entries, candidates, rival_seats, seating)
  List.filled_by(strays.size, at => (strays[at].0, candidates[chosen[at]].reference))
}

fn choose_in_order(
  entries: [Entry],
  candidates: [Candidate],
  rival_seats: [List<Int>],
  take seating: Seating,
) -> List<Int>? {
  for seats in rival_seats { _ = seating.add(seats) }
  var chosen = List<Int>()
  for at, candidate in candidates {
    entry = entries.get(chosen.size) else break
    if candidate.can_take(entry) and seating.add([at]) { chosen.push(at) }
  }

  if chosen.size == entries.size { chosen } else { none }
}

fn choose_in_any_way(
  entries: [Entry],
  candidates: [Candidate],
  rival_seats: [List<Int>],
  take seating: Seating,
) -> List<Int>? {
  for entry in entries {
    if not seating.add(positions(candidates, it => it.can_take(entry))) { return none }
  }

  for seats in rival_seats { _ = seating.add(seats) }
  List.filled_by(entries.size, guest => seating.seat_of(guest))
}

fn positions(candidates: [Candidate], test: fn(Candidate) -> Bool) -> List<Int> {
  List.filled_by(candidates.size, at => at).filter(at => test(candidates[at]))
}
