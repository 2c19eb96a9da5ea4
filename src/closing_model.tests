// Compares CLOSE with a slow model that tries every pairing, on small days of one repeat buyer.
import clock { FakeRandom }
import time
import ./attempts { Answer, LineStatus }
import ./days
import ./disputes
import ./fixtures {
  answer_topup, new_closing, new_entry, new_state, one_of, purchase, rule_on, send_topup, start,
  upload_rows,
}
import ./matching
import ./names { CarrierWord, LineId, Reference }
import ./orders { Outcome }
import ./staff
import ./state { Actor, State }
import ./statements { ClosedPeriod, Entry }

const ids: List<Text> = ["a", "b", "c", "d"]
const period = ClosedPeriod { day: time.date(start), from: start + 1h, to: start + 40h }
const closer = Actor { name: "ann", now: start + 100h }

// ## A day

// Sends the order until it's credited, declined, doubtful or left waiting, and lists its attempts.
fn send_order(edit state: State, id: Str, edit now: Moment, edit entries: List<Entry>) {
  for attempt in 1..=3 {
    now += one_of([1s, 1s, 1h, 12h])
    send_topup(edit state, id, now)
    answer = one_of<Answer>([:credited, :credited, :declined, :declined, :failed, :unknown])
    answer_topup(edit state, id, answer, now)
    status: LineStatus = match answer {
      :credited => :credited
      :unknown => one_of(LineStatus.all)
      else => one_of([:failed, :failed, :reversed])
    }

    reference: CarrierWord? = match Random.below(12) {
      0 => "garbled"
      1 => "{id}.{attempt}"
      else => none
    }

    entry = new_entry(reference, status, now + one_of([0s, 0s, 2h, 23h]))
    entries.extend(List.filled(one_of([0, 0, 1, 1, 1, 1, 1, 1, 1, 1, 1, 1, 1, 2]), entry))
    if answer is not :failed { return }
  }
}

fn draw_day() -> State {
  var state = new_state(), now = start, entries = List<Entry>()
  for id in ids { send_order(edit state, id, edit now, edit entries) }
  for number, entry in entries {
    day = if Random.below(8) == 0 { time.date(start + 24h) } else { period.day }
    _ = upload_rows(edit state, [("T{number}", entry)], day, closer.now)
  }

  for id in ids + ids {
    if not state.order(id).is_case() or Random.below(4) == 0 { continue }
    rule_on(edit state, id, one_of(Outcome.all), closer.now)
  }

  state
}

// Returns the reply.
fn close(edit state: State) -> Text {
  lines = state.lines.all().values().filter(line => line.first.day == period.day)
  credits = lines.count(line => line.first.entry.status is :credited)
  closing = new_closing(period, lines.size, credits * purchase.amount)
  :done(reply) = days.close(edit state, closing, none, closer) else panic("it's a small day")
  reply
}

// ## The model

fn sent_at(state: State, reference: Reference) -> Moment {
  state.order(reference.order).attempts[reference.attempt - 1].sent_at
}

fn suits(state: State, line: LineId, reference: Reference) -> Bool {
  at = state.line(("mtn", line)).first.entry.at
  at - 24h <= sent_at(state, reference) <= at + 5m
}

fn is_settled(state: State, reference: Reference) -> Bool {
  state.order(reference.order).status() is "credited" | "unlisted" | "failed"
}

// Every way to give each of the lines an attempt that suits it, without an immediate conflict.
fn pairings(
  state: State,
  lines: [LineId],
  attempts: [Reference],
) -> List<(List<Reference>, State)> {
  id = lines.first() else return [([], copy state)]
  var found = List<(List<Reference>, State)>()
  for reference in attempts {
    if not suits(state, id, reference) { continue }
    var after = copy state
    matching.settle(edit after, "mtn", id, state.line(("mtn", id)), reference, closer)
    if not is_settled(after, reference) { continue }
    for (rest, end) in pairings(after, lines[1..], attempts.filter(it => it != reference)) {
      found.push(([reference] + rest, copy end))
    }
  }

  found
}

// The pairings that the rules allow, and whether each leaves every other order alone too.
fn allowed_pairings(state: State, lines: [LineId]) -> List<(List<Reference>, Bool)> {
  var attempts = List<Reference>()
  for id in ids {
    for index, attempt in state.order(id).attempts {
      reference = Reference { order: id, attempt: index + 1 }
      if attempt.listing is none and lines.any(line => suits(state, line, reference)) {
        attempts.push(reference)
      }
    }
  }

  if not attempts.all(it => is_settled(state, it)) { return [] }
  credits = attempts.filter(it => {
    order = state.order(it.order)
    order.outcome == :credited and it.attempt == order.attempts.size
  })

  var allowed = List<(List<Reference>, Bool)>()
  for (chosen, matched) in pairings(state, lines, attempts) {
    if not credits.all(it => chosen.has(it)) { continue }
    var after = copy matched
    for reference in chosen {
      disputes.review_order(edit after, state, reference.order, closer)
    }

    is_quiet = ids.all(id => after.order(id).stage == state.order(id).stage)
    if attempts.all(it => is_settled(after, it)) { allowed.push((chosen, is_quiet)) }
  }

  allowed
}

// Returns how many lines were paired.
fn check_pairing(before: State, after: State) -> Int {
  lines = before.lines.all()
    .to_list()
    .filter(((_, line)) => line.problem == :ambiguous and line.first.day == period.day)
    .sorted_by(((_, line)) => line.first.entry.at)
    .map(((key, _)) => key.1)
  allowed = allowed_pairings(before, lines)
  chosen = lines.filter_map(id => after.line(("mtn", id)).settles)
  expect if allowed.is_empty() { chosen.is_empty() } else { allowed.any(it => it.0 == chosen) }
  if allowed.any(((each, is_quiet)) => is_quiet and is_in_order(before, each)) {
    expect is_in_order(before, chosen)
  }

  chosen.size
}

fn is_in_order(state: State, attempts: [Reference]) -> Bool {
  attempts.map(it => sent_at(state, it)).is_sorted()
}

// Returns how many lines were paired.
fn check_one_day() -> Int {
  before = draw_day()
  var after = copy before
  reply = close(edit after)
  paired = check_pairing(before, after)

  var unlisted = 0, sold = 0
  for id in ids {
    (was, order) = (before.order(id), after.order(id))
    expect (order.outcome, order.revision) == (was.outcome, was.revision)
    expect order.stage == was.stage or order.status() == "conflict"

    latest = order.attempts.last() else panic("each order was sent")
    is_sold = order.outcome == :credited and period.from <= latest.sent_at < period.to
    is_unlisted =
      is_sold and latest.listing is none and order.rulings == 0 and order.status() != "conflict"
    expect (order.status() == "unlisted") == is_unlisted
    expect not is_unlisted or staff.cases(after, none).contains("\n{id} ")
    if is_sold { sold += purchase.amount }
    if is_unlisted { unlisted += 1 }
  }

  expect reply == "OK paired={paired} unlisted={unlisted} sold={sold}"

  var again = copy after
  expect close(edit again) == "OK paired=0 unlisted={unlisted} sold={sold}"
  expect again.orders.all().to_list() == after.orders.all().to_list()
  expect again.lines.all().to_list() == after.lines.all().to_list()
  expect again.history.size() == after.history.size()
  paired
}

test "a close pairs just when it may, finds each omitted credit, and does nothing more" {
  set_time_limit(120s)
  with Random = FakeRandom { seed: u64(each(1..=10)) } {
    var days_paired = 0
    for _ in 0..200 {
      if check_one_day() > 0 { days_paired += 1 }
    }

    expect days_paired >= 20
  }
}
