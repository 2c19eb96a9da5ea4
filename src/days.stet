// The commands with which staff check a day against the carrier's bill.
import time
import ./names { CarrierName }
import ./pairing { Group }
import ./protocol { Closing }
import ./rejection { Rejection }
import ./state { Actor, State }
import ./statements { ClosedPeriod, Line, max_closed_period }
import ./unlisted

// Other writers wait for each change, and the store may end one that takes over ten seconds.
const usual_batch_size = 10_000

// What a day's lines come to. The last three split `billed`.
data Totals {
  lines: Int = 0,
  billed: i128 = 0,
  matched: i128 = 0,
  stray: i128 = 0,
  dismissed: i128 = 0,
}

fn Totals.add(edit self, line: Line, day: time.Date) {
  version = line.versions().last_where(it => it.day == day) else panic("a day finds its own lines")
  @lines += 1
  if version.entry.status is not :credited { return }

  amount = version.entry.amount
  @billed += amount
  if line.problem is not none {
    @stray += amount
  } else if line.settles is not none {
    @matched += amount
  } else {
    @dismissed += amount
  }
}

fn totals_of(state: State, carrier: CarrierName, day: time.Date) -> Totals {
  _ = state.carrier(carrier)
  var totals = Totals {}
  for row in state.lines.all_with_key(it => it.days, (carrier, day)) {
    totals.add(row.value(), day)
  }

  totals
}

pub fn show(state: State, carrier: CarrierName, day: time.Date) -> Text {
  Totals { lines, billed, matched, stray, dismissed } = totals_of(state, carrier, day)
  status: Str = if state.closed_days.get((carrier, day)) == :finished { "closed" } else { "open" }
  "OK {status} lines={lines} billed={billed} matched={matched} stray={stray} dismissed={dismissed}"
}

// What's left of a close that takes several changes.
pub data Progress { groups: List<Group>, paired: Int = 0 }

pub type Step = more(Progress) | done(reply: Text)

// Begins a close, or goes on with one, and stops after about `batch_size` strays and omitted
// credits. The period is only closed by the last step, so it never has a credit that staff can't
// see. Repeating a close changes nothing.
pub fn close(
  edit state: State,
  closing: Closing,
  so_far: Progress?,
  actor: Actor,
  batch_size: Int = usual_batch_size,
) -> Step {
  claim if succeeds { state.only_reconciles(old state) }
  claim every key: (CarrierName, Moment, Moment) {
    if (old state).closed_periods.row(key) is some(day) { state.closed_periods.row(key) == day }
  }

  var progress = so_far else begin_close(edit state, closing, actor)
  var room = batch_size, batch = List<Group>()
  while room > 0 and progress.groups.pop() is some(group) {
    room -= state.count_strays_like(group.purchase)  // Its other strays are weighed too.
    batch.push(group)
  }

  progress.paired += pairing.pair_groups(edit state, batch, actor)
  if not progress.groups.is_empty() { return :more(progress) }

  Closing { carrier, period, .. } = closing
  var unlisted_count = 0, sold: i128 = 0
  for id in unlisted.credits_in(state, carrier, period) {
    order = state.known_order(id)
    sold += order.purchase.amount
    if not order.is_unconfirmed() { continue }
    unlisted_count += 1
    if order.is_unlisted() { continue }
    if room <= 0 { return :more(progress) }
    room -= 1
    unlisted.mark_left_off(edit state, id, period, actor)
  }

  state.finish_close(carrier, period)
  :done("OK paired={progress.paired} unlisted={unlisted_count} sold={sold}")
}

fn begin_close(edit state: State, closing: Closing, actor: Actor) -> Progress {
  Closing { carrier, period, count, total } = closing
  ClosedPeriod { day, from, to } = period
  if not (from < to <= actor.now) or to - from > max_closed_period { fail Rejection.bad }
  totals = totals_of(state, carrier, day)
  if count.to_int() != totals.lines or total.to_i128() != totals.billed { fail Rejection.mismatch }

  state.begin_close((carrier, day))
  Progress { groups: pairing.find_groups(state, carrier, day) }
}
