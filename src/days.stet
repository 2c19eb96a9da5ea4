// The commands with which staff check a day against the carrier's bill. Each returns its reply.
import time
import ./names { CarrierName }
import ./pairing
import ./protocol { Closing }
import ./rejection { Rejection }
import ./state { Actor, State }
import ./statements { ClosedPeriod, Line, max_closed_period }

// What a day's lines come to. The last three split `billed`.
data Totals {
  lines: Int = 0,
  billed: i128 = 0,
  matched: i128 = 0,
  stray: i128 = 0,
  dismissed: i128 = 0,
}

fn Totals.add(edit self, line: Line, day: time.Date) {
  version = line.versions().last_where(it => it.day == day) else panic("a day finds its own lines")
  @lines += 1
  if version.entry.status is not :credited { return }

  amount = version.entry.amount
  @billed += amount
  if line.problem is not none {
    @stray += amount
  } else if line.settles is not none {
    @matched += amount
  } else {
    @dismissed += amount
  }
}

fn totals_of(state: State, carrier: CarrierName, day: time.Date) -> Totals {
  _ = state.carrier(carrier)
  var totals = Totals {}
  for row in state.lines.all_with_key(it => it.days, (carrier, day)) {
    totals.add(row.value(), day)
  }

  totals
}

pub fn show(state: State, carrier: CarrierName, day: time.Date) -> Text {
  Totals { lines, billed, matched, stray, dismissed } = totals_of(state, carrier, day)
  status: Str = if state.closed_days.has((carrier, day)) { "closed" } else { "open" }
  "OK {status} lines={lines} billed={billed} matched={matched} stray={stray} dismissed={dismissed}"
}

// Repeating a close changes nothing.
pub fn close(edit state: State, closing: Closing, actor: Actor) -> Text {
  Closing { carrier, day, from, to, count, total } = closing
  if not (from < to <= actor.now) or to - from > max_closed_period { fail Rejection.bad }
  totals = totals_of(state, carrier, day)
  if count.to_int() != totals.lines or total.to_i128() != totals.billed { fail Rejection.mismatch }

  paired = pairing.pair_day(edit state, carrier, day, actor)
  state.close_day(carrier, ClosedPeriod { day, from, to }, actor.now)
  var unlisted = 0, sold: i128 = 0
  for id in state.credits_in(carrier, from, to) {
    state.review_credit(id, actor)
    order = state.known_order(id)
    if order.is_unlisted() { unlisted += 1 }
    sold += order.purchase.amount
  }

  "OK paired={paired} unlisted={unlisted} sold={sold}"
}
