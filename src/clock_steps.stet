// Ends the carriers' guarantees when the server's clock has gone back. It's a part of state.stet
// because it writes the tables.
part of state

const max_ignored_step = 5s  // How far the clock may go back without ending any guarantee.

// An older build didn't keep `latest_save`, but its history has the time of every sending.
pub fn State.recall_latest_save(edit self) {
  for row in @history.all() {
    at = row.read(event => event.at)
    @latest_save = max(at, @latest_save else at)
  }
}

// Each change begins with this. `clock` has to be the machine's own, since `tx.now` stands still
// through a step back of up to a minute.
pub fn State.check_clock(edit self, clock: Moment) {
  // Once the clock has gone back, no attempt's age is known, so none so far is covered.
  claim every name: CarrierName, attempt: Attempt, until: Moment {
    if @latest_save is some(latest)
        and clock < latest - 5s
        and attempt.sent_at <= latest
        and attempt.sent_at < until
        and @carriers.row(name) is some(carrier) {
      not terms.is_guaranteed(attempt, carrier, until)
    }
  }

  claim if not (@latest_save is some(latest) and clock < latest - 5s) { identical(self, old self) }

  latest = @latest_save else return
  if clock >= latest - max_ignored_step { return }
  first_covered = latest + 1ms
  declared = @carriers.all().keys()
  for name in declared {
    carrier = @carriers.get(name) else panic("a carrier is never removed")
    if carrier.forgotten_before is some(limit) and limit >= first_covered { continue }
    @carriers.put(name, Carrier { ..carrier, forgotten_before: first_covered })
  }
}
