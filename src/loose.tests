import time
import ./carriers { Carrier }
import ./state { Actor }
import ./statements { Version }

const actor = Actor { name: "ann", now: Moment.epoch() }
const purchase = Purchase { carrier: "mtn", phone: "254700000001", amount: 500 }

type Hour = Int where 0 <= it <= 72

test "searching for many strays at once finds just what separate searches would" (
  listed: List<(Hour, LineStatus, Bool)>,
  sent: List<(Hour, LineStatus)>,
) {
  var state = State.new()
  state.declare_carrier("mtn", Carrier {}, actor.now)
  state.add_order("a", purchase, actor)
  for number, (hour, status, is_named) in listed {
    reference: Text = if is_named { "a.1" } else { "A.1" }
    entry = Entry {
      at: actor.now + 1h * hour,
      reference,
      phone: purchase.phone,
      amount: 500,
      status,
    }

    first = Version { day: time.date(actor.now), entry }
    state.save_line("mtn", "T{number}", Line { first, problem: :unmatched })
  }

  searches = sent.map(((hour, status)) => Search { status, sent_at: actor.now + 1h * hour })
  found = run_searches(state, purchase, searches)
  for index, (sent_hour, wanted) in sent {
    expect found.has(searches[index]) == listed.any(((hour, status, is_named)) => {
      (not is_named or status is :credited)
        and status == wanted
        and sent_hour <= hour <= sent_hour + 24
    })
  }
}
