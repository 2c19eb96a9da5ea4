// Checks that the limits on adding up count all that's linked to an order, and nothing else.
import clock { FakeRandom }
import time
import ./attempts { Answer, LineStatus }
import ./carriers { Carrier }
import ./connectors
import ./matching
import ./names { CarrierWord, LineId, Reference }
import ./orders { Purchase }
import ./pairing
import ./protocol { Report, Ruling }
import ./staff
import ./state { Actor, State }
import ./statements { Entry, Statement }

const purchase = Purchase { carrier: "mtn", phone: "254700000001", amount: 5 }
const start = Moment.epoch()
const actor = Actor { name: "test", now: start }
const ids: List<Text> = ["a", "b", "c"]

fn one_of<T: Copy>(items: [T]) -> T { items[Random.below(items.size)] }

fn new_state() -> State {
  var state = State.new()
  state.declare_carrier("mtn", Carrier {}, start)
  state
}

// Sends the order's next attempt, with no review.
fn send(edit state: State, id: Str, at: Moment) {
  if not state.orders.has(id) { state.add_order(id, purchase, actor) }
  var order = state.order(id)
  order.wake(Carrier {}, at)
  expect order.start_job(Carrier {}, at)?.kind == :topup
  state.save_order(id, order, actor, none)
}

fn answer(edit state: State, id: Str, said: Answer) {
  reference = Reference { order: id, attempt: state.order(id).attempts.size }
  _ = connectors.answer(
    edit state,
    "mtn",
    Report { reference, job: 1, answer: said, note: "" },
    actor,
  )
}

fn entry(at: Moment, status: LineStatus, reference: CarrierWord? = "x") -> Entry {
  Entry { at, reference, phone: purchase.phone, amount: 5, status }
}

fn upload(edit state: State, prefix: Str, entries: [Entry]) {
  var rows = List<(LineId, Entry)>()
  for number, each in entries { rows.push(("{prefix}{number}", each)) }
  statement = Statement { carrier: "mtn", day: time.date(start), entries: rows }
  _ = matching.take_statement(edit state, statement, actor)
}

// Plays a drawn story over three days, and returns how its orders stood after each step.
fn play(take state: State, seed: u64) -> List<Text> {
  var seen = List<Text>()
  with Random = FakeRandom { seed } {
    times = [start, start, start + 20h, start + 40h]
    for id in ids {
      send(edit state, id, one_of(times))
      answer(edit state, id, one_of<Answer>([:credited, :credited, :declined, :failed, :unknown]))
    }

    for step in 0..8 {
      id = one_of(ids)
      match Random.below(8) {
        0 => answer(edit state, id, one_of<Answer>([:credited, :failed]))
        1 => if state.order(id).is_case() {
          ruling = Ruling { id, events_seen: state.event_count(id), outcome: :failed, note: "" }
          _ = staff.resolve(edit state, ruling, actor)
        }
        2 | 3 => {
          groups = pairing.find_groups(state, "mtn", time.date(start))
          seen.push("paired {pairing.pair_groups(edit state, groups, actor)}")
        }
        else => {
          reference = one_of<CarrierWord?>([none, none, "x", "{id}.1"])
          status = one_of<LineStatus>([:credited, :failed])
          upload(edit state, "T{step}-", [entry(one_of(times), status, reference)])
        }
      }

      seen.push(ids.map(it => "{state.order(it).status()} {state.event_count(it)}").join(", "))
    }
  }

  seen
}

test "strays and sendings from other weeks make no difference to an order" {
  set_time_limit(120s)
  (order_count, stray_count) = each((0, 201), (201, 1), (1, 2), (1, 402))
  var cluttered = new_state()
  for week in [-1, 1] {
    at = start + 24h * 7 * week
    for number in 0..order_count { send(edit cluttered, "o{week}-{number}", at) }
    upload(edit cluttered, "O{week}-", List.filled(stray_count, entry(at, :credited)))
  }

  for seed in 0..100 {
    expect (seed, play(copy cluttered, u64(seed))) == (seed, play(new_state(), u64(seed)))
  }
}

test "200 linked strays and sendings are added up, and 201 aren't, however long the chain" {
  set_time_limit(120s)
  (count, expected) = each((200, "queued"), (201, "conflict"))
  gap = each(0s, 20h)
  failed = each(0, 100, count - 2)
  var state = new_state()
  for number in 0..count { send(edit state, "o{number}", start + gap * number) }
  upload(edit state, "T", List.filled_by(count, number => {
    entry(start + gap * number, if number == failed { :failed } else { :credited })
  }))

  answer(edit state, "o{failed}", :failed)
  expect state.order("o{failed}").status() == expected
}
