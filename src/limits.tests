// Checks that the limits on adding up count all that's linked to an order, and nothing else.
import clock { FakeRandom }
import time
import ./attempts { Answer, LineStatus }
import ./fixtures {
  actor, answer_topup, new_entry, new_state, one_of, purchase, rule_on, send_topup, start,
  upload_rows,
}
import ./links
import ./names { CarrierWord, LineId }
import ./pairing
import ./state { State }
import ./statements { Entry }

const ids: List<Text> = ["a", "b", "c"]

// Uploads the entries as one statement, with ids that count up from "{prefix}0".
fn upload_numbered(edit state: State, prefix: Str, entries: [Entry]) {
  var rows = List<(LineId, Entry)>()
  for number, entry in entries { rows.push(("{prefix}{number}", entry)) }
  _ = upload_rows(edit state, rows)
}

// Plays a drawn story over three days, and returns how its orders stood after each step.
fn play(take state: State, seed: u64) -> List<Text> {
  var seen = List<Text>()
  with Random = FakeRandom { seed } {
    times = [start, start, start + 20h, start + 40h]
    for id in ids {
      send_topup(edit state, id, one_of(times))
      answer_topup(edit state, id, one_of<Answer>([
        :credited,
        :credited,
        :declined,
        :failed,
        :unknown,
      ]))
    }

    for step in 0..8 {
      id = one_of(ids)
      match Random.below(8) {
        0 => answer_topup(edit state, id, one_of<Answer>([:credited, :failed]))
        1 => if state.order(id).is_case() { rule_on(edit state, id, :failed) }
        2 | 3 => {
          groups = pairing.find_groups(state, "mtn", time.date(start))
          seen.push("paired {pairing.pair_groups(edit state, groups, actor)}")
        }
        else => {
          reference = one_of<CarrierWord?>([none, none, "x", "{id}.1"])
          status = one_of<LineStatus>([:credited, :failed])
          upload_numbered(edit state, "T{step}-", [new_entry(reference, status, one_of(times))])
        }
      }

      seen.push(ids.map(it => "{state.order(it).status()} {state.event_count(it)}").join(", "))
    }
  }

  seen
}

test "strays and sendings from other weeks make no difference to an order" {
  set_time_limit(120s)
  (order_count, stray_count) = each((0, 201), (201, 1), (1, 2), (1, 402))
  var cluttered = new_state()
  for week in [-1, 1] {
    at = start + 24h * 7 * week
    for number in 0..order_count { send_topup(edit cluttered, "o{week}-{number}", at) }
    upload_numbered(
      edit cluttered,
      "O{week}-",
      List.filled(stray_count, new_entry("x", :credited, at)),
    )
  }

  for seed in 0..100 {
    expect (seed, play(copy cluttered, u64(seed))) == (seed, play(new_state(), u64(seed)))
  }
}

test "200 linked strays and sendings are added up, and 201 aren't, however long the chain" {
  set_time_limit(120s)
  (count, expected) = each((200, "queued"), (201, "conflict"))
  gap = each(0s, 20h)
  failed = each(0, 100, count - 2)
  var state = new_state()
  for number in 0..count { send_topup(edit state, "o{number}", start + gap * number) }
  upload_numbered(edit state, "T", List.filled_by(count, number => {
    new_entry("x", if number == failed { :failed } else { :credited }, start + gap * number)
  }))

  answer_topup(edit state, "o{failed}", :failed)
  expect state.order("o{failed}").status() == expected
}

// The orders and strays that are linked to the first order, by their positions.
fn linked_to_first(sendings: [List<Moment>], entries: [Entry]) -> (Set<Int>, Set<Int>) {
  var orders = Set.of<Int>([0]), strays = Set<Int>()
  for _ in 0..sendings.size + entries.size {
    for i, times in sendings {
      for j, each in entries {
        if (orders.has(i) or strays.has(j)) and times.any(at => is_in_time(at, each)) {
          orders.add(i)
          strays.add(j)
        }
      }
    }
  }

  (orders, strays)
}

fn is_in_time(sent_at: Moment, stray: Entry) -> Bool { stray.at - 24h <= sent_at <= stray.at + 5m }

fn check_drawn_links() {
  var state = new_state(), sendings = List<List<Moment>>()
  for number in 0..=Random.below(6) {
    times = List.filled_by(one_of([1, 1, 2, 3]), _ => start + 12h * Random.below(16))
    for at in times {
      send_topup(edit state, "o{number}", at)
      answer_topup(edit state, "o{number}", :failed)
    }

    sendings.push(Set.of(times).keys())
  }

  entries = List.filled_by(Random.below(10), _ => {
    offset = one_of([0s, 1us, 1ms, 0s - 5m, 0s - 5m - 1us, 0s - 5m - 1ms, 1h])
    at = start + 12h * Random.below(16) + offset
    new_entry("x", one_of(LineStatus.all), at)
  })

  upload_numbered(edit state, "T", entries)
  (orders, strays) = linked_to_first(sendings, entries)
  count =
    orders.map(i => sendings[i].count(at => strays.any(j => is_in_time(at, entries[j])))).sum()
  for limit in [1, 2, 3, 5, 20] {
    survey = links.survey(state, purchase, ["o0"], limit)
    is_within = strays.size <= limit and count <= limit
    clusters = survey.clusters.filter(it => orders.any(i => it.twins.has("o{i}")))
    expect clusters.is_empty() == strays.is_empty()
    expect survey.left_out.has("o0")
      == (not strays.is_empty() and not clusters.any(it => it.twins.has("o0")))
    for cluster in clusters {
      expect (cluster.extent is :whole) == is_within
      found = Set.of(cluster.twins.map((id, _) => "{id}") + cluster.strays.map(it => "{it.line}"))
      wanted = Set.of(orders.map(i => "o{i}") + strays.map(j => "T{j}"))
      expect wanted.has_all(found) and (found == wanted or not is_within)
    }
  }
}

test "an order's cluster has just what's linked to it, or that's over the limit" {
  set_time_limit(120s)
  with Random = FakeRandom { seed: u64(each(1..=10)) } {
    for _ in 0..300 { check_drawn_links() }
  }
}
