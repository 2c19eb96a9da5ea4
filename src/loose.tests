import ./fixtures { actor, new_entry, new_state, plant_stray, purchase, start }

type Hour = Int where 0 <= it <= 72

test "searching for many strays at once finds just what separate searches would" (
  listed: List<(Hour, LineStatus, Bool)>,
  sent: List<(Hour, LineStatus)>,
) {
  var state = new_state()
  state.add_order("a", purchase, actor)
  for number, (hour, status, is_named) in listed {
    entry = new_entry(if is_named { "a.1" } else { "A.1" }, status, start + 1h * hour)
    plant_stray(edit state, "T{number}", entry)
  }

  searches = sent.map(((hour, status)) => Search { status, sent_at: start + 1h * hour })
  found = run_searches(state, purchase, searches)
  for index, (sent_hour, wanted) in sent {
    expect found.has(searches[index]) == listed.any(((hour, status, is_named)) => {
      (not is_named or status is :credited)
        and status == wanted
        and sent_hour <= hour <= sent_hour + 24
    })
  }
}
