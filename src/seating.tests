type Seat = Int where 0 <= it <= 4

// Tries every way.
fn can_all_sit(options: [List<Int>], taken: [Int]) -> Bool {
  seats = options.first() else return true
  seats.any(seat => not taken.has(seat) and can_all_sit(options[1..], taken + [seat]))
}

test "a guest is seated just if that's possible along with all those who already are" (
  wishes: List<List<Seat>>,
) {
  options = wishes.map(seats => Set.of(seats.map(seat => Int(seat))).keys())
  var seating = Seating(options, 5), seated = List<Int>()
  for guest in 0..options.size {
    is_possible = can_all_sit((seated + [guest]).map(it => options[it]), [])
    expect seating.add(guest, []) == is_possible
    if is_possible { seated.push(guest) }
    expect seated.all(it => seating.seat_of(it) is some(seat) and options[it].has(seat))
    expect seating.guests.count(it => it is not none) == seated.size
  }
}

test "a guest in a fixed seat isn't moved" {
  var seating = Seating([[0, 1], [0]], 2)
  expect seating.add(0, []) and not seating.add(1, [0]) and seating.seat_of(0) == 0
  expect seating.add(1, []) and seating.seat_of(0) == 1
}
