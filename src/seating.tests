type Seat = Int where 0 <= it <= 4

// Tries every way.
fn can_all_sit(options: [List<Int>], taken: [Int]) -> Bool {
  seats = options.first() else return true
  seats.any(seat => not taken.has(seat) and can_all_sit(options[1..], taken + [seat]))
}

test "a guest is seated just if that's possible along with all those who already are" (
  wishes: List<List<Seat>>,
) {
  var seating = Seating(5), seated = List<List<Int>>()
  for wish in wishes {
    seats = Set.of(wish.map(seat => Int(seat))).keys()
    is_possible = can_all_sit(seated + [seats], [])
    expect seating.add(seats) == is_possible
    if is_possible { seated.push(seats) }
    for guest, options in seated { expect options.has(seating.seat_of(guest)) }
    expect seating.guests.count(it => it is not none) == seated.size
  }
}

test "a guest with one seat to choose from isn't moved" {
  var seating = Seating(2)
  expect seating.add([0]) and not seating.add([0]) and seating.seat_of(0) == 0
  seating = Seating(2)
  expect seating.add([0, 1]) and seating.add([0]) and seating.seat_of(0) == 1
}
