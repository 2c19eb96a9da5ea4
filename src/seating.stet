// Gives guests seats of their own, by augmenting paths. Unlike a plain maximum matching, a guest
// who has a seat may be moved but never loses it, so those who are seated first come first.

pub type Seating {
  options: List<List<Int>>,  // The seats that each guest may have, with the best first.
  guests: List<Int?>,        // Who has each seat.
}

pub fn Seating.new(take options: List<List<Int>>, seat_count: Size) -> Seating {
  Seating { options, guests: List.filled_by(seat_count, _ => none) }
}

pub fn Seating.seat_of(self, guest: Int) -> Int? { @guests.find_where(it => it == guest) }

// Seats a guest who has no seat, if that can be done without moving anyone in the `fixed` seats.
pub fn Seating.add(edit self, guest: Int, fixed: [Int]) -> Bool {
  var tried = List.filled(@guests.size, false)
  for seat in fixed { tried[seat] = true }
  @find_seat(guest, edit tried)
}

pub fn Seating.put(edit self, guest: Int, seat: Int) { @guests[seat] = guest }

// allow(may-not-terminate): each call goes through a seat that hadn't been tried
fn Seating.find_seat(edit self, guest: Int, edit tried: List<Bool>) -> Bool {
  seats = copy @options[guest]
  if seats.first_where(seat => @guests[seat] is none) is some(free) {
    @put(guest, free)
    return true
  }

  for seat in seats {
    if replace(edit tried[seat], true) { continue }
    if @guests[seat] is some(other) and @find_seat(other, edit tried) {
      @put(guest, seat)
      return true
    }
  }

  false
}
