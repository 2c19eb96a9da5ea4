// Gives guests seats of their own, by augmenting paths. Unlike in a plain maximum matching, a guest
// who has a seat may be moved but never loses it, so those who are added first come first.

pub type Seating {
  options: List<List<Int>> = [],  // The seats that each guest may have, with the best first.
  guests: List<Int?>,             // Who has each seat.
}

pub fn Seating.new(seat_count: Size) -> Seating {
  Seating { guests: List.filled_by(seat_count, _ => none) }
}

// Guests are numbered from 0, as they're added.
pub fn Seating.seat_of(self, guest: Int) -> Int {
  @guests.find_where(it => it == guest) else panic("a guest keeps a seat")
}

// Adds a guest who may have any of these seats. Returns false, and changes nothing, if there's no
// room.
pub fn Seating.add(edit self, take seats: List<Int>) -> Bool {
  @options.push(seats)
  var tried = List.filled(@guests.size, false)
  if @find_seat(@options.size - 1, edit tried) { return true }
  _ = @options.pop()
  false
}

// allow(may-not-terminate): each call goes through a seat that hadn't been tried
fn Seating.find_seat(edit self, guest: Int, edit tried: List<Bool>) -> Bool {
  seats = copy @options[guest]
  if seats.first_where(seat => @guests[seat] is none) is some(free) {
    @guests[free] = guest
    return true
  }

  for seat in seats {
    if replace(edit tried[seat], true) { continue }
    if @guests[seat] is some(other) and @find_seat(other, edit tried) {
      @guests[seat] = guest
      return true
    }
  }

  false
}
