// The four seats, numbered clockwise from the player's own.

pub const seat_count = 4

pub type Seat = Int where 0 <= it < seat_count

pub const you: Seat = 0
pub const all_seats: List<Seat> = [0, 1, 2, 3]

// Returns the seat that's so many places clockwise from this one.
pub fn seat_after(seat: Seat, places: Size) -> Seat { (seat + places) % seat_count }

pub proof fn seats_go_clockwise(seat: Seat, places: u32) {
  claim seat_after(seat, 0) == seat
  claim seat_after(seat, 1) == (if seat == 3 { 0 } else { seat + 1 })
  claim seat_after(seat, Int(places) + 1) == seat_after(seat_after(seat, places), 1)
}
