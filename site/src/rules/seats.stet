// The four seats, numbered clockwise from the player's own.

pub const seat_count = 4

pub type Seat = Int where 0 <= it < seat_count

pub const you: Seat = 0
pub const all_seats: List<Seat> = [0, 1, 2, 3]

// Returns the seat that's so many places clockwise from this one.
pub fn seat_after(seat: Seat, places: Size) -> Seat { (seat + places) % seat_count }
