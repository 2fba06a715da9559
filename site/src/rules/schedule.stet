// The published schedule, which says what light falls on each seat in each round of a deal.
import ./glass { Light, Pane }
import ./seats { Seat, seat_after, seat_count }

// The cat lies on one pane and drifts with it, from this round until the deal ends.
pub data Nap { pane: Pane, from_round: Size }

// Rounds are counted from 0. The other panes follow the ruby one clockwise.
pub data Schedule { ruby_starts_over: Seat, nap: Nap? = none }

pub fn Schedule.pane_over(self, seat: Seat, round: Size) -> Pane {
  Pane.all[(seat + seat_count - seat_after(@ruby_starts_over, round)) % seat_count]
}

pub fn Schedule.seat_under(self, pane: Pane, round: Size) -> Seat {
  claim every seat: Seat { (@pane_over(seat, round) == pane) == (seat == result) }

  seat_after(seat_after(@ruby_starts_over, round), Int(pane))
}

pub fn Schedule.is_blocked(self, pane: Pane, round: Size) -> Bool {
  @nap is some(nap) and nap.pane == pane and nap.from_round <= round
}

pub fn Schedule.light_on(self, seat: Seat, round: Size) -> Light {
  claim result == :shade or result == :through(@pane_over(seat, round))
  claim (result == :shade)
    == (@nap is some(nap) and nap.pane == @pane_over(seat, round) and round >= nap.from_round)

  pane = @pane_over(seat, round)
  if @is_blocked(pane, round) { :shade } else { :through(pane) }
}

pub proof fn panes_drift_one_seat(schedule: Schedule, seat: Seat, round: u32) {
  claim schedule.pane_over(seat_after(seat, 1), Int(round) + 1) == schedule.pane_over(seat, round)
}

pub proof fn cat_shades_one_seat(schedule: Schedule, a: Seat, b: Seat, round: Size) {
  claim if schedule.light_on(a, round) == :shade { schedule.nap is not none }
  claim if schedule.light_on(a, round) == schedule.light_on(b, round) { a == b }
}
