// What a deal is worth to one player.
import ./cards { highest_rank }

// Losing a round is easier than winning one, so wins have to pay well or everyone predicts none.
pub const exact_bonus = 5
pub const points_per_win = 5
pub const penalty_per_miss = 2
pub const bribe_cost = 3

pub type Wins = Int where 0 <= it <= highest_rank

pub data Outcome { predicted: Wins, won: Wins, bribed: Bool }

pub fn Outcome.is_exact(self) -> Bool { @won == @predicted }

pub fn Outcome.points(self) -> Int {
  // A true prediction always gains points, even after a bribe, and a false one always loses some.
  claim if @won == @predicted { result > 0 } else { result < 0 }
  spec off_by = max(@won - @predicted, @predicted - @won)
  spec before_bribe = if off_by == 0 { 5 + 5 * @won } else { -2 * off_by }
  claim result == (if @bribed { before_bribe - 3 } else { before_bribe })

  cost = if @bribed { bribe_cost } else { 0 }
  if @is_exact() { return exact_bonus + points_per_win * @won - cost }
  -penalty_per_miss * (@won - @predicted).abs() - cost
}

expect Outcome { predicted: 0, won: 0, bribed: false }.points() == 5
expect Outcome { predicted: 3, won: 3, bribed: true }.points() == 17
expect Outcome { predicted: 1, won: 4, bribed: false }.points() == -6
expect Outcome { predicted: 2, won: 1, bribed: true }.points() == -5
