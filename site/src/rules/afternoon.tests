// This is a second account of the light, which shares no code with the game's. A row is a pane.
const model_colors = ["RRYB", "RYYG", "YGGB", "RGBB"]
const model_shade = "RYGB"

// `panes` has the pane over each seat, and is turned by hand after each round.
data Skylight { panes: List<Int>, blocked: Int? = none }

fn Skylight.color(self, seat: Int, card: Card) -> u8 {
  row = if @blocked == @panes[seat] { model_shade } else { model_colors[@panes[seat]] }
  row[Int(card.ink)]
}

// Every seat tries every card that anyone holds, apart from those that the model allows.
fn expect_refusals(edit game: Afternoon, turn: Int, allowed: [Card]) {
  for card in game.deal.hands.flat_map(hand => hand) {
    for seat in all_seats {
      if seat != turn or not allowed.has(card) { expect not game.apply(:play(seat, card)) }
    }
  }

  expect not game.apply(:gather) and not game.apply(:predict([0, 0, 0, 0]))
}

// Plays a round at random, with a bribe now and then, and returns the winner by the model.
fn play_round(edit game: Afternoon, edit sky: Skylight, leader: Int, edit rng: random.Rng) -> Int {
  var led: u8? = none, best_rank = 0, winner = leader, promised = sky.blocked
  for position in 0..4 {
    seat = (leader + position) % 4
    target = rng.below(4)
    if rng.chance(0.2) and game.apply(:bribe(Pane.all[sky.panes[(leader + target) % 4]])) {
      expect seat == 0 and promised is none
      promised = sky.panes[(leader + target) % 4]
      if target >= position { sky.blocked = promised }
    }

    hand = game.deal.hands[seat]
    following = hand.filter(card => led == sky.color(seat, card))
    allowed = if following.is_empty() { hand } else { following }
    expect game.deal.choices(seat) == allowed
    card = allowed[rng.below(allowed.size)]
    expect_refusals(edit game, seat, allowed)
    expect game.apply(:play(seat, card))
    if led is none { led = sky.color(seat, card) }
    if led == sky.color(seat, card) and card.rank > best_rank {
      (best_rank, winner) = (card.rank, seat)
    }
  }

  expect game.apply(:gather)
  sky = Skylight { panes: sky.panes[3..] + sky.panes[..3], blocked: promised }
  winner
}

test "a random afternoon goes as a plain model says" (seed: u32) {
  var game = Afternoon(seed), rng = random.new(seed), totals: List<Int> = [0, 0, 0, 0]
  for number in 0..4 {
    var sky = Skylight {
      panes: all_seats.map(seat => Int(game.deal.board.schedule.pane_over(seat, 0))),
    }

    predictions: List<Size> = List.filled_by(4, _ => rng.below(4))
    expect game.apply(:predict(predictions))
    var leader = number, wins = [0, 0, 0, 0]
    for _ in 0..5 + number {
      expect not game.apply(:next_deal) and game.totals() == totals
      leader = play_round(edit game, edit sky, leader, edit rng)
      wins[leader] += 1
    }

    for seat in 0..4 {
      off_by = (wins[seat] - predictions[seat]).abs()
      totals[seat] += if off_by == 0 { 5 + 5 * wins[seat] } else { -2 * off_by }
    }

    if sky.blocked is not none { totals[0] -= 3 }
    expect game.totals() == totals
    expect game.is_over() == (number == 3)
    expect game.apply(:next_deal) == (number < 3)
  }
}

expect front_runners([4, 12, -2, 12]) == [1, 3]
expect front_runners([-2, -4, -6, -4]) == [0]
