import ../rules/afternoon { Afternoon, Move }
import ../rules/deal { Deal }
import ../rules/notation { card, hand }

test "a rival's prediction goes by the schedule, with the cat in it" {
  hands = ["red", "blue", "gold", "green"].map(ink => hand("{ink}1 {ink}2 {ink}3 {ink}4"))
  var deal = Deal(Board(4, 1, 0), hands), rng = random.new(1)
  expect choose_prediction(Knowledge(deal, 1), :sharp, edit rng) < 4

  // Only sapphire turns another ink blue, so with that blocked, the leader's blues can't lose.
  expect deal.bribe(:sapphire)
  expect choose_prediction(Knowledge(deal, 1), :sharp, edit rng) == 4
}

test "a rival takes a round that it predicted, and ducks one that it didn't" {
  hands = ["red2 gold1 green1", "blue1 blue2 blue3", "gold2 gold3 green2", "red1 red3 green3"]
  for (predicted, expected) in [(0, "red1"), (3, "red3")] {
    var deal = Deal(Board(3, 0, 0), hands.map(names => hand(names))), rng = random.new(1)
    expect deal.predict([1, 1, 1, predicted])
    expect deal.play(0, card("red2"))
      and deal.play(1, card("blue1"))
      and deal.play(2, card("gold2"))
    expect choose_card(Knowledge(deal, 3), :sharp, edit rng) == card(expected)
  }
}

// A seat with no skill moves at random.
fn next_move(deal: Deal, skills: [Skill?], edit rng: random.Rng) -> Move {
  match deal.stage() {
    :predicting => :predict(List.filled_by(4, seat => match skills[seat] {
      some(skill) => choose_prediction(Knowledge(deal, seat), skill, edit rng)
      none => rng.between(1, 2)
    }))
    :playing(seat) => :play(seat, match skills[seat] {
      some(skill) => choose_card(Knowledge(deal, seat), skill, edit rng)
      none => deal.choices(seat)[rng.below(deal.choices(seat).size)]
    })
    :gathering => :gather
    :scored => :next_deal
  }
}

fn average_totals(skills: [Skill?], games: Int) -> List<Int> {
  var sums = [0, 0, 0, 0], rng = random.new(7)
  for seed in 0..games {
    var game = Afternoon(seed)
    while not game.is_over() { expect game.apply(next_move(game.deal, skills, edit rng)) }
    for seat, total in game.totals() { sums[seat] += total }
  }

  sums.map(sum => sum / games)
}

test "sharper rivals score more, and even a drowsy one beats chance" {
  set_time_limit(2m)
  totals = average_totals([none, :drowsy, :drowsy, :sharp], 30)
  expect totals[0] + 5 < totals[1] and totals[1] + 5 < totals[3]
}
