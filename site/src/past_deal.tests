import random
import ./rules/afternoon { Move }
import ./rules/glass { tint }
import ./rules/seats { all_seats, you }
import ./samples { after_deals, played_on, sample_at, second_deal, with_moves }

fn found(real: Journal, number: Size) -> PastDeal {
  PastDeal.find(real, number) else panic("that deal hasn't been scored")
}

test "a deal can be looked at from the move that scores it, and not before" {
  expect PastDeal.find(sample_at(:dealt), 0) is none
    and PastDeal.find(sample_at(:gathering(5)), 0) is none
  whole = after_deals(3, 2)
  for game in [sample_at(:scored), second_deal(), sample_at(:gathering(6), deal: 2)] {
    expect found(game, 0).journal == sample_at(:scored)
    expect PastDeal.find(game, 1) is none
  }

  expect found(whole, 1).journal == whole and found(whole, 1).last_step() == 6
}

test "a bribe before the predictions shades the first round, and not the hands as dealt" {
  past = found(played_on(Journal { seed: 3, moves: [:bribe(:emerald)] }, 1), 0)
  expect past.bribe_at(0) == :emerald and past.bribe_at(1) is none
  expect past.holding(0, you).light == :through(:emerald) and past.holding(1, you).light == :shade
  expect past.start_of(0).moves == [] and past.start_of(1).moves[0] == :bribe(:emerald)
}

test "a bribe that makes the cat wait belongs to the round in which it was paid" {
  // Wren has played under Sapphire in round 3, which then drifts to the player.
  past = found(played_on(with_moves(sample_at(:your_turn(3)), [:bribe(:sapphire)]), 1), 0)
  expect past.bribe_at(3) == :sapphire and past.bribe_at(4) is none
  expect past.holding(3, 3).light == :through(:sapphire) and past.holding(4, you).light == :shade
  expect past.start_of(3) == sample_at(:your_turn(3))
}

// What an onlooker wrote down about one step, while it was being played.
data Notes {
  start: Journal? = none,
  bribe: Pane? = none,
  holdings: Map<Seat, Holding> = Map(),
  tricks: List<Trick> = [],
}

// Plays the afternoon's present deal at random, and returns the notes on each of its steps.
fn play_and_watch(edit journal: Journal, edit rng: random.Rng) -> List<Notes> {
  var afternoon = journal.replay()
  var steps: List<Notes> = [Notes { start: copy journal }]
  for seat in all_seats {
    light = Light.through(afternoon.deal.board.schedule.pane_over(seat, 0))
    steps[0].holdings[seat] = Holding { light, hand: afternoon.deal.hands[seat] }
  }

  while afternoon.deal.stage() != :scored {
    deal = copy afternoon.deal
    edit notes = steps[steps.size - 1]
    if deal.stage() == :playing(you) and notes.start is none { notes.start = copy journal }
    move: Move = match deal.stage() {
      :gathering => :gather
      _ if rng.chance(0.15) => :bribe(Pane.all[rng.below(4)])
      :playing(seat) => :play(seat, deal.choices(seat)[rng.below(deal.choices(seat).size)])
      else => :predict([1, 1, 1, 1])
    }

    if not afternoon.apply(move) { continue }
    journal.moves.push(move)
    match move {
      :bribe(pane) => notes.bribe = pane
      :play(seat, played) => notes.holdings[seat] = seen(deal, seat, played)
      else => {
        notes.tricks = afternoon.deal.board.tricks
        if afternoon.deal.stage() != :scored { steps.push(Notes {}) }
      }
    }
  }

  steps
}

fn seen(deal: Deal, seat: Seat, played: Card) -> Holding {
  (light, hand) = (deal.board.light_on(seat), deal.hands[seat])
  others = hand.filter(card => tint(light, card.ink) != deal.board.led())
  Holding { light, hand, barred: if others.size < hand.size { others } else { [] }, played }
}

test "every step of a random afternoon is as it was seen at the time" (seed: u32) {
  set_time_limit(2m)
  var journal = Journal { seed }, rng = random.new(seed), deals = List<List<Notes>>()
  for number in 0..4 {
    if number > 0 { journal.moves.push(:next_deal) }
    deals.push(play_and_watch(edit journal, edit rng))
  }

  number = rng.below(4)
  past = found(journal, number)
  expect past.number == number and past.last_step() == deals[number].size - 1
  for step, notes in deals[number] {
    expect notes.start == past.start_of(step) and notes.bribe == past.bribe_at(step)
    expect notes.tricks == past.tricks_through(step)
    expect past.table_at(step).replay().deal.board.plays == (notes.tricks.last()?.plays else [])
    for seat in all_seats { expect notes.holdings.get(seat) == past.holding(step, seat) }
  }
}
