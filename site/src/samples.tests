// Games for the tests to open, and names for the points in them.
import ./journal { Journal }
import ./rivals/strategy { Skill }
import ./rules/afternoon { Move }
import ./rules/deal { Deal }

// Rounds count from 1, as they do on the page.
pub type Point =
  | dealt
  | your_turn(round: Int)
  | odiles_turn(round: Int)
  | barnabys_turn(round: Int)
  | wrens_turn(round: Int)
  | gathering(round: Int)
  | scored

fn point_of(deal: Deal) -> Point {
  round = deal.board.round() + 1
  match deal.stage() {
    :predicting => :dealt
    :playing(0) => :your_turn(round)
    :playing(1) => :odiles_turn(round)
    :playing(2) => :barnabys_turn(round)
    :playing(_) => :wrens_turn(round)
    :gathering => :gathering(round)
    :scored => :scored
  }
}

// Returns the game as it first stood at that point of a deal. Deals count from 1.
pub fn rewound(game: Journal, point: Point, deal: Int = 1) -> Journal {
  count =
    game.history().find_where(it => it.deal_number() + 1 == deal and point_of(it.deal) == point)
  game.first(count else panic("the game never came to that point"))
}

pub fn with_moves(game: Journal, moves: List<Move>) -> Journal {
  Journal { ..game, moves: game.moves + moves }
}

// Plays plainly, without the page, until so many deals are scored. The player never bribes, and
// always plays the first card that they may.
pub fn played_on(take journal: Journal, count: Int, predicted: Size = 2) -> Journal {
  while journal.replay().results().size < count {
    deal = journal.replay().deal
    move = journal.automatic_move() else match deal.stage() {
      :predicting => journal.predictions_with(predicted)
      :playing(seat) => :play(seat, deal.choices(seat)[0])
      else => :next_deal
    }

    expect journal.record(move)
  }

  journal
}

pub fn after_deals(seed: u32, count: Int, skill: Skill = :attentive) -> Journal {
  played_on(Journal { seed, skill }, count)
}

// The sample is seed 3, played plainly. The player leads the first deal from red2, gold4, green2,
// green5 and blue2, and sits under emerald, amber, ruby, sapphire and emerald. They predict 2, and
// the rivals 0, 2 and 2. These are the inks and ranks of each round.
//
//     You     Odile  Barnaby  Wren    Led by   Won by
//     red2    red1   green4   gold5   You      Wren
//     gold4   gold1  red4     gold3   Wren     Barnaby
//     blue2   blue1  blue5    green3  Barnaby  Barnaby
//     green2  blue3  green1   red5    Barnaby  Wren
//     green5  blue4  red3     gold2   Wren     Wren
pub fn sample_at(point: Point, deal: Int = 1) -> Journal {
  rewound(after_deals(3, deal), point, deal: deal)
}

// Returns the sample's first deal, with a bribe for Sapphire at the player's turn in round 2.
pub fn bribed_sample() -> Journal {
  played_on(with_moves(sample_at(:your_turn(2)), [:bribe(:sapphire)]), 1)
}

// Returns the sample just after the predictions of its second deal, when Odile is to lead.
pub fn second_deal() -> Journal { sample_at(:odiles_turn(1), deal: 2) }

// Returns the player's turn in a last deal. In round 1, Wren has led blue 7, and they hold these
// inks and ranks under Ruby: red2, red6, red7, green1, green4, blue4, blue7 and blue8.
pub fn eight_cards(round: Int = 1) -> Journal {
  rewound(after_deals(41, 4), :your_turn(round), deal: 4)
}
