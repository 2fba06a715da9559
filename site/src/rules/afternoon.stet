// A whole game: four deals, one for each hour, with a card more each time.
import json { Json }
import random
import ./board { Board }
import ./cards { Card, copies_in_deck, deal_hands }
import ./deal { Deal }
import ./glass { Pane }
import ./rulebook
import ./scoring { Outcome }
import ./seats { Seat, all_seats, seat_count, you }

pub const deal_count = 4
const first_hand_size = 5

pub type Move =
  | predict(List<Size>)
  | play(seat: Seat, card: Card)
  | bribe(Pane)
  | gather
  | next_deal

pub Move is Json

type DealNumber = Int where 0 <= it < deal_count

pub type Afternoon {
  pub readonly seed: Int,
  pub readonly deal: Deal,
  pub readonly earlier: List<List<Outcome>> = [],
}
  claim @earlier.size < deal_count
  claim @deal.board.rounds == first_hand_size + @earlier.size
  claim every row in @earlier { row.size == seat_count }
  // No card is ever lost or doubled.
  claim every card: Card {
    @deal.copies_of(card) == copies_in_deck(card, @deal.board.rounds)
  }

pub fn Afternoon.new(seed: Int) -> Afternoon {
  claim result.seed == seed and result.earlier.is_empty() and rulebook.is_newly_dealt(result)

  Afternoon { seed, deal: fresh_deal(seed, 0) }
}

// The seed decides every deal, and each seat leads one of them.
fn fresh_deal(seed: Int, number: DealNumber) -> Deal {
  // The later streams are the rivals' luck, which would give the cards away if it shuffled them.
  claim before random.stream(_, index) { index < deal_count }

  var rng = random.stream(seed, number)
  size = first_hand_size + number
  board = Board(size, number, rng.below(seat_count))
  Deal(board, deal_hands(size, edit rng))
}

pub fn Afternoon.deal_number(self) -> DealNumber { @earlier.size }

pub fn Afternoon.is_over(self) -> Bool {
  claim result == (@earlier.size == 3 and @deal.board.tricks.size == 8)

  @deal_number() == deal_count - 1 and @deal.stage() == :scored
}

// Returns false if the rules don't allow the move now.
pub fn Afternoon.apply(edit self, move: Move) -> Bool {
  claim result == rulebook.allows(old self, move)
  claim if result { rulebook.leads_to(old self, move, self) }
  claim if not result { identical(self, old self) }
  claim if old @is_over() { not result }

  // Within a deal, nobody can change a prediction, and nothing but a bribe changes the schedule.
  claim if move is not :next_deal and not (old @deal).predictions.is_empty() {
    @deal.predictions == old @deal.predictions
  }

  claim if move is not :next_deal and move is not :bribe(_) {
    @deal.board.schedule == old @deal.board.schedule
  }

  match move {
    :predict(predictions) => @deal.predict(predictions)
    :play(seat, card) => @deal.play(seat, card)
    :bribe(pane) => @deal.bribe(pane)
    :gather => @deal.gather()
    :next_deal => @deal_again()
  }
}

fn Afternoon.deal_again(edit self) -> Bool {
  if @deal.stage() != :scored or @is_over() { return false }
  @earlier.push(outcomes(@deal))
  @deal = fresh_deal(@seed, @earlier.size)
  true
}

fn outcomes(deal: Deal) -> List<Outcome> {
  List.filled_by(seat_count, seat => Outcome {
    predicted: deal.predictions[seat],
    won: deal.board.wins(seat),
    bribed: seat == you and deal.board.schedule.nap is not none,
  })
}

// Returns each seat's outcome, for every deal that has been played to its end.
pub fn Afternoon.results(self) -> List<List<Outcome>> {
  claim if @deal.board.tricks.size == @deal.board.rounds {
    rulebook.adds_score(@earlier, @deal, result)
  } else {
    result == @earlier
  }

  if @deal.stage() == :scored { @earlier + [outcomes(@deal)] } else { @earlier }
}

pub fn Afternoon.totals(self) -> List<Int> {
  claim result.size == seat_count
  claim if @results() returns sheet {
    every seat: Seat { result[seat] == sheet.sum(row => row[seat].points()) }
  }

  results = @results()
  List.filled_by(seat_count, seat => results.sum(deal => deal[seat].points()))
}

// Returns the seats that have the highest total, since a tie is shared.
pub fn front_runners(totals: [Int]) -> List<Seat> {
  require totals.size == seat_count
  claim every seat: Seat {
    result.has(seat) == every total in totals { total <= totals[seat] }
  }

  all_seats.filter(seat => totals.all(total => total <= totals[seat]))
}
