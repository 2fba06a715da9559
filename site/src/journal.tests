import ./rules/glass { Pane }
import ./rules/seats { you }

const saved_afternoon: [u8] = embed "saved_afternoon.json"

// The player predicts one win, and leads their first card.
fn begun(seed: u32) -> Journal {
  var journal = Journal { seed }
  expect journal.record(journal.predictions_with(1))
  expect journal.automatic_move() is none
  expect journal.record(:play(you, journal.replay().deal.hands[you][0]))
  journal
}

test "the rivals play by themselves until it's the player's turn again" (seed: u32) {
  var journal = begun(seed)
  while journal.automatic_move() is some(move) { expect journal.record(move) }
  deal = journal.replay().deal
  expect deal.stage() == :playing(you) and deal.board.round() == 1 and deal.predictions[you] == 1
}

test "the rivals' predictions don't depend on the player's" (seed: u32) {
  :predict(low) = Journal { seed }.predictions_with(0) else panic("it's always a prediction")
  :predict(high) = Journal { seed }.predictions_with(5) else panic("it's always a prediction")
  expect low[1..] == high[1..]
}

test "a saved game goes on just as it would have" (seed: u32) {
  journal = begun(seed)
  expect json.decode<Journal>(json.encode(journal)).automatic_move() == journal.automatic_move()
}

test "a move that's refused isn't recorded" {
  var journal = begun(1)
  expect not journal.record(:next_deal)
  expect journal == begun(1)
}

test "a journal of any moves at all gives a game that can go on" (seed: u32, moves: List<Move>) {
  var journal = begun(seed)
  journal.moves.extend(moves)
  while journal.automatic_move() is some(move) { expect journal.record(move) }
  expect not journal.replay().deal.choices(you).is_empty()
}

test "the rivals' predictions take account of a bribe" {
  // A refused move takes the bribe's place in the other game, so that both have the same luck.
  expect [u32(1), 2, 3, 4].any(seed => {
    Journal { seed, moves: [:bribe(:ruby)] }.predictions_with(0)
      != Journal { seed, moves: [:gather] }.predictions_with(0)
  })
}

test "the rivals and the hint think their way through a whole afternoon, whatever the cat does" (
  seed: u32,
) {
  var journal = Journal { seed, skill: :drowsy }, rng = random.new(seed)
  while not journal.replay().is_over() {
    if rng.chance(0.2) { _ = journal.record(:bribe(Pane.all[rng.below(4)])) }
    deal = journal.replay().deal

    // A hint is slow, so it's only asked for now and then.
    if rng.chance(0.03) {
      expect (journal.advice() is not none) == deal.waits_for_you()
    }

    move = journal.automatic_move() else match deal.stage() {
      :predicting => journal.predictions_with(rng.between(0, deal.board.rounds))
      :playing(_) => :play(you, deal.choices(you)[rng.below(deal.choices(you).size)])
      else => :next_deal
    }

    expect journal.record(move)
  }
}

// If this fails, so will the games that people have saved, since they hold a seed and no hands.
test "a game that an earlier version saved still replays" {
  journal = read_save(saved_afternoon.utf8_lossy()) else panic("it can't be read")
  var afternoon = Afternoon(journal.seed)
  for move in journal.moves { expect afternoon.apply(move) }
  expect journal.skill == :sharp and afternoon.is_over()
  expect afternoon.totals() == [8, 33, 9, 24]
}

test "whatever the page saves can be read back" (journal: Journal) {
  expect read_save(json.encode(journal)) == journal
}

// A game that's read with a part made up, or passed over, would be written as some other text.
fn expect_nothing_lost(text: Str) {
  if read_save(text) is some(journal) { expect json.encode(journal) == text }
}

test "with any one letter damaged, a save is read whole or not at all" {
  moves: List<Move> = [:bribe(:ruby)] + begun(3).moves + [:gather, :next_deal]
  text = json.encode(Journal { seed: 3, skill: :sharp, moves })
  for at in 0..text.size {
    for letter in ["", "x", "7", "\"", ",", "}"] {
      expect_nothing_lost("{text[..at]}{letter}{text[at + 1..]}")
    }
  }
}

test "with any of its parts missing or null, a save can't be read" {
  parts = [
    each(`"seed":3`, `"seed":null`, ""),
    each(`"skill":"sharp"`, `"skill":null`, ""),
    each(`"moves":[]`, `"moves":null`, ""),
  ]
  text = "\{{parts.filter(part => part != "").join(",")}}"
  expect (read_save(text) is not none) == (text == `{"seed":3,"skill":"sharp","moves":[]}`)
}
