// A game as it's saved: a seed, and the moves so far. Everything else is found by playing those
// through the rules again, so no saved text can put the game in a state that they forbid.
import json { Json }
import random
import ./rivals/decisions { Advice }
import ./rivals/strategy { Skill }
import ./rules/afternoon { Afternoon, Move, deal_count }
import ./rules/board { Board, Trick }
import ./rules/deal { Deal }
import ./rules/rulebook

pub data Journal is Json { seed: u32, skill: Skill = :attentive, moves: List<Move> = [] }

// The page always writes these, so a save without one is damaged. A Journal's defaults would hide
// that, and Stet won't let a saved type drop its defaults.
data RequiredParts is Json { seed: u32, skill: Skill, moves: List<Move> }

// A field that's added to Journal fails this until it's added above. Older saves won't have it, so
// it needs a default there too.
test "RequiredParts has every field of a Journal" (journal: Journal) {
  text = json.encode(journal)
  expect json.encode(json.decode<RequiredParts>(text)) == text
}

pub fn read_save(text: Str) -> Journal? {
  if json.try_decode<RequiredParts>(text) is none { return none }
  json.try_decode<Journal>(text)
}

// This passes over a move that the rules refuse, so a journal from storage has to be mended first.
pub fn Journal.replay(self) -> Afternoon {
  claim result == replayed(@seed, @moves)

  // Not even a save that was written by hand can crash or hang the rules.
  claim never panics
  claim terminates

  var afternoon = Afternoon(@seed)
  for move in @moves { _ = afternoon.apply(move) }
  afternoon
}

spec fn replayed(seed: u32, moves: [Move]) -> Afternoon {
  last = moves.last() else return Afternoon(seed)
  after_move(replayed(seed, moves[..moves.size - 1]), last)
}

// A claim can't make a call that edits, so it goes through this.
fn after_move(take afternoon: Afternoon, move: Move) -> Afternoon {
  _ = afternoon.apply(move)
  afternoon
}

// Returns the game as it stood after so many moves.
pub fn Journal.first(self, count: Size) -> Journal {
  require count <= @moves.size

  Journal { ..self, moves: @moves[..count] }
}

// The afternoon as it stood after so many moves.
pub spec fn Journal.after(self, count: Size) -> Afternoon {
  require count <= @moves.size

  replayed(@seed, @moves[..count])
}

// Returns the afternoon before each move, and then after the last.
pub fn Journal.history(self) -> List<Afternoon> {
  claim result.size == @moves.size + 1
  claim every count in 0..result.size { result[count] == @after(count) }
  claim is_continuous(result)

  var history: List<Afternoon> = [Afternoon(@seed)]
  for at, move in @moves {
    invariant history.size == at + 1 and every count in 0..=at { history[count] == @after(count) }
    invariant is_continuous(history)

    history.push(after_move(history[at], move))
  }

  history
}

// Each deal starts without the cat, and only ends by being scored, which is never undone.
pub spec fn is_continuous(history: [Afternoon]) -> Bool {
  history.size > 0
    and rulebook.is_newly_dealt(history[0])
    and history[0].earlier.is_empty()
    and every at in 1..history.size { may_follow(history[at - 1], history[at]) }
}

spec fn may_follow(was: Afternoon, now: Afternoon) -> Bool {
  if now.earlier.size == was.earlier.size {
    (not was.deal.board.is_over() or now.deal.board.is_over())
      and (was.deal.predictions.is_empty() or not now.deal.predictions.is_empty())
      and keeps_cards(was.deal.board, now.deal.board)
  } else {
    now.earlier.size == was.earlier.size + 1
      and was.deal.board.is_over()
      and rulebook.is_newly_dealt(now)
  }
}

// A finished round never changes, and four cards on the table stay until they become the next one.
spec fn keeps_cards(was: Board, now: Board) -> Bool {
  if now.tricks.size == was.tricks.size {
    now.tricks == was.tricks and (not was.is_full() or now.plays == was.plays)
  } else {
    now.tricks == was.tricks + [Trick { plays: was.plays, winner: now.leader }]
  }
}

// The rules allow each of these moves, after all of those before it.
spec fn is_unbroken(seed: u32, moves: [Move]) -> Bool {
  every at in 0..moves.size { rulebook.allows(replayed(seed, moves[..at]), moves[at]) }
}

// Drops the first move that the rules refuse, and all after it.
pub fn Journal.mended(self) -> Journal {
  claim result.seed == @seed and result.skill == @skill
  claim result.moves.size <= @moves.size and result.moves == @moves[..result.moves.size]
  claim is_unbroken(@seed, result.moves)

  // No good move is lost.
  claim if @moves.get(result.moves.size) is some(next) {
    not rulebook.allows(result.replay(), next)
  }

  claim (result == self) == is_unbroken(@seed, @moves)
  claim never panics
  claim terminates

  var afternoon = Afternoon(@seed)
  for at, move in @moves {
    invariant afternoon == replayed(@seed, @moves[..at]) and is_unbroken(@seed, @moves[..at])

    if not afternoon.apply(move) { return Journal { ..self, moves: @moves[..at] } }
  }

  self
}

// Returns false if the rules don't allow the move now.
pub fn Journal.record(edit self, move: Move) -> Bool {
  claim result == rulebook.allows(old @replay(), move)
  claim @seed == old @seed and @skill == old @skill
  claim if result { @moves == old @moves + [move] } else { @moves == old @moves }
  claim if result { rulebook.leads_to(old @replay(), move, @replay()) }

  // Playing on never damages a save.
  claim if is_unbroken(@seed, old @moves) { is_unbroken(@seed, @moves) }

  var afternoon = @replay()
  if not afternoon.apply(move) { return false }
  @moves.push(move)
  true
}

// The rivals' luck comes from the journal too, so reloading the page can't change their minds.
// The streams below deal_count shuffle the cards.
fn Journal.luck(self) -> random.Rng { random.stream(@seed, deal_count + @moves.size) }

// A decision is made on the deal that the page shows, with any bribe in it. Its luck comes from the
// seed and the number of moves alone, so no card can reach a rival that way.
spec fn Journal.is_fair_basis(self, deal: Deal, luck: random.Rng) -> Bool {
  deal == @replay().deal and luck == random.stream(@seed, deal_count + @moves.size)
}

pub fn Journal.predictions_with(self, yours: Size) -> Move {
  claim any decisions.predictions(deal, own, skill, luck) returned all {
    @is_fair_basis(deal, luck) and own == yours and skill == @skill and result == :predict(all)
  }

  :predict(decisions.predictions(@replay().deal, yours, @skill, @luck()))
}

pub fn Journal.automatic_move(self) -> Move? {
  claim any decisions.automatic_move(deal, skill, luck) returned move {
    @is_fair_basis(deal, luck) and skill == @skill and result == move
  }

  decisions.automatic_move(@replay().deal, @skill, @luck())
}

pub fn Journal.advice(self) -> Advice? {
  claim any decisions.advice(deal, luck) returned advice {
    @is_fair_basis(deal, luck) and result == advice
  }

  decisions.advice(@replay().deal, @luck())
}
