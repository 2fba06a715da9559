// A scored deal, played again from one of its steps.
import ./journal { Journal }
import ./past_deal { PastDeal, Step }
import ./rules/afternoon { Move }
import ./rules/rulebook

// The journal starts as a beginning of the real one, with its seed, its skill and its count of
// moves. Those are all the rivals' luck, so they decide as they would have at the table.
pub type SecondTry { pub readonly past: PastDeal, pub readonly journal: Journal }
  // It never leaves its deal, so it has no cards but those that have been played at the table.
  claim @journal.after(@journal.moves.size).deal_number() == @past.number
  claim @journal.seed == @past.journal.seed and @journal.skill == @past.journal.skill

pub fn SecondTry.new(past: PastDeal, step: Step) -> SecondTry {
  claim result.past == past and result.journal == past.start_of(step)

  SecondTry { past, journal: past.start_of(step) }
}

// Returns false if the rules don't allow the move now. The next deal may not have been scored yet,
// so a try can't go on to it.
pub fn SecondTry.record(edit self, move: Move) -> Bool {
  claim result == (move is not :next_deal and rulebook.allows(old @journal.replay(), move))
  claim @journal.moves == (if result { old @journal.moves + [move] } else { old @journal.moves })
  claim @past == old @past

  move is not :next_deal and @journal.record(move)
}
