// A scored deal, played again from one of its steps.
import ./journal { Journal }
import ./past_deal { PastDeal, Step }
import ./rules/afternoon { Move }

// The journal starts as a beginning of the real one, with its seed, its skill and its count of
// moves. Those are all the rivals' luck, so they decide as they would have at the table.
pub type SecondTry { pub readonly past: PastDeal, pub readonly journal: Journal }

pub fn SecondTry.new(past: PastDeal, step: Step) -> SecondTry {
  SecondTry { past, journal: past.start_of(step) }
}

// Returns false if the rules don't allow the move now. The next deal may not have been scored yet,
// so a try can't go on to it.
pub fn SecondTry.record(edit self, move: Move) -> Bool {
  move is not :next_deal and @journal.record(move)
}
