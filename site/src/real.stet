// The real afternoon. It all follows from the saved journal, which every tab shares.
import storage
import ./journal { Journal, read_save }
import ./rivals/strategy { Skill }
import ./rules/afternoon { Move }

// The page shows this while nothing that can be read is saved.
var stand_in = Journal { seed: random_seed() }

// The save as it's written, with any moves that the rules refuse.
live saved =
  storage.slot("afternoon", @stand_in, from_text: read_save, on.outside_change: open_save())

// The latest damaged text. If `saved` can't read a text at all, it puts it here by itself.
live aside = storage.slot("afternoon.unread", "", from_text: read_verbatim, to_text: verbatim)

fn read_verbatim(text: Str) -> Text? { Text(text) }

fn verbatim(text: Text) -> Text { text }

// The game goes on here while there's no room to set a damaged save aside.
var unsaved: Journal? = none

pub live journal = @unsaved else @saved.value.mended()
pub live afternoon = @journal.replay()
pub live results = @afternoon.results()
pub live totals = @afternoon.totals()

pub type Damage = refused_move | unreadable

// This outlasts the damaged save, until the player dismisses it.
pub var damage: Damage? = none

// This goes up with each save that's heard from another tab, and not with this tab's own moves.
var saves_opened = 0

fn open_save() {
  @saves_opened += 1
  @unsaved = none
  if @saved.is_unreadable {
    @damage = :unreadable
  } else if @journal != @saved.value {
    @damage = :refused_move
  }
}

// Takes in any save of another tab's that this one missed.
pub fn catch_up() { @saved.read_again() }

// A browser only shows a tab another's writes between its own events, so `catch_up` and `save`
// can't see one that was made while this tab was busy. Chromium takes two turns to pass on all of
// those that have piled up, and the third is to spare.
pub fn hear_other_tabs() {
  for _ in 0..3 { await sleep(0s) }
}

pub fn dismiss_damage() { @damage = none }

fn random_seed() -> u32 { u32(Random.below(u32.max_value())) }

// If another tab has saved something that this one missed, this shows that game and returns false,
// since `next` was chosen without seeing it.
fn save(next: Journal) -> Bool {
  seen = @saved.value
  @saved.read_again()
  if @saved.value != seen { return false }
  if seen.mended() != seen and not set_save_aside() {
    @unsaved = next
    return true
  }

  @unsaved = none
  @saved.change(newest => {
    is_current = newest == seen
    if is_current { newest = next }
    is_current
  })
}

// Returns false if there's no room for the copy.
fn set_save_aside() -> Bool {
  if Storage.get(:local, "afternoon") is some(text) { @aside.set(text) }
  not @aside.has_failed
}

// `next` is dropped if another tab has a newer game.
pub fn go_on(next: Journal) { _ = save(next) }

fn start(skill: Skill) -> Bool { save(Journal { seed: random_seed(), skill }) }

// Returns false, and keeps the saved game, if another tab has saved one that wasn't on the page.
pub fn start_over(skill: Skill) -> Bool {
  opened = @saves_opened
  await hear_other_tabs()
  @saves_opened == opened and start(skill)
}

task open_first_save { open_save() }

// A save that can't be read may be a newer version's, so only the player can replace it.
task deal_first_afternoon {
  run while @saved.found is none and not @saved.is_unreadable

  _ = start(@journal.skill)
}
