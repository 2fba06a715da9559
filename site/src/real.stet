// The real afternoon. It all follows from the saved journal, which every tab shares.
// Other files change it by `save_moves` or `save_new_afternoon`. Each hears the other tabs, gives
// up if it has been overtaken, and only then writes.
import storage
import ./detour
import ./journal { Journal, read_save }
import ./rivals/strategy { Skill, choose_card, choose_prediction }

// The page shows this while nothing that can be read is saved.
var stand_in = Journal { seed: random_seed() }

fn random_seed() -> u32 { u32(Random.below(u32.max_value())) }

// The save as it's written, with any moves that the rules refuse.
live saved =
  storage.slot("afternoon", @stand_in, from_text: read_save, on.outside_change: open_save())

// The latest damaged text. If `saved` can't read a text at all, it puts it here by itself.
live aside = storage.slot("afternoon.unread", "", from_text: read_verbatim, to_text: verbatim)

fn read_verbatim(text: Str) -> Text? { Text(text) }

fn verbatim(text: Text) -> Text { text }

// The game goes on here while there's no room to set a damaged save aside.
var unsaved: Journal? = none

pub live journal = @unsaved else @saved.value.mended()
pub live afternoon = @journal.replay()
pub live results = @afternoon.results()
pub live totals = @afternoon.totals()

pub type Damage = refused_move | unreadable

// This outlasts the damaged save, until the player dismisses it.
pub var damage: Damage? = none

pub fn dismiss_damage() { @damage = none }

// This goes up with each save that's heard from another tab, and not with this tab's own moves.
var saves_opened = 0

task open_first_save { open_save() }

fn open_save() {
  @saves_opened += 1
  @unsaved = none
  if @saved.is_unreadable {
    @damage = :unreadable
  } else if @journal != @saved.value {
    @damage = :refused_move
  }
}

// Takes in any save of another tab's that this one missed.
pub fn catch_up() { @saved.read_again() }

// `next` is the real afternoon, some moves on.
pub fn save_moves(next: Journal) {
  // Thinking takes long enough for another tab to save, so it has to be over before this listens.
  claim never uses choose_card
  claim never uses choose_prediction

  news = await hear_other_tabs()

  // The moves only fit the game that they were chosen for. Any change to it drops them, even this
  // tab's own new afternoon, and so does a look that has just opened.
  if not news.has_game_changed and detour.current is none { write_moves(next) }
}

// Returns false, and keeps the saved game, if another tab has saved one that wasn't on the page.
pub fn save_new_afternoon(skill: Skill) -> Bool {
  news = await hear_other_tabs()

  // The player has chosen to end this tab's game, so one more of its rivals' moves changes nothing.
  // But they haven't seen what another tab has saved.
  not news.has_other_tab_saved and write_new_afternoon(skill)
}

// A save that can't be read may be a newer version's, so only the player can replace it.
task deal_first_afternoon {
  run while @saved.found is none and not @saved.is_unreadable

  _ = write_new_afternoon(@journal.skill)
}

// What happened while this tab stopped to listen.
data News { has_game_changed: Bool, has_other_tab_saved: Bool }

// A browser only shows a tab another's writes between its own events, so `write` can't see one that
// was made while this tab was busy. Chromium takes two turns to pass on all of those that have
// piled up, and the third is to spare.
fn hear_other_tabs() -> News {
  (shown, opened) = (@journal, @saves_opened)
  for _ in 0..3 { await sleep(0s) }
  News { has_game_changed: @journal != shown, has_other_tab_saved: @saves_opened != opened }
}

// The claims in app.stet tell the two kinds of write apart by these names.
fn write_moves(next: Journal) { _ = write(next) }

fn write_new_afternoon(skill: Skill) -> Bool { write(Journal { seed: random_seed(), skill }) }

// Returns false if `next` is dropped for a newer save, which the page then shows.
fn write(next: Journal) -> Bool {
  // A tab that was frozen is never told of the saves that it missed, however long it listens.
  seen = @saved.value
  catch_up()
  if @saved.value != seen { return false }

  // A damaged text is never saved over until there's a copy of it.
  if seen.mended() != seen and not set_save_aside() {
    @unsaved = next
    return true
  }

  // Once a write has failed, `catch_up` keeps to this tab's own game. So this can't be a `set`,
  // which would replace what another tab has saved since. `change` looks again as it writes.
  @unsaved = none
  @saved.change(newest => {
    is_current = newest == seen
    if is_current { newest = next }
    is_current
  })
}

// Returns false if there's no room for the copy.
fn set_save_aside() -> Bool {
  if Storage.get(:local, "afternoon") is some(text) { @aside.set(text) }
  not @aside.has_failed
}
