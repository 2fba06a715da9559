// Starts over, against rivals of the player's choosing.
import widgets/dialog
import ../real
import ../rivals/strategy { Skill }
import ./save_notices { FailureNotices }

table describe(skill: Skill) -> Str {
  :drowsy    => "They had a large lunch, and play on a hunch."
  :attentive => "They count the cards, but sometimes misjudge."
  :sharp     => "They think every card through."
}

pub view NewAfternoon(on.close) {
  var chosen = real.journal.skill

  // If a newer game turns up, the dialog stays open to warn of losing it.
  action begin() {
    skip if running

    if await real.save_new_afternoon(@chosen) { on.close() }
  }

  <dialog.Dialog aria-label="Choose your rivals" on.close={on.close()}>
    <h2>"How awake are your rivals?"</h2>
    <div class="segmented" role="group" aria-label="Rivals">
      for skill in Skill.all {
        <button
          aria-pressed={@chosen == skill}
          autofocus={@chosen == skill}
          on.click={@chosen = skill}
        >
          {skill.label}
        </button>
      }
    </div>
    <p>"{describe(@chosen)} They never see your hand."</p>
    if not real.journal.moves.is_empty() and not real.afternoon.is_over() {
      <p class="loss">"This ends the afternoon that you’re playing."</p>
    }
    <FailureNotices/>
    <footer>
      <button on.click={on.close()}>"Cancel"</button>
      <button class="primary" on.click={begin()}>"Deal the cards"</button>
    </footer>
  </dialog.Dialog>
}
