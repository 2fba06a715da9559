// Tells the player that some or all of their saved afternoon was lost.
import ../game { Damage }

table wording(damage: Damage) -> Str {
  :refused_move => "Part of your saved afternoon was damaged, so it goes on from the last good move."
  :unreadable => "Your saved afternoon couldn't be read, so this is a new one."
}

pub view DamageNotice() {
  damage = game.damage else return

  <div class="notice">
    <p role="alert">{wording(damage)}</p>
    <button class="small" on.click={game.dismiss_damage()}>"Dismiss"</button>
  </div>
}
