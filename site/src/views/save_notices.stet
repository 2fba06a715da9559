// Says that a save was damaged, or that one failed. These lie above the room, and cover nothing.
import notices { Notices }
import ../real { Damage }

table wording(damage: Damage) -> Str {
  :refused_move => "Part of your saved afternoon was damaged, so it goes on from the last good move."
  :unreadable   => "Your saved afternoon couldn't be read, so this is a new one."
}

pub view SaveNotices() {
  <div class="save-notices" tabindex="-1">
    if real.damage is some(damage) {
      <div class="notice">
        <p role="alert">{wording(damage)}</p>
        <button class="small" on.click={real.dismiss_damage()}>"Dismiss"</button>
      </div>
    }
    <FailureNotices/>
  </div>
}

// Stet would float its own notices, such as that of full storage, over the hand. A dialog needs
// this too, if the rivals can move while it's open.
pub view FailureNotices() {
  for is_status in [false, true] {
    <Notices status={is_status}>
      view show(notice) {
        <div class="notice">
          <p>{notice.text}</p>
          <notices.Buttons notice={notice}/>
        </div>
      }
    </Notices>
  }
}
