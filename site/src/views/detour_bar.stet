// Says that this isn't the real afternoon, and offers the way back to it.
import ../game

pub view DetourBar(children: view()) {
  <div class="detour-bar">
    children()
    <button class="small" on.click={game.go_back()}>"Back to the afternoon"</button>
  </div>
}
