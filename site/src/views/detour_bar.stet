// Says that this isn't the real afternoon, and offers the way back to it.
import ../detour

pub view DetourBar(children: view()) {
  <div class="detour-bar">
    children()
    <button class="small" on.click={detour.go_back()}>"Back to the afternoon"</button>
  </div>
}
