// What's above the room during a second try.
import ./detour_bar { DetourBar }

pub view TryBar() {
  <DetourBar><p tabindex="-1" autofocus>"Second try: this doesn't count"</p></DetourBar>
}
