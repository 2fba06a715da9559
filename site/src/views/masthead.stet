// The title, the clock, and the buttons that aren't moves in the game.
import icons { Icon }
import ../detour
import ../game
import ../rules/afternoon { deal_count }
import ../sound
import ../words
import ./help { Help }
import ./new_afternoon { NewAfternoon }

pub view Masthead() {
  var shows_help = false
  var is_starting_over = false

  <header class.on-detour={detour.current is not none}>
    <h1><img src="/icon.svg" alt=""/>"Tricks Under Colored Glass"</h1>
    <p class="clock">
      "{words.clock(game.afternoon)} · Deal {game.afternoon.deal_number() + 1} of {deal_count}"
    </p>
    <nav>
      <button class="ghost" on.click={@shows_help = true}>
        <Icon name={icons.circle_question_mark}/><span>"How to play"</span>
      </button>
      <button class="ghost" on.click={@is_starting_over = true}>
        <Icon name={icons.rotate_ccw}/><span>"New afternoon"</span>
      </button>
      <button
        class="ghost icon"
        aria-label="Sound"
        aria-pressed={sound.is_on}
        on.click={sound.toggle()}
      >
        <Icon name={if sound.is_on { icons.volume_2 } else { icons.volume_x }}/>
      </button>
    </nav>
  </header>
  if @shows_help { <Help on.close={@shows_help = false}/> }
  if @is_starting_over { <NewAfternoon on.close={@is_starting_over = false}/> }
}
