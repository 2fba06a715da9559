// The room: four players around the table, and the cards that they've put on it.
import ../detour
import ../game
import ../rules/seats { Seat, all_seats }
import ../rules/trick { best_play }
import ../words
import ./card_face { CardFace }
import ./cat { Cat }
import ./emblem { LightName, tint_of }
import ./hint { Hint }
import ./portrait { Portrait }
import ./prediction { Prediction }
import ./remark { Remark }
import ./results { DealResult, FinalResult, TryResult }
import ./sunlight { Sunbeams, Sunlight }
import ./tally { Tally }

pub view Room(...section) {
  <section class="room" aria-label="The card table" tabindex="-1" ...>
    <Sunlight key={game.deal_key} schedule={game.board.schedule} round={game.board.round()}/>
    <Sunbeams hour={game.afternoon.deal_number() + 1}/>
    // The cat is drawn first, so that he lies behind whatever has to be read.
    <Cat/>
    for seat in all_seats { <Player seat={seat}/> }
    <Hint key={(game.journal.seed, game.journal.moves.size)}/>
    <LastTrick/>
    <PlayedCards/>
    <div class="center">
      if game.stage == :predicting {
        <Prediction key={game.deal_key}/>
      } else if detour.current is some(:second_try(attempt)) {
        if game.stage == :scored { <TryResult past={attempt.past}/> }
      } else if game.afternoon.is_over() {
        <FinalResult/>
      } else if game.stage == :scored {
        <DealResult/>
      }
    </div>
  </section>
}

view Player(seat: Seat) {
  live light = game.board.light_on(seat)
  live won = game.board.wins(seat)

  <div
    class="player seat-{seat} tint-{tint_of(@light)}"
    class.active={game.stage == :playing(seat)}
  >
    <div class="portrait"><Portrait seat={seat}/></div>
    <Remark seat={seat}/>
    <div class="plaque">
      <h2>{words.name_of(seat)}</h2>
      <LightName light={@light}/>
      // The key has the tally jump with each win.
      <Tally key={@won} seat={seat} won={@won}/>
    </div>
  </div>
}

view PlayedCards() {
  live best = best_play(game.board.plays)

  <ol class="played" aria-label="This round">
    for at, play in game.board.plays {
      <li
        class="seat-{play.seat}"
        class.best={@best == play}
        class.off-color={play.color != game.board.led()}
      >
        <span class="sr-only">{words.name_of(play.seat)}</span>
        <CardFace card={play.card} color={play.color}/>
        if at == 0 { <b class="led">"Led"</b> }
      </li>
    }
  </ol>
}

// The cards that were just gathered slide away to their winner.
view LastTrick() {
  trick = game.board.tricks.last() else return

  <ol class="gathered seat-{trick.winner}" key={game.board.round()} aria-hidden="true">
    for play in trick.plays {
      <li class="seat-{play.seat}"><CardFace card={play.card} color={play.color}/></li>
    }
  </ol>
}
