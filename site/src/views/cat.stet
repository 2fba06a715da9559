// The cat, and the bribe that sends him up to the skylight.
import widgets/dialog
import ../game
import ../journal { Journal }
import ../moves
import ../rules/glass { Pane }
import ../rules/schedule { Nap }
import ../rules/scoring { bribe_cost }
import ../words
import ./card_summary { CardSummary }
import ./cat_pictures { SittingCat, SleepingCat }
import ./emblem { LightName }

pub view Cat() {
  match game.board.schedule.nap {
    some(nap) => <NappingCat nap={nap}/>
    none => <WaitingCat/>
  }
}

view NappingCat(nap: Nap) {
  live seat = game.board.schedule.seat_under(nap.pane, game.board.round())

  if game.board.round() < nap.from_round {
    <div class="on-floor going-up">
      <SittingCat/>
      <span class="pill">"Going up to {nap.pane.label} next round"</span>
    </div>
  } else {
    <div class="napping over-{@seat}" role="img" aria-label="The cat is asleep on {nap.pane.name}">
      <SleepingCat/>
    </div>
  }
}

view WaitingCat() {
  // An offer is for one moment of the game, so it lapses if another tab plays on.
  var offered_at: Journal? = none

  <button
    class="plain on-floor"
    disabled={not game.deal.can_bribe()}
    on.click={@offered_at = game.journal}
  >
    <SittingCat/>
    <span class="pill">"Bribe the cat"</span>
  </button>
  if @offered_at == game.journal { <Offer on.close={@offered_at = none}/> }
}

view Offer(on.close) {
  <dialog.Dialog class="offer" aria-label="Choose a pane for the cat" on.close={on.close()}>
    <h2>"A sardine for Bishop?"</h2>
    <p>
      "For {bribe_cost} points, he’ll sleep on one pane for the rest of this deal, and drift with it. "
      "Whoever is in his shade sees their cards in plain ink."
    </p>
    <CardSummary/>
    <div class="panes">
      for pane in Pane.all {
        nap = game.board.nap_on(pane)
        <button
          class="plain tint-{pane.color.name}"
          disabled={nap is none}
          on.click={moves.bribe(pane)}
        >
          <b><LightName light={:through(pane)}/></b>
          <small>{words.nap_preview(game.board, nap)}</small>
        </button>
      }
    </div>
    <footer><button autofocus on.click={on.close()}>"Keep my sardine"</button></footer>
  </dialog.Dialog>
}
