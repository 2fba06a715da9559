// A seat's wins against its prediction, once the predictions are out.
import ../game
import ../rules/seats { Seat }
import ../words

pub view Tally(seat: Seat, won: Size) {
  predicted = game.deal.predictions.get(seat) else return

  <p class="tally" class.gain={won == predicted} class.loss={won > predicted}>
    {words.tally(won, predicted)}
  </p>
}
