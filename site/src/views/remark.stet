// What a rival says on winning a round, which tells the player whether they wanted it.
import ../game
import ../rules/seats { Seat }
import ../rules/trick { best_play }

type Mood = hungry | content | dismayed

table remark(seat: Seat, mood: Mood) -> Str? {
  1 | :hungry   => "And another, please."
  1 | :content  => "That will do nicely."
  1 | :dismayed => "Oh, bother this light."
  2 | :hungry   => "Ha! Just warming up."
  2 | :content  => "Precisely as planned."
  2 | :dismayed => "Confound it!"
  3 | :hungry   => "Mine, I think."
  3 | :content  => "No more for me."
  3 | :dismayed => "I blame the cat."
  _ | _         => none
}

pub view Remark(seat: Seat) {
  if game.stage != :gathering or best_play(game.board.plays)?.seat != seat { return }

  needed = game.deal.predictions[seat] - game.board.wins(seat) - 1
  mood: Mood = if needed > 0 { :hungry } else if needed == 0 { :content } else { :dismayed }

  if remark(seat, mood) is some(text) { <p class="remark from-{seat}">{text}</p> }
}
