// The panels that end a deal, a second try and an afternoon.
import ../detour
import ../game
import ../moves
import ../past_deal { PastDeal }
import ../real
import ../rules/afternoon { front_runners }
import ../rules/scoring { Outcome }
import ../rules/seats { Seat, all_seats, you }
import ../words
import ./portrait { Portrait }

pub view DealResult() {
  outcomes = real.results.last() else return

  <section class="panel result" aria-label="This deal’s result">
    <h2>{words.deal_headline(outcomes[you])}</h2>
    <DealPoints outcomes={outcomes}/>
    <footer>
      <LookBackButton/>
      <button class="primary" autofocus on.click={moves.deal_again()}>"Next deal"</button>
    </footer>
  </section>
}

pub view TryResult(past: PastDeal) {
  outcomes = game.afternoon.results().last() else return

  <section class="panel result tried" aria-label="The second try’s result">
    <h2>{words.try_headline(outcomes[you], past.outcome(you))}</h2>
    <DealPoints outcomes={outcomes}/>
    <LookBackButton class="primary" autofocus/>
  </section>
}

view DealPoints(outcomes: [Outcome]) {
  <ul>
    for seat in all_seats {
      <Standing
        seat={seat}
        points={words.signed(outcomes[seat].points())}
        is_lit={outcomes[seat].is_exact()}
      />
    }
  </ul>
}

pub view FinalResult() {
  live winners = front_runners(real.totals)

  <section class="panel result" aria-label="The afternoon’s result">
    <h2>{words.final_headline(@winners)}</h2>
    <ul>
      for seat in all_seats.sorted_by(it => -real.totals[it]) {
        <Standing seat={seat} points={words.number(real.totals[seat])} is_lit={@winners.has(seat)}/>
      }
    </ul>
    <footer>
      <LookBackButton/>
      <button class="primary" on.click={_ = await real.save_new_afternoon(real.journal.skill)}>
        "Play another afternoon"
      </button>
    </footer>
  </section>
}

view LookBackButton(...button) {
  <button on.click={detour.look_back(game.afternoon.deal_number())} ...>"Look back"</button>
}

view Standing(seat: Seat, points: Str, is_lit: Bool) {
  <li class.lit={is_lit}>
    <div class="medallion"><Portrait seat={seat}/></div>
    <span>"{words.name_of(seat)} "</span>
    <b>{points}</b>
  </li>
}
