// Each player's points for each deal, and their totals.
import extra/data_table
import ../detour
import ../real
import ../rules/afternoon { deal_count }
import ../rules/scoring { Outcome }
import ../words
import ./seat_columns { NumberedRow, columns_for_seats, seat_in }

live rows = List.filled_by(deal_count, number => NumberedRow {
  number,
  heading: "{number + 1} o’clock",
}) + [NumberedRow { number: deal_count, heading: "Total" }]

live columns = columns_for_seats("Deal") + [data_table.actions_column("Actions")]

pub view ScoreSheet() {
  live table = data_table.table(@rows, row => row.heading, @columns)

  <section class="sheet scores">
    <h2>"Scores" <small>"Points, then wins of those predicted"</small></h2>
    <data_table.Table table={@table} label="Scores" cards={false}>
      view cell(row, field) {
        match seat_in(field) {
          none if field == "actions" => <LookBackLink number={row.number}/>
          none => "{row.heading}"
          some(seat) if row.number == deal_count => <b>{words.number(real.totals[seat])}</b>
          some(seat) => <Score outcome={real.results.get(row.number).map(deal => deal[seat])}/>
        }
      }
    </data_table.Table>
  </section>
}

view LookBackLink(number: Size) {
  if number < real.results.size {
    <button
      class="link"
      aria-label="Look back at deal {number + 1}"
      on.click={detour.look_back(number)}
    >
      "Look back"
    </button>
  }
}

view Score(outcome: Outcome?) {
  if outcome is some(it) {
    <span class={if it.is_exact() { "gain" } else { "loss" }}>
      {words.signed(it.points())}
    </span>
    <small>" {it.won}/{it.predicted}"</small>
  } else {
    <small>"·"</small>
  }
}
