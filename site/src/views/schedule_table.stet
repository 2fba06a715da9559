// The schedule of panes. Once a round is over, its row shows the cards that were played in it.
// In a deal that has been scored, pressing a row looks back at its round.
import icons { Icon }
import extra/data_table
import ../detour
import ../game
import ../moves
import ../real
import ../rules/board { Trick }
import ../rules/seats { Seat }
import ../words
import ./emblem { Emblem, LightName }
import ./seat_columns { NumberedRow, columns_for_seats, seat_in }

live rows =
  List.filled_by(game.board.rounds, number => NumberedRow { number, heading: "{number + 1}" })

pub view ScheduleTable() {
  live table = data_table.table(@rows, row => row.heading, columns_for_seats("Round"))

  <section class="sheet schedule">
    <h2>"Schedule of panes" <small>"Your rivals read it too."</small></h2>
    <data_table.Table table={@table} label="Schedule of panes" cards={false}>
      view cell(row, field) {
        if seat_in(field) is some(seat) {
          match game.board.tricks.get(row.number) {
            some(trick) => <PastPlay trick={trick} seat={seat}/>
            none => <LightName light={game.board.schedule.light_on(seat, row.number)}/>
          }
        } else {
          <RoundHeading row={row}/>
        }
      }
    </data_table.Table>
  </section>
}

view RoundHeading(row: NumberedRow) {
  // Pressing a round makes no move, starts no afternoon and saves nothing.
  claim never uses moves.make
  claim never uses real.write
  claim never uses Storage.set

  <span class.now={row.number == game.board.round()}>
    if detour.can_open_round(row.number) {
      <button
        class="plain row-link"
        aria-label="Look back at round {row.heading}"
        on.click={detour.open_round(row.number)}
      >
        {row.heading}<Icon name={icons.eye}/>
      </button>
    } else {
      {row.heading}
    }
  </span>
}

view PastPlay(trick: Trick, seat: Seat) {
  play = trick.plays.first_where(it => it.seat == seat) else return
  has_led = trick.plays.first() == play
  has_won = trick.winner == seat
  marks = (if has_led { ", led" } else { "" }) + (if has_won { ", won" } else { "" })

  <span
    class="past"
    class.led={has_led}
    class.won={has_won}
    role="img"
    aria-label="{words.card_label(play.card, play.color)}{marks}"
  >
    <b>"{play.card.rank}"</b>
    <Emblem color={play.color}/>
    if play.color != play.card.ink { <small>"(" <Emblem color={play.card.ink}/> ")"</small> }
  </span>
}
