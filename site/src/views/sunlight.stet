// The floor and the card table, with the skylight's pattern falling across both.
import ../rules/glass { Pane }
import ../rules/schedule { Schedule }

// Each piece of glass points down from the center, and is repeated across a quarter turn.
table Piece | copies: Int | outline: Literal {
  field     | 1           | "M0 0L38.2 38.2A54 54 0 0 1-38.2 38.2Z"
  petal     | 3           | "M-3.9 14.5L-9.3 34.8Q-10.5 45 0 52Q10.5 45 9.3 34.8L3.9 14.5Z"
  jewel     | 3           | "M0 15V26L-4.5 37 0 46V52 46L4.5 37 0 26Z"
  heart     | 3           | "M0 0L-3.9 14.5A4 4 0 0 0 3.9 14.5Z"
  border    | 1           | "M42.4 42.4L76.4 76.4A108 108 0 0 1-76.4 76.4L-42.4 42.4A60 60 0 0 0 42.4 42.4Z"
  bead      | 9           | "M-5.2 59.8L-5.8 66H5.8L5.2 59.8Z"
  lancet    | 5           | "M-10.4 65.6L-13.6 86Q-14 99 0 107Q14 99 13.6 86L10.4 65.6Q0 67 -10.4 65.6Z"
  lozenge   | 5           | "M0 66.5V74L-6.5 86H-13.6-6.5L0 98V107 98L6.5 86H13.6 6.5L0 74Z"
}

// The drawing is square, and is stretched to the room, which makes it look seen from a chair.
pub view Sunlight(schedule: Schedule, round: Size) {
  <svg class="sunlight" viewBox="-100 -100 200 200" preserveAspectRatio="none" aria-hidden="true">
    <CardTable/>
    // The angle keeps growing past a full turn, so that the light never swings back.
    <g class="rose" style.rotate="{90 * (schedule.ruby_starts_over + round)}deg">
      for pane in Pane.all {
        tint = if schedule.is_blocked(pane, round) { "shade" } else { pane.color.name }
        <g class="pane tint-{tint}" transform="rotate({90 * Int(pane)})"><Tracery/></g>
      }
    </g>
  </svg>
}

view CardTable() {
  <circle class="table-shadow" cy="6" r="60"/>
  <circle class="table-edge" cy="3" r="57"/>
  <circle class="table-top" r="57"/>
}

view Tracery() {
  for piece in Piece.all {
    for at in 0..piece.copies {
      angle = 90.0 * (F64(at) + 0.5) / F64(piece.copies) - 45.0
      <path class={piece.name} d={piece.outline} transform="rotate({angle})"/>
    }
  }
}

// Shafts of light, which lean further as the sun goes down, and the dust that hangs in them.
pub view Sunbeams(hour: Int) {
  <div class="sunbeams" style.--hour={hour} aria-hidden="true">
    for mote in 0..18 {
      // These multipliers only scatter the motes.
      <i
        style.left="{mote * 37 % 100}%"
        style.top="{mote * 59 % 100}%"
        style.animation-delay="{-mote * 1300}ms"
      ></i>
    }
  </div>
}
