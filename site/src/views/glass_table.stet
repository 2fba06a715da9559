// The one table of inks and panes, drawn from the same function that the rules use.
import fields
import extra/data_table
import ../game
import ../rules/glass { Color, Light, Pane, tint }
import ../rules/seats { you }
import ./emblem { Emblem, LightName }

data GlassRow { name: Text, pane: Pane? }

GlassRow is fields.Fields

fn GlassRow.light(self) -> Light {
  if @pane is some(pane) { :through(pane) } else { :shade }
}

live rows = Pane.all.map(pane => GlassRow { name: pane.label, pane })
  + [GlassRow { name: "Shade", pane: none }]

live columns = [data_table.column("name", "Under", sortable: false)]
  + Color.all.map(ink => data_table.column(ink.name, "{ink.label} ink", has_data: false))

pub view GlassTable() {
  live table = data_table.table(@rows, row => row.name, @columns)

  <section class="sheet glass-table">
    <h2>"What the light does to ink"</h2>
    <data_table.Table table={@table} label="Inks and panes" cards={false}>
      view cell(row, field) {
        if Color.from_name(field) is some(ink) {
          color = tint(row.light(), ink)
          <span class="shows tint-{color.name}" class.changed={color != ink}>
            <span aria-hidden="true"><Emblem color={color}/></span>
            {color.name}
          </span>
        } else {
          <span class.now={row.light() == game.board.light_on(you)}>
            <LightName light={row.light()}/>
          </span>
        }
      }
    </data_table.Table>
  </section>
}
