// Tricks Under Colored Glass, a card game in which drifting sunlight changes the suits.
import widgets/toasts
import ./views/glass_table { GlassTable }
import ./views/hand { Hand }
import ./views/masthead { Masthead }
import ./views/room { Room }
import ./views/schedule_table { ScheduleTable }
import ./views/score_sheet { ScoreSheet }

view Page() {
  <div class="page dark">
    <Masthead/>
    <main>
      <Room/>
      <Hand/>
    </main>
    <aside>
      <GlassTable/>
      <ScheduleTable/>
      <ScoreSheet/>
    </aside>
    <toasts.ToastList/>
  </div>
}
