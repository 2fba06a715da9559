import widgets/toasts
import ./game
import ./rules/afternoon { deal_count }
import ./views/glass_table { GlassTable }
import ./views/hand { Hand }
import ./views/room { Room }
import ./views/schedule_table { ScheduleTable }
import ./views/score_sheet { ScoreSheet }
import ./words

view Page() {
  <div class="page dark">
    <Masthead/>
    <main>
      <Room/>
      <Hand/>
    </main>
    <aside>
      <GlassTable/>
      <ScheduleTable/>
      <ScoreSheet/>
    </aside>
    <toasts.ToastList/>
  </div>
}

view Masthead() {
  <header>
    <h1><img src="/icon.svg" alt=""/>"Tricks Under Colored Glass"</h1>
    <p class="clock">
      "{words.clock(game.afternoon)} · Deal {game.afternoon.deal_number() + 1} of {deal_count}"
    </p>
  </header>
}
