import widgets/toasts
import ./game
import ./views/hand { Hand }
import ./views/prediction { Prediction }

view Page() {
  <main class="dark">
    if game.stage == :predicting { <Prediction/> }
    <Hand/>
    <toasts.ToastList/>
  </main>
}
