import widgets/dialog
import widgets/toasts
import widgets/tooltips
import ./banner { Banner }
import ./dock { Dock }
import ./forecast { Forecast }
import ./game
import ./keys
import ./report { Report }
import ./stage { Stage }
import ./welcome { Title }

view Page() {
  <main class="game dark" on.keydown={keys.press_anywhere(event)}>
    <div class="scene">
      <div class="sky at-{game.phase.name}">
        if game.phase == :welcome { <Title/> } else { <Banner/> }
        if game.phase == :day { <Forecast/> }
        if game.phase == :night { <Report/> }
      </div>
      <Stage/>
    </div>
    <Dock/>
    <dialog.ConfirmDialog/>
    <toasts.ToastList/>
    <tooltips.Tooltips/>
  </main>
}
