import widgets/dialog
import widgets/toasts
import widgets/tooltips
import ./banner { Banner }
import ./dock { Dock }
import ./forecast { Forecast }
import ./game
import ./keys
import ./report { Report }
import ./rules/progress { Progress }
import ./stage { Stage }
import ./welcome { Title }

// Nothing on the page keeps a season without checking the one that it replaces.
claim never uses Progress.keep except [Progress.keep_if_current]

view Page() {
  <main class="game dark" on.keydown={keys.press_anywhere(event)}>
    <div class="scene">
      <div class="sky at-{game.phase.name}">
        if game.phase == :welcome { <Title/> } else { <Banner/> }
        if game.phase == :day { <Forecast/> }
        if game.phase == :night { <Report/> }
      </div>
      <Stage/>
    </div>
    <Dock/>
    <dialog.ConfirmDialog/>
    <toasts.ToastList/>
    <tooltips.Tooltips/>
  </main>
}
