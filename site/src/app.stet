import widgets/toasts
import ./dock { Dock }
import ./forecast { Forecast }
import ./game
import ./report { Report }
import ./stage { Stage }

view Page() {
  <main class="game dark">
    <div class="scene">
      <div class="sky at-{game.phase.name}">
        if game.phase == :day { <Forecast/> }
        if game.phase == :night { <Report/> }
      </div>
      <Stage/>
    </div>
    <Dock/>
    <toasts.ToastList/>
  </main>
}
