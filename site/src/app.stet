import widgets/toasts
import ./dock { Dock }
import ./forecast { Forecast }
import ./stage { Stage }

view Page() {
  <main class="game dark">
    <div class="scene">
      <div class="sky"><Forecast/></div>
      <Stage/>
    </div>
    <Dock/>
    <toasts.ToastList/>
  </main>
}
