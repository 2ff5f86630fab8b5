import widgets/dialog
import widgets/toasts
import widgets/tooltips
import ./banner { Banner }
import ./dock { Dock }
import ./forecast { Forecast }
import ./game
import ./keys
import ./outlook { Outlook }
import ./report { Report }
import ./rules/progress { Progress }
import ./rules/season { Season }
import ./stage { Stage }
import ./welcome { Title }

// Nothing on the page writes the save without checking the season that it replaces.
claim never uses Progress.keep except [Progress.keep_if_current]
claim never uses Storage except [Storage.get, game.save_over]

// Once a tile has been laid, a season is only given up if the player agrees to lose that very one.
claim before game.start(_, replaced) {
  if replaced is some(season)
      and season.twelve_days().laid_today + season.twelve_days().evenings.size > 0 {
    game.agrees_to_lose_marsh(season) returned true
  }
}

// Unlaid tiles are only lost if the player agrees to that, on that very day.
claim before game.end_day(seen) {
  if seen.current.tiles_left() > 0 { game.agrees_to_lose_tiles(seen) returned true }
}

// The weather is only drawn as a winter starts, and that only replaces one if the player agrees.
claim never uses Season.begin_winter except [game.start_winter]

claim before game.start_winter(seen) {
  if seen.winter() is not none { game.agrees_to_lose_winter(seen) returned true }
}

view Page() {
  <main class="game dark" on.keydown={keys.press_anywhere(event)}>
    <div class="scene" class.wintry={game.weather is not none}>
      <div class="sky at-{game.phase.name}">
        if game.phase == :welcome { <Title/> } else { <Banner/> }
        if game.phase == :day { <Forecast/> }
        if game.phase == :night { <Report/> }
      </div>
      <Stage/>
    </div>
    if game.phase != :welcome { <Outlook/> }
    <Dock/>
    <dialog.ConfirmDialog/>
    <toasts.ToastList/>
    <tooltips.Tooltips/>
  </main>
}
