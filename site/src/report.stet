// What the sky says once the birds have settled.
import ./forecast { Balance }
import ./game
import ./outlook { WeatherName }
import ./rules/stretch { Stretch }
import ./welcome { Snowflakes, Stars }
import ./words

pub view Report() {
  if game.season.winter() is some(winter) and winter.is_last_night() {
    <WinterReport winter={winter}/>
  } else {
    <EveningReport/>
  }
}

view EveningReport() {
  evenings = game.season.all_evenings()
  evening = evenings.last() else return

  <section class="bulletin" aria-label="This evening's flock">
    <p class="eyebrow">"Asleep in the reeds"</p>
    <h2>{words.starlings(evening.birds())}</h2>
    <Balance evening={evening}/>
    <p class="advice">{words.trend(evenings)}</p>
    <Closing/>
  </section>
}

view WinterReport(winter: Stretch) {
  <section class="bulletin" aria-label="This winter's flocks">
    <p class="eyebrow">"The whole winter"</p>
    <h2>{words.starlings(winter.total())}</h2>
    <ol class="flocks">
      for index, evening in winter.evenings key index {
        <li>
          <WeatherName weather={winter.order[index]}/>
          <strong>" {evening.birds().with_commas()}"</strong>
        </li>
      }
    </ol>
    <Closing/>
  </section>
}

view Closing() {
  <div class="closing">
    if game.current.ringed_tonight()?.arrival is some(how) {
      <p class="ringed">{words.arrival(how)}</p>
    }
    <Award/>
  </div>
}

view Award() {
  site = game.season.site

  if game.season.winter() is some(winter) {
    <div class="winter-award">
      <p class="award"><Snowflakes count={site.snowflakes(winter.total())}/></p>
      <p>{words.winter_goal(game.season)}</p>
    </div>
  } else {
    <div class="season-award">
      <p class="award"><Stars count={site.stars(game.current.best_flock())}/></p>
      <p>{words.goal(game.season)}</p>
    </div>
  }
}
