// What the sky says once the birds have settled.
import ./awards { Awards }
import ./forecast { Balance }
import ./game
import ./outlook { WeatherName }
import ./rules/stretch { Stretch }
import ./words

pub view Report() {
  if game.season.winter() is some(winter) and winter.is_last_night() {
    <WinterReport winter={winter}/>
  } else {
    <EveningReport/>
  }
}

view EveningReport() {
  evenings = game.season.all_evenings()
  evening = evenings.last() else return

  <section class="bulletin" aria-label="This evening's flock">
    <p class="eyebrow">"Asleep in the reeds"</p>
    <h2>{words.starlings(evening.birds())}</h2>
    <Balance evening={evening}/>
    <p class="advice">{words.trend(evenings)}</p>
    <Closing/>
  </section>
}

view WinterReport(winter: Stretch) {
  <section class="bulletin" aria-label="This winter's flocks">
    <p class="eyebrow">"The whole winter"</p>
    <h2>{words.starlings(winter.total())}</h2>
    <ol class="flocks">
      for index, evening in winter.evenings key index {
        <li>
          <WeatherName weather={winter.order[index]}/>
          <strong>" {evening.birds().with_commas()}"</strong>
        </li>
      }
    </ol>
    <Closing/>
  </section>
}

view Closing() {
  term = game.current.term

  <div class="closing">
    if game.current.ringed_tonight()?.arrival is some(how) {
      <p class="ringed">{words.arrival(how)}</p>
    }
    <div class="score-in-{term.award().name}s">
      <p class="award">
        <Awards site={game.season.site} award={term.award()} score={game.season.score(term)}/>
      </p>
      <p>{words.goal(game.season)}</p>
    </div>
  </div>
}
