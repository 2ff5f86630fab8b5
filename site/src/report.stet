// What the sky says once the birds have settled.
import ./forecast { Balance }
import ./game
import ./welcome { Stars }
import ./words

pub view Report() {
  evening = game.season.evenings.last() else return

  <section class="bulletin" aria-label="This evening's flock">
    <p class="eyebrow">"Asleep in the reeds"</p>
    <h2>{words.starlings(evening.birds())}</h2>
    <Balance evening={evening}/>
    <p class="advice">{words.trend(game.season.evenings)}</p>
    <p class="award"><Stars count={game.season.site.stars(game.season.best_flock())}/></p>
    <p>{words.goal(game.season)}</p>
  </section>
}
