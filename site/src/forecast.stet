// The figures in the sky, which show what tonight's flock will be and why.
import ./game
import ./rules/evening { Evening }
import ./words

pub view Forecast() {
  <section class="bulletin" aria-label="Tonight's flock">
    <p class="eyebrow">"Tonight"</p>
    <h2 aria-live="polite">{words.starlings(game.tonight.birds())}</h2>
    <Balance evening={game.tonight}/>
    <p class="advice">{words.advice(game.tonight, game.weather)}</p>
  </section>
}

pub view Balance(evening: Evening) {
  <dl class="balance">
    <Supply name="Food" amount={evening.food} evening={evening} class="food"/>
    <Supply name="Perches" amount={evening.perches} evening={evening} class="perches"/>
  </dl>
}

// The solid part of the bar is what the flock uses, and the striped part goes spare.
view Supply(name: Str, amount: Int, evening: Evening, ...div) {
  whole = max(max(evening.food, evening.perches), 1)
  <div ...>
    <dt>{name}</dt>
    <dd class="bar" aria-hidden="true">
      <span class="spare" style.width="{amount * 100 / whole}%"></span>
      <span class="used" style.width="{evening.birds() * 100 / whole}%"></span>
    </dd>
    <dd class="amount">{amount.with_commas()}</dd>
  </div>
}
