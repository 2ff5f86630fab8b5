// The first screen: a title over a restored marsh, and the sites to choose from.
import ./awards { Awards }
import ./game
import ./rules/sites { Site }
import ./rules/stretch { Term }

pub view Title() {
  <hgroup>
    <h1>"Reeds " <em>"for the"</em> " Starlings"</h1>
    <p>"Give a drained field back to the birds, and see who comes home at dusk."</p>
  </hgroup>
}

pub view SitePicker() {
  <nav aria-label="Sites">
    <p>"Choose a field. You have {Term.twelve_days.days} days."</p>
    for site in Site.all { <SiteCard site={site}/> }
  </nav>
}

view SiteCard(site: Site) {
  best_flock = game.progress.best(site, :twelve_days)
  has_marsh = game.season.has_begun() and game.season.site == site
  best_winter = game.progress.best(site, :winter)
  (stretch, day) = if game.season.winter() is none {
    ("Season", "day")
  } else {
    ("Winter", "winter day")
  }

  <button
    class="plain site"
    class.current={has_marsh}
    aria-label={site.title}
    aria-describedby="about-{site.name} winter-{site.name}"
    on.click={
      // The second half of a double click was meant for the button that brought us here.
      if event.click_count > 1 { return }
      if has_marsh { game.resume() } else { game.start_season(site) }
    }
  >
    <strong>{site.title}</strong>
    <Awards site={site} award={:star} score={best_flock}/>
    <small id="about-{site.name}">
      if has_marsh and game.current.is_last_night() {
        "{stretch} finished. Your best is {best_flock.with_commas()} starlings."
      } else if has_marsh and game.current.is_night {
        "Go back to the evening of {day} {game.day}."
      } else if has_marsh {
        "Carry on from {day} {game.day}."
      } else if best_flock > 0 {
        "Your best is {best_flock.with_commas()} starlings."
      } else {
        {site.summary}
      }
    </small>
    if best_winter > 0 {
      <small id="winter-{site.name}" class="best-winter">
        "Best winter {best_winter.with_commas()}"
        <Awards site={site} award={:snowflake} score={best_winter}/>
      </small>
    }
  </button>
}
