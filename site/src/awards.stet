// A row of stars or of snowflakes, with those that are earned lit.
import icons { Icon }
import ./rules/sites { Award, Site, most_awards }

pub view Awards(site: Site, award: Award, score: Int) {
  count = site.awards(award, score)

  <span class="awards {award.name}s" role="img" aria-label="{count} of {most_awards} {award.name}s">
    for place in 0..most_awards {
      <span class.earned={place < count}>
        match award {
          :star => <Icon name={icons.star}/>
          :snowflake => <Icon name={icons.snowflake}/>
        }
      </span>
    }
  </span>
}
