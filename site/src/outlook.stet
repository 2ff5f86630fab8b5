// The strip below a winter's field: the weather to come, and what today's does.
import icons { Icon }
import ./game
import ./rules/weather { Weather }
import ./words

pub view Outlook() {
  winter = game.season.winter() else return
  today = winter.weather() else return

  <section class="outlook" aria-label="Outlook">
    <ol>
      for ahead, weather in winter.outlook() key ahead {
        <li class.today={ahead == 0}>
          <span class="when">
            if ahead == 0 { "Today " } else { "Day {winter.day() + ahead} " }
          </span>
          <WeatherName weather={weather}/>
        </li>
      }
    </ol>
    <p class="effect">{words.weather_effect(today)}</p>
  </section>
}

pub view WeatherName(weather: Weather) {
  <span class="weather">
    match weather {
      :frost => <Icon name={icons.thermometer_snowflake}/>
      :flood => <Icon name={icons.cloud_rain}/>
      :gale => <Icon name={icons.wind}/>
      :fog => <Icon name={icons.cloud_fog}/>
    }
    {words.weather_name(weather)}
  </span>
}
