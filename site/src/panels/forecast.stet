// The weather for the coming hours.
import icons { Icon }
import ../picture/sky
import ../rules/weather { Weather }
import ../session
import ../words

const hours_shown = 18

table advice(weather: Weather) -> Str {
  :fair   => "Good for painting."
  :shower => "It washes off wet coats, and doubles the rust."
  :gale   => "Spray triples the rust, but crews can work."
}

table icon_for(weather: Weather, is_night: Bool) -> icons.Drawing {
  :shower | _     => icons.cloud_rain
  :gale   | _     => icons.wind
  :fair   | true  => icons.moon
  :fair   | false => icons.sun
}

// What the forecast's tooltips say, for those with no pointer.
pub view WeatherKey() {
  for weather in Weather.all {
    <p>
      <Icon name={icon_for(weather, false)}/>
      <strong>" {weather.label}. "</strong>
      {advice(weather)}
    </p>
  }
}

pub view Forecast() {
  live game = session.play.game

  <ol class="panel forecast" aria-label="Forecast">
    for ahead in 0..hours_shown {
      (hour, weather) = (@game.hour + ahead, @game.weather(hours_ahead: ahead))
      hour_of_day = words.hour_of_day(hour)
      <li
        class="weather-{weather.name}"
        data-tip="{weather.label} at {words.clock(hour)}. {advice(weather)}"
      >
        <span class="when">
          if ahead == 0 { "Now" } else { "{hour_of_day.zero_pad(2)}" }
        </span>
        <Icon name={icon_for(weather, sky.light_at(hour_of_day) == :night)}/>
        <span class="sr-only">{weather.label}</span>
      </li>
    }
  </ol>
}
