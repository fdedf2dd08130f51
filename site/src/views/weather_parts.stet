// The small pieces that show a weather, wherever it appears.
import icons { Icon }
import ../rules/sky { Weather }

pub view WeatherIcon(weather: Weather) {
  match weather {
    :clear => <Icon name={icons.sun}/>
    :broken => <Icon name={icons.cloud_sun}/>
    :overcast => <Icon name={icons.cloudy}/>
  }
}

pub view WeatherNote(weather: Weather) {
  <span class="sky"><WeatherIcon weather={weather}/>{weather.label}</span>
}
