// The panel where the next flight is planned.
import ../rules/bird { Bird }
import ../rules/county { Landmark, distance_to_edge, loft }
import ../rules/game { petrol_per_season, shortest_toss }
import ../rules/geometry { Point, whole }
import ../rules/sky { Weather }
import ../state/planner
import ../state/session
import ./bird_parts { CompassError, Portrait, TrustBar }
import ./neighbor { NeighborTip }
import ./race_parts { RaceNotice }
import ./weather_parts { WeatherIcon }
import ./words { day_words, place_words, whereabouts_words }

pub view PlanPanel() {
  game = session.game

  <div class="panel-body">
    <h2>{day_words(game.date)}</h2>
    <NeighborTip date={game.date} strays={game.birds.count(bird => bird.whereabouts != :home)}/>
    <RaceNotice race={planner.race}/>
    if not game.date.is_race_day() {
      <PlacePicker/>
      <WeatherPicker/>
    }
    <fieldset class="basket">
      <legend>"In the basket " <small>"Each bar shows which cues a bird trusts."</small></legend>
      for bird in game.birds { <BasketCard bird={bird}/> }
    </fieldset>
  </div>
}

data NamedPlace { key name: Text, place: Point }

// A list of the places within reach, for those who'd rather not point at the map.
view PlacePicker() {
  live landmarks = Landmark.all.map(it => NamedPlace { name: it.label, place: it.place() })
  live start = NamedPlace { name: planner.race.label, place: planner.race.place() }
  live places = ([@start] + @landmarks.sorted_by(it => it.name)).filter(
    it => session.game.within_reach(it.place) == it.place
  )
  live chosen: Text = @places.first_where(it => it.place == planner.launch.origin)?.name else ""

  fn choose(name: Str) {
    planner.choose_place(@places.first_where(it => it.name == name)?.place else return)
  }

  <div class="place-picker">
    <label for="place">"Release from"</label>
    <select id="place" value={@chosen} on.change={choose(value)}>
      <option value="" disabled>"The red pin"</option>
      for it in @places { <option value={it.name}>{it.name}</option> }
    </select>
    <output id="distance">{place_words(planner.launch.origin)}</output>
    <PinSliders origin={planner.launch.origin}/>
    <label for="petrol">"Petrol"</label>
    <meter id="petrol" max={petrol_per_season} value={session.game.petrol}></meter>
    <span id="petrol-left">"{session.game.petrol} km left"</span>
  </div>
}

// With these, a keyboard can put the pin anywhere that a click can.
view PinSliders(origin: Point) {
  (bearing, distance) = (loft.bearing_to(origin), origin.distance_to(loft))
  degrees = planner.direction_of(origin)

  <label for="direction">"Direction"</label>
  <input
    id="direction"
    type="range"
    min="0"
    max="359"
    value={degrees}
    on.input={planner.turn_pin(value)}
  />
  <span>"{degrees}°"</span>
  <label for="how-far">"Distance"</label>
  <input
    id="how-far"
    type="range"
    min={shortest_toss}
    max={min(session.game.reach(), whole(distance_to_edge(bearing)))}
    value={whole(distance)}
    on.input={planner.choose_distance(F64(value))}
  />
  <span>"{whole(distance)} km"</span>
}

view WeatherPicker() {
  <div class="segmented weather" role="group" aria-label="Weather">
    for weather in Weather.all {
      <button
        aria-pressed={weather == planner.plan.weather}
        on.click={planner.choose_weather(weather)}
      >
        <WeatherIcon weather={weather}/>
        {weather.label}
      </button>
    }
  </div>
}

view BasketCard(bird: Bird) {
  is_home = bird.whereabouts == :home

  <label class="bird-card" class.away={not is_home}>
    <input
      type="checkbox"
      aria-label="Basket {bird.name}"
      disabled={not is_home}
      checked={planner.plan.basket.has(bird.id)}
      on.change={planner.set_basketed(bird.id, checked)}
    />
    <Portrait plumage={bird.plumage}/>
    <strong>{bird.name}</strong>
    if is_home {
      <TrustBar trust={bird.trust}/>
      <CompassError degrees={bird.compass_error(session.game.declination())}/>
    } else {
      <small>{whereabouts_words(bird.whereabouts)}</small>
    }
  </label>
}
