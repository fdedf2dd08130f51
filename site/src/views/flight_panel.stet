// The panel that follows a flight, with its roll call.
import ../rules/flight { Entry, Flight }
import ../state/playback
import ./bird_parts { Medallion, Portrait }
import ./bird_report { BirdReport }
import ./past_flight { PastNotice }
import ./words { day_words, entry_words, place_words }

pub view FlightPanel(flight: Flight) {
  live roll = flight.roll_call(playback.minute)

  launch = flight.launch

  <div class="panel-body">
    if playback.is_reviewing { <PastNotice launch={launch}/> }
    <header class="heading">
      <h2>{day_words(launch.date)}</h2>
      <p>
        if launch.entered() > 0 { "{place_words(launch.origin)}, " }
        {launch.weather.label.lower_ascii()}
      </p>
    </header>
    <div class="roll-call" tabindex="-1">
      <RollList id="home" title="Home" entries={@roll.home} flight={flight}/>
      <RollList id="flying" title="Still flying" entries={@roll.flying} flight={flight}/>
      <RollList id="boarding" title="Boarding elsewhere" entries={@roll.boarding} flight={flight}/>
    </div>
    if playback.followed is some(journey) {
      <BirdReport journey={journey} date={launch.date} minute={playback.minute}/>
    }
  </div>
}

view RollList(id: HtmlName, title: Str, entries: [Entry], flight: Flight) {
  <section id={id} aria-label={title}>
    <h3>"{title} " <span class="count">{entries.size}</span></h3>
    <ul>
      for entry in entries { <li><RollEntry entry={entry} flight={flight}/></li> }
    </ul>
  </section>
}

view RollEntry(entry: Entry, flight: Flight) {
  journey = flight.journey_of(entry.id) else return

  <button
    class="plain"
    aria-label="Follow {journey.bird.name}"
    aria-pressed={playback.followed?.bird.id == entry.id}
    on.click={playback.follow(entry.id)}
  >
    <Portrait plumage={journey.bird.plumage}/>
    <strong>{journey.bird.name}</strong>
    <small>{entry_words(entry, journey.bird)}</small>
    if entry.whereabouts == :home and flight.medal_for(journey) is some(medal) {
      <Medallion medal={medal}/>
    }
  </button>
}
