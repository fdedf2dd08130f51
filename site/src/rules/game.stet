// A whole game: the loft, the calendar, and the moves that a fancier can make. A move that isn't
// allowed at the present stage does nothing.
import json { Json }
import ./bird { Bird, Sex }
import ./breeding { Egg, founders, hatch }
import ./calendar { Date, Drift, season_count, tosses_per_season }
import ./county { loft }
import ./flight { Flight, Launch, times_listed }
import ./geometry { Point, whole }
import ./journey { is_near_a_loft }
import ./promises {
  has_grown, has_hatched, has_landed, has_only_grown, is_among, is_in_ring_order, is_result_of,
  is_where_it_ended_up, keeps_past_trust, knows_only_what_it_flew_past, later_fliers, next_trust,
}
import ./races { Medal, race_of }
import ./sky { Weather }

pub const perches = 8
pub const eggs_per_winter = 3

// The van's petrol is counted in kilometers out from the loft. There isn't enough to fly the whole
// course at every toss.
pub const petrol_per_season = 200
pub const shortest_toss = 20

pub type Stage = planning | flying | landed | winter | finished

// The fancier's choices for a flight. `basket` has the ids of the birds to release.
pub data Plan { origin: Point, weather: Weather, basket: List<Int> }

// `medals` has one for each bird that came home.
pub data RaceResult { entered: Int, medals: List<Medal> }

pub fn RaceResult.points(self) -> Int { @medals.sum(medal => Int(medal.points)) }

pub type Game {
  pub readonly seed: u32,
  pub readonly drift: Drift,
  pub readonly date: Date,
  pub readonly stage: Stage,
  pub readonly birds: List<Bird>,
  next_id: Int,
  pub readonly petrol: Int,
  pub readonly last_launch: Launch?,
  pub readonly results: List<RaceResult>,
  // The launches before the last, oldest first. A game that was saved without them starts from
  // none.
  pub readonly earlier_launches: List<Launch> = [],
  // These are only on record. They take no perch, and can't fly or breed.
  pub readonly retired: List<Bird> = [],
}
  // No two birds share a ring number.
  // allow(slow-guard): A loft has only eight perches.
  claim every later in 0..@birds.size {
    every earlier in 0..later { @birds[earlier].id < @birds[later].id }
  }
  claim every bird in @birds { bird.id < @next_id }
  // That goes for the retired ones too, so none of them is ever in the loft again.
  // allow(slow-guard): A game has at most 21 birds.
  claim every later, bird in @retired {
    bird.id < @next_id
      and (every earlier in 0..later { @retired[earlier].id != bird.id })
      and (every other in @birds { other.id != bird.id })
  }
  // No bird is in a launch twice, so none can be in its roll call twice.
  claim if @last_launch is some(launch) { is_in_ring_order(launch.birds) }
  claim every launch in @earlier_launches { is_in_ring_order(launch.birds) }
  // The birds in the air are the loft's own, and they include all of its strays.
  claim if @stage == :flying {
    @last_launch is some(launch)
      and launch.date == @date
      and (every flier in launch.birds { is_among(flier, @birds) })
      and (every bird in @birds { bird.whereabouts is :home or is_among(bird, launch.birds) })
  }
  // The rest hold for every move, including any that's added later.
  //
  // A bird comes to know a landmark only by flying past it, whether it's old or newly hatched.
  claim every method {
    every bird in @birds { knows_only_what_it_flew_past(bird, old self) }
  }
  // It never forgets one, and it has its compass and its keenness for life.
  claim every method {
    every was in old @birds {
      every now in @birds {
        if now.id == was.id { has_only_grown(was, now) }
      }
    }
  }
  // Only a flight changes a bird, apart from the strays' being sent home for the winter.
  claim every method except [land] {
    every was in old @birds {
      every now in @birds {
        is_sent_home = old @stage == :landed and @stage is :winter | :finished
        if now.id == was.id {
          identical(now, if is_sent_home { Bird { ..was, whereabouts: :home } } else { was })
        }
      }
    }
  }
  // A newcomer is at home, with a compass that's true on the day that it joins the loft.
  claim every method {
    every bird in @birds {
      (any was in old @birds { was.id == bird.id })
        or (bird.whereabouts == :home and bird.imprint == @drift.declination(@date))
    }
  }
  // The pole wanders the same way all through a game.
  claim every method { @drift == old @drift and @seed == old @seed }
  // Only a flight scores, and only moving on changes the day.
  claim every method except [land] { @results == old @results }
  claim every method except [move_on] { @date == old @date }
  // No other move can skip a day, or bring one back to be flown and scored again.
  claim every method except [release, land, move_on, open_season] { @stage == old @stage }
  // Only a release changes which launch is the last.
  claim every method except [release] { identical(@last_launch, old @last_launch) }
  // A flight enters the log only by landing, and nothing changes it or takes it out.
  claim every method except [land] { identical(@log(), old @log()) }
  // Nor does anything change the trust that a logged flight is shown to have left a bird with.
  claim every method { keeps_past_trust(old self, self) }
  // Only a release uses petrol, and the van is filled just as winter comes.
  claim every method except [release] {
    @petrol == if old @stage != :winter and @stage == :winter { 200 } else { old @petrol }
  }
  // A bird joins the loft only by being hatched there.
  claim every method except [breed] {
    every now in @birds {
      any was in old @birds { was.id == now.id }
    }
  }
  // A retired bird stays on record just as it was.
  claim every method except [retire] { identical(@retired, old @retired) }
  // No bird is lost.
  claim every method except [retire] {
    every was in old @birds {
      any now in @birds { now.id == was.id }
    }
  }

pub Game is Json

pub fn Game.new(seed: u32) -> Game {
  // The founders are at home, and have flown past nothing. Their compasses are true.
  claim every bird in result.birds {
    bird.whereabouts == :home and bird.known.is_empty() and bird.imprint == result.declination()
  }

  Game {
    seed,
    drift: if seed % 2 == 0 { :east } else { :west },
    date: Date {},
    stage: :planning,
    birds: founders(),
    next_id: 7,
    petrol: petrol_per_season,
    last_launch: none,
    results: [],
  }
}

pub fn Game.declination(self) -> Int { @drift.declination(@date) }

pub fn Game.points(self) -> Int { @results.sum(result => result.points()) }

pub fn Game.bird(self, id: Int) -> read Bird? { @birds.first_where(bird => bird.id == id) }

pub fn Game.ever_kept(self) -> List<Bird> { @birds + @retired }

// The top scorer, retired or not. Birds are ringed as they hatch, so a tie goes to the lower ring.
pub fn Game.pride(self) -> Bird? {
  claim (result is none) == (every bird in @birds + @retired { bird.points <= 0 })
  claim if result is some(best) {
    (any bird in @birds + @retired { identical(bird, best) })
      and (every bird in @birds + @retired {
        bird.points < best.points or (bird.points == best.points and bird.id >= best.id)
      })
  }

  scorers = @ever_kept().filter(bird => bird.points > 0)
  scorers.min_by(bird => (-bird.points, bird.id))
}

// Every launch that has been kept, oldest first, including one that's in the air.
pub fn Game.launches(self) -> List<Launch> {
  if @last_launch is some(launch) { @earlier_launches + [launch] } else { @earlier_launches }
}

// The flights that have landed, oldest first.
pub fn Game.log(self) -> List<Launch> {
  if @stage == :flying { @earlier_launches } else { @launches() }
}

// A bird as it was at its first release after the one at a position, or else as it is now.
pub fn Game.next_seen(self, position: Size, id: Int) -> Bird? {
  claim result?.trust == next_trust(self, position, id)

  later = @launches()[position + 1..].flat_map(launch => launch.birds)
  (later + @ever_kept()).first_where(bird => bird.id == id)
}

// A game that was saved before there was a log has lost all but its last flight.
pub fn Game.has_lost_flights(self) -> Bool {
  (@earlier_launches.first()?.date else @last_launch?.date else Date {}) != Date {}
}

// Some of those may have been a bird's own, if it was in the loft before the first that's kept.
pub fn Game.may_have_lost_flights_of(self, bird: Bird) -> Bool {
  first = @launches().first()?.date else return false
  (bird.first_season, 1) < (first.season, first.day)
}

// How far the van can go today, and still have enough for the season's other tosses.
pub fn Game.reach(self) -> Int {
  reserve = shortest_toss * (tosses_per_season - @date.day)
  max(@petrol, reserve + shortest_toss) - reserve
}

// The nearest place to `wanted` where a toss can start today.
pub fn Game.within_reach(self, wanted: Point) -> Point {
  distance = wanted.distance_to(loft)
  allowed = distance.clamp(F64(shortest_toss), F64(@reach()))
  if allowed == distance { wanted } else { loft.moved(loft.bearing_to(wanted), allowed) }
}

// Today's flight, if it were flown to this plan. On race day the club picks the place and weather.
pub fn Game.launch(self, plan: Plan) -> Launch {
  claim result.date == @date and result.declination == @drift.declination(@date)
  claim result.has_roof_rule
  claim if @date.is_race_day() {
    result.weather == race_of(@date.season).weather
      and identical(result.origin, race_of(@date.season).place())
  } else {
    result.weather == plan.weather and identical(result.origin, @within_reach(plan.origin))
  }

  // The birds set off as they are in the loft.
  claim every flier in result.birds {
    any bird in @birds { identical(bird, flier) }
  }

  race = race_of(@date.season)
  Launch {
    date: @date,
    origin: if @date.is_race_day() { race.place() } else { @within_reach(plan.origin) },
    weather: if @date.is_race_day() { race.weather } else { plan.weather },
    declination: @declination(),
    seed: Int(@seed) * 100 + @date.season * 10 + @date.day,
    birds: @birds.filter(bird => bird.whereabouts != :home or plan.basket.has(bird.id)),
    has_roof_rule: true,
  }
}

// At every minute, the roll call lists each bird that was released today, or is still out from an
// earlier day, exactly once. It lists no bird that stayed at home.
pub proof fn listed_exactly_once(game: Game, plan: Plan, minute: Size, bird: Bird) {
  require game.birds.has(bird)
  claim times_listed(game.launch(plan).fly().roll_call(minute), bird.id)
    == (if plan.basket.has(bird.id) or bird.whereabouts != :home { 1 } else { 0 })
}

// No bird that's released today, stray or not, ends its day still flying within 15 km of a loft.
pub proof fn never_left_out_near_a_loft(game: Game, plan: Plan) {
  claim every journey in game.launch(plan).fly().journeys {
    if journey.outcome is :flying(place) { not is_near_a_loft(place) }
  }
}

pub fn Game.release(edit self, plan: Plan) {
  spec is_allowed = old @stage == :planning and not (old @launch(plan)).birds.is_empty()
  claim if is_allowed {
    @stage == :flying and identical(@last_launch, some(old @launch(plan)))
  } else {
    identical(self, old self)
  }

  claim identical(@birds, old @birds)

  // The van uses petrol only to take a basket to a toss, and only for as far as it goes.
  claim if is_allowed {
    flown = old @launch(plan)
    is_driven = @date.day <= 4 and (any bird in flown.birds { bird.whereabouts == :home })
    @petrol == old @petrol - (if is_driven { whole(flown.origin.distance_to(loft)) } else { 0 })
  }

  launch = @launch(plan)
  if @stage != :planning or launch.birds.is_empty() { return }
  if launch.entered() > 0 and not @date.is_race_day() {
    @petrol -= whole(launch.origin.distance_to(loft))
  }

  spec fliers = launch.birds
  if @last_launch is some(previous) { @earlier_launches.push(previous) }
  @last_launch = launch
  @stage = :flying

  // The birds set off as they are in the loft, so it's the same trust that they're next seen with.
  prove every position: Size {
    if old @last_launch is not none and position <= old @earlier_launches.size {
      identical(later_fliers(self, position), later_fliers(old self, position) + fliers)
    }
  }
}

// Ends the flight that's in the air. Its birds learn from it, and a race is scored.
pub fn Game.land(edit self) {
  claim @birds.size == old @birds.size
  claim if old @stage != :flying { identical(self, old self) }
  claim if old @stage == :flying and old @last_launch is some(launch) {
    @stage == :landed
      and (every i, bird in old @birds { has_landed(bird, @birds[i], launch.fly()) })
      and (every bird in @birds { is_where_it_ended_up(bird, launch.fly()) })
  }

  // The flight is logged once, just as it was released.
  claim if old @stage == :flying and old @last_launch is some(launch) {
    identical(@log(), old @log() + [launch])
  }

  // A race adds one result, with a medal for each entrant that got home. A toss adds none.
  claim if old @stage == :flying and @date.is_race_day() and old @last_launch is some(launch) {
    @results.last() is some(latest)
      and @results == old @results + [latest]
      and is_result_of(latest, launch.fly())
  } else {
    @results == old @results
  }

  if @stage != :flying { return }
  flight = (@last_launch else return).fly()
  @birds = @birds.map(bird => after_flight(bird, flight))
  if @date.is_race_day() { @results.push(race_result(flight)) }
  @stage = :landed
}

fn after_flight(bird: Bird, flight: Flight) -> Bird {
  claim result.id == bird.id

  // A bird comes to know a landmark only from its own journey.
  claim every landmark in result.known {
    bird.known.has(landmark)
      or (any journey in flight.journeys {
        journey.bird.id == bird.id and journey.bird_after().known.has(landmark)
      })
  }

  journey = flight.journey_of(bird.id) else return bird
  Bird { ..journey.bird_after(), points: bird.points + (flight.medal_for(journey)?.points else 0) }
}

fn race_result(flight: Flight) -> RaceResult {
  RaceResult {
    entered: flight.launch.entered(),
    medals: flight.journeys.filter_map(journey => flight.medal_for(journey)),
  }
}

// Goes on from a flight that has landed to the next day, or to the winter after a race.
pub fn Game.move_on(edit self) {
  // There are six seasons, each of four tosses and a race.
  spec today = old @date
  claim if old @stage != :landed {
    identical(self, old self)
  } else if today.day <= 4 {
    @stage == :planning and @date.season == today.season and @date.day == today.day + 1
  } else if today.season < 6 {
    @stage == :winter and @date.season == today.season + 1 and @date.day == 1
  } else {
    @stage == :finished and @date == today
  }

  if @stage != :landed { return }
  if not @date.is_race_day() {
    @date.day += 1
    @stage = :planning
    return
  }

  // Over the winter, whoever finds a stray reads its ring and sends it back.
  @birds = @birds.map(bird => Bird { ..bird, whereabouts: :home })
  if @date.season == season_count {
    @stage = :finished
  } else {
    @date = Date { season: @date.season + 1 }
    @petrol = petrol_per_season
    @stage = :winter
  }
}

// In winter the date is already the first day of the season that's coming.
pub fn Game.is_chick(self, bird: Bird) -> Bool {
  @stage == :winter and bird.first_season == @date.season
}

pub fn Game.eggs_left(self) -> Int { eggs_per_winter - @birds.count(bird => @is_chick(bird)) }

pub fn Game.can_hatch(self) -> Bool {
  @stage == :winter and @eggs_left() > 0 and @birds.size < perches
}

pub fn Game.breed(edit self, hen_id: Int, cock_id: Int) {
  // A grown pair has one chick, if it's winter and there's an egg and a perch to spare.
  spec is_allowed = old @stage == :winter
    and old @birds.size < 8
    and old @birds.count(bird => bird.first_season == old @date.season) < 3
    and has_grown(old self, hen_id, :hen)
    and has_grown(old self, cock_id, :cock)
  claim if is_allowed {
    has_hatched(old self, self, hen_id, cock_id)
  } else {
    identical(self, old self)
  }

  claim @stage == old @stage

  hen = @bird(hen_id) else return
  cock = @bird(cock_id) else return
  is_pair = hen.sex == :hen and cock.sex == :cock and not @is_chick(hen) and not @is_chick(cock)
  if not (is_pair and @can_hatch()) { return }

  // The chick is of whichever sex the loft is shorter of.
  hens = @birds.count(bird => bird.sex == :hen)
  egg = Egg {
    id: @next_id,
    sex: if hens * 2 <= @birds.size { :hen } else { :cock },
    first_season: @date.season,
    declination: @declination(),
    seed: @seed,
  }

  @birds.push(hatch(egg, hen, cock))
  @next_id += 1
}

// The loft always keeps a grown hen and a grown cock, so that it can go on breeding.
pub fn Game.can_retire(self, bird: Bird) -> Bool {
  @stage == :winter
    and not @is_chick(bird)
    and @birds.any(other => other.id != bird.id and other.sex == bird.sex and not @is_chick(other))
}

pub fn Game.retire(edit self, id: Int) {
  // A grown bird goes just if it's winter and a grown one of its sex remains. No other bird does.
  spec is_allowed = old @stage == :winter
    and (any sex: Sex {
      has_grown(old self, id, sex)
        and (any other in old @birds { other.id != id and has_grown(old self, other.id, sex) })
    })

  claim if is_allowed {
    identical(@birds, old @birds.filter(bird => bird.id != id))
      and (any bird in old @birds { bird.id == id and identical(@retired, old @retired + [bird]) })
  } else {
    identical(self, old self)
  }

  leaving = @bird(id) else return
  if not @can_retire(leaving) { return }
  @retired.push(leaving)
  @birds.retain(bird => bird.id != id)
}

pub fn Game.open_season(edit self) {
  claim if old @stage == :winter { @stage == :planning } else { identical(self, old self) }

  if @stage == :winter { @stage = :planning }
}
