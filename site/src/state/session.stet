// The game in progress. It's saved after every move, and is the same in every tab.
import storage
import ../rules/game { Game, Plan }
import ../rules/logbook { Summary, sum_up }
import ../rules/saves { read_game }

fn random_seed() -> u32 { u32(Random.below(1_000_000)) }

var first_seed = random_seed()
live saved = storage.slot("game", first_game(@first_seed), from_text: read_game)

// The loft that's shown while there's no saved game to read.
fn first_game(seed: u32) -> Game { Game(seed) }

pub live game: Game = @saved.value

// There's a summary for each launch in the log. They're flown again only when one is added.
live logged_launches = @game.log()
pub live summaries: List<Summary> = @logged_launches.map(sum_up)

// Something is saved that isn't a game. That lasts until the next move is saved in its place.
pub live is_unreadable = @saved.is_unreadable

pub fn release(plan: Plan) { @saved.change(it => it.release(plan)) }

pub fn land() { @saved.change(it => it.land()) }

pub fn move_on() { @saved.change(it => it.move_on()) }

pub fn open_season() { @saved.change(it => it.open_season()) }

pub fn breed(hen_id: Int, cock_id: Int) { @saved.change(it => it.breed(hen_id, cock_id)) }

pub fn retire(id: Int) { @saved.change(it => it.retire(id)) }

pub fn start_over() { @saved.set(Game(random_seed())) }
