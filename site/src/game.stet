// The player's saved world and their moves in it, and what the page is showing now.
import storage
import ./ravens_world
import ./replay
import ./rules/dig { Dig }
import ./rules/footprint { Footprint }
import ./rules/grid { Cell }
import ./rules/world { Next, Turn, World }
import ./shots { Shot }

// Another tab's move ends a replay of the player's night, but not of the raven's.
live saved =
  storage.slot("world", World(), on.outside_change: if not @is_watching { replay.skip_ahead() })

pub live is_save_unreadable = @saved.is_unreadable

// While the player is watching the raven, the page shows its world in place of theirs.
pub live is_watching = ravens_world.watched is not none
pub live world = ravens_world.watched else @saved.value
pub live dig = @world.dig
live is_free = @dig.is_free()

// While a night is being shown, `world` is already at its end. So whatever is drawn comes from
// these.
pub live shot = replay.playing else Shot.at_rest(@dig, @is_free)
pub live herd = replay.herd_so_far(@world)
pub live riddling = replay.riddling_so_far(@world)

live shown_sleeper = @shot.sleeper
pub live footprint = Footprint(@shown_sleeper)
pub live is_playing = replay.playing is not none
pub live is_evening = @shot.beat == :evening
pub live is_players_evening = @is_evening and not @is_watching
pub live can_take_back_night = @world.can_take_back_night() and not @is_playing and not @is_watching
pub live has_raven = @is_watching or not @herd.is_empty()

// The wishes make way for a riddle until it's over, and have no part in the raven's world.
pub live shows_wishes = @riddling.attempt?.verdict != :open and not @is_watching

pub fn sprinkle(cell: Cell) {
  if @is_players_evening { @saved.change(it => it.sprinkle(cell)) }
}

pub fn take_back_pinch() {
  if @is_players_evening { @saved.change(it => it.take_back_pinch()) }
}

// The night is saved before the replay starts, because saving can bring news from another tab, and
// that stops any replay.
pub fn call_the_cow() {
  if not @is_players_evening { return }
  replay.play(@saved.change(it => replay.film_night(edit it)) else return)
}

pub fn take_back_night() {
  if @can_take_back_night { @saved.change(it => it.take_back_night()) }
}

// This loses no work on any dig but `given_up`.
pub fn turn_to(next: Next, given_up: Dig? = none) -> ignorable Turn {
  ravens_world.stop_watching()
  seed = Random.below(1_000_000)
  turn = @saved.change(it => it.turn_to(next, seed: seed, given_up: given_up))
  if turn != :would_lose_work { replay.skip_ahead() }
  turn
}
