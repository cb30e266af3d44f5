// The state of the game, and all that the player can do to it.
import storage
import ./rules/book { RiddleNumber, riddle_at }
import ./rules/dig { Dig }
import ./rules/footprint { Footprint }
import ./rules/grid { Cell }
import ./rules/riddling { Attempt, Riddling }
import ./rules/world { Next, Turn, World }
import ./shots { Shot, shots_of }

live saved = storage.slot("world", World(), on.outside_change: if not @is_watching { skip_ahead() })

// While the player is watching the raven, the page shows this in place of theirs. It's never saved.
var ravens_world: World? = none
var playing: Shot? = none
var riddling_at_dusk = Riddling()

// The page is never left on a shot of a replay that has stopped.
tested claim @playing is none or replay.running

pub live is_save_unreadable = @saved.is_unreadable
pub live is_watching = @ravens_world is not none
pub live world = @ravens_world else @saved.value
pub live dig = @world.dig
live is_free = @dig.is_free()

// While a night is being shown, `dig` is already at its end. So whatever is drawn comes from this.
pub live shot = @playing else Shot.at_rest(@dig, @is_free)
live shown_sleeper = @shot.sleeper
pub live footprint = Footprint(@shown_sleeper)
pub live is_playing = @playing is not none
pub live is_evening = @shot.beat == :evening
pub live is_players_evening = @is_evening and not @is_watching
pub live can_take_back_night = @world.can_take_back_night() and not @is_playing and not @is_watching

// This leaves out a creature that's free already, but hasn't yet been seen to leave the ice.
pub live herd = if @is_free and not @shot.is_free() {
  @world.herd[..max(@world.herd.size - 1, 0)]
} else {
  @world.herd[..]
}

pub live has_raven = @is_watching or not @herd.is_empty()

// This leaves out a win or a loss, and its record, until the replay has come to it.
pub live riddling = if @world.riddling.attempt is some(attempt)
    and not @shot.has_reached(attempt.verdict) {
  @riddling_at_dusk
} else {
  @world.riddling
}

// The wishes make way for a riddle until it's over, and have no part in the raven's world.
pub live shows_wishes = @riddling.attempt?.verdict != :open and not @is_watching

pub fn sprinkle(cell: Cell) {
  if @is_players_evening { @saved.change(it => it.sprinkle(cell)) }
}

pub fn take_back_pinch() {
  if @is_players_evening { @saved.change(it => it.take_back_pinch()) }
}

// The night is saved before the replay starts, because saving can bring news from another tab, and
// that stops any replay.
pub fn call_the_cow() {
  if not @is_players_evening { return }
  replay(@saved.change(it => film_night(edit it)) else return)
}

pub fn take_back_night() {
  if @can_take_back_night { @saved.change(it => it.take_back_night()) }
}

// A night's shots, and how the riddles stood before it.
data Film { riddling_at_dusk: Riddling, shots: List<Shot> }

fn film_night(edit filmed: World) -> Film? {
  (sleeper, at_dusk) = (copy filmed.dig.sleeper, copy filmed.riddling)
  night = try filmed.pass_night()
  Film { riddling_at_dusk: at_dusk, shots: shots_of(sleeper, night, filmed.dig) }
}

action replay(film: Film) {
  restart if running

  @riddling_at_dusk = film.riddling_at_dusk
  for next in film.shots {
    @playing = next
    await sleep(next.duration)
  }

  @playing = none
}

// This loses no work on any dig but `given_up`.
pub fn turn_to(next: Next, given_up: Dig? = none) -> ignorable Turn {
  stop_watching()
  seed = Random.below(1_000_000)
  turn = @saved.change(it => it.turn_to(next, seed: seed, given_up: given_up))
  if turn != :would_lose_work { skip_ahead() }
  turn
}

pub fn watch_the_raven(number: RiddleNumber) {
  claim never uses Storage.set

  skip_ahead()
  var ravens = World.for_the_raven(number)
  lay_ravens_pinches(edit ravens)
  @ravens_world = ravens
}

pub fn show_ravens_night() {
  claim never uses Storage.set

  if not @is_evening { return }
  var ravens = @ravens_world else return
  film = film_night(edit ravens) else return
  lay_ravens_pinches(edit ravens)
  @ravens_world = ravens
  replay(film)
}

fn lay_ravens_pinches(edit ravens: World) {
  some(Attempt { number, verdict: :open }) = ravens.riddling.attempt else return
  for cell in riddle_at(number).answer[ravens.dig.sleeper.day - 1] { ravens.sprinkle(cell) }
}

pub fn stop_watching() {
  claim never uses Storage.set

  if @is_watching { skip_ahead() }
  @ravens_world = none
}

pub fn skip_ahead() {
  replay.stop()
  @playing = none
}
