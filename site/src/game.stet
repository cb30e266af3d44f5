// The state of the game, and all that the player can do to it.
import storage
import ./rules/footprint { Footprint }
import ./rules/grid { Cell }
import ./rules/world { World }
import ./shots { Shot, shots_of }

live saved = storage.slot("world", World(), on.outside_change: skip_ahead())
var playing: Shot? = none

pub live world = @saved.value
pub live dig = @world.dig
live is_free = @dig.is_free()

// While a night is being shown, `dig` is already at its end. So whatever is drawn comes from this.
pub live shot = @playing else Shot.at_rest(@dig, @is_free)
live shown_sleeper = @shot.sleeper
pub live footprint = Footprint(@shown_sleeper)
pub live is_playing = @playing is not none
pub live is_evening = @shot.beat == :evening

pub live has_begun = not @shot.is_free() and (@dig.sleeper.day > 1 or not @dig.pinches.is_empty())

// This leaves out a creature that's free already, but hasn't yet been seen to leave the ice.
pub live herd = if @is_free and not @shot.is_free() {
  @world.herd[..max(@world.herd.size - 1, 0)]
} else {
  @world.herd[..]
}

pub fn sprinkle(cell: Cell) {
  if @is_evening { @saved.change(it => it.sprinkle(cell)) }
}

pub fn take_back_pinch() {
  if @is_evening { @saved.change(it => it.take_back_pinch()) }
}

pub action call_the_cow() {
  skip if running

  if not @is_evening { return }
  sleeper = copy @dig.sleeper
  night = @saved.change(it => it.pass_night()) else return
  for next in shots_of(sleeper, night, @dig) {
    @playing = next
    await sleep(next.duration)
  }

  @playing = none
}

// Turns to the young of the herd's creature at `parent`, or else to a stranger.
pub fn turn_to(parent: Int?) {
  skip_ahead()
  seed = Random.below(1_000_000)
  @saved.change(it => {
    if parent is some(number) { it.turn_to_young(number, seed) } else { it.turn_to_stranger(seed) }
  })
}

pub fn skip_ahead() {
  call_the_cow.stop()
  @playing = none
}
