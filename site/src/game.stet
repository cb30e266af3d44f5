// The state of the game, and all that the player can do to it.
import storage
import ./rules/grid { Cell }
import ./rules/world { World }
import ./shots { Shot, shots_of }

live saved = storage.slot("world", World(), on.outside_change: skip_ahead())
var playing: Shot? = none

pub live world = @saved.value
pub live dig = @world.dig

// While a night is being shown, `dig` is already at its end. So whatever is drawn comes from this.
pub live shot = @playing else Shot.at_rest(@dig, @dig.is_free())
pub live is_playing = @playing is not none
pub live is_evening = @shot.beat == :evening

pub fn sprinkle(cell: Cell) {
  if @is_evening { @saved.change(it => it.sprinkle(cell)) }
}

pub fn take_back_pinch() {
  if @is_evening { @saved.change(it => it.take_back_pinch()) }
}

pub action call_the_cow() {
  skip if running

  if not @is_evening { return }
  sleeper = copy @dig.sleeper
  night = @saved.change(it => it.pass_night()) else return
  for next in shots_of(sleeper, night, @dig) {
    @playing = next
    await sleep(next.duration)
  }

  @playing = none
}

pub fn skip_ahead() {
  call_the_cow.stop()
  @playing = none
}
