// The state of the game, and all that the player can do to it.
import storage
import ./rules/dig { Dig }
import ./rules/footprint { Footprint }
import ./rules/grid { Cell }
import ./rules/world { World }
import ./shots { Shot, shots_of }

live saved = storage.slot("world", World(), on.outside_change: skip_ahead())
var playing: Shot? = none

// The page is never left on a shot of a replay that has stopped.
tested claim @playing is none or replay.running

pub live is_save_unreadable = @saved.is_unreadable
pub live world = @saved.value
pub live dig = @world.dig
live is_free = @dig.is_free()

// While a night is being shown, `dig` is already at its end. So whatever is drawn comes from this.
pub live shot = @playing else Shot.at_rest(@dig, @is_free)
live shown_sleeper = @shot.sleeper
pub live footprint = Footprint(@shown_sleeper)
pub live is_playing = @playing is not none
pub live is_evening = @shot.beat == :evening

// This leaves out a creature that's free already, but hasn't yet been seen to leave the ice.
pub live herd = if @is_free and not @shot.is_free() {
  @world.herd[..max(@world.herd.size - 1, 0)]
} else {
  @world.herd[..]
}

pub fn sprinkle(cell: Cell) {
  if @is_evening { @saved.change(it => it.sprinkle(cell)) }
}

pub fn take_back_pinch() {
  if @is_evening { @saved.change(it => it.take_back_pinch()) }
}

// The night is saved before the replay starts, because saving can bring news from another tab, and
// that stops any replay.
pub fn call_the_cow() {
  if not @is_evening { return }
  shots = @saved.change(it => {
    sleeper = copy it.dig.sleeper
    it.pass_night().map(night => shots_of(sleeper, night, it.dig))
  })

  replay(shots else return)
}

action replay(shots: List<Shot>) {
  restart if running

  for next in shots {
    @playing = next
    await sleep(next.duration)
  }

  @playing = none
}

// Turns to the young of the herd's creature at `parent`, or else to a stranger. Returns false if
// that would lose work on any dig but `given_up`.
pub fn turn_to(parent: Int?, given_up: Dig? = none) -> ignorable Bool {
  seed = Random.below(1_000_000)
  has_turned = @saved.change(it => match parent {
    some(number) => it.turn_to_young(number, seed, given_up: given_up)
    none => it.turn_to_stranger(seed, given_up: given_up)
  })

  if has_turned { skip_ahead() }
  has_turned
}

pub fn skip_ahead() {
  replay.stop()
  @playing = none
}
