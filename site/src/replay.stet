// Shows a night that has already been settled, a shot at a time, and gives nothing away early.
import ./rules/kin { Creature }
import ./rules/riddling { Riddling }
import ./rules/world { World }
import ./shots { Shot, shots_of }

// What a night can change that isn't in its shots, as it stood before the night.
data Dusk { herd: List<Creature> = [], riddling: Riddling = Riddling() }

pub type Film { dusk: Dusk, shots: List<Shot> }

pub var playing: Shot? = none
var dusk = Dusk {}

// The page is never left on a shot of a replay that has stopped.
tested claim @playing is none or play.running

// Passes a night in `world`, unless its sleeper has left.
pub fn film_night(edit world: World) -> Film? {
  sleeper = copy world.dig.sleeper
  before = Dusk { herd: world.herd, riddling: world.riddling }
  night = try world.pass_night()
  Film { dusk: before, shots: shots_of(sleeper, night, world.dig) }
}

pub action play(film: Film) {
  restart if running

  @dusk = film.dusk
  for next in film.shots {
    @playing = next
    await sleep(next.duration)
  }

  @playing = none
}

pub fn skip_ahead() {
  play.stop()
  @playing = none
}

// This changes at most twice in a night, so a large herd isn't gone through again for every shot.
live is_before_leaving = @playing is some(shot) and not shot.is_free()

// The herd stays as it was at dusk until the creature is seen to leave the ice.
pub fn herd_so_far(world: World) -> List<Creature> {
  if @is_before_leaving { @dusk.herd } else { world.herd }
}

// The try and the records stay as they were at dusk until the win or the loss has been seen.
pub fn riddling_so_far(world: World) -> Riddling {
  (some(shot), some(attempt)) = (@playing, world.riddling.attempt) else return world.riddling
  if shot.has_reached(attempt.verdict) { world.riddling } else { @dusk.riddling }
}
