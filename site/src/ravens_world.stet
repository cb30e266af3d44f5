// The world in which the raven plays its answer to a riddle. It's never saved.
import ./replay
import ./rules/book { RiddleNumber, riddle_at }
import ./rules/riddling { Attempt }
import ./rules/world { World }

// This is none unless the player is watching.
pub var watched: World? = none

pub fn watch(number: RiddleNumber) {
  claim never uses Storage.set

  replay.skip_ahead()
  var world = World.for_the_raven(number)
  lay_pinches(edit world)
  @watched = world
}

pub fn show_night() {
  claim never uses Storage.set

  if replay.playing is not none { return }
  var world = @watched else return
  film = replay.film_night(edit world) else return
  lay_pinches(edit world)
  @watched = world
  replay.play(film)
}

pub fn stop_watching() {
  claim never uses Storage.set

  if @watched is not none { replay.skip_ahead() }
  @watched = none
}

fn lay_pinches(edit world: World) {
  some(Attempt { number, verdict: :open }) = world.riddling.attempt else return
  for cell in riddle_at(number).answer[world.dig.sleeper.day - 1] { world.sprinkle(cell) }
}
