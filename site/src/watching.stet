// What the page shows and says while the player is watching the raven.
import icons { Icon }
import ./game
import ./ravens_world
import ./replay
import ./rules/build { Part }
import ./story { count_of_nights, join_with_and, narration_of }

// The focus goes where one press too many can't make a move in the player's dig.
pub fn go_back() {
  ravens_world.stop_watching()
  Window.focus("hour")
}

// The way back is below the ice, so that the second half of a double click lands on nothing.
pub view RavensFrame() {
  <div class="frame"></div>
  <div class="banner">
    <p id="watching"><b>"You’re watching the raven. "</b>"This isn’t your dig."</p>
    <button class="primary" autofocus={game.shot.beat == :gone} on.click={go_back()}>
      "Back to my dig"
    </button>
  </div>
}

// It's one button, so that it keeps the focus from each evening to the next.
pub view StepOn() {
  if game.shot.beat == :gone { return }
  <button
    class="primary"
    autofocus
    on.click={if game.is_playing { replay.skip_ahead() } else { ravens_world.show_night() }}
  >
    if game.is_playing {
      <Icon name={icons.fast_forward}/>"Skip"
    } else {
      <Icon name={icons.moon}/>"Show the night"
    }
  </button>
}

pub fn ravens_narration() -> Text {
  if game.shot.is_free() and game.riddling.attempt?.verdict is some(:solved(nights)) {
    return "That’s the raven’s answer, in {count_of_nights(nights)}. Your own dig is as you left it."
  }

  if not game.is_evening { return narration_of(game.shot) }
  pinches = game.dig.pinches
  if pinches.is_empty() {
    return "The raven lays no salt this evening, and lets it grow."
  }

  parts = Part.all.filter(part => pinches.any(cell => game.footprint.parts_at(cell).has(part)))
  var places = parts.map(part => "over the {part.name}")
  if pinches.any(cell => game.footprint.parts_at(cell).is_empty()) {
    places.push("in a line, to saw it off the glacier")
  }

  "The raven lays {pinches.size.with_noun("pinch", "pinches")} {join_with_and(places)}."
}
