// The salt that's left, and the buttons that end an evening or go back to one.
import icons { Icon }
import ./game
import ./replay
import ./rules/dig { pinches_in_an_evening }

pub view Controls() {
  live left = if game.is_evening { game.dig.pinches_left() } else { 0 }

  <div class="salt">
    <span class="pinches" aria-hidden="true">
      for pinch in 0..pinches_in_an_evening { <i class.spent={pinch >= @left}></i> }
    </span>
    <span id="salt-left">{@left.with_noun("pinch", "pinches")}</span>
  </div>
  <div class="buttons">
    <button class="primary" disabled={not game.is_evening} on.click={game.call_the_cow()}>
      <Icon name={icons.moon}/>"Call the cow"
    </button>
    if game.is_playing {
      <button on.click={replay.skip_ahead()}><Icon name={icons.fast_forward}/>"Skip"</button>
    } else {
      <button disabled={game.dig.pinches.is_empty()} on.click={game.take_back_pinch()}>
        <Icon name={icons.undo_2}/>"Undo"
      </button>
    }
  </div>
}

pub view TakeBackNight() {
  <button disabled={not game.can_take_back_night} on.click={game.take_back_night()}>
    <Icon name={icons.rewind}/>"Take back the night"
  </button>
}
