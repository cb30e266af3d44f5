// What the panel says about a try at a riddle.
import icons { Icon }
import ./game
import ./herd { ask_to_turn_to }
import ./rules/book { RiddleNumber, riddle_at }
import ./rules/riddling { Attempt }
import ./story { count_of_nights }

// Returns false if the player would rather keep their dig.
pub fn start_riddle(number: RiddleNumber) -> Bool {
  has_started = await ask_to_turn_to(:riddle(number))

  // On a phone, this also brings the ice back into view.
  if has_started { Window.focus("stage") }
  has_started
}

pub view Standing() {
  attempt = game.riddling.attempt else return
  left = riddle_at(attempt.number).nights_left(game.shot.sleeper)

  <b id="standing">
    "Riddle {attempt.number}: "
    match attempt.verdict {
      :open => "{count_of_nights(left)} left"
      :solved(_) => "solved"
      :overgrown(_) | :out_of_nights | :too_small(_) => "lost"
    }
  </b>
}

fn news_of(attempt: Attempt) -> Text {
  riddle = riddle_at(attempt.number)
  ravens = "The raven takes {count_of_nights(riddle.ravens_nights())}."
  match attempt.verdict {
    :open => "Free it with each marked part in range. {ravens}"
    :solved(nights) => "Solved in {count_of_nights(nights)}! "
      + if riddle.earns_feather(nights) { "That earns a feather." } else { ravens }
    :overgrown(part) => "Lost: the {part.name} grew too large."
    :out_of_nights => "Lost: the nights ran out."
    :too_small(part) => "Lost: it walked free with the {part.name} too small."
  }
}

pub view Outcome() {
  attempt = game.riddling.attempt else return
  is_lost = attempt.verdict is not :open | :solved(_)

  <section>
    <p id="outcome" role="status" class.over={attempt.verdict != :open}>{news_of(attempt)}</p>
    if is_lost {
      if not game.shot.is_free() { <p>"You can carry on with it as an ordinary dig."</p> }
      <button on.click={_ = await start_riddle(attempt.number)}>
        <Icon name={icons.rotate_ccw}/>"Try again"
      </button>
    }
  </section>
}
