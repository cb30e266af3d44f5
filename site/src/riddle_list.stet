// The raven's list of riddles.
import icons { Icon }
import widgets/dialog
import ./game
import ./portrait { Portrait }
import ./ravens_world
import ./rules/book { RiddleNumber, riddle_at, riddle_count }
import ./story { count_of_nights, span_of }
import ./trying { start_riddle }

pub view Riddles(on.close) {
  live listed = game.riddling.listed()
  live first_unsolved = @listed.first_where(number => game.riddling.record_of(number) is none)

  // Another tab can take back the night that brought the raven.
  task leave_with_the_raven {
    run while not game.has_raven

    on.close()
  }

  fn start(number: RiddleNumber) {
    if await start_riddle(number) { await on.close() }
  }

  fn watch(number: RiddleNumber) {
    ravens_world.watch(number)
    Window.scroll_into_view("stage")
    on.close()
  }

  <dialog.Dialog class="gallery" aria-label="The raven’s riddles" on.close={on.close()}>
    <header>
      <h2>"The raven’s riddles"</h2>
      <button on.click={on.close()}>"Close"</button>
      <p>
        "Grow this very shape, in so many nights. "
        <span id="solved-count">
          "You’ve solved {game.riddling.solved_count()} of {riddle_count}."
        </span>
      </p>
    </header>
    <ul>
      for number in @listed {
        riddle = riddle_at(number)
        record = game.riddling.record_of(number)
        <li id="riddle-{number}">
          <Portrait build={riddle.likeness()} hue={riddle.hue}/>
          <div class="heading">
            <h3>"Riddle {number}"</h3>
            if record is some(nights) and riddle.earns_feather(nights) {
              <span class="feather"><Icon name={icons.feather}/>"Feather"</span>
            }
          </div>
          <p>
            for range in riddle.ranges key range.part {
              <small>"{range.part.title} {span_of(range)}"</small>
            }
            <small>"Limit: {count_of_nights(riddle.limit())}"</small>
            <small class.record={record is not none}>
              {record.map(nights => "Record: {count_of_nights(nights)}") else "Unsolved"}
            </small>
          </p>
          <button
            class.primary={record is none}
            aria-label="Start riddle {number}"
            autofocus={number == @first_unsolved}
            on.click={await start(number)}
          >
            "Start"
          </button>
          <button aria-label="Watch the raven: riddle {number}" on.click={watch(number)}>
            "Watch the raven"
          </button>
        </li>
      }
    </ul>
  </dialog.Dialog>
}
