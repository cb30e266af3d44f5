// How each part of the sleeper is coming along.
import icons { Icon }
import ./game
import ./rules/book { riddle_at }
import ./rules/build { Part, largest }
import ./rules/hold { ice_on, percent_clear }
import ./rules/riddle { range_width }
import ./story { span_of }
import ./wishing

pub view Parts() {
  live sleeper = game.shot.sleeper
  live aim = if game.shows_wishes { wishing.aim } else { none }

  fn note_on(part: Part) -> Text {
    if game.shot.is_free() { return "free" }
    if @sleeper.is_uncovered(part) {
      growth = @sleeper.next_growth(part)
      return if growth == 0 { "full grown" } else { "+{growth} next" }
    }

    clear = percent_clear(part, game.shot.ice, game.footprint)
    if clear == 0 { "frozen" } else { "{clear}% clear" }
  }

  <ul aria-label="The sleeper's parts">
    for part in Part.all {
      size = @sleeper.build.size_of(part)
      wanted = if game.riddling.attempt is some(attempt) {
        riddle_at(attempt.number).range_of(part)
      } else {
        none
      }
      <li id="part-{part.name}" class.warm={@sleeper.is_uncovered(part)}>
        <span>{part.title}</span>
        <span class="gauge" aria-hidden="true">
          <span class="fill" style.width="{size * 100 / largest}%"></span>
          if @aim?.needs().first_where(need => need.part == part) is some(goal) {
            <span class="goal" style.left="{goal.size * 100 / largest}%"></span>
          }
          if wanted is some(range) {
            <span
              class="range"
              style.left="{F64(range.low * 100) / F64(largest)}%"
              style.width="{range_width * 100 / largest}%"
            ></span>
          }
        </span>
        <span class="size">"{size}%"</span>
        <small>{note_on(part)}</small>
        if ice_on(part, game.shot.ice, game.footprint) > 0 {
          <span
            class="held"
            role="img"
            aria-label="touches ice"
            data-tip="Ice still holds this part"
          >
            <Icon name={icons.snowflake}/>
          </span>
        }
        if wanted is some(range) {
          <span class="wanted" class.met={range.is_met_by(@sleeper.build)}>
            "wants {span_of(range)}"
            if range.is_met_by(@sleeper.build) {
              <span role="img" aria-label="met"><Icon name={icons.check}/></span>
            }
          </span>
        }
      </li>
    }
  </ul>
}
