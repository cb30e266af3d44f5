// How each part of the sleeper is coming along.
import icons { Icon }
import ./game
import ./rules/build { Part, largest }
import ./rules/hold { ice_on, percent_clear }
import ./wishing

pub view Parts() {
  live sleeper = game.shot.sleeper

  fn note_on(part: Part) -> Text {
    if game.shot.is_free() { return "free" }
    if @sleeper.is_uncovered(part) {
      growth = @sleeper.next_growth(part)
      return if growth == 0 { "full grown" } else { "+{growth} next" }
    }

    clear = percent_clear(part, game.shot.ice, game.footprint)
    if clear == 0 { "frozen" } else { "{clear}% clear" }
  }

  <ul aria-label="The sleeper's parts">
    for part in Part.all {
      size = @sleeper.build.size_of(part)
      <li id="part-{part.name}" class.warm={@sleeper.is_uncovered(part)}>
        <span>{part.title}</span>
        <span class="gauge" aria-hidden="true">
          <span class="fill" style.width="{size * 100 / largest}%"></span>
          if wishing.aim?.needs().first_where(need => need.part == part) is some(goal) {
            <span class="goal" style.left="{goal.size * 100 / largest}%"></span>
          }
        </span>
        <span class="size">"{size}%"</span>
        <small>{note_on(part)}</small>
        if ice_on(part, game.shot.ice, game.footprint) > 0 {
          <span
            class="held"
            role="img"
            aria-label="touches ice"
            data-tip="Ice still holds this part"
          >
            <Icon name={icons.snowflake}/>
          </span>
        }
      </li>
    }
  </ul>
}
