// What the world is waiting for, and which of those the player is aiming at.
import icons { Icon }
import storage
import widgets/dialog
import ./game
import ./portrait { Portrait }
import ./rules/sleeper { most_growth_in_a_life }
import ./rules/wishes { Need, Wish }

live chosen = storage.slot<Text>("aim", "")

pub live granted =
  Wish.all.filter(wish => not game.is_watching and wish.granted_by(game.herd) is not none)

live waiting = Wish.all.filter(wish => not @granted.has(wish))
pub live aim = @waiting.first_where(wish => wish.name == @chosen.value) else @waiting.first()

fn describe(need: Need) -> Text {
  "{need.part.title} {if need.is_limit { "≤" } else { "≥" }} {need.size}%"
}

pub view Aim() {
  live news = @granted.filter(wish => wish.granted_by(game.herd) == game.herd.size - 1)

  if game.shot.is_free() and not @news.is_empty() {
    for wish in @news {
      <p class="news"><b>"The first {wish.name}! "</b>"{game.world.kin.name} {wish.deed}."</p>
    }
  } else if @aim is some(wish) {
    <p>"The world waits for its first " <b>{wish.name}</b> ", who will bring {wish.gift}."</p>
    <div class="needs">
      for need in wish.needs() key need.part {
        is_met = need.is_met_by(game.shot.sleeper.build)
        <span class="badge" class.success={is_met}>
          {describe(need)}
          if is_met {
            <span role="img" aria-label="met"><Icon name={icons.check}/></span>
          }
        </span>
      }
    </div>
    if wish.needs().any(need => need.is_limit and not need.is_met_by(game.shot.sleeper.build)) {
      <small id="outgrown">
        "Parts never shrink, so this needs another sleeper. Choose one in the pasture."
      </small>
    }
  } else {
    <p class="news">
      <b>"The world is whole. "</b>"The glacier is still full, so make what you like."
    </p>
  }
}

pub view Wishes(on.close) {
  <dialog.Dialog class="gallery" aria-label="The world’s wishes" on.close={on.close()}>
    <header><h2>"The world’s wishes"</h2><button on.click={on.close()}>"Close"</button></header>
    <p>
      "Free a creature of the right shape, in any order. "
      "A part grows by at most {most_growth_in_a_life} points in one life, so some take two generations."
    </p>
    <ul>
      for wish in Wish.all {
        first = wish.granted_by(game.herd).map(number => game.herd[number])
        <li id="wish-{wish.name}" class.unborn={first is none}>
          if first is some(creature) {
            <Portrait build={creature.build} hue={creature.kin.hue}/>
            <h3>"The first {wish.name}"</h3>
            <p>"{creature.kin.name} {wish.deed}."</p>
          } else {
            <Portrait build={wish.likeness()} hue={205}/>
            <h3>"The first {wish.name}"</h3>
            <p>
              for need in wish.needs() key need.part { <small>{describe(need)}</small> }
            </p>
            <button
              class.primary={@aim == wish}
              on.click={
                @chosen.set(wish.name)
                on.close()
              }
            >
              "Aim for {wish.name}"
            </button>
          }
        </li>
      }
    </ul>
  </dialog.Dialog>
}
