// The creatures that have walked free, and the choice of who's next.
import icons { Icon }
import widgets/dialog
import ./controls { TakeBackNight }
import ./game
import ./portrait { Portrait }
import ./rules/dig { Dig }
import ./rules/world { Next }
import ./story { descent_of, features_of }

// A press that was meant for Skip may come at any time after the night has ended. So some words
// that do nothing take Skip's side of the panel, and the focus.
pub view WhoIsNext() {
  <div class="choices">
    <p class="freed" tabindex="-1" autofocus on.keydown.space={event.prevent_default()}>
      <Icon name={icons.paw_print}/>"{game.world.kin.name} has joined the herd."
    </p>
    <button class="primary" on.click={game.turn_to(:young(game.herd.size - 1))}>
      "Thaw {game.world.kin.name}’s young"
    </button>
    <button on.click={game.turn_to(:stranger)}>"Thaw a stranger"</button>
    <TakeBackNight/>
  </div>
}

// Turns to `next`, after asking if that would lose any work. Returns false if the player says no.
pub fn ask_to_turn_to(next: Next) -> Bool {
  // Another tab may move on while the question is open, and then it has to be asked afresh.
  var given_up: Dig? = none
  while game.turn_to(next, given_up: given_up) == :would_lose_work {
    given_up = game.dig
    is_sure = await dialog.confirm(
      "Leave {game.world.kin.name} in the ice?",
      detail: "The licking so far, and all that has grown, will be lost.",
      accept: "Leave it",
      is_destructive: true,
    )
    if not is_sure { return false }
  }

  true
}

pub view Pasture(on.close) {
  fn choose(next: Next) {
    if await ask_to_turn_to(next) { await on.close() }
  }

  <dialog.Dialog class="gallery" aria-label="The pasture" on.close={on.close()}>
    <header><h2>"The pasture"</h2><button on.click={on.close()}>"Close"</button></header>
    if game.herd.is_empty() {
      <p>"Nobody grazes here yet. Free {game.world.kin.name} from the ice to begin the herd."</p>
    } else {
      <p>"Each has left young in the glacier, which start with its proportions."</p>
    }
    <ul>
      for number, creature in game.herd key number {
        <li>
          <Portrait build={creature.build} hue={creature.kin.hue}/>
          <h3>{creature.kin.name}</h3>
          <small>{descent_of(creature.kin)}</small>
          <p>{features_of(creature.build)}</p>
          <button
            aria-label="Thaw its young: {creature.kin.name}"
            on.click={await choose(:young(number))}
          >
            "Thaw its young"
          </button>
        </li>
      }
    </ul>
    <button on.click={await choose(:stranger)}>"Find a stranger in the glacier"</button>
  </dialog.Dialog>
}
