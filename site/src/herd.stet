// The creatures that have walked free, and the choice of who's next.
import browser
import widgets/dialog
import ./game
import ./paint/creature { draw_creature }
import ./paint/pen { placed }
import ./rules/anatomy { Pose, figure_of }
import ./rules/point { xy }
import ./rules/world { Creature }
import ./story { descent_of, features_of }

const portrait_size = xy(400.0, 300.0)

pub view WhoIsNext() {
  <div class="choices">
    <button class="primary" autofocus on.click={game.turn_to(game.herd.size - 1)}>
      "Thaw {game.world.kin.name}’s young"
    </button>
    <button on.click={game.turn_to(none)}>"Thaw a stranger"</button>
  </div>
}

pub view Pasture(on.close) {
  fn choose(parent: Int?) {
    if game.has_begun {
      is_sure = await dialog.confirm(
        "Leave {game.world.kin.name} in the ice?",
        detail: "The licking so far, and all that has grown, will be lost.",
        accept: "Leave it",
        is_destructive: true,
      )
      if not is_sure { return }
    }

    game.turn_to(parent)
    await on.close()
  }

  <dialog.Dialog class="gallery" aria-label="The pasture" on.close={on.close()}>
    <header><h2>"The pasture"</h2><button on.click={on.close()}>"Close"</button></header>
    if game.herd.is_empty() {
      <p>"Nobody grazes here yet. Free {game.world.kin.name} from the ice to begin the herd."</p>
    } else {
      <p>"Each has left young in the glacier, which start with its proportions."</p>
    }
    <ul>
      for number, creature in game.herd key number {
        <li>
          <canvas
            width="400"
            height="300"
            role="img"
            aria-label={creature.kin.name}
            on.mount={draw_portrait(element, creature)}
          ></canvas>
          <h3>{creature.kin.name}</h3>
          <small>{descent_of(creature.kin)}</small>
          <p>{features_of(creature.build)}</p>
          <button aria-label="Thaw its young: {creature.kin.name}" on.click={await choose(number)}>
            "Thaw its young"
          </button>
        </li>
      }
    </ul>
    <button on.click={await choose(none)}>"Find a stranger in the glacier"</button>
  </dialog.Dialog>
}

fn draw_portrait(canvas: HTMLCanvasElement, creature: Creature) {
  pen = canvas.get_context("2d") else return
  figure = figure_of(creature.build, Pose { stride: 9.0 })
  bounds = figure.bounds()
  fit = (portrait_size * 0.94).over(bounds.high - bounds.low)
  scale = min(fit.x, fit.y)
  pen.line_cap = :round
  pen.line_join = :round
  placed(pen, (portrait_size - (bounds.low + bounds.high) * scale) / 2.0, scale, () => {
    draw_creature(pen, figure, creature.kin.hue, true)
  })
}
