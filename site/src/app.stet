import icons { Icon }
import widgets/dialog
import ./controls { Controls }
import ./game
import ./herd { Pasture, WhoIsNext }
import ./parts { Parts }
import ./rules/wishes { Wish }
import ./stage { Stage }
import ./story { descent_of, hour_of, narration_of }
import ./wishing { Aim, Wishes }

view Page() {
  var shows_pasture = false
  var shows_wishes = false

  <main class="dark">
    <div class="scene"><Stage/></div>
    <aside>
      <h1>"Licked Out of the Ice"</h1>
      <section>
        <h2 id="hour">{hour_of(game.shot)}</h2>
        <p id="narration" role="status">{narration_of(game.shot)}</p>
        if game.shot.beat == :gone { <WhoIsNext/> } else { <Controls/> }
      </section>
      <section>
        <div class="heading" id="sleeper">
          <h2>{game.world.kin.name}</h2>
          <small>{descent_of(game.world.kin)}</small>
        </div>
        <Parts/>
      </section>
      <section><Aim/></section>
      <footer>
        <button class="ghost" on.click={@shows_pasture = true}>
          <Icon name={icons.paw_print}/>"Pasture ({game.herd.size})"
        </button>
        <button class="ghost" on.click={@shows_wishes = true}>
          <Icon name={icons.sparkles}/>"Wishes ({wishing.granted.size}/{Wish.all.size})"
        </button>
      </footer>
    </aside>
    if @shows_pasture { <Pasture on.close={@shows_pasture = false}/> }
    if @shows_wishes { <Wishes on.close={@shows_wishes = false}/> }
    <dialog.ConfirmDialog/>
  </main>
}
