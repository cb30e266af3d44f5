import icons { Icon }
import widgets/dialog
import widgets/shortcuts
import widgets/tooltips
import ./controls { Controls, TakeBackNight }
import ./game
import ./help { Help, Shortcut }
import ./herd { Pasture, WhoIsNext }
import ./parts { Parts }
import ./raven { Riddles }
import ./ravens_world
import ./replay
import ./rules/wishes { Wish }
import ./sound { SoundSwitch }
import ./stage { Stage }
import ./story { descent_of, hour_of, narration_of }
import ./trying { Outcome, Standing }
import ./watching { RavensFrame, StepOn, go_back, ravens_narration }
import ./wishing { Aim, Wishes }

type Popup = pasture | wishes | riddles | help

var popup: Popup? = none
var listener = shortcuts.Listener()

fn run(shortcut: Shortcut) {
  match shortcut {
    :call => if game.is_watching { ravens_world.show_night() } else { game.call_the_cow() }
    :undo => game.take_back_pinch()
    :take_back_night => game.take_back_night()
    :skip => replay.skip_ahead()
    :stop_watching => if game.is_watching { go_back() }
    :help => @popup = :help
  }
}

view Page() {
  <main class="dark" on.keydown={if @listener.press(event, help.commands) is some(id) { run(id) }}>
    <div class="scene">
      <Stage/>
      if game.is_watching { <RavensFrame/> }
      <div class="corner">
        <SoundSwitch/>
        <button
          class="icon"
          aria-label="How it goes"
          data-tip="How it goes"
          on.click={@popup = :help}
        >
          <Icon name={icons.circle_question_mark}/>
        </button>
      </div>
    </div>
    <aside>
      <h1>"Licked Out of the Ice"</h1>
      if game.is_save_unreadable {
        <section id="unreadable" role="alert">
          <h2>"Your saved world couldn’t be read"</h2>
          <p>"This is a new one, and playing it will replace the old."</p>
        </section>
      }
      <section>
        <div class="heading"><h2 id="hour" tabindex="-1">{hour_of(game.shot)}</h2><Standing/></div>
        <p id="narration" role="status">
          {if game.is_watching { ravens_narration() } else { narration_of(game.shot) }}
        </p>
        if game.is_watching {
          <StepOn/>
        } else if game.shot.beat == :gone {
          <WhoIsNext/>
        } else {
          <Controls/>
          <TakeBackNight/>
        }
      </section>
      if not game.is_watching { <Outcome/> }
      <section>
        <div class="heading" id="sleeper">
          <h2>{game.world.kin.name}</h2>
          <small>{descent_of(game.world.kin)}</small>
        </div>
        <Parts/>
      </section>
      if game.shows_wishes { <section><Aim/></section> }
      if not game.is_watching {
        <footer>
          <button class="ghost" on.click={@popup = :pasture}>
            <Icon name={icons.paw_print}/>"Pasture ({game.herd.size})"
          </button>
          <button class="ghost" on.click={@popup = :wishes}>
            <Icon name={icons.sparkles}/>"Wishes ({wishing.granted.size}/{Wish.all.size})"
          </button>
          if game.has_raven {
            <button class="ghost" id="riddles" on.click={@popup = :riddles}>
              <Icon name={icons.bird}/>"Riddles"
            </button>
          }
        </footer>
      }
    </aside>
    if @popup == :pasture { <Pasture on.close={@popup = none}/> }
    if @popup == :wishes { <Wishes on.close={@popup = none}/> }
    if @popup == :riddles { <Riddles on.close={@popup = none}/> }
    if @popup == :help { <Help on.close={@popup = none}/> }
    <dialog.ConfirmDialog/>
    <tooltips.Tooltips/>
  </main>
}
