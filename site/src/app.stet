import icons { Icon }
import widgets/dialog
import widgets/shortcuts
import widgets/tooltips
import ./game
import ./help { Help, Shortcut }
import ./herd { Pasture }
import ./panel { Panel, Popup }
import ./ravens_world
import ./replay
import ./riddle_list { Riddles }
import ./sound { SoundSwitch }
import ./stage { Stage }
import ./watching { RavensFrame, go_back }
import ./wishing { Wishes }

var popup: Popup? = none
var listener = shortcuts.Listener()

fn run(shortcut: Shortcut) {
  if game.is_watching { run_while_watching(shortcut) } else { run_in_own_dig(shortcut) }
}

fn run_in_own_dig(shortcut: Shortcut) {
  match shortcut {
    :call => game.call_the_cow()
    :undo => game.take_back_pinch()
    :take_back_night => game.take_back_night()
    :skip => replay.skip_ahead()
    :help => @popup = :help
    :stop_watching => return
  }
}

fn run_while_watching(shortcut: Shortcut) {
  match shortcut {
    :call => ravens_world.show_night()
    :skip => replay.skip_ahead()
    :stop_watching => go_back()
    :help => @popup = :help
    :undo | :take_back_night => return
  }
}

view Page() {
  <main class="dark" on.keydown={if @listener.press(event, help.commands) is some(id) { run(id) }}>
    <div class="scene">
      <Stage/>
      if game.is_watching { <RavensFrame/> }
      <div class="corner">
        <SoundSwitch/>
        <button
          class="icon"
          aria-label="How it goes"
          data-tip="How it goes"
          on.click={@popup = :help}
        >
          <Icon name={icons.circle_question_mark}/>
        </button>
      </div>
    </div>
    <Panel on.open={@popup = value}/>
    if @popup == :pasture { <Pasture on.close={@popup = none}/> }
    if @popup == :wishes { <Wishes on.close={@popup = none}/> }
    if @popup == :riddles { <Riddles on.close={@popup = none}/> }
    if @popup == :help { <Help on.close={@popup = none}/> }
    <dialog.ConfirmDialog/>
    <tooltips.Tooltips/>
  </main>
}
