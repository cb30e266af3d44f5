// A few small noises, which are off until the player asks for them.
import browser
import icons { Icon }
import ./game
import ./shots { Beat }

var audio: AudioContext? = none
var is_on = false

live beat = game.shot.beat
live pinches = game.dig.pinches.size

pub view SoundSwitch() {
  <button
    class="icon"
    aria-label="Sound"
    data-tip="Sound"
    aria-pressed={@is_on}
    on.click={switch_sound()}
  >
    <Icon name={if @is_on { icons.volume_2 } else { icons.volume_x }}/>
  </button>
}

fn switch_sound() {
  if @audio is none and window.supports("AudioContext") { @audio = AudioContext() }
  @is_on = not @is_on
  chime([523.25])
}

task follow_the_salt {
  restart on @pinches

  if @pinches > 0 { slide(2600.0, 3400.0, 0.05, volume: 0.04) }
}

task follow_the_night {
  restart on @beat

  play(@beat)
}

fn play(beat: Beat) {
  match beat {
    :lapping(_, cells_fallen) => {
      slide(140.0 + F64(Random.below(80)), 520.0, 0.16)
      for shard in 0..min(cells_fallen, 12) {
        pitch = 1500.0 + F64(Random.below(2000))
        slide(pitch, pitch, 0.25, delay: 0.05 * F64(shard), volume: 0.04)
      }
    }
    :growing(_) => slide(196.0, 392.0, 1.2)
    :leaving => chime([392.0, 523.25, 659.25, 783.99, 1046.5])
    :evening | :reaching | :dawn | :gone => return
  }
}

fn chime(pitches: [F64]) {
  for at, pitch in pitches { slide(pitch, pitch, 0.9, delay: 0.14 * F64(at)) }
}

// One note, which fades as it slides between two pitches. Those are in hertz.
fn slide(from: F64, to: F64, seconds: F64, delay: F64 = 0.0, volume: F64 = 0.12) {
  if not @is_on { return }
  context = @audio else return
  start = context.current_time + delay
  tone = OscillatorNode(context, type: :sine)
  tone.frequency.set_value_at_time(from, start)
  tone.frequency.exponential_ramp_to_value_at_time(to, start + seconds)
  fader = GainNode(context, gain: 0.0)
  fader.gain.set_value_at_time(0.0, start)
  fader.gain.linear_ramp_to_value_at_time(volume, start + 0.01)
  fader.gain.exponential_ramp_to_value_at_time(0.001, start + seconds)
  tone.connect(fader)
  fader.connect(context.destination)
  tone.start(start)
  tone.stop(start + seconds)
}
