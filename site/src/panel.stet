// The panel beside the picture, which is either the player's or the raven's.
import icons { Icon }
import ./controls { Controls, TakeBackNight }
import ./game
import ./herd { WhoIsNext }
import ./parts { Parts }
import ./rules/wishes { Wish }
import ./story { descent_of, hour_of, narration_of }
import ./trying { Outcome, Standing }
import ./watching { StepOn, ravens_narration }
import ./wishing { Aim }

pub type Popup = pasture | wishes | riddles | help

type Buttons = controls | who_is_next | step_on
type Section = outcome | sleeper | aim | galleries

// What a panel holds below the hour, from the top down.
data Contents { narration: Text, buttons: Buttons, sections: List<Section> }

fn players_panel() -> Contents {
  Contents {
    narration: narration_of(game.shot),
    buttons: if game.shot.beat == :gone { :who_is_next } else { :controls },
    sections: [:outcome, :sleeper, :aim, :galleries],
  }
}

fn ravens_panel() -> Contents {
  Contents { narration: ravens_narration(), buttons: :step_on, sections: [:sleeper] }
}

// One view draws both, so that what they share stays in place as the watching begins and ends. A
// screen reader then hears the narration change, and the gauges slide.
pub view Panel(on.open: Popup) {
  live contents = if game.is_watching { ravens_panel() } else { players_panel() }

  <aside>
    <h1>"Licked Out of the Ice"</h1>
    if game.is_save_unreadable {
      <section id="unreadable" role="alert">
        <h2>"Your saved world couldn’t be read"</h2>
        <p>"This is a new one, and playing it will replace the old."</p>
      </section>
    }
    <section>
      <div class="heading"><h2 id="hour" tabindex="-1">{hour_of(game.shot)}</h2><Standing/></div>
      <p id="narration" role="status">{@contents.narration}</p>
      match @contents.buttons {
        :controls => {
          <Controls/>
          <TakeBackNight/>
        }
        :who_is_next => <WhoIsNext/>
        :step_on => <StepOn/>
      }
    </section>
    for section in @contents.sections {
      match section {
        :outcome => <Outcome/>
        :sleeper => <Sleeper/>
        :aim => if game.shows_wishes { <section><Aim/></section> }
        :galleries => <Galleries on.open={on.open(value)}/>
      }
    }
  </aside>
}

view Sleeper() {
  <section>
    <div class="heading" id="sleeper">
      <h2>{game.world.kin.name}</h2>
      <small>{descent_of(game.world.kin)}</small>
    </div>
    <Parts/>
  </section>
}

view Galleries(on.open: Popup) {
  <footer>
    <button class="ghost" on.click={on.open(:pasture)}>
      <Icon name={icons.paw_print}/>"Pasture ({game.herd.size})"
    </button>
    <button class="ghost" on.click={on.open(:wishes)}>
      <Icon name={icons.sparkles}/>"Wishes ({wishing.granted.size}/{Wish.all.size})"
    </button>
    if game.has_raven {
      <button class="ghost" id="riddles" on.click={on.open(:riddles)}>
        <Icon name={icons.bird}/>"Riddles"
      </button>
    }
  </footer>
}
