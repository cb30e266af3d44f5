import widgets/dialog
import widgets/shortcuts { Command }
import ./rules/book { riddle_count }
import ./rules/dig { pinches_in_an_evening }
import ./rules/sleeper { warmth }

pub type Shortcut = call | undo | take_back_night | skip | stop_watching | help

pub const commands: List<Command<Shortcut>> = [
  Command { id: :call, label: "Call the cow", keys: "c" },
  Command { id: :undo, label: "Take back a pinch", keys: "u" },
  Command { id: :take_back_night, label: "Take back the night", keys: "b" },
  Command { id: :skip, label: "Skip the night", keys: "s" },
  Command { id: :stop_watching, label: "Stop watching the raven", keys: "escape" },
  Command { id: :help, label: "Show this help", keys: "?" },
]

pub view Help(on.close) {
  <dialog.Dialog class="help" aria-label="How it goes" on.close={on.close()}>
    <header><h2>"How it goes"</h2><button on.click={on.close()}>"Close"</button></header>
    <p>
      <b>"Evening. "</b>
      "You have {pinches_in_an_evening} pinches of salt. Tap or drag on the ice, or Tab to it and use the arrow keys and Space. "
      "The pink ring shows where her tongue will start, and how far one lick can reach."
    </p>
    <p>
      <b>"Night. "</b>
      "She always licks the saltiest ice in reach, and works her way toward any that’s further off. "
      "Brine runs down from a good lick, and she’ll go after that too."
    </p>
    <p>
      <b>"Morning. "</b>
      "A part is uncovered once half of it is clear. Her breath is worth {warmth} points of growth, shared by all the uncovered parts. "
      "To give them time, you can call her with no salt at all."
    </p>
    <p>
      <b>"Walking free. "</b>
      "The creature leaves as soon as it touches no ice that’s joined to the glacier, on the right. "
      "A snowflake marks each part that still does, and yellow rings mark the last scraps that hold it."
    </p>
    <p>
      <b>"Taking back the night. "</b>
      "Once a night has been shown or skipped, you can go back to its evening, with the pinches still laid, and change them. Any that you’ve laid since are dropped. "
      "It’s only for the latest night, and only until you turn to another sleeper. "
      "A creature that it freed goes back into the ice. In a riddle the night isn’t counted, though you keep any record that it set."
    </p>
    <p>
      <b>"Riddles. "</b>
      "Once the herd has a creature, the raven sets {riddle_count} riddles: free its sleeper within the limit, with each named part in its range. "
      "Every call of the cow is a night, with salt or without. "
      "You lose if a part outgrows its range, if the nights run out, or if it walks free with a part too small. "
      "Your record is your fewest nights, and taking no more than the raven earns a feather."
    </p>
    <p>
      <b>"Watching the raven. "</b>
      "Each riddle in the list can show the raven’s answer, an evening at a time. C steps on, and your own dig waits as you left it."
    </p>
    <shortcuts.Sheet commands={commands}/>
  </dialog.Dialog>
}
