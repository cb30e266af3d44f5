# Licked Out of the Ice

At the beginning of the world, an enormous cow stands beside a glacier full of unborn animals. You
salt the ice each evening, and she licks toward the taste. Whatever she uncovers starts to grow, so
an early ear can become immense. The game is to shape each sleeper by choosing what she uncovers and
when, and then to set it free. Your creatures grant the world's wishes, and answer a raven's
riddles.

## Starting it

It's a web page written in Stet, and drawn on a 2D canvas. Run this in the project's folder, and
open http://127.0.0.1:8080.

    stet run --watch

Your world is saved in the browser as you play, and its tabs share it. Sound is off until you turn
it on, and `?` shows the help.

## A first evening

Open the page on a new world, as a private window will give you. Audla is asleep in the ice, and the
panel says "Evening 1" and "16 pinches". Keep the mouse off the picture, since it would move your
hand.

1. Press Tab once, which takes you to the ice.
2. Press the right arrow ten times, and the down arrow once. The white ring is now on Audla's ears.
3. Press Space five times. The panel says "11 pinches".
4. Press C to call the cow, and watch her lick through "Night 1".
5. On "Morning 2", the panel says "Her breath grows the ears to 160%."
6. Then it's "Evening 2", and you have "16 pinches" again. The ears read "160%" and "+60 next", and
   every other part is still at "100%".

## How to play

**In the evening,** tap or drag on the ice to sprinkle up to 16 pinches of salt. **Undo**, or U,
takes back a pinch. Then **Call the cow**, or press C, with salt or without.

**At night,** she always licks the saltiest surface that her tongue can reach, which is seven cells
from where it last was. With no salt in reach she heads for the nearest, and licks lightly wherever
she lands on ice. With no salt anywhere, she rests. She has 48 licks a night. **Skip**, or S, goes
to the end of the night.

**In the morning,** the uncovered parts share 60 points of growth from her breath. A part is
uncovered once at least half of it is clear, and it grows only on the days after that. It can gain
200 points in one life, and can reach 500%. As it grows, it melts its own way through the ice.

**A creature walks free** exactly when none of its parts touches ice that's still joined to the
glacier. So lick all of it clear, or salt a line from top to bottom and saw its ice off. A snowflake
marks each part that's still held, and yellow rings mark the last cells that hold it.

A freed creature joins the herd in the pasture. You can then thaw its young, any earlier creature's
young, or a stranger. A young starts with its parent's proportions. If you'd be leaving a sleeper
that has had salt or a night, the page asks first.

**The world has eight wishes,** from a hare to a dragon. Free a creature of the right shape to grant
one, and it adds something to the picture, such as the moon.

### Taking back the night

**Take back the night**, or B, goes back to the evening on which the cow was last called, with that
evening's pinches still laid. It doesn't ask first, and it drops any pinches that you've laid since.
A creature that the night freed goes back into the ice. Its young goes too, along with any wish that
it alone had granted.

Only the latest night is offered, once it has been shown or skipped. The offer is saved with the
world. It ends when you use it or turn to another sleeper, as **Try again** does, and the button is
then grayed out.

### The raven's riddles

While the herd has a creature, a raven perches on the glacier with 100 riddles. **Riddles** lists
those that you've solved, and the first three that you haven't. Each has its own sleeper and block,
and asks for two to four parts in ranges that are 30 points wide. Two of those have to be woken on
different days.

You solve a riddle if its creature walks free within the limit, with every named part in range, both
ends included. The limit is the raven's own number of nights plus two, and each call of the cow is
one night, with the morning after it. Your record is your fewest nights, and taking no more than the
raven earns a feather.

A try is lost when a named part grows past its range, when the last night ends with the creature
still held, or when it walks free with a part too small. You can try again, or carry on with the
dig. Win or lose, a freed creature joins the herd under the herd's next name.

**Watch the raven** plays its answer an evening at a time, in a world of its own. C steps on, S
skips a night and Escape stops. Your dig, the pasture, the wishes and the offer to take back a night
are out of sight until you stop or reload.

## Limits

- Stet's pages are experimental, and this one has been tried only in Chromium.
- The picture ignores the browser's setting for reduced motion.
- After a night that frees the creature, the buttons that thaw are where Call the cow was. A late
  click there thaws the next sleeper, and then that night can't be taken back.
- A double click on a button that closes a list, such as a riddle's **Start**, can lay a pinch on
  the ice behind it. Undo takes that back.
- Holding C calls the cow night after night, and only the last of those can be taken back.
- Spreading two fingers on the ice in the evening lays salt, and doesn't zoom.
- The full list of riddles opens within a second on an ordinary computer. A slow phone may take two.
- A browser that's killed can lose its last minute of saves.
- A save is refused whole if it can't be read, or if it breaks a basic rule, as when a part has
  grown without being uncovered. The page says so and starts a new world, whose first save moves the
  old text to the storage key `world.unread`. The page can't bring that text back.
- Otherwise a save that's edited by hand is loaded as it is, even with loose ice, or a free creature
  that isn't in the herd. Play can't make either.
- Your records go with the world if it's erased or refused. A tab that's still running the page from
  before the riddles drops them when it saves, so reload any such tab.

## Fine points, and what's proved

The proofs reach as far as the calls that the page makes on its `World`, and don't rule out a panic.
They take the game's figures, such as the reach and the warmth, from the code, so those are only
tested.

### Licking

It's proved that she chooses where to lick as told above, and takes the nearest of equally salty
places. These are proved too:

- A lick thins any ice that it lands on, and never adds ice. It changes ice and salt only in its
  hollow, in the few rows below where brine can run, and where it cuts ice off.
- A night begins on the evening's ice, with each pinch laid once. Each lick starts where the last
  one ended, from one night to the next too.
- She stops as soon as the creature is free, and otherwise only when the salt or the licks run out.
- The replay's shots have every lick in order, with the sleeper as it was at dusk. They end with the
  creature leaving just when it's free.

Only tests cover her reach being a circle, a hollow's shape, the brine's path, and how much salt a
lick takes or moves.

### Growing

The block's face is a grid. A part has each cell whose middle is within half a cell of where it's
drawn, unless a part in front has that cell. A part that's wholly hidden keeps all of its cells.
Cells beyond the grid, in the sky, count as clear. A part that shows only there is all clear, but
counts as wholly hidden for what holds it and what its growth melts.

It's proved that only a part that was uncovered on an earlier day has grown, and that a young has
its parent's proportions. These are proved too:

- A part is uncovered just when it's half clear, at dawn or after the morning's growth. It stays so,
  even under more ice. A night whose licking frees the creature has no morning, and uncovers
  nothing.
- The cells in the grid that wake a part are those that hold it, unless it shows only in the sky. A
  new block covers them all.
- The parts that are uncovered by dawn get equal shares, rounded down. One that's full grown still
  takes its share, and nothing shrinks.
- A morning takes away just the ice that those parts grow into, and any that this cuts off. It melts
  no cell of a sleeping part, and leaves the rest of the ice and salt alone.

Only tests cover which cells a part has, whether it shows only in the sky, and the panel's exact
percent. They also check that a new sleeper lies within the grid, and never grows into the glacier
or the ground.

### Walking free

Ice is joined if a chain of icy cells, side by side, leads to the block's right edge. The ground
doesn't count. A creature is the sleeper of one dig, so two tries at a riddle give two, and names
repeat after 143.

The rule for walking free is proved. So are these:

- Loose ice falls at once, so no lick or morning leaves any. While there's none, just the parts that
  touch joined ice are picked for snowflakes, and only joined ice for rings.
- Only a night, or taking it back, changes the herd. If a block starts by holding its sleeper, that
  one is in the herd once while it's free, at its grown size, and never while it's held. Nobody else
  comes or goes.
- A sleeper that has had salt or a night is replaced only if it's free, or if its dig was given up
  just as it now stands.

Only tests check that a new block is all joined, and so holds its sleeper, and that each wish can be
granted by play. They also check which cells get rings. Those are the last two dozen or so on the
creature, or else the fewest that would free it, if that's no more than six.

### Taking back

It's proved that every night can be taken back until its offer ends, and that with no offer nothing
changes. Taking back gives that evening's ice, tongue, sleeper, pinches, try and herd. Calling the
cow again then gives the same licks, dig, try, herd and records.

So a riddle's night that's taken back isn't counted. The try is open again if that night lost or
solved it, and still lost if an earlier night did. Any record that it set stays, with its feather
and the riddle that it added to the list. If the only creature goes back, the raven leaves and its
list closes.

### Riddles

If two ways to lose come at once, the panel gives the first in the order above. While a try is open,
the panel shows the riddle in place of your wish, and its ranges stay on the gauges until you turn
to another sleeper. These are proved:

- A try begins on its riddle's own untouched block, and only once the herd has a creature. A young
  or a stranger has no riddle.
- A try is solved or lost just as told above, and the reason that's kept is true. It then stays as
  it ended, unless that night is taken back.
- A record changes only when an open try solves that riddle, and no move loses one or makes it
  worse.
- Starting to watch the raven, stepping on and stopping save nothing.

It's only tested, though for all 100, that the raven's pinches solve each riddle in the raven's
nights. So are a riddle's other promises, which ones are listed, the feather and the count of nights
left.

### The page

All that the page itself does is only tested, including its controls, saving and two tabs at once.

- A pinch lands on the cell that's drawn under the pointer, which is tried at six zooms and scales.
- If another tab moves on while the page is asking about a dig, the page asks afresh.
- No win or loss shows before the replay reaches it, and the young, the wishes and the raven follow
  the herd.
- After a freeing night, a late click where Skip was does nothing, and nor does another Enter or
  Space. Tab goes to the first button that thaws.
- While you watch the raven, your taps and keys leave your dig alone. On a small screen, the picture
  shrinks to keep the raven's banner below the block.

Tests read some of the picture's pixels, and five odd shapes cell by cell. The rest was checked by
eye. The sounds are tested to run, but nobody has listened to them.

## The code

    stet test --scripts   # the page's tests need Chromium, and test/zoom.py needs Python too
    stet prove

- `site/src/rules/` has the rules, with no vars or views. Start at `dig.stet`, and go on to
  `world.stet`. `overnight.stet` states what has to hold from one evening to the next.
- `site/src/rules/riddles.jsonl` has the riddles and their answers, which `composer/compose.stet`
  found by playing. Records go by a riddle's number, so don't compose them afresh. If a rule of the
  ice changes, the tests will say which answers no longer work.
- `site/src/game.stet` has the saved world, and `ravens_world.stet` the one that's watched. A night
  is settled and saved at once. Then `shots.stet` cuts it into shots, and `replay.stet` shows them.
- `site/src/paint/` draws the canvas. The other files in `site/src/` are the views, from `app.stet`
  down.
- The tests share the `helpers.tests` in `site/src/` and in `site/src/rules/`.

The page uses Stet's look, icons, dialogs, tooltips and shortcuts. It leaves out extra/data_table,
since the nine gauges are a fixed list with nothing to sort, and the riddles are cards like the
wishes. It leaves out extra/undo, since taking back a pinch just drops the last of a saved list, and
a night needs one saved evening and mustn't undo a record. It has no toasts, since news has its own
place in the panel.
