# Licked Out of the Ice

At the beginning of the world, an enormous cow stands beside a glacier full of unborn animals. You
salt the ice each evening, and she licks toward the taste. Whatever she uncovers starts to grow, so
an early ear can become immense.

It's a web page written in Stet, and drawn on a 2D canvas. Stet's pages are experimental, and this
one has been tried only in Chromium.

    stet run --watch      # serves it at http://127.0.0.1:8080
    stet test --scripts   # the page's tests need Chromium, and test/zoom.py needs Python too
    stet prove

## How to play

- **Tap or drag on the ice** to sprinkle up to 16 pinches, and **call the cow**. From the keyboard,
  Tab to the ice, use the arrow keys and Space, and then press C. `?` shows the help.
- Each morning, the uncovered parts share 60 points of growth from her breath. A part can gain 200
  points in one life, and can reach 500%. As it grows, it melts its own way through the ice.
- Free the creature by licking all of it clear, or by sawing its ice off the glacier. It joins the
  pasture, and you can go on with its young, with any earlier creature's, or with a stranger.
- Once a freeing night has ended or been skipped, a late click on Skip's place, or another Enter or
  Space, does nothing. The buttons that thaw are to its left, and Tab goes to the first of them.
- The world has eight wishes, from a hare to a dragon. Each one that you grant adds something to the
  picture, such as the moon.

The world is saved in the browser. Sound is off until you turn it on.

## The raven's riddles

Once the herd has a creature, a raven perches on the glacier with 100 riddles. **Riddles** lists those
that you've solved, and the first three that you haven't. Each has its own sleeper and block, and asks
for two to four parts in ranges 30 points wide, within the raven's own number of nights plus two.

- Each call of the cow is one night, with the morning after it. The riddle is solved if the creature
  walks free within the limit, with every named part in range, both ends included.
- The record is the fewest nights of any solving. No more than the raven's earns a feather.
- A try is lost when a named part grows past its range, when the last night ends with the creature
  still held, or when it walks free with a part too small. If two of those come at once, the panel
  gives the first of them in that order, and it keeps to that reason if the dig is carried on.
- A freed creature joins the herd either way, under the herd's next name. Its young has no riddle.
- While a try is open, the panel shows the riddle in place of the wish that you're aiming for. Its
  ranges stay on the gauges until you turn to another sleeper.
- **Watch the raven** plays its answer an evening at a time. C steps on, S skips a night and Escape
  stops. Your own dig, the pasture and the wishes are out of sight until then, or until a reload.
  On a small screen the picture shrinks, so that the raven's banner stays below the block.

## Taking back the night

**Take back the night**, or B, goes back to the evening on which the cow was last called, with that
evening's pinches still laid. It doesn't ask first, and drops any pinches laid since. **Undo** takes
back pinches only.

- It's offered once the night has been shown or skipped, and only for the latest night. Using it ends
  the offer, and so does turning to another sleeper, which includes **Try again**. With no offer, the
  button is grayed out. Watching the raven only puts the offer out of sight.
- The offer is saved with the world, so it outlasts a reload and is shared between tabs.
- A creature that the night freed is back in the ice. It leaves the herd, with its young and any wish
  that it alone had granted. If it was the only one, the raven goes too, and its list closes.
- In a riddle, the night isn't counted, and the try stands as it did that evening. So it's open again
  if that night lost or solved it, and still lost if an earlier night did.
- A record stays even if the night that set it is taken back, since a record is never lost. So do its
  feather and the riddle that it added to the list.

## Limits

- A browser that's killed can lose its last minute of saves.
- A save that's edited by hand is loaded as it is, even if it has loose ice, or a free creature that
  isn't in the herd. Play can't make either.
- The records are saved with the world, so they go if it's erased or can't be read. A tab that's still
  running the page from before the riddles drops them when it saves, so reload any such tab.
- A double click on a button that closes a list, such as a riddle's **Start**, can lay a pinch on the
  ice behind it. Undo takes that back.
- Holding C calls the cow night after night, and only the last of them can be taken back.
- Spreading two fingers on the ice in the evening lays salt, and doesn't zoom.
- The full list of riddles opens within a second on an ordinary computer. A slow phone may take two.

## The rules, and what's proved

The proofs cover the rules as far as the calls that the page makes on its `World`, and don't rule out
a panic. These things are only tested, for every rule below:

- **The page itself:** the controls, a late press of Skip, that a pinch lands on the cell that's drawn
  under the pointer, what the panel, the picture and the cards show, saving, and two tabs at once. The
  pointer is tried at six zooms and scales. Saving also has the limits above.
- **The figures:** a reach of seven cells, 48 licks a night, the salt in a pinch, 60 points of warmth
  and a part's full size. The proofs take these from the code.
- **Which cells a part has.** The block's face is a grid. A part has each cell whose middle is within
  half a cell of where it's drawn, unless a part in front has that cell. A part that's wholly hidden
  keeps all of its cells. For how much of a part is clear, the cells go on beyond the grid, into the
  sky. For what holds it and what its growth melts, only the grid is looked at, so there a part that
  shows only in the sky counts as wholly hidden.
- **That a new block is all joined to the glacier,** and so holds its sleeper.

**The cow always licks the saltiest surface her tongue can reach.** Her reach is seven cells from
where her tongue last was. With no salt in reach she heads for the nearest, and licks lightly wherever
she lands on ice. With no salt anywhere, she rests.

- Proved: every lick is in reach, and nothing in reach is saltier. Of equally salty places she takes
  the nearest. With no salt in reach, she goes as near as she can to the nearest salt.
- Proved: a lick thins any ice that it lands on, and never adds ice. It changes ice and salt only in
  its hollow, in the few rows below where brine can run, and where it cuts ice off.
- Proved: a night begins on the evening's ice, with each pinch laid once. Each lick starts where the
  last one ended, from one night to the next too.
- Proved: she stops as soon as the creature is free, and otherwise only when the salt is gone or the
  night's licks are used up.
- Only tested: that her reach is a circle, the shape of a hollow, the brine's path, and how much salt
  a lick takes or moves.

**A body part grows only on days after it has been uncovered.** A part is uncovered once at least
half of all its cells are clear of ice, and any that stick out beyond the grid are clear. A night
whose licking frees the creature has no morning, so it uncovers and grows nothing. A dig that was saved
with a part half clear but asleep opens so, and the part wakes at the next dawn.

- Proved: a part that has grown was uncovered on an earlier day.
- Proved: a part becomes uncovered just when it's half clear, either at dawn or after the morning's
  growth. It then stays so, even if it's pushed under more ice. In a new block, every cell that
  the sleeper has in the grid is under ice.
- Proved: each morning, the parts that were uncovered by dawn get equal shares of the warmth, rounded
  down. A part stops at its full size, but still takes its share. No other part grows, and nothing
  shrinks.
- Only tested: how many cells a part has beyond the grid, that a new sleeper has none there, and the
  panel's exact figure.

**A creature walks free exactly when none of its parts touches ice still joined to the glacier.** Ice
is joined if a chain of icy cells, side by side, leads to the block's right edge. The ground doesn't
count, and loose ice falls at once.

- Proved: a creature counts as free if, and only if, none of its cells has joined ice. It joins the
  herd on the night that it comes free, once, at the size that it has grown to. Nothing but a night,
  or taking it back, changes the herd.
- Proved: no lick and no morning leaves any loose ice.
- Proved: the morning takes away just the ice that uncovered parts grow into, and any that this cuts
  off. Growth doesn't melt a cell that's still a sleeping part's. The rest of the ice and salt stay as
  the last lick left them.
- Proved: while no ice is loose, a part is picked for a snowflake just when it touches joined ice, and
  only joined ice is picked for yellow rings.
- Only tested: that a creature never grows into the glacier or the ground, and which cells get rings.
  Those are the last two dozen or so on the creature, or else the fewest that would free it, if that's
  no more than six.

**A young one starts with its parent's proportions.** This is proved.

**A dig isn't thrown away without a yes.**

- Proved: once a sleeper has had salt or a night, it's replaced only if it has walked free, or if that
  dig was given up just as it now stands. Taking back a night keeps the sleeper, and doesn't ask.
- Only tested: that the page asks first, and asks afresh if another tab has moved on meanwhile.

**Every riddle can be solved: the raven's pinches, laid by hand, solve it in the raven's nights.**

- This is only tested, but for all 100, by laying each pinch and passing each night as the page does.
  So is the rest of what a riddle promises: its own sleeper and block, how many parts it names, and
  that two of them must be woken on different days.

**A record comes only from the player's own dig that solved that riddle, and is never lost or made
worse.**

- Proved: a try begins on that riddle's own untouched block, and only once the herd has a creature. A
  young or a stranger has no riddle.
- Proved: a record changes only when an open try's creature walks free, within the limit and with
  every named part in range. That riddle then keeps the better of its old record and the nights taken.
  No move loses a record or makes it worse, though a lost save can (see Limits).
- Proved: a try is lost in just the three ways given under "The raven's riddles", and the reason that's
  kept is true. A try that's over stays as it ended, unless the night that ended it is taken back.
- Only tested: which riddles are listed, the feather, the count of nights left, and that the page
  shows no win or loss before the replay reaches it.

**Watching the raven changes nothing in the player's world.** The raven plays in a world of its own.

- Proved: starting to watch, stepping on and stopping save nothing.
- Only tested: that the player's own taps and keys do nothing to their dig meanwhile, and that it
  comes back as it was.

**Taking back a night, and calling the cow with the same pinches, gives the very same night and
morning.**

- Proved: taking back a night gives that evening's ice, tongue, sleeper, pinches, try and herd,
  whatever pinches were laid or undone since. The records stay as they are. Calling the cow again
  then gives the same licks, and leaves the same dig, try, herd and records as the first call did.
- Proved: after every night, that night can be taken back, until it has been or the player turns to
  another sleeper. At any other time, as in a new world, taking back changes nothing.
- Only tested: that the page waits for the night to be shown before it offers this.

**No creature is in the herd twice, or in the herd while it's still in the ice.** A creature is the
sleeper of one dig, so two tries at a riddle give two creatures, and names repeat after 143.

- Proved, for a block that starts by holding its sleeper: however nights are passed and taken back,
  the sleeper is in the herd once while it's free, and not at all while it's held. Nobody else comes
  or goes.
- Only tested: that the young, the wishes and the raven that are shown follow the herd.

**The replay shows the night as it happened.**

- Proved: its list of shots has every lick in order, with the sleeper as it was at dusk. It ends with
  the creature leaving just when it's free.

A saved world is refused whole as it's loaded if it can't be read, or breaks a basic rule, such as a part
that has grown without being uncovered. The page then says so and starts a new world, whose first save
moves the old text to the storage key `world.unread`. The page can't bring that text back.

That each wish can be granted by play is only tested. A part's cells are tested on generated shapes,
both grown and inherited, and five odd shapes are read back from the canvas cell by cell. Tests read
some other pixels too, and the rest of the picture was checked by eye. The sounds are tested to run,
but nobody has listened to them.

## The code

- `site/src/rules/` has the rules, with no vars or views. Start at `dig.stet`.
  `overnight.stet` states what has to hold from one evening to the next.
- `site/src/rules/riddles.jsonl` has the riddles and their answers, which `composer/compose.stet` found
  by playing. Records go by a riddle's number, so don't compose them afresh. If a rule of the ice
  changes, the tests will say which answers no longer work.
- `site/src/game.stet` has the state. A night is settled and saved at once, and `shots.stet` cuts it
  into a replay.
- `site/src/paint/` draws the canvas, and the other files in `site/src/` are the views.

The page uses Stet's look, icons, dialogs, tooltips and shortcuts. It leaves out extra/data_table,
since the nine gauges are a fixed list with nothing to sort, and the riddles are cards like the
wishes; extra/undo, since taking back a pinch just drops the last of a saved list, and a night needs
one saved evening and mustn't undo a record; and toasts, since news has its own place in the panel.
