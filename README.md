# Licked Out of the Ice

At the beginning of the world, an enormous cow stands beside a glacier full of unborn animals. You
salt the ice each evening, and she licks toward the taste. Whatever she uncovers starts to grow, so
an early ear can become immense.

It's a web page written in Stet, and drawn on a 2D canvas. Stet's pages are experimental, and this
one has been tried only in Chromium.

    stet run --watch    # serves it at http://127.0.0.1:8080
    stet test           # the page's tests need Chromium
    stet prove

## How to play

- **Tap or drag on the ice** to sprinkle up to 16 pinches, and **call the cow**. From the keyboard,
  Tab to the ice, use the arrow keys and Space, and then press C. `?` shows the help.
- Each morning, the uncovered parts share 60 points of growth from her breath. A part can gain 200
  points in one life, and can reach 500%. As it grows, it melts its own way through the ice.
- Free the creature by licking all of it clear, or by sawing its ice off the glacier. It joins the
  pasture, and you can go on with its young, with any earlier creature's, or with a stranger.
- The world has eight wishes, from a hare to a dragon. Each one that you grant adds something to the
  picture, such as the moon.

The world is saved in the browser. Sound is off until you turn it on.

## The raven's riddles

Once the herd has a creature, a raven perches on the glacier with 100 riddles. **Riddles** lists those
that you've solved, and the first three that you haven't. Each has its own sleeper and block, and asks
for two to four parts in ranges 30 points wide, within the raven's own number of nights plus two.

- Each call of the cow is one night, with the morning after it. The riddle is solved if the creature
  walks free within the limit, with every named part in range, both ends included.
- The record is the fewest nights of any solving. No more than the raven's earns a feather.
- A try is lost when a named part grows past its range, when the last night ends with the creature
  still held, or when it walks free with a part too small. If two of those come at once, the panel
  gives the first of them in that order, and it keeps to that reason if the dig is carried on.
- A freed creature joins the herd either way, under the herd's next name. Its young has no riddle.
- While a try is open, the panel shows the riddle in place of the wish that you're aiming for. Its
  ranges stay on the gauges until you turn to another sleeper.
- **Watch the raven** plays its answer an evening at a time. C steps on, S skips a night and Escape
  stops. Your own dig, the pasture and the wishes are out of sight until then, or until a reload.

## Taking back the night

**Take back the night**, or B, goes back to the evening on which the cow was last called, with that
evening's pinches still laid. It doesn't ask first, and drops any pinches laid since. **Undo** takes
back pinches only.

- It's offered once the night has been shown or skipped, and only for the latest night. Using it ends
  the offer, and so does turning to another sleeper, which includes **Try again**. With no offer, the
  button is grayed out. Watching the raven only puts the offer out of sight.
- The offer is saved with the world, so it outlasts a reload and is shared between tabs.
- A creature that the night freed is back in the ice. It leaves the herd, with its young and any wish
  that it alone had granted. If it was the only one, the raven goes too, and its list closes.
- In a riddle, the night isn't counted, and the try stands as it did that evening. So it's open again
  if that night lost or solved it, and still lost if an earlier night did.
- A record stays even if the night that set it is taken back, since a record is never lost. So do its
  feather and the riddle that it added to the list.

## Limits

- A browser that's killed can lose its last minute of saves.
- A save that's edited by hand is loaded as it is, even if it has loose ice, or a free creature that
  isn't in the herd. Play can't make either.
- The records are saved with the world, so they go if it's erased or can't be read. A tab that's still
  running the page from before the riddles drops them when it saves, so reload any such tab.

## The rules, and what's proved

The proofs about a night reach as far as `World.pass_night`, which is the call that the page makes.
Taking a night back undoes all that it did, except for a record.

**The cow always licks the saltiest surface her tongue can reach.** The block's face is a grid, and
her reach is seven cells from where her tongue last was. With no salt in reach she heads for the
nearest, and licks lightly wherever she lands on ice. With no salt anywhere, she rests.

- Proved: every lick is in reach, and nothing in reach is saltier. Of equally salty places she takes
  the nearest, and with none in reach she goes as near as she can to the nearest salt.
- Proved: if there's ice at that place it gets thinner, and a lick never adds ice. Beyond its hollow
  and the few rows below where brine can run, it changes no ice or salt but what it cuts off.
- Proved: each lick starts from where the last one ended, from one night to the next too. A night
  begins on the evening's ice, with each pinch laid once. She stops as soon as the creature is free,
  and otherwise only when the salt is gone or she has made the night's 48 licks.
- Only tested: that her reach is a circle of seven cells, the shape of a hollow, the brine's path,
  and how much salt a lick takes or moves.

**A body part grows only on days after it has been uncovered.** A part is uncovered once at least
half of the cells where it shows are clear of ice. It then stays so, even if it's pushed under more.
There's no morning for a creature that the night's licking frees, so that night marks and grows
nothing.

- Proved: a part that has grown was uncovered on an earlier day. A part is marked as uncovered if,
  and only if, it's half clear at dawn or after the morning's growth. The mark has that day's date,
  and stays.
- Proved: each morning, the parts that were uncovered by dawn get equal shares of the warmth, rounded
  down and up to their full size. No other part grows, and nothing shrinks. Every new block has ice
  on every cell of its sleeper.
- Only tested: the figures for the warmth and the full size, and which cells a part has (see below).

**A creature walks free exactly when none of its parts touches ice still joined to the glacier.** Ice
is joined if a chain of icy cells, side by side, leads to the block's right edge. The ground doesn't
count, and loose ice falls at once.

- Proved: a creature counts as free if, and only if, no cell of any part has such a chain. It joins
  the herd on the night that it comes free, once, at the size that it has grown to. Nothing but a
  night, or taking it back, changes the herd.
- Proved: no lick and no morning leaves any loose ice. The next evening's ice and salt are as the
  last lick left them, less the cells that uncovered parts have grown into and the ice that this cut
  off. Growth doesn't melt a cell that a sleeping part has afterward, though it does melt those that
  a warm part takes over by growing in front.
- Proved: where no ice is loose, the count behind a part's snowflake is above zero just when the part
  touches joined ice, and the cells picked for yellow rings are all joined ice.
- Only tested: that a new block has no loose ice and holds its sleeper; that a creature never grows
  into the glacier or the ground; and which cells get the rings. Those are the last two dozen
  or so on the creature, or else the fewest that would free it, if that's no more than six.

**A part's cells are the cells where it's drawn.** It has each cell whose middle it comes within half
a cell of, unless a part in front does too. A part that's wholly hidden keeps all of its cells.
Whatever sticks out beyond the grid isn't counted.

- This is only tested, and the proofs above take the cells as given. Generated shapes, both grown and
  inherited, are compared with a plain measure from every cell to every disc. Five odd shapes are
  read back from the canvas cell by cell, but for the block's rim and one corner.

**A dig isn't thrown away without a yes.**

- Proved: a sleeper that's still in the ice, and has had salt or a night, is replaced only if that
  very dig was given up, just as it stands. Taking back a night keeps the sleeper, and doesn't ask.
- Only tested: that the page asks first, and asks afresh if another tab has moved on meanwhile.

**Every riddle can be solved: the raven's pinches, laid by hand, solve it in the raven's nights.**

- This is only tested, but for all 100, by laying each pinch and passing each night as the page does.
  So is the rest of what a riddle promises: its own sleeper and block, how many parts it names, and
  that two of them can't be woken together.

**A record comes only from the player's own dig that solved that riddle, and is never lost or made
worse.**

- Proved: a try begins on that riddle's own untouched block, whatever the world, and only once the
  herd has a creature. A young or a stranger has no riddle.
- Proved: a record changes only when a night leaves an open try's creature free, within the limit and
  with every named part in range. It's then that riddle's record alone, and becomes the lesser of the
  old one and the nights taken. No move in the world loses a record or makes it worse.
- Proved: an open try is lost just in the three ways above, the reason that's kept is true, and a try
  that's over stays as it ended, unless the night that ended it is taken back.
- Only tested: which riddles are listed, the feather, the count of nights left, and that the page
  shows no win or loss before the replay reaches it. Saving is only tested too, and has the limits
  above.

**Watching the raven changes nothing in the player's world.** The raven plays in a world of its own.

- Proved: starting to watch, stepping on and stopping save nothing.
- Only tested: that the player's own taps and keys do nothing to their dig meanwhile, and that it
  comes back as it was.

**Taking back a night, and calling the cow with the same pinches, gives the very same night and
morning.**

- Proved: taking back a night gives that evening's ice, tongue, sleeper, pinches, try and herd,
  whatever pinches were laid or undone since. The next call gives the same licks, and leaves the same
  dig, try, herd and records as the first did.
- Proved: every night makes the offer, pinches leave it alone, and using it or turning to another
  sleeper ends it. A new world has none, and with none, taking back changes nothing.
- Only tested: that the page waits for the night to be shown, and that the offer is saved and shared.

**No creature is in the herd twice, or in the herd while it's still in the ice.** A creature is the
sleeper of one dig, so two tries at a riddle give two creatures, and names repeat after 143.

- Proved: if a dig begins with its sleeper held, then however its nights are passed and taken back,
  the herd is those who were in it before, with the sleeper added once just while it's free.
- Only tested: that a new block holds its sleeper, and that the young, the wishes and the raven that
  are shown follow the herd.

It's also proved that a young one starts with its parent's proportions, and that the replay's list of
shots has every lick in order, with the sleeper as it was at dusk, and ends with it leaving just when
it's free. The proofs are about calls that return, and don't rule out a panic. They stop at the
views, and, but for the one about watching, at `game.stet`, which hands them the world and the shots.

A saved world is checked as it's loaded, and refused if it's damaged, or a part has grown without
being uncovered. The page then says so and starts a new world, whose first save moves the old text to
the storage key `world.unread`. It isn't checked for loose ice, which would show snowflakes until it
fell in the next night.

Everything else is only tested: the controls, the figures in the panel, saving, two tabs at once, and
that each wish can be granted by play. Tests read some other pixels of the canvas, and the rest of the
picture was checked by eye. The sounds are tested to run, but nobody has listened to them.

## The code

- `site/src/rules/` has the rules, with no vars or views. Start at `dig.stet`.
  `overnight.stet` states what has to hold from one evening to the next.
- `site/src/rules/riddles.jsonl` has the riddles and their answers, which `composer/compose.stet` found
  by playing. Records go by a riddle's number, so don't compose them afresh. If a rule of the ice
  changes, the tests will say which answers no longer work.
- `site/src/game.stet` has the state. A night is settled and saved at once, and `shots.stet` cuts it
  into a replay.
- `site/src/paint/` draws the canvas, and the other files in `site/src/` are the views.

The page uses Stet's look, icons, dialogs, tooltips and shortcuts. It leaves out extra/data_table,
since the nine gauges are a fixed list with nothing to sort, and the riddles are cards like the
wishes; extra/undo, since taking back a pinch just drops the last of a saved list, and a night needs
one saved evening and mustn't undo a record; and toasts, since news has its own place in the panel.
