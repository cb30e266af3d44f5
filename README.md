# Licked Out of the Ice

At the beginning of the world, an enormous cow stands beside a glacier full of unborn animals. You
salt the ice each evening, and she licks toward the taste. Whatever she uncovers starts to grow, so
an early ear can become immense.

It's a web page written in Stet, and drawn on a 2D canvas. Stet's pages are experimental, and this
one has been tried only in Chromium.

    stet run --watch    # serves it at http://127.0.0.1:8080
    stet test           # the page's tests need Chromium
    stet prove

## How to play

- **Tap or drag on the ice** to sprinkle up to 16 pinches, and **call the cow**. From the keyboard,
  Tab to the ice, use the arrow keys and Space, and then press C. `?` shows the help.
- Each morning, the uncovered parts share 60 points of growth from her breath. A part can gain 200
  points in one life, and can reach 500%. As it grows, it melts its own way through the ice.
- Free the creature by licking all of it clear, or by sawing its ice off the glacier. It joins the
  pasture, and you can go on with its young, with any earlier creature's, or with a stranger.
- The world has eight wishes, from a hare to a dragon. Each one that you grant adds something to the
  picture, such as the moon.

The world is saved in the browser. Sound is off until you turn it on.

## The rules, and what's proved

**The cow always licks the saltiest surface her tongue can reach.** The block's face is a grid, and
her reach is seven cells from where her tongue last was. With no salt in reach she heads for the
nearest, and licks lightly wherever she lands on ice. With no salt anywhere, she rests.

- Proved: every lick is in reach, and nothing in reach is saltier. If there's ice at that place it
  gets thinner, and a lick never adds ice. Each lick starts from where the last one ended. She stops
  only when the salt is gone, the creature is free, or she has made the night's 48 licks.
- Only tested: how far she reaches, how ties are broken, the shape of a hollow and the brine's path.

**A body part grows only on days after it has been uncovered.** A part is uncovered once at least
half of the cells where it shows are clear of ice. It then stays so, even if it's pushed under more.

- Proved: a part that has grown was uncovered on an earlier day, and a night marks a part as
  uncovered only if it's that clear. Each morning, every uncovered part grows unless it's full grown.
  Nothing shrinks, and a new block covers every cell of its sleeper.
- Only tested: that the test for "clear" is at exactly half, and how the warmth is shared out.

**A creature walks free exactly when none of its parts touches ice still joined to the glacier.** Ice
is joined if a chain of icy cells, side by side, leads to the block's right edge. The ground doesn't
count, and loose ice falls at once.

- Proved: a creature counts as free if, and only if, no cell of any part has such a chain. It joins
  the herd on the night that it comes free, once, at the size that it has grown to.
- Only tested: which cells a part touches, which comes from the same shapes that are drawn; that a
  creature never grows into the glacier itself; and that a new block starts out joined.

It's also proved that a young one starts with its parent's proportions, and that turning to another
sleeper leaves the herd as it was. The proofs are about calls that return, and don't rule out a panic.

Everything else is only tested: the controls, the figures in the panel, saving, two tabs at once, and
that each wish can be granted by play. Tests read some pixels of the canvas, and the rest of the
picture was checked by eye. The sounds are tested to run, but nobody has listened to them.

## The code

- `site/src/rules/` has the rules, with no vars or views. Start at `dig.stet`.
- `site/src/game.stet` has the state. A night is settled and saved at once, and `shots.stet` cuts it
  into a replay.
- `site/src/paint/` draws the canvas, and the other files in `site/src/` are the views.

The page uses Stet's look, icons, dialogs, tooltips and shortcuts. It leaves out extra/data_table,
since the nine gauges are a fixed list with nothing to sort; extra/undo, since taking back a pinch
just drops the last of a saved list; and toasts, since news has its own place in the panel.
