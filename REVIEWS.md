# Reviews

## 2027-01-09, of commit 9af7345

**No bug found.** I played the built page in Chromium, by mouse, touch and keyboard.

- All 100 riddles, with the raven's pinches, taking back every night and calling it again. Each night
  gave the same saved world twice, and each riddle earned its feather and added one creature.
- Those nights, and some 900 more on 72 young with parts from 90% to 500%, against a separate model of
  the shapes and the ice. There was no loose ice, nothing grew into the glacier or the ground, and a
  creature left just when it touched no joined ice. The one difference is question 1.
- Two tabs: calling and taking back at once, and taking back while the other had the pasture open, was
  asking "Leave it?" or was watching the raven. Double clicks on the main buttons at four sizes, keys in
  dialogs, a drag off the canvas, and screens down to 320 by 568.
- Full storage (the page says so), damaged and hand-edited saves, and a killed browser. The pasture
  opens in 0.6 s with 101 creatures, and in 5 s with 1,010.
- Tabs on the pages from before the riddles and before taking back, built with today's toolchain. Once
  today's page had been opened, they refused to save and said so, and no record was lost. A page built
  with an earlier toolchain wasn't tried, so README.md's limit stands.

### For the owner to decide

1. **Should the tip of a part that's up in the sky count as clear?** README.md leaves out what's beyond
   the grid, but a player can't see the grid's edge, and the help says "once half of it is clear".
   Start riddle 2. As (column, row) from 0, salt (17,17), (19,16) and (17,18), and call the cow. Then
   salt (16,12), (14,11), (16,8), (14,9), (17,12), (16,13), (16,11), (12,9) and (16,8), and call her six
   times. On evening 8, 11 of the ears' 19 cells are in the open, but the panel says "38% clear", and on
   evening 9 "36% clear". They wake on evening 10, two nights late. It happens often once the neck and
   the head have grown, and I saw it on riddles 1 and 3 and on young too. At worst, ears with 15 of 18
   cells in the open were asleep at "40% clear".
2. **Should a late press of Skip be able to end the offer to take back the night?** On a night that
   frees the creature, the two "Thaw" buttons take Skip's place and the focus, and don't ask. A click
   on Skip's spot 0.1 s after the replay ended thawed the next sleeper. So did a second click 0.7 s
   after the first, and Enter or Space pressed twice on Skip. The creature stays in the herd, but that
   night can no longer be taken back. A true double click does no harm.
3. **Should a double click in a list salt the ice behind it?** At 1400 by 900, just after Audla walks
   free, double-click "Start" on riddle 2. The try begins with a pinch laid where the button was, and
   15 left. "Aim for elk" does the same to a dig under way. Undo removes it, if the player notices.
4. **Should a record stay when the night that set it is taken back?** Solve a riddle and press B. The
   try is open and the creature is in the ice, but the record stays. The ticket says that such a night
   "isn't counted", and the one before it that a record is never lost. README.md and the help say that
   it stays.
5. **Should damage to the kept evening cost the whole world?** With one number in `last_evening` put
   out of range, a save with 101 creatures and 100 records was refused, and the page began a new
   world. It says so, and keeps the text, but has no way to bring it back. Play didn't make such a save.

The loss that README.md warns of is real: a browser killed 8 s after Audla walked free reopened with
her in the ice. The owner has already chosen to keep the storage as it is.

## 2027-01-09, second review, of commit e5684f7

**Three bugs, all in what the page shows or where it salts, and each in an uncommon setting.** None
loses saved work. I played the released page in Chromium, and looked where the first review hadn't.

### Bugs, worst first

1. **At some window widths, pinches land far from the click.** On a display scaled to 150%, zoom the
   browser to 110% and make the window 1056 by 900, so that the page is 960 by 739. In a new world,
   click five times on Audla's ears, where (19,7), (21,7), (21,9), (19,9) and (20,8) are drawn, and call
   the cow.
   - Right: the salt lies where the clicks were, and the ears are 160% on evening 2, as in the ticket's
     case 1. That's what happens in a window 1054 or 1058 wide.
   - Seen: the salt lay on her wings, at (26,15), (28,15), (28,17), (26,17) and (27,16). The wings grew
     to 160%, and the ears stayed frozen. The white ring was just as far from the pointer.
   - It also happens on an unscaled display at 200% zoom, in a window of 1919 by 1400, but not at 1918
     or 1920, nor at 1919 by 1080. The canvas measured 639.9999 pixels across in the first case, and
     639.5 in the second. For the first, I started Chromium with `--force-device-scale-factor=1.5`.
2. **On a small phone held sideways, the raven's banner hides half of the ice.** At 568 by 320, open
   Riddles and watch the raven's answer to riddle 1.
   - Right: the whole block can be seen. The riddles' ticket says that watching shows each evening's
     pinches, and that everything works on a phone.
   - Seen: "You're watching the raven" wraps to a word or two a line, and its banner covers the lower 19
     of the 38 rows, with the sleeper's legs and half of the raven's saw line. It can't be put away
     without leaving. It covers 3 rows at 667 by 320, and none at 740 by 360.
3. **The pasture can show one creature's picture over another's description.** Solve riddle 1, open the
   pasture, and go to another page in that tab. In a second tab, press B, and then start riddle 2 and
   solve it. In the first tab, press the browser's Back.
   - Right: the last card shows the creature that's in the herd, as the second tab's does.
   - Seen: the card reads "Tail 250%, Snout 180%", but its picture is still riddle 1's creature, with
     ears of 290%, which has left the herd. The same happens if the browser freezes the first tab
     meanwhile, but not if that tab keeps running. Opening the pasture afresh puts it right.

### What else I tried, and found sound

- The raven's answer to all 100 riddles, watched to the end. Each took its stated nights, and the saved
  text never changed. A separate check of the riddles' data agreed with their ticket on the number of
  parts, the large starting parts and the two that can't be woken together.
- 200,000 shapes, born and grown to extremes, of which none reached the glacier or the ground. And
  10,000 new blocks, each of which was all joined and held its sleeper.
- Some 700 random moves with the sound on, odd young, and the window resized during replays. There was
  no error, no record got worse, and the picture kept moving.
- Blocked storage (play goes on, and the page says that it can't save), storage cleared by another tab,
  the help opened in the middle of a drag, two mouse buttons at once, Caps Lock, Ctrl+C, a tap on a
  zoomed phone, and the list held open through a winning night.

### For the owner to decide

These go on from the five above, which are still open.

6. **Should a held C call the cow again and again?** Start riddle 1 and hold C for two and a half
   seconds. Three nights pass, and only the last can be taken back.
7. **Should two fingers on the ice lay salt?** A cell is 6 pixels wide on a phone, so a player may well
   try to zoom in. At 390 by 800, spreading two fingers on the ice didn't zoom, and laid five pinches.
8. **Must the full list of riddles open within a second on a slow phone?** With all 100 listed, it took
   0.4 s here, and 2.1 s with the processor slowed to a quarter. No real phone was tried.

## 2027-01-09, what came of both reviews

The three bugs are fixed, and so are questions 1 and 2. The owner has settled the rest: a record stays
when its night is taken back (4), a damaged save is refused whole (5), and the list's one second is for
an ordinary computer (8). Questions 3, 6 and 7 needn't change now, and are in README.md's limits.
