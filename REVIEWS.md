# Reviews

## 2027-01-09, of commit 9af7345

**No bug found.** I played the built page in Chromium, by mouse, touch and keyboard.

- All 100 riddles, with the raven's pinches, taking back every night and calling it again. Each night
  gave the same saved world twice, and each riddle earned its feather and added one creature.
- Those nights, and some 900 more on 72 young with parts from 90% to 500%, against a separate model of
  the shapes and the ice. There was no loose ice, nothing grew into the glacier or the ground, and a
  creature left just when it touched no joined ice. The one difference is question 1.
- Two tabs: calling and taking back at once, and taking back while the other had the pasture open, was
  asking "Leave it?" or was watching the raven. Double clicks on the main buttons at four sizes, keys in
  dialogs, a drag off the canvas, and screens down to 320 by 568.
- Full storage (the page says so), damaged and hand-edited saves, and a killed browser. The pasture
  opens in 0.6 s with 101 creatures, and in 5 s with 1,010.
- Tabs on the pages from before the riddles and before taking back, built with today's toolchain. Once
  today's page had been opened, they refused to save and said so, and no record was lost. A page built
  with an earlier toolchain wasn't tried, so README.md's limit stands.

### For the owner to decide

1. **Should the tip of a part that's up in the sky count as clear?** README.md leaves out what's beyond
   the grid, but a player can't see the grid's edge, and the help says "once half of it is clear".
   Start riddle 2. As (column, row) from 0, salt (17,17), (19,16) and (17,18), and call the cow. Then
   salt (16,12), (14,11), (16,8), (14,9), (17,12), (16,13), (16,11), (12,9) and (16,8), and call her six
   times. On evening 8, 11 of the ears' 19 cells are in the open, but the panel says "38% clear", and on
   evening 9 "36% clear". They wake on evening 10, two nights late. It happens often once the neck and
   the head have grown, and I saw it on riddles 1 and 3 and on young too. At worst, ears with 15 of 18
   cells in the open were asleep at "40% clear".
2. **Should a late press of Skip be able to end the offer to take back the night?** On a night that
   frees the creature, the two "Thaw" buttons take Skip's place and the focus, and don't ask. A click
   on Skip's spot 0.1 s after the replay ended thawed the next sleeper. So did a second click 0.7 s
   after the first, and Enter or Space pressed twice on Skip. The creature stays in the herd, but that
   night can no longer be taken back. A true double click does no harm.
3. **Should a double click in a list salt the ice behind it?** At 1400 by 900, just after Audla walks
   free, double-click "Start" on riddle 2. The try begins with a pinch laid where the button was, and
   15 left. "Aim for elk" does the same to a dig under way. Undo removes it, if the player notices.
4. **Should a record stay when the night that set it is taken back?** Solve a riddle and press B. The
   try is open and the creature is in the ice, but the record stays. The ticket says that such a night
   "isn't counted", and the one before it that a record is never lost. README.md and the help say that
   it stays.
5. **Should damage to the kept evening cost the whole world?** With one number in `last_evening` put
   out of range, a save with 101 creatures and 100 records was refused, and the page began a new
   world. It says so, and keeps the text, but has no way to bring it back. Play didn't make such a save.

The loss that README.md warns of is real: a browser killed 8 s after Audla walked free reopened with
her in the ice. The owner has already chosen to keep the storage as it is.
