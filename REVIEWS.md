# Reviews

## 2027-01-09, at b3b077a

Two small bugs, each of which needs a second tab. None in the sap, the harvest or the joins.

**Tried,** on the built site in Chromium:

- 45 random games of twelve years, with grafts, bridges, kept branches, ties, purchases, Undo and
  reloads. A separate model of the rules agreed with every sap number, plan, box, request, favor,
  label and drawn apple that it compared. About 1,000 of the plans were ticked.
- Double clicks, double taps and repeated Enter, moving a plan from branch to branch, a bare trunk,
  and a variety that's only in a fork.
- Two tabs, full storage, ten damaged saves, a killed browser, a saved drawing and a phone.

### Bugs

Both start from the third winter of the garden with seed 1, as in the cases of the ticket "Graft at
a fork" (`third_winter()` in the tests), open in two tabs.

1. **A plan keeps a bridge that the page no longer offers, and its Bridge field goes blank.**
   - Input: in the first tab, take a cutting of Ladybird, choose B11, and choose Harlequin as the
     bridge. In the second, graft Harlequin at B1, keeping its branches. Go back to the first.
   - Right: the plan closes, or shows a bridge that can be chosen. SPEC.md and README.md say that a
     bridge is of "a third variety", and B11 now grows on Harlequin.
   - Seen: the plan stays open with nothing selected under Bridge, whose list has no Harlequin. Its
     pieces read Harlequin, Harlequin, Ladybird. "Do it" saves a Harlequin bridge on Harlequin wood.
     The sap is the same as with no bridge.
2. **The page says "here's a new one" over the old tree.**
   - Input: while the first tab is open, the second saves a game that this build can't read, as a
     later version might. I stored the same game with a job of an unknown kind.
   - Right: README.md says that the page "says so and starts a new tree". If it keeps the tree that
     it had, it shouldn't call that new.
   - Seen: "The saved tree couldn't be read, so here's a new one.", above the same tree in year 3,
     with its two favors. Buying compost then saves that older game over the other tab's, which goes
     to `game.unread`.

### For the owner to decide

- **The neighbor can say that no job would help when one job would win the game.** He never thinks
  of keeping a fork's branches, as the ticket asked, and the page doesn't say so. With seed 1, do all
  that he suggests, as if advice were free. In year 6 he has nothing more, with a day left and eleven
  bearing, yet Thunderhead at A1, keeping its branches, makes all twelve bear. That happened in at
  least 7 of 25 gardens. I found these by calling the rules, and not through the page.
- **A killed browser loses moves,** as README.md says. Killed two seconds after a new winter began,
  it came back in the winter before, with no word of it.
- **A game that can't be read isn't offered back,** as README.md says. Its text was kept each time,
  but a player has no way to get at it. Going back to an older build could do this to a sound game.
