# Reviews

## 2027-01-09, at b3b077a

Two small bugs, each of which needs a second tab. None in the sap, the harvest or the joins.

**Tried,** on the built site in Chromium:

- 45 random games of twelve years, with grafts, bridges, kept branches, ties, purchases, Undo and
  reloads. A separate model of the rules agreed with every sap number, plan, box, request, favor,
  label and drawn apple that it compared. About 1,000 of the plans were ticked.
- Double clicks, double taps and repeated Enter, moving a plan from branch to branch, a bare trunk,
  and a variety that's only in a fork.
- Two tabs, full storage, ten damaged saves, a killed browser, a saved drawing and a phone.

### Bugs

Both start from the third winter of the garden with seed 1, as in the cases of the ticket "Graft at
a fork" (`third_winter()` in the tests), open in two tabs.

1. **A plan keeps a bridge that the page no longer offers, and its Bridge field goes blank.**
   - Input: in the first tab, take a cutting of Ladybird, choose B11, and choose Harlequin as the
     bridge. In the second, graft Harlequin at B1, keeping its branches. Go back to the first.
   - Right: the plan closes, or shows a bridge that can be chosen. SPEC.md and README.md say that a
     bridge is of "a third variety", and B11 now grows on Harlequin.
   - Seen: the plan stays open with nothing selected under Bridge, whose list has no Harlequin. Its
     pieces read Harlequin, Harlequin, Ladybird. "Do it" saves a Harlequin bridge on Harlequin wood.
     The sap is the same as with no bridge.
2. **The page says "here's a new one" over the old tree.**
   - Input: while the first tab is open, the second saves a game that this build can't read, as a
     later version might. I stored the same game with a job of an unknown kind.
   - Right: README.md says that the page "says so and starts a new tree". If it keeps the tree that
     it had, it shouldn't call that new.
   - Seen: "The saved tree couldn't be read, so here's a new one.", above the same tree in year 3,
     with its two favors. Buying compost then saves that older game over the other tab's, which goes
     to `game.unread`.

### For the owner to decide

- **The neighbor can say that no job would help when one job would win the game.** He never thinks
  of keeping a fork's branches, as the ticket asked, and the page doesn't say so. With seed 1, do all
  that he suggests, as if advice were free. In year 6 he has nothing more, with a day left and eleven
  bearing, yet Thunderhead at A1, keeping its branches, makes all twelve bear. That happened in at
  least 7 of 25 gardens. I found these by calling the rules, and not through the page.
- **A killed browser loses moves,** as README.md says. Killed two seconds after a new winter began,
  it came back in the winter before, with no word of it.
- **A game that can't be read isn't offered back,** as README.md says. Its text was kept each time,
  but a player has no way to get at it. Going back to an older build could do this to a sound game.

## 2027-01-09, at c24466d, a second review

Two small bugs on small screens, where a card opens out of sight. No wrong number and no lost game.
This review left the rules to the one above, whose two bugs are still open.

**Tried,** on the built site in Chromium, with mouse, touch and keys:

- Choosing branches while the page is scrolled, phones held sideways, and narrow windows.
- Where a click lands on 14 crowded trees, tooltips, dragging a zoomed tree, and where the focus goes
  after a move. Dark mode, forced colors and reduced motion.
- The album: 156 drawings, in which no tag covered an apple or another tag, 52 apples on a tree pruned
  to one limb, and saving a drawing after a swipe, a zoom or turning the phone.
- 204 offered places, each of which agreed with its plan.
- Blocked storage, storage cleared during a game, Back to a page that another tab had overtaken, and
  5,000 random presses in two tabs, with no panic.
- A late game on a processor slowed fourfold. Opening the album was slowest, at under a second.

### Bugs

Both start from the third winter of the garden with seed 1 (`third_winter()` in the tests), on a
touch screen.

1. **A plan that replaces another can hide its warnings, and show only its good news and "Do it".**
   - Input: at 390 × 664, take a cutting of Ladybird and tap B11. Scroll down to the shelf, to see
     what the plan does there. The tree stays at the top, so tap B.
   - Right: the new plan opens at its heading, as it does when no plan was open. README.md says that
     "every job shows what it would do before you do it".
   - Seen: all that shows of the plan is "Fills the request for Lamplighter", "Do it" and "Never
     mind". Its heading, "Keep what grows on it", "Plain fork B comes off, with the 10 branches on
     it" and "Satchel loses its last tip" are behind the picture, until you scroll back. The tree does
     outline what would go, and the job can be undone. On taller phones less is hidden. Asking a
     neighbor while a plan is open hides the new heading too.
2. **Tapping a branch can open its card wholly out of sight.**
   - Input: at 390 × 740 or 390 × 664, scroll down to "Cuttings from your own tree", and tap B11.
   - Right: the card shows, with "Prune" and "Tie down", as it does from the top of the page. The
     tree is kept in view so that it can be tapped, and the card is the only way to choose those jobs.
   - Seen: B11 is ringed and named, but its card's heading, words and buttons are all behind the
     picture. The only buttons below it are "Ask a neighbor" and "Grow until autumn". At 844 × 340, or
     in a desktop window of 800 × 600, the card is below the window's edge instead. Nothing says to
     scroll.

### For the owner to decide

- **One press can throw away a whole winter.** "Grow until autumn" asks first only about an unused
  twig or a dying tip, and not about unused days. With seed 1, after six years of
  following advice, it ended the seventh winter at once, with all four days unused and eleven bearing.
  That winter could have won the game, and growing can't be undone.
- **A tooltip can cover the next branch, and take its click.** In `third_winter()` at 1366 × 768,
  rest the mouse on A12 for a second, move it quickly to A1, and click. A12's tooltip stays over A1,
  and nothing happens. It works if the mouse moves slowly. Of that tree's 27 markers, 12 have a
  tooltip that covers the middle of another.
