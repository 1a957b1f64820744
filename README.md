# One Tree, Twelve Apples

A quiet puzzle about grafting. You have one plain backyard tree and twelve years. Can it bear twelve
kinds of apple in one autumn, without the vigorous ones starving the delicate ones?

It's a web page of HTML and SVG, written in Stet. Stet's pages are experimental, and this one has
only been tried in Chromium.

    stet run --watch    # serves it at http://127.0.0.1:8080
    stet test           # runs the tests, some of them in Chromium
    stet prove          # proves the claims
    stet release        # writes the site to site/dist

## How to play

Each winter the neighbors bring up to three twigs, and you have four fine days. A job takes a day.

- **Graft.** Pick up a twig, or a cutting from your own tree, and choose a branch. If the two won't
  knit, a short *bridge* of a third variety goes between them.
- **Prune** a branch, or **tie down** a tip, to send its sap elsewhere. Choose the branch first.

The numbers on the tree are next summer's sap, and they're exact. A tip that will wither is crossed
out in black. Every job shows what it would do before you do it, including which tips of the twelve
it would doom or save, and whether it would leave a variety with no tip or only withering ones. It
can be undone until the winter ends. While a plan or a branch's card is open, the tree shows the name
of each branch that it mentions. If you're stuck, ask a neighbor, who looks only one job ahead. Then
let the tree grow. Each autumn brings a labeled harvest, and a drawing for the album that you can
save as an SVG file. The almanac explains the rest.

**A card opens where you can see it,** be it a branch's, a twig's or a plan, and even in place of
another. Its heading is in the window and clear of the picture, and so are a branch's buttons.
Ticking the box or choosing a bridge doesn't scroll the page, and a double click on a branch does no
job.

**At a fork,** a graft takes off all that grows there, unless you tick "Keep what grows on it". Then
the twig replaces just the fork's own branch and any bridge at its foot, and every branch that it
carries stays just as it was. The twig has to knit with those that it touches, or with their bridges.
If it wouldn't, or if nothing would change, the box is disabled and says why. Each new plan of your
own starts unticked, and choosing another bridge leaves the tick unless nothing would then change.

**The neighbor** first weighs every pruning, tying and untying, and each graft with its best join.
If none of those would help, he weighs every bridge that's offered, and keeping a fork's branches.
His plan opens with the bridge and the tick that he means. His measure is how near each of the twelve
comes to bearing this year, and how many tips the tree has, up to twelve.

**Requests.** Each winter the neighbors ask for two of the twelve that grow on the tree as the winter
finds it, or for fewer if fewer grow there. Those never asked for come first, then those asked for
longest ago, and ties go by the shelf's order. They want one apple more than the tree would bear if
left alone, and that number stays all winter. A plan says which requests it would fill or spoil. One
that the harvest fills earns a favor, and one that it misses costs nothing. Six win a ribbon.

**Favors** keep from year to year. In winter, each of these costs one, and takes no day:

- **A helping hand** gives this winter a fifth day. You can buy one a winter.
- **Compost** makes the roots give 12 more sap, this summer only. You can buy two loads a winter.
- **Advice,** after the winter's first suggestion. Asking again is free while the tree and its sap
  are as they were at the last suggestion, and hearing that no job would help uses up nothing.

Undo takes back the latest job, hand or load, with any favor that it cost. Advice is never given back.

The game is kept in your browser from your first move on, and its tabs share it. A move is made only
on the game that you saw. If another tab has changed that meanwhile, the page says so and catches up.
If that closes a plan or a card, or takes a twig from your hand, it doesn't come back by itself.

## The rules that it keeps

`stet prove` proves these rules for all inputs, for calls that return. The proofs are about the code
that works the game out, and not about the page. That each button asks for the right job, and that
the page shows the right answer in the right words, is only tested.

The brief's three rules are claims on types, so every function that makes such a value has to keep
them.

| Rule | What's proved | Where |
|-|-|-|
| A branch bears the variety of its own wood. | Every tip is picked once, as its own variety, and bears one apple for each whole apple's worth of its own sap. Each variety that bore gets a label with its total. Only a graft changes a branch's variety, and only to that of its twig. A new shoot is the wood that it grew from. | harvest, report, jobs, growth |
| A graft takes only if the two pieces that touch are compatible. | In every tree, each piece is compatible with the one below it, bridges included. Compatible means the same family or the next one round the ring. The tree allows a graft on a bud, or on any branch but the trunk, if its pieces are compatible and it would change something. The graft sets just the twig and the bridge that were named. | tree, joins, jobs |
| The whole units of sap leaving a fork never exceed those arriving. | This holds at every fork. Each branch gets a share in proportion to its pull, rounded down, and the tips together never drink more than the roots gave. A pull is vigor × height × join, as the almanac describes them, and a tie halves the height, rounding up. | sap, harvest |

These are proved too:

- **Jobs.** A winter has at most four, or five with a hand. One is accepted just when there's a day
  left, you have the wood for it, and the tree allows it. It leaves the tree that was worked out for
  its plan, and changes no branch but the one that it names and those on it. A refused job costs
  nothing. Undo, straight after a job or a purchase, gives back the game exactly as it was.
- **Keeping a fork's branches** changes only the fork's own branch. Each branch on it keeps its wood,
  its bridge, its tie and any summer that it starved. Wherever a fork can be grafted, its branches
  can be kept, unless nothing would change or a piece just above wouldn't knit with the twig. Every
  such piece is found, and no other is blamed.
- **Requests** are chosen, ordered and sized as "How to play" says, and no move changes them during
  their year. Autumn fills just those that were forecast to be filled when the winter ended, and no
  later year changes that. A tree that's left alone fills none. A plan lists just the requests that
  its job would fill or spoil.
- **Favors** are always the requests that you've filled, less what you've spent and not undone, and
  never fewer than none. A hand or a load is sold just when it's winter, you have a favor and you're
  under its limit. It takes one favor, and adds a day or 12 sap. A suggestion has the price that "How
  to play" gives, and Undo never gives that back. That every suggestion is charged at that price, and
  that "no job would help" is free, is only tested.
- **What you buy** lasts for one year. Each new winter has four days, its own year's sap and a free
  suggestion. What compost makes sprout does stay on the tree.
- **Plans.** A plan names every tip of the twelve that its job would doom or save, with its variety,
  branch and planned sap. A tip is doomed if it would wither with the job and not without it, and
  saved if it's the other way round. No other tip is called either, nor is one that's cut off or
  grafted over. A doomed tip isn't also said to starve. If one of the twelve has a tip that would
  live through the summer without the job, and none with it, the plan says that it loses its last tip
  or is left with only withering ones, and never that it will starve. It's said to have only
  withering tips just when that's so and it still has a tip. The plan's other lines about the tips,
  and their order, are only tested.
- **The neighbor** has no suggestion only when no job would help by his measure, of all that you
  could do now with no bridge or with one of a third variety. What he suggests is such a job, and
  helps. It's an obvious job if one would help, and otherwise no such job would help more. His
  measure, and which jobs are obvious, are only tested.
- **Wood.** A neighbor's twig can be grafted once in a winter, and a cutting any number of times.
  Either serves as a bridge, even once it's grafted. A twig isn't brought before its year or while
  it's on the tree, and otherwise is left out only when the basket is full, with three.
- **The harvest** is the forecast for the tree as you left it, with that year's sap and compost. It
  goes in the album, and no move changes an earlier page. Each of the twelve counts as tasted, once,
  just when some autumn bore it.
- **The next winter** finds the tree as that summer leaves it. A tip withers just when it starves
  for the second summer running, and a branch sprouts just as "What was decided" says below. A tip
  that bore is never lost to a summer. The tips that are forecast to wither are exactly those that
  the summer takes.
- **The end.** The game is won just when all twelve bear in one autumn. Another winter can begin
  unless it's won or that was the twelfth.
- **Starting again.** "New tree" and "Plant another tree" replace a game only if it's untouched, or
  you've said yes to a warning. Nothing else writes the saved game but the six moves: a job, a
  purchase, advice, Undo, growing and going on to winter. That each of those saves just its own move,
  and so never loses your tree, is only tested. So is leaving alone a game that another tab has
  changed. This proof rests on Stet's model of a page, which is experimental.

### Checked when a saved game is read

A saved game is refused unless all of this holds. It's proved that every move keeps it, so a game
that was really played passes, and that the check can't panic.

- Every tree in it is joined as the second rule says.
- It has at most twelve autumns, each with its own year's sap and the compost that it paid for, and
  nothing comes after a win.
- No winter spent a favor that an earlier autumn hadn't earned, or bought over the limits.
- The winter's tree is the one that the last summer left, or the garden's first.
- Each of this winter's jobs was allowed, with the wood that you had, and left the tree that's saved
  with it. Its purchases are in order among them, and a fifth job came after the hand.
- An autumn's tree has at most four branches that are new or altered since its winter began, or five
  if it paid for a hand, and no branch of a variety that you didn't have.

An earlier winter's jobs aren't saved, so they can't be played again. A page of the album that was
edited by hand within those limits is loaded, as with a fifth pruning, a bridge that you lacked or a
tied trunk. So is a game that has been edited to forget what its advice cost.

The check works out each year's sap, growth and requests again. So retuning them would refuse games that
people have saved, and `stet check` stops such a change until it's accepted.

### Only tested

- The numbers that the rules start from: each variety's family, vigor and thirst, each place's
  height, and the roots' sap and the weather. A slow model of the sap has its own heights and joins,
  and is compared on generated trees, with bridges and ties.
- The first tree, the year in which each twig is due, the order of the basket, and the wishes.
- The places that are offered for a twig, the order of its bridges, the autumn's news and the ribbons.
- That a saved game reads back as it was written, including two from earlier versions. A game from
  before there were requests has spent nothing, and its favors are worked out from its album.
- All that the page shows, and the rest of what it does. One test sets each branch's card beside the
  numbers on the tree, one plays the same game by mouse and by keyboard, and two measure the page on
  phones and tablets.
- That the page's plans and marks agree with summers that are really played, on sample trees, and
  that a ticked plan draws the tree that "Do it" then leaves.
- That the tree names just the branches that a card does, and that on sample trees, up to the
  fullest, those names and a phone's tags keep off each other and off the numbers.
- That each card opens in sight, from random scrolls in seven windows, that a tick or a bridge
  doesn't scroll, and that a double click on a branch makes no move. That last rests on Stet's pages,
  which drop the second half of a double click if another control has come under it.
- That Tab brings each branch into sight. The focus ring is tested by the style sheet's rules, and
  that outlines pass under name tags by the order of drawing. Neither test sees pixels.
- That a move is refused when another tab has changed the game, that what has closed stays closed,
  and that spring always ends.
- What the page says of a game that it can't read, and that a click gets through a tooltip.
- That the game can be won. Doing all that the neighbor would suggest, if advice were free, wins at
  least nine of twelve sample gardens. With today's numbers, a search outside this project found a
  win, with no favors spent, for each of the million gardens that the page can deal, and `Game`
  accepted them all. No test repeats that search.

## What was decided where the brief is silent

- Only tips bear. A branch that has forked passes its sap on, but for any units that can't be shared
  evenly.
- A branch that isn't tied fills the empty places above it with shoots if it has the sap for two
  apples, and its sap times its wood's vigor comes to 60. The trunk never withers.
- "The quality of the joins below" is the join at the foot of each branch, which scales its pull. So
  a poor join low down leaves less for every fork above it, if the branch has a rival at its fork.
  A branch with no rival loses nothing by its join, even through a bridge.
- A graft that wouldn't take is refused with the reason, and costs neither the twig nor the day.
- The second rule holds above a twig as well as below it. So a fork's branches can't be kept if one
  that grows straight from it wouldn't knit with the twig, and no bridge is added or changed to help.
  Kept branches pull by their joins with the new wood.
- A ticked plan that another tab makes impossible closes. It never turns into one that cuts.
- A plan's heading is the same with the tick as without, so that the box stays under the pointer.
- A tick or a bridge can lengthen a plan's card but never shortens it, or the page's foot would slip.
- An upright phone keeps the tree at the top while the notebook scrolls, unless the window is too
  short for a branch's buttons to fit below it, as on half a screen.
- Apart from the tips that it dooms or saves, a plan goes by each variety's best-fed tip. A tip that
  will wither with the job or without it isn't listed as doomed.
- A dying tip stays crossed out while its place is offered to a twig, though the number there is
  then the twig's. A screen reader hears both.
- A tooltip lets clicks through to what's under it, so the mouse can't rest on the tooltip itself.
- A branch that the keyboard reaches is brought toward the middle of the frame, at the same zoom.
- When no place is offered for a twig, its card says that there's nowhere to graft it. If there's
  still a branch, such as a variety's last tip, the card adds that it can be replaced. If there's a
  fork, whose branches might be kept, it says only that there's nowhere "as a tip".
- A twig that's left unused, or lost from the tree, is brought again. Those that came first have
  the first places in the basket.
- A variety grows on the tree, and so can be asked for, if any branch is its wood, even one that has
  forked. A bridge doesn't count. It's the same rule as for cuttings.
- "Left alone" means with no job and no compost.
- A suggestion is saved, even a free one. So it counts as a move, and "New tree" asks first after it.
- Advice can't be asked for with no day left, or when it would cost a favor that you lack, even if
  the answer would be that no job helps.
- On a phone the name tags are nearly twice as large. A name that has no room near its tip is cut to
  four letters, as in "Lamp.", and a plain tip still has no tag. A marker there has room for the tip's
  sap alone, and the key says so. A drawing that's saved from a phone is the same as any other.
- A branch's card names the others at its fork, so the tree does too. A branch that a plan would
  prune is named at its outline, and so is one that a disabled box says wouldn't knit.
- The three apples that you most want are drawn from the six delicate ones for each new tree.
- The game ends when all twelve bear together, or with the twelfth autumn.
- The album needn't be proof against editing by hand, beyond what's checked when a game is read.
- A saved game that can't be read isn't offered back. A page that opens on one says so and starts a
  new tree. If another tab saves one, the page says that, and keeps the tree that it had. Either way,
  the next move sets the unread text aside in the browser, under `game.unread`.
- "Grow until autumn" doesn't ask about unused days.
- A browser that's killed may lose its last moves.

## The code

It's all in site/src. The rules have no vars or views: `varieties`, `joins`, `frame`, `tree`, `sap`,
`harvest`, `growth`, `jobs`, `garden` and `game`, each of which builds on those before it. `requests`
and `favors` work out the neighbors' side from the album. `referee` says what could have happened in
a game, for `game`'s claims, and `changes` what a plan says. `play` keeps the game and `bench` what
you have in hand. `picture` draws the tree, and `app` is the page. In the code, a graft that keeps a
fork's branches is a *splice*.

The page uses Stet's look, icons, tabs, dialog, toasts, tooltips and extra/zoomable. It leaves three
parts that might have fitted:

- extra/undo keeps its history in memory. Here the winter's jobs are part of the saved game, so Undo
  still works after a reload.
- extra/tree_view draws an outline of rows, and this tree is a picture.
- extra/data_table isn't needed, since the harvest and the almanac are portraits, and not tables.
