# One Tree, Twelve Apples

This is a quiet puzzle about grafting, which you play in a web page. You have one plain backyard
tree and twelve years. The aim is to make it bear twelve kinds of apple in one autumn, without the
vigorous ones starving the delicate ones.

## Start the game

Run this in the project's folder, and open http://127.0.0.1:8080.

    stet run --watch

The game is written in Stet, whose pages are experimental. It has only been tried in Chromium.

## Play a first year

Each new tree is dealt a different garden, and these steps work in all of them.

1. Look at the tree. Its numbers are the sap that each branch will get next summer, starting with 80
   at the trunk. The notebook says "4 days left".
2. Pick up the first of the three twigs from the neighbors, which is Harlequin or Lamplighter.
   Dashed markers show the sap that it would get in each place, and green means an apple.
3. Choose any green marker. A plan opens, and says that your twig "will bear".
4. Press "Do it (1 day)". You have three days left, and the shelf says "1 of 12 will bear this
   year".
5. Press "Grow until autumn". The game points out the two twigs that you haven't grafted, so press
   "Grow anyway". Spring and summer pass, and your apple is labeled "First taste".
6. Press "On to winter". The other two twigs are back, and a neighbor asks for more of your apple.

From here on, use all four days. Choose any branch to see what it's up against, and ask a neighbor
if you're stuck. The Almanac tab describes each apple, and shows which woods knit together.

## The rules

### The tree

Only tips bear. Each bears its own wood's variety, one apple for each whole apple's worth of its
sap.

Each fork divides its sap by the pull of its branches, which is vigor × height × join. Shares are
rounded down, and what can't be shared evenly stays in the wood. The join is the one at the branch's
foot. So a poor join leaves less for everything above it, unless the branch has no rival at its
fork, and then even a bridge costs nothing.

A tip starves if it gets less than half the sap for an apple, and withers if it starves for two
summers running. The trunk never withers. A branch that isn't tied fills the empty places above it
with shoots of its own wood, if it has the sap for two apples and its sap times its wood's vigor
comes to 60.

The game ends when all twelve bear together, which wins it, or else with the twelfth autumn. Each
autumn adds a labeled harvest and a drawing to the album, and you can save the drawing as an SVG
file. The three apples that you most want are drawn from the six delicate ones for each new tree.

### Winter's jobs

Each winter has four fine days, and a job takes one. You can graft a twig, prune a branch, or tie
down or untie a tip. A tie halves the tip's height, rounding up. To prune or tie, choose the branch
first. Until the winter ends, Undo takes back the latest job or purchase, with any favor that it
cost. "Grow until autumn" doesn't ask about unused days.

The neighbors bring up to three twigs each winter, and each can be grafted once. One that's left
unused, or lost from the tree, is brought again, and those that came first go first in the basket.
You can take any number of cuttings of a variety that *grows* on the tree as the winter finds it. A
variety grows there if any branch is its wood, even one that has forked, but a bridge doesn't count.

A twig can go on a bud, or replace any branch but the trunk, so long as that changes something. It
takes only if the pieces that touch knit, which they do within a family or with the next family
round the ring. If two woods won't knit, a short *bridge* of a third variety goes between them. A
twig or a cutting serves as a bridge even once it's grafted. A graft that wouldn't take is refused
with the reason, and costs neither the twig nor the day.

At a fork, a graft takes off all that grows there, unless you tick "Keep what grows on it". Then the
twig replaces just the fork's own branch and any bridge at its foot. The branches on it keep their
wood, bridges, ties and starved summers, and pull by their joins with the new wood. The twig has to
knit with those that it touches, or with their bridges, and no bridge is added or changed to help.
If it wouldn't knit, or if nothing would change, the box is disabled and says why. Each new plan of
your own starts unticked, and choosing another bridge leaves the tick unless nothing would then
change.

### Requests and favors

Each winter the neighbors ask for two of the twelve that grow on the tree as the winter finds it, or
for fewer if fewer grow there. Those never asked for come first, then those asked for longest ago,
and ties go by the shelf's order. They want one apple more than the tree would bear with no job and
no compost, and that number stays all winter. A request that the harvest fills earns a favor, and
one that it misses costs nothing. Filling six wins a ribbon.

Favors keep from year to year. In winter, each of these costs one favor and takes no day.

- **A helping hand** gives this winter a fifth day. You can buy one a winter.
- **Compost** makes the roots give 12 more sap, this summer only. You can buy two loads a winter.
  What it makes sprout stays on the tree.
- **Advice** is never given back, but the winter's first suggestion is free. So is asking again
  while the tree and its sap are as they were at the last one, and hearing that no job would help
  uses up nothing. You can't ask with no day left, or when it would cost a favor that you lack,
  whatever the answer would be.

The neighbor looks only one job ahead. He first weighs the *obvious* jobs, which are every pruning,
tying and untying, and each graft with its best join. If none of those would help, he weighs every
bridge that's offered, and keeping a fork's branches. His measure is how near each of the twelve
comes to bearing this year, and how many tips the tree has, up to twelve. His plan opens with the
bridge and the tick that he means.

### What the page shows

The numbers on the tree are exact. A tip that will wither is crossed out in black, even while its
place is offered to a twig and the number there is the twig's. A screen reader hears both.

Every job has a plan, which shows what it would do before you do it. It names the tips of the twelve
that the job would doom, which would wither only with it, and those that it would save, which would
wither only without it. A tip that's cut off or grafted over is neither. The plan warns if a variety
would be left with no tip or only withering ones, and says which requests it would fill or spoil.
For the rest, it goes by each variety's best-fed tip.

While a plan or a branch's card is open, the tree names each branch that it mentions, such as the
others at that fork. A branch that a plan would prune is named at its outline, and so is one that a
disabled box says wouldn't knit.

When no place is offered for a twig, its card says that there's nowhere to graft it. If there's
still a branch, such as a variety's last tip, it adds that this can be replaced. If there's a fork,
it says only that there's nowhere "as a tip".

Every card opens with its heading in the window and clear of the picture, even in place of another
card, and a branch's buttons are in sight too. A tick or a bridge never scrolls the page or shortens
the card, and a plan's heading is the same with the tick as without. A double click on a branch does
no job. A tooltip lets clicks through, so the mouse can't rest on it. A branch that the keyboard
reaches is brought toward the middle of the frame, at the same zoom.

An upright phone keeps the tree at the top while the notebook scrolls, unless the window is too
short for a branch's buttons to fit below it. Its name tags are nearly twice as large, and a name
with no room near its tip is cut to four letters, as in "Lamp." A plain tip has no tag on any
screen. A phone's markers show the sap alone, and the key says so. A drawing that's saved from a
phone is the same as any other.

### Your saved game

The game is kept in your browser from your first move on, though a browser that's killed may lose
its last moves. Even a free suggestion counts as a move, so "New tree" asks first after it.

Tabs share the game, and a move is made only on the game that you saw. If another tab has changed
that meanwhile, the page says so and catches up. If that closes a plan or a card, or takes a twig
from your hand, it doesn't come back by itself. A ticked plan that has become impossible closes, and
never turns into one that cuts.

A saved game that can't be read isn't offered back. A page that opens on one says so, and starts a
new tree. If another tab saves one, the page says that, and keeps the tree that it had. Either way,
the next move sets the unread text aside in the browser, under `game.unread`.

### Known limits

- If another tab turns the wood under an open plan into its bridge's variety, the Bridge field goes
  blank. "Do it" then saves that bridge, and the sap is as with none.
- A twig's dashed markers count a withering tip as a spare, so one may offer a variety's last living
  tip. The plan then warns.
- Escape steps back from a planned graft to its twig, and then to an empty hand. If you clicked a
  branch last, its tooltip can come up in between and take one more press.

## What is proved

`stet prove` proves the following for all inputs, for calls that return. The proofs are about the
code that works the game out, and not about what the page shows. The first three are the brief's
rules, and are claims on types, so every function that makes such a value keeps them.

- **A branch bears the variety of its own wood.** Every tip is picked once, and each variety that
  bore gets a label with its total. Only a graft changes a branch's variety, and only to its twig's.
- **A graft takes only if the two pieces that touch are compatible.** That holds in every tree,
  bridges included. A graft sets just the twig and the bridge that were named.
- **The whole units of sap leaving a fork never exceed those arriving.** Each branch gets the share
  that the rules give it, and the tips together never drink more than the roots gave.
- **A job** is accepted just when the rules allow it, and a refused one costs nothing. It leaves the
  tree that was worked out for its plan, and changes no branch but the one that it names and those
  on it. Undo, straight after a job or a purchase, gives back the game exactly as it was.
- **A fork's branches** can be kept just when the rules say, and are then wholly unchanged. Every
  piece that wouldn't knit is found, and no other is blamed.
- **A twig** isn't brought before its year or while it's on the tree, and otherwise is left out only
  when the basket is full.
- **Requests** follow the rules, and no move changes them during their year. Autumn fills just those
  that were forecast to be filled, and no later year changes that. A tree that's left alone fills
  none.
- **Favors** are always the requests that you've filled, less what you've spent and not undone, and
  never fewer than none. A hand, a load and a suggestion have the prices, limits and effects in the
  rules, and none carries over to a new winter.
- **A plan** names just the tips that it dooms or saves, each with its variety, branch and planned
  sap, and just the requests that it fills or spoils. It always warns when one of the twelve would
  lose its last living tip, and says "only withering tips" just when that's so and a tip is left.
  Neither such a variety nor a doomed tip is also said to starve.
- **The neighbor** is silent only when no job would help by his measure, with no bridge or with one
  of a third variety. What he suggests is such a job, and helps. It's an obvious job if one would
  help, and otherwise no such job would help more.
- **The harvest** is the forecast for the tree as you left it, and no move changes an earlier page
  of the album. Each of the twelve counts as tasted, once, just when some autumn bore it.
- **A summer** withers and sprouts the tree just as the rules say. It takes exactly the tips that
  were forecast to wither, and never one that bore.
- **The game** is won, and ends, just when the rules say.
- **Starting again** replaces a game only if it's untouched, or you've said yes to a warning.
  Nothing else writes the saved game but the six moves: a job, a purchase, advice, Undo, growing and
  going on to winter. This proof rests on Stet's model of a page, which is experimental.

### What is checked when a saved game is read

A saved game is refused unless all of this holds. It's proved that every move keeps it, so a game
that was really played passes, and that the check can't panic.

- The pieces of every tree in it knit.
- It has at most twelve autumns, each with its own year's sap and the compost that it paid for, and
  nothing comes after a win.
- No winter spent a favor that an earlier autumn hadn't earned, or bought over the limits.
- The winter's tree is the one that the last summer left, or the garden's first.
- Each of this winter's jobs was allowed, with the wood that you had, and left the tree that's saved
  with it. Its purchases are in order among them, and a fifth job came after the hand.
- An autumn's tree has at most four branches that are new or altered since its winter began, or five
  if it paid for a hand, and no branch of a variety that you didn't have.

The album needn't be proof against editing beyond that, and an earlier winter's jobs aren't saved.
So a page that was edited by hand to have a fifth pruning, a bridge that you lacked or a tied trunk
is loaded. So is a game that was edited to forget what its advice cost.

The check works out each year's sap, growth and requests again. Retuning them would refuse games
that people have saved, so `stet check` stops such a change until it's accepted.

## What is only tested

`stet test` runs the tests, some of them in Chromium. The following are tested and not proved.

- **The starting numbers** are each variety's family, vigor and thirst, each place's height, the
  roots' sap and the weather. The sap is also compared with a slow model that has its own numbers.
- **The smaller rules** are the first tree, each twig's year, the basket's order, the wishes, the
  places offered for a twig, the order of its bridges, a plan's other lines and their order, the
  neighbor's measure, which jobs are obvious, the autumn's news and the ribbons.
- **A saved game** reads back as it was written, as do two from earlier versions. One from before
  there were requests has spent nothing, and its favors are worked out from its album.
- **The page's moves** ask for the right job, save just themselves, charge for advice as the rules
  say, and leave alone a game that another tab has changed. What has closed stays closed, and spring
  always ends. The rule on double clicks rests on a guard in Stet's pages.
- **All that the page shows** is checked on sample trees, against summers that are really played, by
  mouse and keyboard, and on phones and tablets. The focus ring and the order of drawing are checked
  without seeing pixels.
- **The first year above** is played through the page in twelve gardens. Its green markers are
  checked for all 120 pairings of a first tree and a basket.
- **The game can be won.** Doing all that the neighbor would suggest, if advice were free, wins at
  least nine of twelve sample gardens. With today's numbers, a search outside this project found a
  win, with no favors spent, for each of the million gardens that the page can deal, and `Game`
  accepted them all. No test repeats that search.

## The code

The code is all in site/src, and `stet release` writes the finished site to site/dist.

The rules have no vars or views. They are `varieties`, `joins`, `frame`, `tree`, `sap`, `harvest`,
`growth`, `jobs`, `garden` and `game`, each of which builds on those before it. In `jobs`, a graft
that keeps a fork's branches is a *splice*. `requests` and `favors` work out the neighbors' side
from the album, `offers` says which grafts the page offers, `changes` what a plan says, and `advice`
what the neighbor suggests. `play` keeps the game, and `bench` what you have in hand. `picture`
draws the tree, `labels` places the names on it, and `app` is the page.

`referee` says what could have happened in a game, for `game`'s claims. Like the spec functions and
the tests' slow models, it repeats some of the code that it checks on purpose. Each file's tests are
beside it, with sample games in helpers.tests and ways to work the page in page_helpers.tests.

The page uses Stet's look, icons, tabs, dialog, toasts, tooltips and extra/zoomable. It leaves three
parts that might have fitted.

- extra/undo keeps its history in memory. Here the winter's jobs are part of the saved game, so Undo
  still works after a reload.
- extra/tree_view draws an outline of rows, and this tree is a picture.
- extra/data_table isn't needed, since the harvest and the almanac are portraits, and not tables.
