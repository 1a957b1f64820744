# One Tree, Twelve Apples

A quiet puzzle about grafting. You have one plain backyard tree and twelve years. Can it bear twelve
kinds of apple in one autumn, without the vigorous ones starving the delicate ones?

It's a web page of HTML and SVG, written in Stet. Stet's pages are experimental, and this one has
only been tried in Chromium.

    stet run --watch    # serves it at http://127.0.0.1:8080
    stet test           # runs the tests, some of them in Chromium
    stet prove          # proves the claims
    stet release        # writes the site to site/dist

## How to play

Each winter the neighbors bring up to three twigs, and you have four fine days. A job takes a day.

- **Graft.** Pick up a twig, or a cutting from your own tree, and choose a branch. If the two won't
  knit, a short *bridge* of a third variety goes between them.
- **Prune** a branch, or **tie down** a tip, to send its sap elsewhere. Choose the branch first.

The numbers on the tree are next summer's sap, and they're exact. Every job shows what it would do
before you do it, and can be undone until the winter ends. If you're stuck, ask a neighbor, who looks
only one job ahead. Then let the tree grow. Each autumn brings a labeled harvest, and a drawing for
the album that you can save as an SVG file. The almanac explains the rest.

The game is kept in your browser from your first move on.

## The rules that it keeps

The brief's three rules are claims on types, so every function that makes such a value has to keep
them. `stet prove` proves them for all inputs, for calls that return.

| Rule | What's proved | Where |
|-|-|-|
| A branch bears the variety of its own wood. | Every tip is picked once, as its own variety. A job changes the wood of no branch but the one that it names and those on it. Growing changes no wood's variety, and a new shoot is the wood that it grew from. | harvest, jobs, growth |
| A graft takes only if the two pieces that touch are compatible. | In every tree, each piece is compatible with the one below it, bridges included. Compatible means the same family or the next one round the ring. The tree refuses a twig only at the trunk, on thin air, or where that fails. | tree, joins |
| The whole units of sap leaving a fork never exceed those arriving. | That, at every fork. Each branch gets exactly its part by its pull, rounded down, and the tips together never drink more than the roots gave. | sap, harvest |

It's also proved that a winter has at most four jobs, and that picking a harvest adds the tree as you
left it to the album and leaves the earlier pages alone.

These are only tested:

- What a branch's pull is (vigor × height × join), how sap adds up to apples, and when a branch
  sprouts or withers.
- Which twigs and bridges you have, the weather, the advice and the ribbons.
- That a saved game reads back, and that one which breaks a rule is refused.
- All that the page shows and does.
- That the game can be won. Following the advice wins at least nine of twelve sample gardens, but
  nothing says that every garden can be.

## What was decided where the brief is silent

- Only tips bear. A branch that has forked passes its sap on.
- "The quality of the joins below" is the join at the foot of each branch, which scales its pull. So
  a poor join low down leaves less for every fork above it.
- A graft that wouldn't take is refused with the reason, and costs neither the twig nor the day.
- A twig that's left unused, or lost from the tree, is brought again. Those that came first have
  the first places in the basket.
- The three apples that you most want are drawn from the six delicate ones for each new tree.
- The game ends when all twelve bear together, or with the twelfth autumn.

## The code

It's all in site/src. The rules have no vars or views: `varieties`, `joins`, `frame`, `tree`, `sap`,
`harvest`, `growth`, `jobs`, `garden` and `game`, each of which builds on those before it. `play`
keeps the game and `bench` what you have in hand. `picture` draws the tree, and `app` is the page.

The page uses Stet's look, icons, tabs, dialog, toasts, tooltips and extra/zoomable. It leaves three
parts that might have fitted:

- extra/undo keeps its history in memory. Here the winter's jobs are part of the saved game, so Undo
  still works after a reload.
- extra/tree_view draws an outline of rows, and this tree is a picture.
- extra/data_table isn't needed, since the harvest and the almanac are portraits, and not tables.
