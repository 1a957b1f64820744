// What the gardener has in hand in winter. None of this is saved.
import widgets/toasts
import ./changes
import ./frame { Place }
import ./jobs { Graft, Job }
import ./offers
import ./play
import ./varieties { Variety }
import ./words

// Every job is planned first, so that its effects can be seen before it takes a day.
pub type Hand = empty | looking(Place) | holding(Variety) | planning(Job)

var wanted = Hand.empty

// Goes up whenever a card opens, even in place of one just like it, but not when a plan is altered.
pub var cards_opened = 0

// The game can change under the gardener's hand, as from another tab, so this keeps only what still
// makes sense.
pub live hand: Hand = match @wanted {
  :looking(place) if play.current.is_winter and play.summer.tree.has(place) => @wanted
  :holding(twig) if play.current.days_left() > 0 and play.current.twigs().has(twig) => @wanted
  :planning(job) if play.current.try_out(job) is not none => @wanted
  else => :empty
}

task forget_what_closed {
  run while @wanted != @hand

  put_down()
}

// Nothing is kept that isn't on show, so nothing can come back by itself.
tested claim @wanted == @hand and (play.current.is_winter or @hand == :empty)

pub live chosen_place: Place? = match @hand {
  :looking(place) => place
  :planning(job) => job.place()
  :empty | :holding(_) => none
}

// A twig stays in the hand while its graft is planned, so that other places can be tried.
pub live twig: Variety? = match @hand {
  :holding(twig) => twig
  :planning(job) => job.twig()
  :empty | :looking(_) => none
}

// The places that are held out to a twig, until one is chosen.
pub live offered = if @hand is :holding(twig) { offers.for_twig(play.current, twig) } else { [] }

// The summer that the tree would have, with the planned job done.
pub live summer = if @hand is :planning(job) and play.current.try_out(job) is some(tree) {
  play.current.forecast(tree)
} else {
  play.summer
}

// The branches that the open card names, beginning with the one that it's about.
pub live mentioned: List<Place> = match @hand {
  :looking(place) => [place] + rivals_of(place).filter(rival => play.summer.tree.has(rival))
  :planning(job) => {
    tips = changes.effects(job, play.summer, @summer).lines.filter_map(line => line.named_place())
    misfits = job.twig().map(twig => play.summer.tree.misfits(job.place(), twig)) else []
    [job.place()] + misfits + tips.filter(tip => tip != job.place())
  }
  :empty | :holding(_) => []
}

// The other places at the same fork.
fn rivals_of(place: Place) -> List<Place> {
  if place == frame.trunk { return [] }
  frame.places_above(frame.below(place)).filter(other => other != place)
}

pub fn put_down() { @wanted = :empty }

fn open_card(hand: Hand) {
  @wanted = hand
  @cards_opened += 1
}

pub fn plan(job: Job) { open_card(:planning(job)) }

// Alters the plan that's open. A graft that can't keep its branches is planned without them.
pub fn alter_graft(graft: Graft) {
  keeps_branches = graft.keeps_branches and offers.can_keep_branches(play.current, graft)
  @wanted = :planning(Graft { ..graft, keeps_branches }.job())
}

pub fn pick_up(twig: Variety) { open_card(:holding(twig)) }

// Steps back from a planned graft to the twig in the hand, or from anything else to an empty hand.
pub fn step_back() {
  if @hand is :planning(job) and job.twig() is some(twig) { pick_up(twig) } else { put_down() }
}

pub fn touch(place: Place) {
  if @chosen_place == place {
    step_back()
  } else if @twig is some(twig) {
    try_twig(twig, place)
  } else {
    open_card(:looking(place))
  }
}

fn try_twig(twig: Variety, place: Place) {
  game = play.current
  if offers.best_graft(game, place, twig) is some(job) {
    plan(job)
  } else {
    toasts.show(words.refusal(game.tree(), place, twig), kind: :warning)
  }
}

pub fn carry_out() {
  if @hand is :planning(job) { play.work(job) }
  put_down()
}

pub fn undo() {
  put_down()
  play.undo()
}
