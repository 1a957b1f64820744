// What the gardener has in hand in winter. None of this is saved.
import ./frame { Place }
import ./jobs { Job }
import ./play

// Every job is planned first, so that its effects can be seen before it takes a day.
pub type Hand = empty | looking(Place) | planning(Job)

var wanted = Hand.empty

// The game can change under the gardener's hand, as from another tab, so this keeps only what still
// makes sense.
pub live hand: Hand = match @wanted {
  :looking(place) if play.summer.tree.has(place) => @wanted
  :planning(job) if play.current.try_out(job) is not none => @wanted
  else => :empty
}

pub live chosen_place: Place? = match @hand {
  :looking(place) => place
  :planning(job) => job.place()
  :empty => none
}

// The summer that the tree would have, with the planned job done.
pub live summer = if @hand is :planning(job) and play.current.try_out(job) is some(tree) {
  play.current.forecast(tree)
} else {
  play.summer
}

pub fn put_down() { @wanted = :empty }

pub fn plan(job: Job) { @wanted = :planning(job) }

pub fn touch(place: Place) {
  @wanted = if @hand == :looking(place) { :empty } else { :looking(place) }
}

pub fn carry_out() {
  if @hand is :planning(job) { play.work(job) }
  put_down()
}

pub fn undo() {
  put_down()
  play.undo()
}
