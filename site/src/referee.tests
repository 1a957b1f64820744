import json { Json }
import ./game { Game }
import ./helpers { advised_game }

// A game's saved fields without its claims, so that a test can tamper with them.
data Saved { garden: Garden, untended: Tree, days: List<Day>, album: List<Autumn>, is_winter: Bool }
Saved is Json

fn saved(game: Game) -> Saved {
  json.try_decode<Saved>(json.encode(game)) else panic("it reads")
}

fn Saved.loads(self) -> Bool { json.try_decode<Game>(json.encode(self)) is not none }

// Adds a day to the diary, whether or not the gardener has the wood.
fn Saved.force(edit self, job: Job) {
  tree = job.done_to(@days.last()?.tree else @untended) else panic("the tree allows the job")
  @days.push(Day { job, tree })
}

// Ends the winter as a game does, but with any sap.
fn Saved.pick(edit self, from_roots: u16) {
  autumn = Autumn { tree: @days.last()?.tree else @untended, from_roots }
  @untended = growth.after(autumn.summer())
  @days = []
  @album.push(autumn)
  @is_winter = false
}

// It brings Lamplighter, Satchel and Ladybird, and its summer has 80 sap.
fn first_winter() -> Saved { saved(Game(Garden { seed: 1 })) }

test "an autumn is loaded only with its own year's sap" {
  from_roots: u16 = each(0, 79, 80, 81, 88, 65535)
  var game = first_winter()
  game.pick(from_roots)
  expect game.loads() == (from_roots == 80)
}

test "every page of the album is checked, and not just the last" {
  var game = saved(advised_game(2, 4))
  expect game.loads()
  game.album[each(0..4)].from_roots += 1
  expect not game.loads()
}

test "a winter's tree has to be the one that the last summer left" {
  var game = saved(advised_game(2, each(0, 2)))
  game.is_winter = true
  expect game.loads()
  game.untended.cut(1)
  expect not game.loads()
}

test "a day's tree has to be what its job leaves" {
  var game = first_winter()
  game.force(:prune(4))
  game.force(:tie(5))
  expect game.loads()
  game.days[each(0, 1)].job = :prune(6)
  expect not game.loads()
}

test "a day can't use wood that the gardener lacks, or a gift twice" {
  (job, is_fair) = each(
    (Job.graft(6, :ladybird, :lamplighter), true),
    (Job.graft(6, :thunderhead, none), false),
    (Job.graft(6, :ladybird, :harlequin), false),
    (Job.graft(6, :lamplighter, none), false),
    (Job.graft(6, :plain, none), false),
  )
  var game = first_winter()
  game.force(:graft(5, :lamplighter, none))
  game.force(job)
  expect game.loads() == is_fair
}

test "an autumn can't have wood that nobody had brought" {
  twig = each(Variety.satchel, :thunderhead)
  var game = first_winter()
  game.force(:graft(5, twig, none))
  game.pick(80)
  expect game.loads() == (twig == :satchel)
}

test "a winter can't have a fifth job, nor its autumn a fifth new tie" {
  count = each(4, 5)
  var game = first_winter()
  for place in [5, 10, 11, 14, 15][..count] { game.force(:tie(place)) }
  expect game.loads() == (count == 4)
  game.pick(80)
  expect game.loads() == (count == 4)
}

test "an autumn has no jobs to undo" {
  var game = first_winter()
  game.pick(80)
  game.force(:prune(4))
  expect not game.loads()
}

test "neither a winter nor another autumn follows a win" {
  won = advised_game(2, 12)
  var game = saved(won)
  expect won.is_won() and won.year() == 6 and game.loads()
  game.is_winter = true
  expect not game.loads()
  game.pick(u16(won.garden.root_sap(7)))
  expect not game.loads()
}

// This was saved before Game's claims were made this strict. If it stops loading, then so will
// people's games: the rules have been retuned, or a seed no longer deals the same garden.
const third_winter: Str = embed "golden/third_winter.json"

test "a game that an earlier version saved is still loaded" {
  game = json.try_decode<Game>(third_winter) else panic("it's refused")
  expect game.year() == 3 and game.days_left() == 2
}
