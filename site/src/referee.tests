import json { Json }
import ./favors { Advice, Help, Spending }
import ./game { Game }
import ./helpers { advised_game, first_winter, second_winter, third_winter }

// A game's saved fields without its claims, so that a test can tamper with them.
data Saved {
  garden: Garden,
  untended: Tree,
  days: List<Day>,
  album: List<Autumn>,
  is_winter: Bool,
  purchases: List<Purchase>,
  advice: Advice?,
}

Saved is Json

fn saved(game: Game) -> Saved {
  json.try_decode<Saved>(json.encode(game)) else panic("it reads")
}

fn Saved.loads(self) -> Bool { json.try_decode<Game>(json.encode(self)) is not none }

// Adds a day to the diary, whether or not the gardener has the wood.
fn Saved.force(edit self, job: Job) {
  tree = job.done_to(@days.last()?.tree else @untended) else panic("the tree allows the job")
  @days.push(Day { job, tree })
}

// Ends the winter as a game does, but with any sap and any spending.
fn Saved.pick(edit self, from_roots: u16, spent: Spending = Spending {}) {
  autumn = Autumn { tree: @days.last()?.tree else @untended, from_roots, spent }
  @untended = growth.after(autumn.summer())
  @days = []
  @album.push(autumn)
  @is_winter = false
}

// The first winter brings Lamplighter, Satchel and Ladybird, and its summer has 80 sap.
test "an autumn is loaded only with its own year's sap" {
  from_roots: u16 = each(0, 79, 80, 81, 88, 65535)
  var game = saved(first_winter())
  game.pick(from_roots)
  expect game.loads() == (from_roots == 80)
}

test "every page of the album is checked, and not just the last" {
  var game = saved(advised_game(2, 4))
  expect game.loads()
  game.album[each(0..4)].from_roots += 1
  expect not game.loads()
}

test "a winter's tree has to be the one that the last summer left" {
  var game = saved(advised_game(2, each(0, 2)))
  game.is_winter = true
  expect game.loads()
  game.untended.cut(1)
  expect not game.loads()
}

test "a day's tree has to be what its job leaves" {
  var game = saved(first_winter())
  game.force(:prune(4))
  game.force(:tie(5))
  expect game.loads()
  game.days[each(0, 1)].job = :prune(6)
  expect not game.loads()
}

test "a graft that kept its branches can't be passed off as one that cut them, or the other way" {
  (done, told) = each(
    (Job.splice(1, :satchel, none), Job.graft(1, :satchel, none)),
    (Job.graft(1, :satchel, none), Job.splice(1, :satchel, none)),
  )
  var game = saved(first_winter())
  game.force(done)
  expect game.loads()
  game.days[0].job = told
  expect not game.loads()
}

test "a day can't use wood that the gardener lacks, or a gift twice" {
  (job, is_fair) = each(
    (Job.graft(6, :ladybird, :lamplighter), true),
    (Job.graft(6, :thunderhead, none), false),
    (Job.graft(6, :ladybird, :harlequin), false),
    (Job.graft(6, :lamplighter, none), false),
    (Job.graft(6, :plain, none), false),
    (Job.splice(6, :ladybird, :lamplighter), true),
    (Job.splice(6, :thunderhead, none), false),
    (Job.splice(6, :ladybird, :harlequin), false),
    (Job.splice(6, :lamplighter, none), false),
  )
  var game = saved(first_winter())
  game.force(each(Job.graft(5, :lamplighter, none), :splice(1, :lamplighter, none)))
  game.force(job)
  expect game.loads() == is_fair
}

test "an autumn can't have wood that nobody had brought" {
  twig = each(Variety.satchel, :thunderhead)
  var game = saved(first_winter())
  game.force(:graft(5, twig, none))
  game.pick(80)
  expect game.loads() == (twig == :satchel)
}

test "a winter can't have a fifth job, nor its autumn a fifth new tie" {
  count = each(4, 5)
  var game = saved(first_winter())
  for place in [5, 10, 11, 14, 15][..count] { game.force(:tie(place)) }
  expect game.loads() == (count == 4)
  game.pick(80)
  expect game.loads() == (count == 4)
}

test "an autumn has no jobs to undo" {
  var game = saved(first_winter())
  game.pick(80)
  game.force(:prune(4))
  expect not game.loads()
}

test "neither a winter nor another autumn follows a win" {
  won = advised_game(2, 12)
  var game = saved(won)
  expect won.is_won() and won.year() == 6 and game.loads()
  game.is_winter = true
  expect not game.loads()
  game.pick(u16(won.garden.root_sap(7)))
  expect not game.loads()
}

fn bought(help: Help, after_days: u8 = 0) -> Purchase { Purchase { help, after_days } }

// The third winter has two favors, and 112 sap.
test "a winter's purchases are loaded only within its favors and their limits" {
  (helps, is_fair) = each(
    ([Help.hand, Help.compost].list(), true),
    ([Help.compost, :compost].list(), true),
    ([Help.hand, :hand].list(), false),
    ([Help.compost, :compost, :hand].list(), false),
  )
  var game = saved(third_winter())
  game.purchases = helps.map(help => bought(help))
  expect game.loads() == is_fair
}

test "a favor can't be spent in the winter before the autumn that earns it" {
  var played = second_winter()
  expect played.work(:prune(10)) and played.work(:prune(19))
  var game = saved(played)
  game.purchases = [bought(:hand)]
  expect not game.loads()

  game.purchases = []
  hands: u8 = each(0, 1)
  game.pick(u16(played.root_sap()), spent: Spending { hands })
  expect game.loads() == (hands == 0)

  // Nor does it help that later years could have paid.
  game.pick(112)
  expect game.loads() == (hands == 0)
}

test "an autumn has just the sap of the compost that it paid for" {
  (from_roots, loads) = (each(112, 124, 136), each(0, 1, 2))
  var game = saved(third_winter())
  game.pick(u16(from_roots), spent: Spending { loads: u8(loads) })
  expect game.loads() == (from_roots == 112 + 12 * loads)
}

test "a fifth job needs a hand that was bought before it, and there's never a sixth" {
  count = each(5, 6)
  var game = saved(third_winter())
  for place in [12, 14, 17, 9, 11, 19][..count] { game.force(:tie(place)) }
  expect not game.loads()
  for after_days in 0..=6 {
    game.purchases = [bought(:hand, after_days: u8(after_days))]
    expect game.loads() == (count == 5 and after_days <= 4)
  }

  game.purchases = []
  hands: u8 = each(0, 1)
  game.pick(112, spent: Spending { hands })
  expect game.loads() == (count == 5 and hands == 1)
}

test "purchases have to be in order, and an autumn has none to undo" {
  var game = saved(third_winter())
  game.force(:tie(12))
  (first, second): (u8, u8) = (each(0, 1, 2), each(0, 1, 2))
  game.purchases = [bought(:compost, after_days: first), bought(:hand, after_days: second)]
  expect game.loads() == (first <= second <= 1)

  game.purchases = [bought(:hand)]
  game.pick(112)
  expect not game.loads()
}

test "advice is loaded only if there were the favors for it too" {
  paid: u8 = each(0, 1, 2, 255)
  var game = saved(third_winter())
  game.purchases = [bought(:hand)]
  game.advice = Advice { tree: game.untended, from_roots: 112, paid }
  expect game.loads() == (paid <= 1)

  (game.purchases, game.advice) = ([], none)
  game.pick(112, spent: Spending { hands: 1, advice: paid })
  expect game.loads() == (paid <= 1)
}

// This was saved before Game's claims were made this strict. If it stops loading, then so will
// people's games: the rules have been retuned, or a seed no longer deals the same garden.
const old_third_winter: Str = embed "golden/third_winter.json"

test "a game that an earlier version saved is still loaded" {
  game = json.try_decode<Game>(old_third_winter) else panic("it's refused")
  expect game.year() == 3 and game.days_left() == 2
}
