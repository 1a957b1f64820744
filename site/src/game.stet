// One game, from the first winter to the last autumn.
import json { Json }
import ./favors { Advice, Help, Obstacle, Purchase, Silence, Spending, compost_sap, count_of }
import ./frame { Place }
import ./garden { Garden, Year, last_year }
import ./growth
import ./harvest { Summer }
import ./jobs { Job }
import ./referee
import ./requests { Request, Round }
import ./tree { Tree }
import ./varieties { Variety, twelve }

// Each job takes one of the winter's fine days. A helping hand adds one to these.
pub const days_per_winter = 4

pub data Day { job: Job, tree: Tree }

// A page of the album. The harvest is worked out again from this whenever it's shown.
// `from_roots` includes what any compost gave.
pub data Autumn { tree: Tree, from_roots: u16, spent: Spending = Spending {} }

pub fn Autumn.summer(self) -> Summer {
  claim never panics

  harvest.summer(@tree, @from_roots)
}

// A saved game that breaks one of these claims isn't loaded.
pub type Game {
  pub readonly garden: Garden,
  pub readonly untended: Tree,  // The tree as this winter found it.
  pub readonly days: List<Day> = [],
  pub readonly album: List<Autumn> = [],
  pub readonly is_winter: Bool = true,
  pub readonly purchases: List<Purchase> = [],  // This winter's.
  pub readonly advice: Advice? = none,
}
  claim count_of(@purchases, :hand) <= Help.hand.most
  claim count_of(@purchases, :compost) <= Help.compost.most
  claim @days.size <= days_per_winter + count_of(@purchases, :hand)
  claim if @is_winter { @album.size < last_year } else { 1 <= @album.size <= last_year }
  claim @is_winter or (@days.is_empty() and @purchases.is_empty() and @advice is none)
  claim every i in 0..@album.size {
    referee.foul_in(@garden, i + 1, @album.get(i - 1), @album[i]) is none
  }
  // No winter follows a win.
  claim every i in 1..@album.size { not referee.is_win(@album[i - 1]) }
  claim if @is_winter and @album.last() is some(autumn) { not referee.is_win(autumn) }
  // The tree is the one that last summer left, and each of this winter's jobs could be done to it.
  claim @untended == referee.tree_after(@garden, @album.last())
  claim every i in 0..@days.size {
    referee.start(@garden, @album.size + 1, @untended).is_fair_day(@days[..i], @days[i])
  }
  claim referee.are_in_order(@purchases, @days.size)
  // No favor was ever spent before it had been earned.
  claim referee.foul_in_favors(@garden, @album, @purchases.size + (@advice?.paid else 0)) is none
  // Nothing changes the garden, or a page that's in the album.
  claim every method { @garden == old @garden and @album.starts_with(old @album) }

pub Game is Json

pub fn Game.new(garden: Garden) -> Game { Game { garden, untended: garden.first_tree() } }

pub fn Game.is_untouched(self) -> Bool {
  claim result == (self == Game(@garden))

  @album.is_empty() and @days.is_empty() and @purchases.is_empty() and @advice is none
}

pub fn Game.year(self) -> Year {
  if @is_winter { @album.size + 1 } else { @album.size }
}

pub fn Game.tree(self) -> Tree { @days.last()?.tree else @untended }

pub fn Game.bought(self, help: Help) -> Size { count_of(@purchases, help) }

pub fn Game.fine_days(self) -> Size { days_per_winter + @bought(:hand) }

pub fn Game.days_left(self) -> Size {
  if @is_winter { @fine_days() - @days.size } else { 0 }
}

// What the roots will give in the summer after this winter.
pub fn Game.root_sap(self) -> Size { @garden.root_sap(@year()) + compost_sap * @bought(:compost) }

// The summer that a tree would have this year. Nothing is left to chance, so this is exact.
pub fn Game.forecast(self, tree: Tree) -> Summer { harvest.summer(tree, @root_sap()) }

// This year's requests, which stand from the start of its winter until its harvest.
pub fn Game.requests(self) -> List<Request> {
  // They go by the tree as the winter found it, and by the year's sap without compost.
  claim if @is_winter {
    result == requests.choose(harvest.summer(@untended, @garden.root_sap(@year())), @rounds())
  }

  requests.after(@garden, @album[..@year() - 1])
}

pub fn Game.rounds(self) -> List<Round> { requests.rounds(@garden, @album) }

pub fn Game.gifts(self) -> List<Variety> { @garden.gifts(@year(), @untended) }

// The neighbors' twigs that haven't been used yet.
pub fn Game.basket(self) -> List<Variety> {
  @gifts().filter(gift => not @days.any(day => day.job.twig() == gift))
}

// What has had a summer on the tree gives as many cuttings as are wanted.
pub fn Game.cuttings(self) -> List<Variety> { twelve.filter(variety => @untended.grows(variety)) }

spec fn Game.start(self) -> referee.Start { referee.start(@garden, @year(), @untended) }

pub fn Game.twigs(self) -> List<Variety> {
  claim every twig: Variety { result.has(twig) == @start().has_twig(@days, twig) }

  @basket() + @cuttings()
}

// A bridge is so short that an offcut will do, and so it uses up no twig.
pub fn Game.bridges(self) -> List<Variety> {
  claim every piece: Variety { result.has(piece) == @start().has_wood(piece) }

  [Variety.plain] + @gifts() + @cuttings()
}

// A job needs a fine day, a tree that allows it, and any wood that it names.
spec fn Game.allows(self, job: Job) -> Bool {
  @is_winter
    and @days.size < days_per_winter + @bought(:hand)
    and @start().has_wood_for(@days, job)
    and job.is_allowed_on(@tree())
}

// The tree as a job would leave it, or none if the job can't be done now.
pub fn Game.try_out(self, job: Job) -> Tree? {
  claim result == if @allows(job) { job.done_to(@tree()) } else { none }

  if @days_left() == 0 { return none }
  if job.as_graft() is some(graft) {
    if not @twigs().has(graft.twig) { return none }
    if graft.bridge is some(piece) and not @bridges().has(piece) { return none }
  }

  job.done_to(@tree())
}

pub fn Game.work(edit self, job: Job) -> Bool {
  claim if result { @days.size == old @days.size + 1 } else { identical(self, old self) }
  claim result == (old self).allows(job)

  // The job does what its preview showed, and adds its day to the diary and nothing else.
  claim if result {
    (old self).try_out(job) == @tree()
      and identical(self, Game { ..old self, days: @days })
      and @days == old @days + [Day { job, tree: @tree() }]
  }

  tree = @try_out(job) else return false
  @days.push(Day { job, tree })
  true
}

fn Game.spending(self) -> Spending {
  claim never panics
  claim result.hands == @bought(:hand) and result.loads == @bought(:compost)
  claim result.total() == @purchases.size + (@advice?.paid else 0)

  Spending { hands: u8(@bought(:hand)), loads: u8(@bought(:compost)), advice: @advice?.paid else 0 }
}

pub fn Game.favors(self) -> Size {
  // They're the requests that were filled, less all that was spent, and never fewer than none.
  claim never panics
  claim result
    == @rounds().sum(round => round.filled)
      - @album.sum(autumn => autumn.spent.total())
      - @purchases.size
      - (@advice?.paid else 0)

  favors.kept(@rounds(), @album) - @spending().total()
}

pub fn Game.obstacle_to(self, help: Help) -> Obstacle? {
  if not @is_winter { return :not_winter }
  if @bought(help) == help.most { return :had_the_most }
  if @favors() == 0 { :no_favor } else { none }
}

pub fn Game.buy(edit self, help: Help) -> Bool {
  spec most = if help == :hand { 1 } else { 2 }
  claim result == (old @is_winter and old @favors() > 0 and old @bought(help) < most)
  claim result or identical(self, old self)

  // It costs one favor and no day, and changes nothing but this winter's days or this summer's sap.
  claim if result {
    @favors() == old @favors() - 1
      and @days_left() == old @days_left() + Int(help == :hand)
      and @root_sap() == old @root_sap() + (if help == :compost { 12 } else { 0 })
      and identical(self, Game { ..old self, purchases: @purchases })
      and @requests() == old @requests()
  }

  claim if result {
    @purchases == old @purchases + [Purchase { help, after_days: u8(@days.size) }]
  }

  if @obstacle_to(help) is not none { return false }
  @purchases.push(Purchase { help, after_days: u8(@days.size) })
  true
}

// The favors that a suggestion would cost now.
pub fn Game.price_of_advice(self) -> u8 {
  last = @advice else return 0
  if last.tree == @tree() and last.from_roots == @root_sap() { 0 } else { 1 }
}

pub fn Game.obstacle_to_advice(self) -> Silence? {
  if @days_left() == 0 { return :no_day }
  if @price_of_advice() > @favors() { :no_favor } else { none }
}

// Pays for a suggestion that has been made.
pub fn Game.pay_for_advice(edit self) -> Bool {
  spec is_free = (old @advice) is none
    or (old @advice) is some(last)
      and last.tree == old @tree()
      and last.from_roots == old @root_sap()
  claim result == (old @days_left() > 0 and (is_free or old @favors() > 0))
  claim result or identical(self, old self)
  claim if result {
    @favors() == old @favors() - Int(not is_free)
      and @favors() == old @favors() - old @price_of_advice()
      and @advice is some(now)
      and now.tree == @tree()
      and now.from_roots == @root_sap()
      and identical(self, Game { ..old self, advice: @advice })
  }

  if @obstacle_to_advice() is not none { return false }
  paid = @spending().advice + @price_of_advice()
  @advice = Advice { tree: @tree(), from_roots: u16(@root_sap()), paid }
  true
}

fn Game.is_latest_a_purchase(self) -> Bool {
  @purchases.last() is some(purchase) and purchase.after_days == @days.size
}

// Takes back the winter's latest job or purchase.
pub fn Game.undo(edit self) {
  claim if old @is_latest_a_purchase() {
    @days == old @days and @purchases == (old @purchases)[..old @purchases.size - 1]
  } else {
    @days == (old @days)[..max(old @days.size - 1, 0)] and @purchases == old @purchases
  }

  claim @favors() == old @favors() + Int(old @is_latest_a_purchase())
  claim @garden == old @garden and @untended == old @untended
  claim @album == old @album and @is_winter == old @is_winter and @advice == old @advice

  if @is_latest_a_purchase() { _ = @purchases.pop() } else { _ = @days.pop() }
}

// This is only here to be proved: Undo gives back the day, the twig and whatever was cut off.
pub fn undo_restores(game: Game, job: Job) -> Bool {
  claim result

  var changed = game
  if changed.work(job) { changed.undo() }
  changed == game
}

// And so is this: Undo gives back the favor, and takes away what it bought.
pub fn undo_refunds(game: Game, help: Help) -> Bool {
  claim result

  var changed = game
  if changed.buy(help) { changed.undo() }
  changed == game
}

// Passes from winter to autumn.
pub fn Game.ripen(edit self) {
  // The harvest is from the tree as the gardener left it, and earlier ones stay as they were.
  claim if old @is_winter {
    @album.size == old @album.size + 1
      and @album[..old @album.size] == old @album
      and @album.last()?.tree == old @tree()
  } else {
    identical(self, old self)
  }

  // It has this year's sap, and so it's the very harvest that was forecast.
  claim if old @is_winter {
    @album.last() is some(picked)
      and picked.from_roots == @garden.root_sap(old @year()) + compost_sap * old @bought(:compost)
      and picked.summer() == (old self).forecast(old @tree())
  }

  // The next winter finds the tree as that summer leaves it, with none of its days used.
  claim if old @is_winter {
    @tree() == growth.after((old self).forecast(old @tree())) and @days.is_empty()
  }

  // The branches that it takes are just those that the winter's forecast said would wither.
  claim if old @is_winter {
    every place: Place {
      growth.will_wither((old self).forecast(old @tree()), place)
        == ((old @tree()).has(place) and not @tree().has(place))
    }
  }

  // Its requests are the winter's, and each that was forecast to be filled earns a favor.
  claim @requests() == old @requests()
  claim if old @is_winter {
    asked = old @requests()
    forecast = (old self).forecast(old @tree())
    @rounds()
      == old @rounds() + [Round { requests: asked, filled: requests.count_filled(asked, forecast) }]
  }

  claim if old @is_winter {
    @favors()
      == old @favors() + requests.count_filled(old @requests(), (old self).forecast(old @tree()))
  }

  claim not @is_winter and @year() == old @year() and @garden == old @garden

  if not @is_winter { return }
  autumn = Autumn { tree: @tree(), from_roots: u16(@root_sap()), spent: @spending() }

  // The new page passes the check that a saved game goes through.
  proof referee.fair_days_could_leave(@start(), @days)
  prove referee.foul_in(@garden, @album.size + 1, @album.last(), autumn) is none

  // The proof needs this call, since it can't otherwise tell that the rounds can be worked out.
  _ = @rounds()
  proof referee.stays_solvent(@garden, @album, autumn)
  @untended = growth.after(autumn.summer())
  @days = []
  @purchases = []
  @advice = none
  @album.push(autumn)
  @is_winter = false
}

pub fn Game.begin_winter(edit self) {
  claim @is_winter == (old @is_winter or (@album.size < last_year and not old @is_won()))
  claim @garden == old @garden and @untended == old @untended
  claim @days == old @days and @album == old @album
  claim @favors() == old @favors()

  // Whatever was bought before, a new winter has four days, its own year's sap and free advice.
  claim if @is_winter and not old @is_winter {
    @days_left() == 4 and @root_sap() == @garden.root_sap(@year()) and @advice is none
  }

  if not @is_over() { @is_winter = true }
}

// Those of the twelve that were picked in any of these autumns.
pub fn tasted_in(album: [Autumn]) -> List<Variety> {
  claim every variety in twelve {
    result.has(variety) == any autumn in album { autumn.summer().ripe().has(variety) }
  }

  // The page counts these, so none is there twice, and nor is the plain apple.
  claim result.size == twelve.count(variety => result.has(variety))

  var picked = List<Variety>()
  for at, autumn in album {
    invariant every variety in twelve {
      picked.has(variety) == any earlier in album[..at] { earlier.summer().ripe().has(variety) }
    }

    picked.append(autumn.summer().ripe())
  }

  twelve.filter(variety => picked.has(variety))
}

pub fn Game.tasted(self) -> List<Variety> { tasted_in(@album) }

pub fn Game.is_won(self) -> Bool {
  claim result
    == (@album.last() is some(autumn)
      and every variety in twelve { autumn.summer().bears(variety) })

  @album.last()?.summer().ripe().size == twelve.size
}

pub fn Game.is_over(self) -> Bool { @album.size == last_year or @is_won() }
