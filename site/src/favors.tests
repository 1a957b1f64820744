import json
import random
import ./game { Game }
import ./harvest
import ./helpers { first_winter, play_year, second_winter, third_winter }
import ./jobs { Job }

fn apples_asked(game: Game) -> List<Int> {
  game.requests().map(request => game.forecast(game.tree()).apples(request.variety))
}

test "a new tree has no favors, and a request earns none until it's picked" {
  var game = first_winter()
  expect game.favors() == 0 and not game.buy(:hand) and not game.buy(:compost)
  game = second_winter()
  expect game.work(:prune(10)) and game.favors() == 0
  game.ripen()
  expect game.favors() == 1 and game.obstacle_to(:hand) == :not_winter and not game.buy(:hand)
}

test "favors keep, and a missed request costs nothing" {
  var game = third_winter()
  for _ in 0..3 { play_year(edit game, []) }
  expect game.favors() == 2
}

test "compost feeds this summer's harvest and growth, and no other's" {
  var game = third_winter(), unfed = third_winter()
  expect game.buy(:compost) and game.root_sap() == 124 and apples_asked(game) == [3, 1]
  expect game.buy(:compost) and game.root_sap() == 136 and apples_asked(game) == [3, 2]
  expect game.requests() == unfed.requests() and game.favors() == 0 and game.days_left() == 4

  play_year(edit game, [])
  play_year(edit unfed, [])
  expect game.favors() == 2 and game.root_sap() == 124 and unfed.root_sap() == 124
  expect game.tree().is_fork(14) and not unfed.tree().is_fork(14)
  expect game.album[..2] == unfed.album[..2]
}

test "a hand gives this winter a fifth day, even after the fourth" {
  var game = third_winter()
  for place in [12, 14, 17, 9] { expect game.work(:tie(place)) }
  expect not game.work(:tie(11)) and game.buy(:hand)
  expect game.obstacle_to(:hand) == :had_the_most and not game.buy(:hand) and game.favors() == 1
  expect game.work(:tie(11)) and not game.work(:tie(19))
  play_year(edit game, [])
  expect game.days_left() == 4 and json.try_decode<Game>(json.encode(game)) == game
}

type Move = work(Job) | buy(Help)

test "undo goes back through jobs and purchases in the order that they were made" {
  var game = third_winter(), earlier = List<Game>()
  for move in [Move.work(:tie(9)), :buy(:compost), :work(:tie(12)), :buy(:hand), :work(:tie(14))] {
    earlier.push(game)
    expect match move {
      :work(job) => game.work(job)
      :buy(help) => game.buy(help)
    }
  }

  for was in reverse earlier {
    game.undo()
    expect game == was
  }
}

// This model keeps a purse and a pile of receipts, where the game works it all out from the album.
data Model { purse: Int, receipts: List<Move> = [], last_advised: (Tree, Int)? = none }

fn Model.count(self, help: Help) -> Int { @receipts.count(move => move == :buy(help)) }

fn Model.days_left(self) -> Int {
  4 + @count(:hand) - @receipts.count(move => move is :work(_))
}

fn Model.sap(self, game: Game) -> Size { game.garden.root_sap(game.year()) + 12 * @count(:compost) }

fn Model.buy(edit self, help: Help) -> Bool {
  if @purse == 0 or @count(help) == (if help == :hand { 1 } else { 2 }) { return false }
  @purse -= 1
  @receipts.push(:buy(help))
  true
}

fn Model.ask(edit self, game: Game) -> Bool {
  now: (Tree, Int) = (game.tree(), @sap(game))
  price = Int(@last_advised is some(last) and last != now)
  if @days_left() == 0 or @purse < price { return false }
  @purse -= price
  @last_advised = now
  true
}

// Ties and unties, since they often bring the tree back to how it was, and sometimes fill requests.
fn any_tie(game: Game, edit dice: random.Rng) -> Job {
  tips = game.forecast(game.tree()).crops
  place = tips[dice.below(tips.size)].place
  if game.tree().branches[place]?.is_tied == true { :untie(place) } else { :tie(place) }
}

test "through whole games, the favors, the days and the sap agree with a purse" (seed: u32) {
  set_time_limit(120s)

  var game = third_winter(), model = Model { purse: 2 }, dice = random.new(seed)
  while game.is_winter {
    match dice.below(7) {
      0 | 1 => {
        job = any_tie(game, edit dice)
        expect game.work(job) == (model.days_left() > 0)
        if model.days_left() > 0 { model.receipts.push(:work(job)) }
      }
      2 | 3 => {
        help = Help.all[dice.below(2)]
        expect game.buy(help) == model.buy(help)
      }
      4 => expect model.ask(game) == game.pay_for_advice()
      5 => {
        game.undo()
        if model.receipts.pop() is some(:buy(_)) { model.purse += 1 }
      }
      else => {
        forecast = harvest.summer(game.tree(), model.sap(game))
        earned = game.requests().count(it => forecast.apples(it.variety) >= it.wanted)
        model = Model { purse: model.purse + earned }
        earlier = copy game.album
        play_year(edit game, [])
        expect game.album[..earlier.size] == earlier and game.album.last()?.summer() == forecast
        expect json.try_decode<Game>(json.encode(game)) == game
      }
    }

    expect game.favors() == model.purse
    if game.is_winter {
      expect game.days_left() == model.days_left() and game.root_sap() == model.sap(game)
    }
  }
}
