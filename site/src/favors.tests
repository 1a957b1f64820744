import json
import ./game { Game }
import ./garden { Garden }
import ./helpers { play_year, second_winter, third_winter }
import ./jobs { Job }

fn apples_asked(game: Game) -> List<Int> {
  game.requests().map(request => game.forecast(game.tree()).apples(request.variety))
}

test "a new tree has no favors, and a request earns none until it's picked" {
  var game = Game(Garden { seed: 1 })
  expect game.favors() == 0 and not game.buy(:hand) and not game.buy(:compost)
  game = second_winter()
  expect game.work(:prune(10)) and game.favors() == 0
  game.ripen()
  expect game.favors() == 1 and game.obstacle_to(:hand) == :not_winter and not game.buy(:hand)
}

test "favors keep, and a missed request costs nothing" {
  var game = third_winter()
  for _ in 0..3 { play_year(edit game, []) }
  expect game.favors() == 2
}

test "compost feeds this summer's harvest and growth, and no other's" {
  var game = third_winter(), unfed = third_winter()
  expect game.buy(:compost) and game.root_sap() == 124 and apples_asked(game) == [3, 1]
  expect game.buy(:compost) and game.root_sap() == 136 and apples_asked(game) == [3, 2]
  expect game.requests() == unfed.requests() and game.favors() == 0 and game.days_left() == 4

  play_year(edit game, [])
  play_year(edit unfed, [])
  expect game.favors() == 2 and game.root_sap() == 124 and unfed.root_sap() == 124
  expect game.tree().is_fork(14) and not unfed.tree().is_fork(14)
  expect game.album[..2] == unfed.album[..2]
}

test "a hand gives this winter a fifth day, even after the fourth" {
  var game = third_winter()
  for place in [12, 14, 17, 9] { expect game.work(:tie(place)) }
  expect not game.work(:tie(11)) and game.buy(:hand)
  expect game.obstacle_to(:hand) == :had_the_most and not game.buy(:hand) and game.favors() == 1
  expect game.work(:tie(11)) and not game.work(:tie(19))
  play_year(edit game, [])
  expect game.days_left() == 4 and json.try_decode<Game>(json.encode(game)) == game
}

type Move = work(Job) | buy(Help)

test "undo goes back through jobs and purchases in the order that they were made" {
  var game = third_winter(), earlier = List<Game>()
  for move in [Move.work(:tie(9)), :buy(:compost), :work(:tie(12)), :buy(:hand), :work(:tie(14))] {
    earlier.push(game)
    expect match move {
      :work(job) => game.work(job)
      :buy(help) => game.buy(help)
    }
  }

  for was in reverse earlier {
    game.undo()
    expect game == was
  }
}
