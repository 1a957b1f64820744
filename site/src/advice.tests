import ./garden { Garden }
import ./helpers { advised_game }

test "following advice tastes nearly all twelve, and most often wins" {
  games = List.filled_by(12, seed => advised_game(u32(seed), 12, is_thorough: true))
  expect games.count(game => game.is_won()) >= 9
  expect games.all(game => game.tasted().size >= 11)
}

test "just putting each twig on the first plain tip never wins" {
  var game = Game(Garden { seed: each(0, 1, 2, 3, 4, 5) })
  while not game.is_over() {
    game.begin_winter()
    for twig in game.basket() {
      tips = game.forecast(game.tree()).crops
      tip = tips.first_where(crop => crop.variety == :plain) else break
      if best_graft(game, tip.place, twig) is some(job) { expect game.work(job) }
    }

    game.ripen()
  }

  expect not game.is_won()
}

test "only bridges that work are offered, and none comes first where none is needed" {
  var game = advised_game(1, 1)
  game.begin_winter()
  expect game.tree().stock(1) == :plain
  expect ways_to_graft(game, 1, :moonglass).map(way => way?.family).all(it => it == :russet)
  expect not ways_to_graft(game, 1, :moonglass).is_empty()
  expect ways_to_graft(game, 1, :satchel)[0] is none
  expect ways_to_graft(Game(Garden { seed: 1 }), frame.trunk, :satchel) == []
}

test "there's no advice once the days are used up" {
  var game = Game(Garden { seed: 1 })
  for place in [4, 5, 6, 7] { expect game.work(:prune(place)) }
  expect suggest(game) is none
}

test "a graft that would change nothing isn't offered" {
  var game = Game(Garden { seed: 1 })
  expect ways_to_graft(game, 5, :ladybird) == [none, :lamplighter]
  expect game.work(:graft(5, :ladybird, none))
  expect ways_to_graft(game, 5, :ladybird) == [:lamplighter]
}

test "of the bridges that work, the one with the best joins comes first" {
  var game = advised_game(2, 5)
  game.begin_winter()
  expect game.tree().stock(1) == :plain

  // A codlin keeps 90% of 90%, and a pippin or a russet only 80% of 80%.
  ways = ways_to_graft(game, 1, :thunderhead)
  expect ways.size == 8 and ways[..2] == [none, :bellringer]
}
