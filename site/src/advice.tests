import ./garden { Garden }
import ./helpers { advised_game, first_winter }

test "following advice tastes nearly all twelve, and most often wins" {
  games = List.filled_by(12, seed => advised_game(u32(seed), 12, is_thorough: true))
  expect games.count(game => game.is_won()) >= 9
  expect games.all(game => game.tasted().size >= 11)
}

test "just putting each twig on the first plain tip never wins" {
  var game = Game(Garden { seed: each(0, 1, 2, 3, 4, 5) })
  while not game.is_over() {
    game.begin_winter()
    for twig in game.basket() {
      tips = game.forecast(game.tree()).crops
      tip = tips.first_where(crop => crop.variety == :plain) else break
      if best_graft(game, tip.place, twig) is some(job) { expect game.work(job) }
    }

    game.ripen()
  }

  expect not game.is_won()
}

test "there's no advice once the days are used up" {
  var game = first_winter()
  for place in [4, 5, 6, 7] { expect game.work(:prune(place)) }
  expect suggest(game) is none
}
