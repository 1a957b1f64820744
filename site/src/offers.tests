import ./garden { Garden }
import ./helpers { advised_game }

test "a variety's last tip isn't held out, and nor is a tip of the twig's own wood" {
  var game = Game(Garden { seed: 1 })
  expect game.work(:graft(5, :ladybird, none))
  game.ripen()
  game.begin_winter()
  expect not for_twig(game, :satchel).any(offer => offer.place == 5)

  expect game.work(:graft(10, :ladybird, none))
  expect for_twig(game, :satchel).count(offer => offer.place is 5 | 10) == 2
  expect for_twig(game, :ladybird).count(offer => offer.place is 5 | 10) == 0
}

test "a twig gets in autumn what it was offered, and costs no variety its last tip" {
  var game = advised_game(each(0, 1, 2), each(0, 2, 4))
  game.begin_winter()
  tips = game.forecast(game.tree()).crops.filter(crop => crop.variety != :plain)
  for twig in game.twigs() {
    offers = for_twig(game, twig)
    expect not offers.is_empty()
    for offer in offers {
      job = advice.best_graft(game, offer.place, twig)
      expect (job is none) == (offer.crop is none)
      var played = copy game
      expect played.work(job else continue)
      played.ripen()
      picked = played.album.last()?.summer() else panic("there's a harvest")
      expect picked.crop_at(offer.place) == offer.crop and offer.crop?.variety == twig
      expect tips.all(tip => picked.best(tip.variety) is not none)
    }
  }
}
