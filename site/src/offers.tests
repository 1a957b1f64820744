import ./helpers { first_winter, play_year, winter_after_advice }

test "only bridges that work are offered, and none comes first where none is needed" {
  game = winter_after_advice(1, 1)
  expect game.tree().stock(1) == :plain
  expect ways_to_graft(game, 1, :moonglass).map(way => way?.family).all(it => it == :russet)
  expect not ways_to_graft(game, 1, :moonglass).is_empty()
  expect ways_to_graft(game, 1, :satchel)[0] is none
  expect ways_to_graft(first_winter(), frame.trunk, :satchel) == []
}

test "a graft that would change nothing isn't offered" {
  var game = first_winter()
  expect ways_to_graft(game, 5, :ladybird) == [none, :lamplighter]
  expect game.work(:graft(5, :ladybird, none))
  expect ways_to_graft(game, 5, :ladybird) == [:lamplighter]
}

test "of the bridges that work, the one with the best joins comes first" {
  game = winter_after_advice(2, 5)
  expect game.tree().stock(1) == :plain

  // A codlin keeps 90% of 90%, and a pippin or a russet only 80% of 80%.
  ways = ways_to_graft(game, 1, :thunderhead)
  expect ways.size == 8 and ways[..2] == [none, :bellringer]
}

test "a variety's last tip isn't held out, and nor is a tip of the twig's own wood" {
  var game = first_winter()
  play_year(edit game, [:graft(5, :ladybird, none)])
  expect not for_twig(game, :satchel).any(offer => offer.place == 5)

  expect game.work(:graft(10, :ladybird, none))
  expect for_twig(game, :satchel).count(offer => offer.place is 5 | 10) == 2
  expect for_twig(game, :ladybird).count(offer => offer.place is 5 | 10) == 0
}

test "a twig gets in autumn what it was offered, and costs no variety its last tip" {
  game = winter_after_advice(each(0, 1, 2), each(0, 2, 4))
  tips = game.forecast(game.tree()).crops.filter(crop => crop.variety != :plain)
  for twig in game.twigs() {
    offers = for_twig(game, twig)
    expect not offers.is_empty()
    for offer in offers {
      job = best_graft(game, offer.place, twig)
      expect (job is none) == (offer.crop is none)
      var played = copy game
      expect played.work(job else continue)
      played.ripen()
      picked = played.album.last()?.summer() else panic("there's a harvest")
      expect picked.crop_at(offer.place) == offer.crop and offer.crop?.variety == twig
      expect tips.all(tip => picked.best(tip.variety) is not none)
    }
  }
}
