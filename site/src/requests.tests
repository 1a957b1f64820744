import json
import ./game { Game }
import ./growth
import ./helpers {
  advised_game, careless_game, first_winter, play_year, second_winter, seventh_winter, third_winter,
}

// As in "Ladybird 0 of 1".
fn standing(game: Game) -> List<Text> {
  summer = game.forecast(game.tree())
  game.requests().map(it => "{it.variety.label} {summer.apples(it.variety)} of {it.wanted}")
}

fn filled(game: Game) -> List<Size> { rounds(game.garden, game.album).map(round => round.filled) }

test "nobody asks for a twig in the winter that it's grafted" {
  var game = first_winter()
  expect game.work(:graft(5, :ladybird, none)) and standing(game) == []
  play_year(edit game, [])
  expect standing(game).size == 1
}

test "those never asked for come first, and ties go by the shelf" {
  expect standing(second_winter()) == ["Lamplighter 1 of 2", "Ladybird 0 of 1"]
  expect standing(third_winter()) == ["Satchel 2 of 3", "Lamplighter 1 of 2"]
  expect filled(third_winter()) == [0, 2]
}

test "a request stands all winter, even once its variety is cut off" {
  var game = second_winter()
  expect game.work(:prune(10)) and game.work(:prune(18))
  expect standing(game) == ["Lamplighter 0 of 2", "Ladybird 1 of 1"]
  asked = game.requests()
  game.ripen()
  expect game.requests() == asked and filled(game) == [0, 1]
}

test "the apples of all of a variety's tips count together" {
  var game = second_winter()
  expect game.work(:graft(15, :lamplighter, none))
  tips = game.forecast(game.tree()).crops.filter(crop => crop.variety == :lamplighter)
  expect tips.map(tip => tip.apples()) == [1, 1]
  game.ripen()
  expect filled(game) == [0, 1]
}

test "a game that was saved before there were requests has always had them" {
  game = json.try_decode<Game>(seventh_winter) else panic("it's refused")
  expect game.album == advised_game(7, 6).album
  expect filled(game) == [0, 0, 0, 0, 1, 0]
  fifth = rounds(game.garden, game.album)[4].requests
  expect fifth.filter(it => it.is_filled_by(game.album[4].summer()))
    == [Request { variety: :thunderhead, wanted: 4 }]
  expect standing(game) == ["Inkwell 1 of 2", "Moonglass 0 of 1"]
}

fn apples_of(summer: Summer, variety: Variety) -> Int {
  summer.crops.filter(crop => crop.variety == variety).sum(crop => crop.sap / variety.thirst)
}

// In this model the twelve stand in line, and those that are asked for go to the back of it.
test "the requests of whole games agree with a waiting line" {
  seed: u32 = each(0, 1, 2, 3, 18, 21)
  game = if each(true, false) { advised_game(seed, 12) } else { careless_game(seed, 12) }
  var line = copy twelve, tree = game.garden.first_tree(), expected = List<Round>()
  for autumn in game.album {
    growing = line.filter(variety => tree.branches.any(branch => branch?.wood == variety))
    asked = growing[..min(growing.size, 2)]
    line = line.filter(variety => not asked.has(variety)) + twelve.filter(it => asked.has(it))

    alone = harvest.summer(tree, autumn.from_roots)
    expected.push(Round {
      requests: asked.map(variety => Request { variety, wanted: apples_of(alone, variety) + 1 }),
      filled: asked.count(it => apples_of(autumn.summer(), it) > apples_of(alone, it)),
    })

    tree = growth.after(autumn.summer())
  }

  expect rounds(game.garden, game.album) == expected
}
