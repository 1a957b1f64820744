import ./frame
import ./helpers { first_winter, play_year }

test "a winter has four days, and undo gives one back" {
  var game = first_winter()
  for place in [4, 5, 6, 7] { expect game.work(:prune(place)) }
  expect not game.work(:prune(8))
  game.undo()
  expect game.tree().has(7) and game.work(:prune(8))
}

test "a gift is grafted once, and gives cuttings after a summer" {
  var game = first_winter()
  twig = game.basket()[0]
  expect game.work(:graft(4, twig, none)) and not game.work(:graft(5, twig, none))
  expect not game.basket().has(twig) and game.cuttings() == []
  play_year(edit game, [])
  expect game.work(:graft(5, twig, none)) and game.work(:graft(6, twig, none))
}

test "a twig or a bridge that nobody has brought can't be used" {
  var game = first_winter()
  expect not game.work(:graft(4, :thunderhead, none))
  expect not game.work(:graft(4, game.basket()[0], :thunderhead))
  expect game.work(:graft(4, game.basket()[0], :plain))
}

test "a gift still serves as a bridge once it has been grafted, and bridging doesn't use it up" {
  var game = first_winter()
  expect game.basket() == [:lamplighter, :satchel, :ladybird]
  expect game.work(:graft(5, :ladybird, :lamplighter))
  expect game.basket() == [:lamplighter, :satchel]

  expect game.work(:graft(15, :lamplighter, :ladybird))
  expect game.tree().branches[15]?.bridge == :ladybird
  expect game.basket() == [:satchel]
}

test "a splice uses up a gift as any graft does, and needs wood that the gardener has" {
  var game = first_winter()
  expect not game.work(:splice(1, :thunderhead, none))
  expect not game.work(:splice(1, :satchel, :thunderhead))
  expect game.work(:splice(1, :satchel, :plain)) and game.days_left() == 3
  expect game.basket() == [:lamplighter, :ladybird]
  expect not game.work(:splice(2, :satchel, none)) and not game.work(:graft(2, :satchel, none))
  game.undo()
  expect game == first_winter()
}

test "wood that's only in a fork gives cuttings and is asked for, and isn't brought again" {
  var game = first_winter()
  expect game.work(:splice(1, :ladybird, none))
  play_year(edit game, [])
  expect game.cuttings() == [:ladybird] and not game.basket().has(:ladybird)
  expect game.requests() == [Request { variety: :ladybird, wanted: 1 }]
}

test "nothing can be done in autumn, and a harvest isn't picked twice" {
  var game = first_winter()
  expect game.work(:prune(4))
  game.ripen()
  picked = game
  game.ripen()
  game.undo()
  expect not game.work(:prune(5))
  expect game == picked and game.year() == 1
}

test "the game ends with its twelfth autumn" {
  var game = first_winter()
  for _ in 0..11 { play_year(edit game, []) }
  expect game.year() == 12 and not game.is_over()
  play_year(edit game, [])
  expect game.is_over() and not game.is_winter and not game.is_won() and game.tasted() == []
}

type Step = work(Job) | buy(Help) | ask | undo | ripen | begin_winter

test "whatever is done, the harvest is the forecast and the game reads back" (
  garden: Garden,
  steps: List<Step>,
) {
  var game = Game(garden)
  for step in steps {
    match step {
      :work(job) => _ = game.work(job)
      :buy(help) => _ = game.buy(help)
      :ask => _ = game.pay_for_advice()
      :undo => game.undo()
      :begin_winter => game.begin_winter()
      :ripen => if game.is_winter {
        forecast = game.forecast(game.tree())
        game.ripen()
        expect game.album.last()?.summer() == forecast
      }
    }
  }

  expect json.try_decode<Game>(json.encode(game)) == game
}

test "a saved game with a thirteenth winter isn't loaded" {
  var game = first_winter()
  for _ in 0..12 { play_year(edit game, []) }
  saved = json.encode(game)
  expect json.try_decode<Game>(saved) == game
  expect json.try_decode<Game>(saved.replace(`"is_winter":false`, `"is_winter":true`)) is none
}

// Most generated jobs are refused, so this picks each from those that can be done.
test "a game that's really played reads back after every move" (
  garden: Garden,
  winters: List<List<u16>>,
) {
  var game = Game(garden)
  for picks in winters[..min(winters.size, 3)] {
    for pick in picks[..min(picks.size, days_per_winter)] {
      jobs = every_job_at(game, 1 + Int(pick) % (frame.place_count - 1))
      if jobs.is_empty() { continue }
      expect game.work(jobs[Int(pick) / frame.place_count % jobs.size])
      expect json.try_decode<Game>(json.encode(game)) == game
    }

    game.ripen()
    expect json.try_decode<Game>(json.encode(game)) == game
    game.begin_winter()
  }
}

// Every job that can be done in one place, with any bridge at all, even one that the page never
// offers.
fn every_job_at(game: Game, place: frame.Place) -> List<Job> {
  var jobs: List<Job> = [:tie(place), :untie(place), :prune(place)]
  for twig in game.twigs() {
    jobs.extend([Job.graft(place, twig, none), :splice(place, twig, none)])
    jobs.extend(game.bridges().map(piece => Job.graft(place, twig, piece)))
    jobs.extend(game.bridges().map(piece => Job.splice(place, twig, piece)))
  }

  jobs.filter(job => game.try_out(job) is not none)
}
