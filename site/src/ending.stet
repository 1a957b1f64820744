// The ribbons, the last word on a tree, and the start of another.
import icons { Icon }
import widgets/dialog
import ./bench
import ./game { Game }
import ./play
import ./ribbons { Ribbon }

pub view Ribbons() {
  wishes = play.current.garden.wishes()

  <ul class="ribbons" aria-label="Ribbons">
    for ribbon in Ribbon.all {
      year = ribbon.year_won(play.album, play.rounds, wishes)
      <li class="ribbon-{ribbon.name}" class.won={year is not none}>
        <Icon name={icons.award}/>
        <span>{ribbon.title}</span>
        <b>
          if year is some(won) {
            "Year {won}"
          } else {
            "{ribbon.progress(play.album, play.rounds, wishes)} of {ribbon.goal}"
          }
        </b>
      </li>
    }
  </ul>
}

pub view LastWord(game: Game) {
  <section class="last-word">
    if game.is_won() {
      <h3>"One tree, twelve apples!"</h3>
      <p>
        "It took you {game.year()} years. The whole street comes round with plates, and Miss Quill has to sit down."
      </p>
    } else {
      <h3>"Twelve years have gone by"</h3>
      <p>
        "You tasted {game.tasted().size} of the twelve. The tree has settled into its shape, and the neighbors are eyeing the other end of the yard."
      </p>
    }
    <Ribbons/>
  </section>
}

pub action plant_anew() {
  skip if running

  seen = play.current
  if not seen.is_untouched() {
    is_sure = await dialog.confirm(
      "Start again with a new tree?",
      detail: "This tree and its album will be gone.",
      accept: "Start again",
      is_destructive: true,
    )

    if not is_sure { return }
  }

  bench.put_down()
  play.start_again(seen)
}
