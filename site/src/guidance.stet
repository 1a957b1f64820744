// Help for the gardener: a welcome, a neighbor's advice, and a word before a winter is wasted.
import icons { Icon }
import widgets/dialog
import widgets/toasts
import ./advice
import ./bench
import ./favors { Silence }
import ./game { Game }
import ./growth
import ./play
import ./screen
import ./varieties { twelve }
import ./words

pub view Welcome(game: Game) {
  <section class="welcome">
    <p>
      "You have one plain tree, and twelve years. Can it bear "
      <b>"twelve kinds of apple in one autumn"</b>"?"
    </p>
    <p>
      if game.days.is_empty() {
        "Pick up a twig to graft it. Then choose the greedy branches near it, and prune them or tie them down. Each job takes a day."
      } else {
        "Choose any branch to see what it's up against, or to prune it or tie it down. When you're done, let the tree grow."
      }
    </p>
  </section>
}

pub view Key() {
  <div class="key">
    <p>
      if screen.is_phone {
        <span data-health="hungry">"5"</span>
        " means that a tip will get 5 sap, and its color says whether that's enough for an apple. "
      } else {
        <span data-health="hungry">"5/7"</span>
        " means that a tip will get 5 sap, and that one apple takes 7. "
      }
      "A tip that's crossed out in black will wither."
    </p>
    <p>
      <span data-health="fruiting">"bears"</span>" "<span data-health="hungry">"hungry"</span>" "
      <span data-health="starving">"starving"</span>
    </p>
  </div>
}

pub view AskButton(game: Game) {
  obstacle = game.obstacle_to_advice()

  <button
    id="ask"
    aria-describedby={if obstacle is none { none } else { "about-advice" }}
    disabled={obstacle is not none}
    on.click={ask_neighbor()}
  >
    <Icon name={icons.message_circle}/>
    <span>
      "Ask a neighbor "
      <small>
        {if game.price_of_advice() == 0 { "free" } else { "1 favor" }}
      </small>
    </span>
  </button>
  if obstacle is some(it) { <small id="about-advice">{reason(it)}</small> }
}

table reason(silence: Silence) -> Str {
  :no_day   => "There's no day left to follow advice."
  :no_favor => "More advice takes a favor, and you have none."
}

fn ask_neighbor() {
  if advice.suggest(play.current) is some(job) {
    if play.pay_for_advice() { bench.plan(job) }
  } else {
    toasts.show("Old Mr. Pell squints at the tree. “I can't see one job that would help.”")
  }
}

// What the gardener may have overlooked, which is pointed out before the tree grows.
fn warnings_before_growing(game: Game) -> List<Text> {
  summer = game.forecast(game.tree())
  doomed = twelve.filter(variety => {
    summer.crops.any(crop => crop.variety == variety and growth.will_wither(summer, crop.place))
  })

  var warnings = List<Text>()
  if game.days_left() > 0 and not game.basket().is_empty() {
    warnings.push("You haven't grafted {words.names(game.basket())}.")
  }

  if not doomed.is_empty() {
    warnings.push("A starving tip of {words.names(doomed)} will wither.")
  }

  warnings
}

pub action end_winter() {
  skip if running

  seen = play.current
  warnings = warnings_before_growing(seen)
  if not warnings.is_empty() {
    is_sure = await dialog.confirm(
      "Let the winter end?",
      detail: warnings.join(" "),
      accept: "Grow anyway",
      decline: "Keep working",
    )

    if not is_sure { return }
  }

  bench.put_down()
  play.ripen(seen)
}
