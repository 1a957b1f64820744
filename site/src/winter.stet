// The notebook's page in winter.
import icons { Icon }
import ./basket { Basket, Cuttings, TwigCard }
import ./bench
import ./branch_card { BranchCard }
import ./game { Game, days_per_winter }
import ./garden
import ./guidance { Key, Welcome }
import ./plan_card { PlanCard }
import ./play
import ./request_list { RequestList }
import ./words

pub view Winter() {
  game = play.current
  weather = game.garden.weather(game.year())

  <header>
    <div class="heading">
      <h2>"Winter, year {game.year()}" <small>" of {garden.last_year}"</small></h2>
      <Days left={game.days_left()}/>
    </div>
    <p class="weather">
      "A {weather.label} summer is coming, with {game.garden.root_sap(game.year())} sap."
    </p>
  </header>
  <div class="leaf" tabindex="-1">
    match bench.hand {
      :empty => {
        if game.year() == 1 { <Welcome game={game}/> }
        <RequestList requests={play.asked} summer={play.summer} is_picked={false}/>
        <Basket game={game}/>
        <Diary game={game}/>
        <Cuttings game={game}/>
        if game.year() <= 2 { <Key/> }
      }
      :holding(twig) => <TwigCard twig={twig}/>
      :looking(place) => <BranchCard summer={play.summer} place={place}/>
      :planning(job) => <PlanCard job={job}/>
    }
  </div>
  <footer>
    <button disabled={game.days_left() == 0} on.click={guidance.ask_neighbor()}>
      <Icon name={icons.message_circle}/>"Ask a neighbor"
    </button>
    <button class="primary" disabled={bench.hand is :planning(_)} on.click={guidance.end_winter()}>
      <Icon name={icons.sprout}/>"Grow until autumn"
    </button>
  </footer>
}

view Days(left: Size) {
  <p class="days">
    <span>
      for day in 0..days_per_winter {
        <span class.spent={day >= left}><Icon name={icons.sun}/></span>
      }
    </span>
    <small role="status">"{left.with_noun("day", "days")} left"</small>
  </p>
}

view Diary(game: Game) {
  if game.days.is_empty() { return }

  <section class="diary">
    <header>
      <h4>"Done this winter"</h4>
      <button class="ghost small" on.click={bench.undo()}><Icon name={icons.undo_2}/>"Undo"</button>
    </header>
    <ol>
      for i, day in game.days key i { <li>{words.job(day.job)}</li> }
    </ol>
  </section>
}
