// The notebook's page in winter.
import icons { Icon }
import ./basket { Basket, Cuttings, TwigCard }
import ./bench
import ./branch_card { BranchCard }
import ./favor_card { FavorCard }
import ./game { Game }
import ./garden
import ./guidance { AskButton, Key, Welcome }
import ./plan_card { PlanCard }
import ./play
import ./request_list { RequestList }
import ./words

pub view Winter() {
  game = play.current
  weather = game.garden.weather(game.year())

  <header>
    <div class="heading">
      <h2>"Winter, year {game.year()}" <small>" of {garden.last_year}"</small></h2>
      <Days left={game.days_left()} of={game.fine_days()}/>
    </div>
    <div class="heading">
      <p class="weather">"A {weather.label} summer is coming, with {game.root_sap()} sap."</p>
      <p class="favors" role="status">{game.favors().with_noun("favor", "favors")}</p>
    </div>
  </header>
  <div class="leaf" tabindex="-1">
    match bench.hand {
      :empty => {
        if game.year() == 1 { <Welcome game={game}/> }
        <RequestList requests={play.asked} summer={play.summer} is_picked={false}/>
        <Basket game={game}/>
        <FavorCard game={game}/>
        <Diary game={game}/>
        <Cuttings game={game}/>
        if game.year() <= 2 { <Key/> }
      }
      :holding(twig) => <TwigCard twig={twig}/>
      :looking(place) => <BranchCard summer={play.summer} place={place}/>
      :planning(job) => <PlanCard job={job}/>
    }
  </div>
  <footer>
    <AskButton game={game}/>
    <button class="primary" disabled={bench.hand is :planning(_)} on.click={guidance.end_winter()}>
      <Icon name={icons.sprout}/>"Grow until autumn"
    </button>
  </footer>
}

view Days(left: Size, of: Size) {
  <p class="days">
    <span>
      for day in 0..of {
        <span class.spent={day >= left}><Icon name={icons.sun}/></span>
      }
    </span>
    <small role="status">"{left.with_noun("day", "days")} left"</small>
  </p>
}

view Diary(game: Game) {
  if game.days.is_empty() and game.purchases.is_empty() { return }

  <section class="diary">
    <header>
      <h4>"Done this winter"</h4>
      <button class="ghost small" on.click={bench.undo()}><Icon name={icons.undo_2}/>"Undo"</button>
    </header>
    <ol>
      for done in 0..=game.days.size {
        for i, purchase in game.purchases key i {
          if purchase.after_days == done { <li>"{purchase.help.label} (1 favor)"</li> }
        }
        if game.days.get(done) is some(day) { <li>{words.job(day.job)}</li> }
      }
    </ol>
  </section>
}
