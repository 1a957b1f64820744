// The notebook's page from spring until the harvest.
import icons { Icon }
import ./crate { Crate }
import ./ending { LastWord, Ribbons }
import ./play
import ./report
import ./request_list { RequestList }
import ./words

pub view Growing() {
  <header>
    <h2>
      "{if play.season == :spring { "Spring" } else { "Summer" }}, year {play.current.year()}"
    </h2>
  </header>
  <div class="leaf">
    <p class="passing">
      if play.season == :spring {
        "The sap rises, and the joins knit."
      } else {
        "Each fork takes its share."
      }
    </p>
  </div>
}

pub view Harvest() {
  // The button at the foot takes the focus, which on a small screen scrolls past the harvest.
  task show_top { Window.scroll_into_view("harvest-heading") }

  game = play.current
  autumn = game.album.last() else return
  told = report.of(autumn, game.album[..game.album.size - 1])

  <header id="harvest-heading">
    <h2>"Autumn, year {game.year()}"</h2>
    <p class="weather" role="status">{words.harvest(autumn.summer())}</p>
  </header>
  <div class="leaf" tabindex="0">
    if game.is_over() { <LastWord game={game}/> }
    <Crate report={told} wishes={game.garden.wishes()}/>
    <RequestList requests={play.asked} summer={play.summer} is_picked={true}/>
    if not game.is_over() { <Ribbons/> }
  </div>
  <footer>
    if game.is_over() {
      <button class="primary" on.click={ending.plant_anew()}>
        <Icon name={icons.shovel}/>"Plant another tree"
      </button>
    } else {
      <button class="primary" autofocus on.click={play.begin_winter()}>
        <Icon name={icons.snowflake}/>"On to winter"
      </button>
    }
  </footer>
}
