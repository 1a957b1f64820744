// The drawing and the harvest of every autumn so far.
import browser
import icons { Icon }
import extra/zoomable { Zoomable }
import ./crate { Crate }
import ./game { Autumn }
import ./picture { Picture }
import ./play
import ./report
import ./request_list { RequestList }
import ./screen
import ./words

pub view Album() {
  if play.album.is_empty() {
    <div class="empty blank">
      <Icon name={icons.images}/>
      <h2>"No autumns yet"</h2>
      <p>
        "Each harvest adds a drawing of your tree here, so that you can watch it turn to patchwork."
      </p>
    </div>
  } else {
    <Pages/>
  }
}

view Pages() {
  var wanted_year: Int? = none
  live year = min(@wanted_year else play.album.size, play.album.size)

  autumn = play.album.get(@year - 1) else return
  round = play.rounds.get(@year - 1) else return

  <div class="yard">
    <div class="scene">
      <Zoomable
        label="The album"
        most={3.0}
        index={@year - 1}
        count={play.album.size}
        on.swipe={@wanted_year = value + 1}
      >
        <Drawing autumn={autumn} year={@year} is_small={screen.is_phone}/>
      </Zoomable>
    </div>
    // The drawing that's saved has tags of the usual size, whatever the screen.
    if screen.is_phone {
      <div hidden><Drawing autumn={autumn} year={@year} is_small={false}/></div>
    }
    <aside class="notebook" aria-label="Harvest">
      <header>
        <h2>"Autumn, year {@year}"</h2>
        <p class="weather">{words.harvest(autumn.summer())}</p>
      </header>
      <div class="leaf" tabindex="0">
        <Crate
          report={report.of(autumn, play.album[..@year - 1])}
          wishes={play.current.garden.wishes()}
        />
        <RequestList requests={round.requests} summer={autumn.summer()} is_picked={true}/>
      </div>
      <footer>
        <button on.click={save_drawing(@year)}>
          <Icon name={icons.download}/>"Save this drawing"
        </button>
      </footer>
    </aside>
    <div class="strip">
      for i, page in play.album key i {
        <button class="plain" aria-pressed={i + 1 == @year} on.click={@wanted_year = i + 1}>
          <Picture
            summer={page.summer()}
            season={:autumn}
            has_labels={false}
            aria-hidden="true"
          ></Picture>
          "Year {i + 1}"
        </button>
      }
    </div>
  </div>
}

view Drawing(autumn: Autumn, year: Int, is_small: Bool) {
  caption = "Our tree in the autumn of year {year}"

  <Picture
    id={if is_small { none } else { "drawing" }}
    summer={autumn.summer()}
    season={:autumn}
    is_small={is_small}
    role="img"
    aria-label={caption}
  >
    <text x="-495" y="40" font-size="22" font-style="italic" fill="#33271a">{caption}</text>
  </Picture>
}

fn save_drawing(year: Int) {
  drawing = document.get_element_by_id("drawing") else panic("the album is open")
  text = XMLSerializer().serialize_to_string(drawing)
  Files.download(Files.from_bytes("our-tree-year-{year}.svg", "image/svg+xml", text.bytes))
}
