import ./picture { Picture }
import ./play

view Page() {
  <main class="light">
    <h1>"One Tree, Twelve Apples"</h1>
    <button on.click={play.ripen()}>"Grow until autumn"</button>
    <Picture summer={play.summer} season={play.season} role="img" aria-label="The tree"></Picture>
  </main>
}
