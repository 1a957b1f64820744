import ./picture { Picture }
import ./play

view Page() {
  <main class="light">
    <h1>"One Tree, Twelve Apples"</h1>
    <Picture summer={play.forecast} season={:winter} role="img" aria-label="The tree"></Picture>
  </main>
}
