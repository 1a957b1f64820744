// One Tree, Twelve Apples: a game of grafting.
import widgets/tooltips
import ./bench
import ./play
import ./scene { Scene }
import ./winter { Winter }

view Page() {
  <div class="page light" on.keydown.escape={bench.put_down()}>
    <header class="masthead">
      <h1>"One Tree, " <em>"Twelve Apples"</em></h1>
    </header>
    <main class="yard">
      <Scene/>
      <aside class="notebook" aria-label="Notebook">
        if play.season == :winter { <Winter/> }
      </aside>
    </main>
    <tooltips.Tooltips/>
  </div>
}
