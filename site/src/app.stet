// One Tree, Twelve Apples: a game of grafting.
import widgets/dialog
import widgets/toasts
import widgets/tooltips
import ./autumn { Autumn, Growing }
import ./bench
import ./play
import ./scene { Scene }
import ./shelf { Shelf }
import ./winter { Winter }

view Page() {
  <div class="page light" on.keydown.escape={bench.step_back()}>
    <header class="masthead">
      <h1>"One Tree, " <em>"Twelve Apples"</em></h1>
    </header>
    <main class="yard">
      <Scene/>
      <aside class="notebook" aria-label="Notebook">
        match play.season {
          :winter => <Winter/>
          :spring | :summer => <Growing/>
          :autumn => <Autumn/>
        }
      </aside>
      <Shelf/>
    </main>
    <tooltips.Tooltips/>
    <toasts.ToastList/>
    <dialog.ConfirmDialog/>
  </div>
}
