// One Tree, Twelve Apples: a game of grafting.
import icons { Icon }
import widgets/dialog
import widgets/tabs
import widgets/toasts
import widgets/tooltips
import ./album { Album }
import ./almanac { Almanac }
import ./autumn { Growing, Harvest }
import ./bench
import ./ending
import ./game { Game }
import ./play
import ./scene { Scene }
import ./shelf { Shelf }
import ./winter { Winter }

// A tree that has been worked on is never thrown away without a yes, and it's the tree that was
// looked at that goes.
claim before play.start_again(seen) {
  Game.is_untouched(self: seen) returned true
    or (Game.is_untouched(self: seen) returned false
      and dialog.confirm(is_destructive: true) returned true)
}

// Nothing else writes the saved game, but for the six moves.
claim never uses Storage.set except [
  play.work,
  play.buy,
  play.pay_for_advice,
  play.undo,
  play.ripen,
  play.begin_winter,
  play.start_again,
]

// None of those goes round the check that the saved game is the one that the gardener saw.
claim never uses Storage.set except [play.save_move]

table Part | title: Str {
  backyard | "Backyard"
  album    | "Album"
  almanac  | "Almanac"
}

table warning_of(source: play.Source) -> Str? {
  :saved_game => none
  :new_tree   => "The saved tree couldn't be read, so here's a new one."
  :kept_tree  => "Another tab saved a game that this page can't read, so here's your tree as it was."
}

var part = Part.backyard

view Page() {
  <div class="page light" on.keydown.escape={bench.step_back()}>
    <header class="masthead">
      <h1>"One Tree, " <em>"Twelve Apples"</em></h1>
      <tabs.Tabs
        id="parts"
        aria-label="Pages"
        items={Part.all}
        selected={@part}
        on.select={@part = value}
      >
        view label(it) { {it.title} }
      </tabs.Tabs>
      <button
        class="ghost small"
        on.click={
          @part = :backyard
          ending.plant_anew()
        }
      >
        <Icon name={icons.shovel}/>"New tree"
      </button>
    </header>
    if warning_of(play.source) is some(warning) {
      <p class="alert warning" role="alert">{warning}</p>
    }
    <main>
      <tabs.Panel id="parts">
        match @part {
          :backyard => <Yard/>
          :album => <Album/>
          :almanac => <Almanac/>
        }
      </tabs.Panel>
    </main>
    <tooltips.Tooltips popup_class="tooltip-box"/>
    <toasts.ToastList/>
    <dialog.ConfirmDialog/>
  </div>
}

view Yard() {
  <div class="yard">
    <Scene/>
    <aside class="notebook" aria-label="Notebook">
      match play.season {
        :winter => <Winter/>
        :spring | :summer => <Growing/>
        :autumn => <Harvest/>
      }
    </aside>
    <Shelf/>
  </div>
}
