// A job that's planned, with what it would do, and the button that does it.
import ./apple_view { AppleIcon }
import ./bench
import ./changes { Change }
import ./jobs { Job }
import ./join_view { Joinery }
import ./note_card { NoteCard }
import ./play
import ./tree { Tree }
import ./words

pub view PlanCard(job: Job) {
  // "Do it" takes the focus, which on a small screen scrolls past the warnings.
  task show_top { Window.scroll_into_view("card-heading") }

  <NoteCard title={words.job(job)}>
    if job is :graft(place, twig, bridge) { <Joinery place={place} twig={twig} bridge={bridge}/> }
    <p class="purpose">{purpose(job, play.summer.tree)}</p>
    <Effects changes={changes.between(play.summer, bench.summer)}/>
    if job is :graft(place, _, _) and bench.summer.crop_at(place)?.apples() == 0 {
      <p class="slight">"To feed it, you could go on to prune or tie down a branch near it."</p>
    }
    <div class="row decide">
      <button class="primary" autofocus on.click={bench.carry_out()}>"Do it (1 day)"</button>
      <button class="ghost" on.click={bench.step_back()}>"Never mind"</button>
    </div>
  </NoteCard>
}

fn purpose(job: Job, tree: Tree) -> Text {
  place = job.place()
  match job {
    :tie(_) => "A stone halves its height, and stops it from sprouting."
    :untie(_) => "It springs back to its full height, and can sprout again."
    _ if not tree.has(place) => "The twig goes on a bare bud, so nothing comes off."
    _ if tree.is_tip(place) => "{words.branch(tree, place)} comes off."
    else => {
      carried = tree.count_carried(place).with_noun("branch", "branches")
      "{words.branch(tree, place)} comes off, with the {carried} on it."
    }
  }
}

view Effects(changes: List<Change>) {
  slight = changes.filter(change => change.verdict() == :same)

  if changes.is_empty() {
    <p class="slight">"None of the twelve would gain or lose sap at its best-fed tip."</p>
  }
  if slight.size < changes.size {
    <ul class="effects">
      for change in changes {
        if change.verdict() != :same { <Effect change={change}/> }
      }
    </ul>
  }
  if not slight.is_empty() {
    <p class="slight">"Sap at the best-fed tips: {slight.map(gain_in_words).join(", ")}."</p>
  }
}

fn gain_in_words(change: Change) -> Text {
  "{change.variety.label}\u{a0}{if change.gain() > 0 { "+" } else { "−" }}{change.gain().abs()}"
}

view Effect(change: Change) {
  <li data-health={(change.after?.health() else :starving).name}>
    <AppleIcon variety={change.variety}/>
    <span><b>{change.variety.label}</b>" {change.verdict().label} "</span>
    if change.after is some(crop) {
      <span class="gauge">"{crop.sap}/{crop.variety.thirst}"</span>
    }
  </li>
}
