// A job that's planned, with what it would do, and the button that does it.
import ./apple_view { AppleIcon }
import ./bench
import ./changes { Change, Effects, Line }
import ./frame
import ./jobs { Job }
import ./join_view { Joinery }
import ./note_card { CardButtons, NoteCard }
import ./play
import ./requests { Request }
import ./tree { Tree }
import ./words

pub view PlanCard(job: Job) {
  <NoteCard title={words.heading(job)}>
    if job.as_graft() is some(graft) { <Joinery graft={graft}/> }
    <p class="purpose">{purpose(job, play.summer.tree)}</p>
    <EffectList effects={changes.effects(job, play.summer, bench.summer)}/>
    <Swayed requests={changes.swayed(play.asked, play.summer, bench.summer)}/>
    if job is :graft(place, _, _) and bench.summer.crop_at(place)?.apples() == 0 {
      <p class="slight">"To feed it, you could go on to prune or tie down a branch near it."</p>
    }
    <CardButtons class="decide">
      <button class="primary" autofocus on.click={bench.carry_out()}>"Do it (1 day)"</button>
      <button class="ghost" on.click={bench.step_back()}>"Never mind"</button>
    </CardButtons>
  </NoteCard>
}

fn purpose(job: Job, tree: Tree) -> Text {
  place = job.place()
  carried = tree.count_carried(place)
  match job {
    :tie(_) => "A stone halves its height, and stops it from sprouting."
    :untie(_) => "It springs back to its full height, and can sprout again."
    :splice(_, _, _) => {
      staying = if carried == 1 { "one branch stays" } else { "{carried} branches stay" }
      "{words.branch(tree, place)} is replaced, and its {staying}."
    }
    _ if not tree.has(place) => "The twig goes on a bare bud, so nothing comes off."
    _ if tree.is_tip(place) => "{words.branch(tree, place)} comes off."
    _ if carried == 1 => "{words.branch(tree, place)} comes off, with the branch on it."
    else => "{words.branch(tree, place)} comes off, with the {carried} branches on it."
  }
}

view EffectList(effects: Effects) {
  if effects.is_sap_same {
    <p class="slight">"None of the twelve would gain or lose sap at its best-fed tip."</p>
  }
  if not effects.lines.is_empty() {
    <ul class="effects">
      for line in effects.lines key (line.verdict, line.variety, line.place()) {
        <Effect line={line}/>
      }
    </ul>
  }
  if not effects.slight.is_empty() {
    <p class="slight">
      "Sap at the best-fed tips: {effects.slight.map(gain_in_words).join(", ")}."
    </p>
  }
}

fn gain_in_words(change: Change) -> Text {
  "{change.variety.label}\u{a0}{if change.gain() > 0 { "+" } else { "−" }}{change.gain().abs()}"
}

view Effect(line: Line) {
  <li data-health={(line.tip?.health() else :starving).name}>
    <AppleIcon variety={line.variety}/>
    <span>
      <b>{line.variety.label}</b>
      if line.named_place() is some(place) { " at {frame.name(place)}" }
      " {line.verdict.label} "
    </span>
    if line.tip is some(tip) {
      <span class="gauge">"{tip.sap}/{tip.variety.thirst}"</span>
    }
  </li>
}

view Swayed(requests: List<Request>) {
  if requests.is_empty() { return }

  <ul class="swayed">
    for request in requests {
      fills = request.is_filled_by(bench.summer)
      <li data-health={if fills { "fruiting" } else { "starving" }}>
        <AppleIcon variety={request.variety}/>
        <span>
          "{if fills { "Fills" } else { "Spoils" }} the request for "
          <b>{request.variety.label}</b>" "
        </span>
        <span class="gauge">{words.tally(request, bench.summer)}</span>
      </li>
    }
  </ul>
}
