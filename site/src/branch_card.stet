// One branch, and the sums that give it its share of the sap.
import icons { Icon }
import ./bench
import ./frame { Fork, Place, below, trunk }
import ./growth
import ./harvest { Summer }
import ./jobs { Job }
import ./looks { look_of }
import ./note_card { CardButtons, NoteCard }
import ./play
import ./sap
import ./words

pub view BranchCard(summer: Summer, place: Place) {
  <NoteCard title={words.branch(summer.tree, place)}>
    <p class="prospects">{prospects(summer, place)}</p>
    if place != trunk {
      <CardButtons>
        <JobButton job={:prune(place)}><Icon name={icons.scissors}/>"Prune"</JobButton>
        if summer.tree.branches[place]?.is_tied == true {
          <JobButton job={:untie(place)}><Icon name={icons.arrow_up}/>"Untie"</JobButton>
        } else if summer.tree.is_tip(place) {
          <JobButton job={:tie(place)}><Icon name={icons.weight}/>"Tie down"</JobButton>
        }
      </CardButtons>
      <Shares summer={summer} fork={below(place)} chosen={place}/>
    }
  </NoteCard>
}

view JobButton(job: Job, children: view()) {
  <button disabled={play.current.try_out(job) is none} on.click={bench.plan(job)}>
    children()
  </button>
}

fn prospects(summer: Summer, place: Place) -> Text {
  units = summer.flow.units[place]
  var text = match summer.crop_at(place) {
    none if place == trunk => "The roots will send up {units} sap."
    none => "It will get {units} sap, and pass {summer.flow.leaving(place)} to the branches above it. Only tips bear."
    some(crop) if crop.apples() > 0 => "It will get {units} sap, and bear {words.apples(crop.apples())} at {crop.variety.thirst} each."
    some(crop) =>
      "It will get {units} sap, which is {crop.variety.thirst - units} short of an apple."
  }

  if growth.will_wither(summer, place) {
    text.add(" It starved last summer too, so it will wither.")
  } else if place != trunk and summer.crop_at(place)?.health() == :starving {
    text.add(" It will starve, and two such summers in a row would kill it.")
  } else if growth.will_sprout(summer, place) {
    text.add(" It's so well fed that it will sprout.")
  }

  text
}

view Shares(summer: Summer, fork: Fork, chosen: Place) {
  arriving = summer.flow.units[fork]
  left_over = arriving - summer.flow.leaving(fork)

  <h4>"The fork below divides {arriving} sap"</h4>
  <ul class="shares">
    for place in frame.places_above(fork) {
      pull = sap.pull_of(summer.tree, place) else continue
      units = summer.flow.units[place]
      <li class.chosen={place == chosen}>
        <span>{words.branch(summer.tree, place)}</span>
        <b>"{units}"</b>
        <span class="bar">
          <span
            style.width="{100 * units / max(arriving, 1)}%"
            style.background-color={look_of(summer.tree.wood(place) else :plain).bark}
          ></span>
        </span>
        <small>"vigor {pull.vigor} × height {pull.height} × join {pull.quality}%"</small>
      </li>
    }
  </ul>
  if left_over > 0 {
    <p class="left-over">"Sap comes in whole units, so {left_over} stays in the wood."</p>
  }
}
