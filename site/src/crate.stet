// One autumn's harvest, with a label for each variety.
import ./apple_view { AppleIcon }
import ./lore
import ./report { Picking, Report }
import ./varieties { Variety }
import ./variety_view { Name }
import ./words

pub view Crate(report: Report, wishes: List<Variety>) {
  if report.pickings.is_empty() { <p>"There's not one apple this year."</p> }
  <ul class="crate">
    for picking in report.pickings {
      <Label picking={picking} is_wish={wishes.has(picking.variety)}/>
    }
  </ul>
  <ul class="news">
    if not report.barren.is_empty() {
      <li>"{words.names(report.barren)} had too little sap to bear."</li>
    }
    if not report.withered.is_empty() { <li class="loss">{withering(report.withered)}</li> }
    if report.shoots > 0 {
      <li>"The tree put out {report.shoots.with_noun("new shoot", "new shoots")}."</li>
    }
  </ul>
}

fn withering(tips: [Variety]) -> Text {
  names = words.names(Variety.all.filter(variety => tips.has(variety)))
  "{tips.size.with_noun("tip", "tips")} withered after two starving summers: {names}."
}

view Label(picking: Picking, is_wish: Bool) {
  <li class.first={picking.is_first}>
    <AppleIcon variety={picking.variety}/>
    if picking.is_first {
      <div>
        <h4>"First taste"</h4>
        <p>
          <Name variety={picking.variety} is_wish={is_wish}/>
          <span class="count">" × {picking.apples}"</span>
        </p>
        <p class="taste">{lore.taste(picking.variety)}</p>
      </div>
    } else {
      <p><b>{picking.variety.label}</b>" "<span class="count">"× {picking.apples}"</span></p>
    }
  </li>
}
