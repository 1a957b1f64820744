// The five families in their ring, with a line between those that knit.
import ./apple_view { Apple }
import ./curves { Point }
import ./joins
import ./varieties { Family, Variety }

fn center_of(family: Family) -> Point { Point(0.0, -150.0).turned(72.0 * F64(Int(family))) }

pub view FamilyRing() {
  <svg viewBox="-225 -215 450 400" role="img" aria-label="The ring of families: {ring_in_words()}">
    for a in Family.all {
      for b in Family.all {
        if Int(a) < Int(b) and joins.are_kin(a, b) {
          <path
            class="kinship"
            data-between="{a.name} {b.name}"
            d="M{center_of(a).svg()}L{center_of(b).svg()}"
          />
        }
      }
    }
    for family in Family.all { <Members family={family}/> }
    <text class="hint" y="-4">"A line joins families"</text>
    <text class="hint" y="16">"that knit together."</text>
  </svg>
}

fn ring_in_words() -> Text {
  "{Family.all.map(family => family.label).join(", ")}, and back to {Family.codlin.label}"
}

view Members(family: Family) {
  members = Variety.all.filter(variety => variety.family == family)

  <g transform="translate({center_of(family).svg()})">
    <rect x="-68" y="-42" width="136" height="84" rx="16"/>
    for i, variety in members key i {
      <g transform="translate({40 * i - 20 * (members.size - 1)} -10) scale(0.8)">
        <Apple variety={variety}/>
      </g>
    }
    <text y="30">{family.label}</text>
  </g>
}
