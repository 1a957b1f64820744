// A variety's name and its numbers, wherever it's described.
import icons { Icon }
import ./varieties { Variety }

pub view Name(variety: Variety, is_wish: Bool) {
  <b class="name">{variety.label}</b>
  <span class="family">" {variety.family.label} "</span>
  if is_wish {
    <span class="wish" role="img" aria-label="most wanted"><Icon name={icons.heart}/></span>
  }
}

fn temper(variety: Variety) -> Str {
  if variety.is_delicate() {
    "Delicate"
  } else if variety.is_vigorous() {
    "Vigorous"
  } else {
    "Steady"
  }
}

pub view Traits(variety: Variety) {
  <span class="traits">
    "{temper(variety)} · vigor {variety.vigor} · {variety.thirst} sap for an apple"
  </span>
}
