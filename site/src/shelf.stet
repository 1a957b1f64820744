// The twelve apples in a row, with how each is doing this year.
import icons { Icon }
import ./apple_view { AppleIcon }
import ./bench
import ./harvest { Crop }
import ./play
import ./varieties { Variety, twelve }

pub view Shelf() {
  live wishes = play.current.garden.wishes()

  <section class="shelf" aria-label="The twelve apples">
    <p class="tally">
      <span>
        <b>"{bench.summer.ripe().size}"</b>
        " of 12 {if play.season == :autumn { "bore" } else { "will bear" }} this year"
      </span>
      <small>
        <i class="wish"><Icon name={icons.heart}/></i>" You most want to taste these"
      </small>
      <span><b>"{play.tasted.size}"</b>" tasted so far"</span>
    </p>
    <ul>
      for variety in twelve {
        <ShelfApple
          variety={variety}
          best={bench.summer.best(variety)}
          is_tasted={play.tasted.has(variety)}
          is_wish={@wishes.has(variety)}
        />
      }
    </ul>
  </section>
}

view ShelfApple(variety: Variety, best: Crop?, is_tasted: Bool, is_wish: Bool) {
  <li class.tasted={is_tasted} data-variety={variety.name}>
    <AppleIcon variety={variety}/>
    <span class="label">{variety.label}</span>
    if is_tasted { <span class="sr-only">"tasted"</span> }
    if is_wish {
      <span class="wish" role="img" aria-label="most wanted">
        <Icon name={icons.heart}/>
      </span>
    }
    if best is some(crop) {
      <span class="fed" data-health={crop.health().name}>"{crop.sap}/{variety.thirst}"</span>
    }
  </li>
}
