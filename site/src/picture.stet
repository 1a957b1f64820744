// The whole drawing of the tree in its backyard.
import ./backyard { Backyard }
import ./harvest { Summer }
import ./limbs
import ./looks { Season }
import ./wood_view { Wood }

// `children` are drawn on top, in the same coordinates.
pub view Picture(summer: Summer, season: Season, children: view(), ...svg) {
  live branches = limbs.limbs_of(summer.tree)

  <svg class="picture" viewBox="-520 -720 1040 780" font-family="Georgia, serif" ...>
    <Backyard season={season}/>
    <Wood limbs={@branches}/>
    children()
  </svg>
}
