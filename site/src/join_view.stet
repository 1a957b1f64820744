// The pieces of a planned graft, and the choice of a bridge.
import ./advice
import ./bench
import ./frame { Place }
import ./joins
import ./looks { look_of }
import ./play
import ./varieties { Variety }

pub view Joinery(place: Place, twig: Variety, bridge: Variety?) {
  stock = play.summer.tree.stock(place) else return
  ways = advice.ways_to_graft(play.current, place, twig)
  pieces = if bridge is some(piece) { [stock, piece, twig].list() } else { [stock, twig].list() }

  <ol class="pieces" aria-label="The pieces, from the stock to the twig">
    for i, piece in pieces key i {
      if i > 0 {
        <li class="join">{joins.join(pieces[i - 1], piece).label}</li>
      }
      <li class="piece" style.border-color={look_of(piece).bark}>
        <b>{piece.label}</b><small>" {piece.family.label}"</small>
      </li>
    }
  </ol>
  <label class="bridge">
    "Bridge"
    <select
      value={bridge?.name else "none"}
      on.change={bench.plan(:graft(place, twig, Variety.from_name(value)))}
    >
      for i, way in ways key i {
        <option value={way?.name else "none"}>
          "{way?.label else "None"} (join {joins.quality(stock, way, twig)}%)"
        </option>
      }
    </select>
  </label>
}
