// The pieces of a planned graft, the choice of a bridge, and at a fork, of keeping its branches.
import ./bench
import ./jobs { Graft }
import ./joins
import ./looks { look_of }
import ./offers
import ./play
import ./varieties { Variety }
import ./words

pub view Joinery(graft: Graft) {
  Graft { place, twig, bridge, keeps_branches } = graft
  stock = play.summer.tree.stock(place) else return
  ways = offers.ways_to_graft(play.current, place, twig)
  pieces = if bridge is some(piece) { [stock, piece, twig].list() } else { [stock, twig].list() }

  <ol class="pieces" aria-label="The pieces, from the stock to the twig">
    for i, piece in pieces key i {
      if i > 0 {
        <li class="join">{joins.join(pieces[i - 1], piece).label}</li>
      }
      <li class="piece" style.border-color={look_of(piece).bark}>
        <b>{piece.label}</b><small>" {piece.family.label}"</small>
      </li>
    }
  </ol>
  <label class="bridge">
    "Bridge"
    <select
      value={bridge?.name else "none"}
      on.change={bench.alter_graft(Graft { ..graft, bridge: Variety.from_name(value) })}
    >
      for i, way in ways key i {
        <option value={way?.name else "none"}>
          "{way?.label else "None"} (join {joins.quality(stock, way, twig)}%)"
        </option>
      }
    </select>
  </label>
  if play.summer.tree.is_fork(place) {
    can_keep = offers.can_keep_branches(play.current, graft)
    <label>
      <input
        type="checkbox"
        checked={keeps_branches}
        disabled={not can_keep}
        aria-describedby={if can_keep { none } else { "about-keeping" }}
        on.change={bench.alter_graft(Graft { ..graft, keeps_branches: checked })}
      />
      "Keep what grows on it"
    </label>
    if not can_keep {
      <small id="about-keeping">{words.why_not_keep(play.summer.tree, place, twig)}</small>
    }
  }
}
