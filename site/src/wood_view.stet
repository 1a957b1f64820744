// The tree's wood, with its joins and ties. Colors are attributes, and not styles, so that a saved
// drawing needs no style sheet.
import ./curves { Point }
import ./frame
import ./limbs { Limb }
import ./looks { look_of }

const roots = "M-68 12q48-8 56-64h20q10 56 54 64q-28 5-44-3q-18 9-36 0q-22 8-50 3"

pub view Wood(limbs: List<Limb>) {
  <g class="wood">
    // The outer branches go first, so that each fork covers the feet of those that grow from it.
    for limb in limbs.reversed() { <LimbWood limb={limb}/> }
  </g>
}

view LimbWood(limb: Limb) {
  end = limb.curve.end

  <g data-place={limb.place}>
    if limb.place == frame.trunk { <path d={roots} fill={look_of(limb.wood).bark}/> }
    if limb.is_tip { <Twiglets limb={limb}/> }
    if limb.is_tied { <Stone from={limb.curve.at(0.6)}/> }
    <circle cx={end.x} cy={end.y} r={limb.end_width * 0.52} fill={look_of(limb.wood).bark}/>
    for i, piece in limb.pieces key i {
      <path
        data-wood={piece.wood.name}
        d={limb.strip(piece.from, piece.to)}
        fill={look_of(piece.wood).bark}
      />
    }
    <path d={limb.streak(1.0, 0.25)} fill="#2b1a0c" opacity="0.16"/>
    <path d={limb.streak(-0.55, -0.3)} fill="#fff" opacity="0.18"/>
    for i, piece in limb.pieces[1..] key i { <Tape limb={limb} at={piece.from}/> }
  </g>
}

view Tape(limb: Limb, at: F64) {
  <g class="tape" stroke="#8c7a56" stroke-width="1" stroke-linejoin="round">
    <path d={limb.strip(at - 0.05, at + 0.05, bulge: 1.25)} fill="#f8efd4"/>
    <path d={limb.tape_turns(at)}/>
  </g>
}

fn twiglet(limb: Limb, t: F64, degrees: F64, length: F64) -> Text {
  from = limb.curve.at(t)
  reach = limb.curve.heading(t).turned(degrees).times(length)
  "M{from.svg()}q{reach.times(0.6).svg()} {reach.plus(Point(0.0, -8.0)).svg()}"
}

view Twiglets(limb: Limb) {
  side = if limb.place % 2 == 0 { 1.0 } else { -1.0 }

  <path
    d={
      twiglet(limb, 0.62, 55.0 * side, 24.0)
        + twiglet(limb, 0.76, -50.0 * side, 28.0)
        + twiglet(limb, 1.0, 22.0 * side, 30.0)
        + twiglet(limb, 1.0, -28.0 * side, 24.0)
    }
    fill="none"
    stroke={look_of(limb.wood).bark}
    stroke-width="3"
    stroke-linecap="round"
  />
}

view Stone(from: Point) {
  <g class="stone" transform="translate({from.svg()})">
    <path d="M-9 42q-2-10 7-12q11-1 12 9q1 9-9 10q-9 0-10-7" fill="#8d9199"/>
    <path d="M0 0V49M-9 39l19 2" fill="none" stroke="#5d4a2f" stroke-width="1.6"/>
  </g>
}
