// The whole drawing of the tree in its backyard.
import ./backyard { Backyard }
import ./curves { Point }
import ./foliage { Blossom, Canopy, Fruit }
import ./harvest { Summer }
import ./labels { Labels, lay_out }
import ./limbs { Limb }
import ./looks { Season, look_of }
import ./signs { BranchSign }
import ./tags { Tag }
import ./wood_view { Wood }

// The picture's top left corner, and its width and height.
const corner = Point(-520.0, -720.0)
const extent = Point(1040.0, 780.0)

// How far across and down the picture a point is, from 0 to 1.
pub fn share_of(point: Point) -> Point {
  Point((point.x - corner.x) / extent.x, (point.y - corner.y) / extent.y)
}

// `children` are drawn on top, and `under_tags` just over the wood, in the same coordinates.
// `is_small` says that it's shown at a phone's size, and the `named` limbs get signs.
pub view Picture(
  summer: Summer,
  season: Season,
  children: view(),
  under_tags: view(),
  has_labels: Bool = true,
  is_small: Bool = false,
  named: List<Limb> = [],
  ...svg,
) {
  live branches = limbs.limbs_of(summer.tree)
  live labels = if has_labels {
    lay_out(@branches, summer, named, season == :winter, is_small)
  } else {
    Labels {}
  }

  <svg
    class="picture"
    viewBox="{corner.x} {corner.y} {extent.x} {extent.y}"
    font-family="Georgia, 'Liberation Serif', serif"
    ...
  >
    <Backyard season={season}/>
    if season != :winter {
      <Canopy limbs={@branches} summer={summer} season={season}/>
    }
    <Wood limbs={@branches}/>
    under_tags()
    if season == :spring { <Blossom limbs={@branches}/> }
    for tag in @labels.tags {
      <path
        d="M{tag.knot.svg()}L{tag.string_end.svg()}"
        stroke="#5d4a2f"
        stroke-width={tag.string_width}
      />
    }
    if season == :autumn { <Fruit limbs={@branches} summer={summer}/> }
    for sign in @labels.signs { <BranchSign sign={sign}/> }
    for tag in @labels.tags { <NameTag tag={tag}/> }
    children()
  </svg>
}

view NameTag(tag: Tag) {
  scale = tag.scale
  (width, height) = (tag.area.width / scale, tag.area.height / scale)
  (left, top) = (-width / 2.0, -height / 2.0)

  <g class="name-tag" transform="translate({tag.area.center.svg()}) scale({scale})">
    <rect x={left} y={top} width={width} height={height} rx="3" fill="#fffaeb" stroke="#9b8761"/>
    <rect x={left} y={top} width="8" height={height} rx="2" fill={look_of(tag.variety).bark}/>
    <text x="4" y="5.5" text-anchor="middle" font-size="16.5" font-style="italic" fill="#33271a">
      {tag.text}
    </text>
  </g>
}
