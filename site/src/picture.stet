// The whole drawing of the tree in its backyard.
import ./backyard { Backyard }
import ./curves { Point }
import ./foliage { Blossom, Canopy, Fruit }
import ./harvest { Summer }
import ./limbs
import ./looks { Season, look_of }
import ./tags { Tag, tag_height }
import ./wood_view { Wood }

// The picture's top left corner, and its width and height.
const corner = Point(-520.0, -720.0)
const extent = Point(1040.0, 780.0)

// How far across and down the picture a point is, from 0 to 1.
pub fn share_of(point: Point) -> Point {
  Point((point.x - corner.x) / extent.x, (point.y - corner.y) / extent.y)
}

// `children` are drawn on top, and `under_tags` just over the wood, in the same coordinates.
pub view Picture(
  summer: Summer,
  season: Season,
  children: view(),
  under_tags: view(),
  has_tags: Bool = true,
  ...svg,
) {
  live branches = limbs.limbs_of(summer.tree)
  live name_tags = if has_tags { tags.tags_for(@branches, summer) } else { [] }

  <svg
    class="picture"
    viewBox="{corner.x} {corner.y} {extent.x} {extent.y}"
    font-family="Georgia, 'Liberation Serif', serif"
    ...
  >
    <Backyard season={season}/>
    if season != :winter {
      <Canopy limbs={@branches} summer={summer} season={season}/>
    }
    <Wood limbs={@branches}/>
    under_tags()
    if season == :spring { <Blossom limbs={@branches}/> }
    for tag in @name_tags {
      <path d="M{tag.knot.svg()}L{tag.area.center.svg()}" stroke="#5d4a2f" stroke-width="1.3"/>
    }
    if season == :autumn { <Fruit limbs={@branches} summer={summer}/> }
    for tag in @name_tags { <NameTag tag={tag}/> }
    children()
  </svg>
}

view NameTag(tag: Tag) {
  (left, top) = (-tag.area.width / 2.0, -tag_height / 2.0)

  <g class="name-tag" transform="translate({tag.area.center.svg()})">
    <rect
      x={left}
      y={top}
      width={tag.area.width}
      height={tag_height}
      rx="3"
      fill="#fffaeb"
      stroke="#9b8761"
    />
    <rect x={left} y={top} width="8" height={tag_height} rx="2" fill={look_of(tag.variety).bark}/>
    <text x="4" y="5.5" text-anchor="middle" font-size="16.5" font-style="italic" fill="#33271a">
      {tag.variety.label}
    </text>
  </g>
}
