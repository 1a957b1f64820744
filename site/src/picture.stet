// The whole drawing of the tree in its backyard.
import ./backyard { Backyard }
import ./curves { Point }
import ./foliage { Blossom, Canopy, Fruit }
import ./harvest { Summer }
import ./limbs { Limb }
import ./looks { Season, look_of }
import ./phone_tags
import ./signs { SignPost }
import ./spots
import ./tags { Tag }
import ./wood_view { Wood }

// The picture's top left corner, and its width and height.
const corner = Point(-520.0, -720.0)
const extent = Point(1040.0, 780.0)

// How far across and down the picture a point is, from 0 to 1.
pub fn share_of(point: Point) -> Point {
  Point((point.x - corner.x) / extent.x, (point.y - corner.y) / extent.y)
}

// `children` are drawn on top, and `under_tags` just over the wood, in the same coordinates.
// `is_small` says that it's shown at a phone's size, and the `named` limbs get signs.
pub view Picture(
  summer: Summer,
  season: Season,
  children: view(),
  under_tags: view(),
  has_tags: Bool = true,
  is_small: Bool = false,
  named: List<Limb> = [],
  ...svg,
) {
  live branches = limbs.limbs_of(summer.tree)
  live scale = if is_small { phone_tags.scale } else { 1.0 }
  live posts = signs.signs_for(named, spots.markers(@branches, summer), @scale)
  live under_posts = @posts.flat_map(sign => spots.footprint(sign.knot, sign.area))
  live name_tags = if not has_tags {
    []
  } else if is_small {
    phone_tags.tags_for(@branches, summer, season == :winter, signs: @under_posts)
  } else {
    tags.tags_for(@branches, summer, signs: @under_posts)
  }

  <svg
    class="picture"
    viewBox="{corner.x} {corner.y} {extent.x} {extent.y}"
    font-family="Georgia, 'Liberation Serif', serif"
    ...
  >
    <Backyard season={season}/>
    if season != :winter {
      <Canopy limbs={@branches} summer={summer} season={season}/>
    }
    <Wood limbs={@branches}/>
    under_tags()
    if season == :spring { <Blossom limbs={@branches}/> }
    for tag in @name_tags {
      end = if is_small { spots.eyelet(tag.knot, tag.area) } else { tag.area.center }
      <path
        d="M{tag.knot.svg()}L{end.svg()}"
        stroke="#5d4a2f"
        stroke-width={if is_small { 4.0 } else { 1.3 }}
      />
    }
    if season == :autumn { <Fruit limbs={@branches} summer={summer}/> }
    for sign in @posts { <SignPost sign={sign} scale={@scale}/> }
    for tag in @name_tags { <NameTag tag={tag} scale={@scale}/> }
    children()
  </svg>
}

view NameTag(tag: Tag, scale: F64) {
  (width, height) = (tag.area.width / scale, tag.area.height / scale)
  (left, top) = (-width / 2.0, -height / 2.0)

  <g class="name-tag" transform="translate({tag.area.center.svg()}) scale({scale})">
    <rect x={left} y={top} width={width} height={height} rx="3" fill="#fffaeb" stroke="#9b8761"/>
    <rect x={left} y={top} width="8" height={height} rx="2" fill={look_of(tag.variety).bark}/>
    <text x="4" y="5.5" text-anchor="middle" font-size="16.5" font-style="italic" fill="#33271a">
      {tag.text}
    </text>
  </g>
}
