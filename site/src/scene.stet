// The big picture of the tree as it is now.
import extra/zoomable { Zoom, Zoomable }
import ./bench
import ./curves { Point }
import ./limbs
import ./markers { Markers, Tracery }
import ./picture { Picture }
import ./play
import ./screen

pub view Scene() {
  var zoom = Zoom()

  // A branch that a plan would take off is named at its outline.
  live named = bench.mentioned.filter_map(place => {
    limbs.limb_at(
      if bench.summer.tree.has(place) { bench.summer.tree } else { play.summer.tree },
      place,
    )
  })

  // Brings a point as near to the middle as it can come with the frame still full.
  fn look_at(point: Point) {
    middle = picture.share_of(point)
    (low, high) = (0.5 / @zoom.scale, 1.0 - 0.5 / @zoom.scale)
    @zoom = Zoom(scale: @zoom.scale, x: middle.x.clamp(low, high), y: middle.y.clamp(low, high))
  }

  <div class="scene">
    <Zoomable label="The backyard" most={3.0} zoom={edit @zoom}>
      <Picture
        summer={bench.summer}
        season={play.season}
        is_small={screen.is_phone}
        named={@named}
        role="group"
        aria-label="The tree in the {play.season.name} of year {play.current.year()}"
      >
        view under_tags() {
          if play.season == :winter { <Tracery summer={bench.summer}/> }
        }
        if play.season == :winter {
          <Markers summer={bench.summer} on.reach={look_at(value)}/>
        }
      </Picture>
    </Zoomable>
  </div>
}
