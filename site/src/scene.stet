// The big picture of the tree as it is now.
import extra/zoomable { Zoomable }
import ./bench
import ./markers { Markers }
import ./picture { Picture }
import ./play

pub view Scene() {
  <div class="scene">
    <Zoomable label="The backyard" most={3.0}>
      <Picture
        summer={bench.summer}
        season={play.season}
        role="group"
        aria-label="The tree in the {play.season.name} of year {play.current.year()}"
      >
        if play.season == :winter { <Markers summer={bench.summer}/> }
      </Picture>
    </Zoomable>
  </div>
}
