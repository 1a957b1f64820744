// What stands behind the tree, in the colors of each season.
import ./looks { Season }

data Tints { sky: Literal, hills: Literal, roofs: Literal, fence: Literal, ground: Literal }

fn tints(sky: Literal, hills: Literal, roofs: Literal, fence: Literal, ground: Literal) -> Tints {
  Tints { sky, hills, roofs, fence, ground }
}

table tints_of(season: Season) -> Tints {
  :winter => tints("#e3ebee", "#d3dee3", "#f9fbfb", "#c9c4b8", "#fafbfa")
  :spring => tints("#e6f2ef", "#d2e6c8", "#cdb1a3", "#dcd2ba", "#bcd893")
  :summer => tints("#d5eaf3", "#bddab4", "#cba492", "#e2d6b8", "#9fc474")
  :autumn => tints("#fbeed3", "#eed9ad", "#cf9f83", "#dcc49a", "#c6bd74")
}

const fence_path: Text = List.filled_by(35, i => "M{i * 30 - 521} 4v-66l11-12l11 12v66z").join("")
  + "M-520-52h1040v8h-1040zM-520-22h1040v8h-1040z"

pub view Backyard(season: Season) {
  tint = tints_of(season)

  <g class="backyard">
    <rect x="-520" y="-720" width="1040" height="780" fill={tint.sky}/>
    <circle cx="-425" cy="-625" r="42" fill="#fff" opacity="0.7"/>
    <g fill="#fff" opacity="0.55">
      <path d="M330-622a22 22 0 0 1 26-22a30 30 0 0 1 56-6a24 24 0 0 1 38 28z"/>
      <path d="M-505-545a16 16 0 0 1 20-16a22 22 0 0 1 42 0a14 14 0 0 1 18 16z"/>
    </g>
    <path d="M-520-120q150-70 320-20t330-10t390 20V0H-520z" fill={tint.hills}/>
    <House x={-310} roof={tint.roofs}/>
    <House x={230} roof={tint.roofs}/>
    <path d={fence_path} fill={tint.fence}/>
    <path d="M-520-8q260-14 520-8t520 4V60H-520z" fill={tint.ground}/>
    <ellipse cx="0" cy="8" rx="190" ry="13" fill="#3c4a3a" opacity="0.08"/>
    if season == :winter { <Snow/> <Robin/> }
  </g>
}

// Each flake is a dash of no length. They repeat every 160 units, which is as far as they fall.
const snow_path: Text =
  List.filled_by(24, i => "M{i * 44 - 505} {-880 - i * i * 37 % 160}V60").join("")

view Snow() {
  <path
    class="snow"
    d={snow_path}
    fill="none"
    stroke="#fff"
    stroke-width="6"
    stroke-linecap="round"
    stroke-dasharray="0 160"
  />
}

view Robin() {
  <g transform="translate(360 -76)">
    <path d="M-1-6v7M4-6v7" stroke="#4d3620" stroke-width="1.5"/>
    <path d="M-13-22a8 8 0 0 1 15-3q4 6 18 3l-7 9a12 11 0 0 1-25-3z" fill="#86705a"/>
    <path d="M-13-22q8 0 10 7q1 6 1 10q-11-2-11-17" fill="#e0653a"/>
    <path
      d="M-13-25l-5 2l5 2M-8-25h0"
      stroke="#33271a"
      stroke-width="2.2"
      stroke-linecap="round"
      stroke-linejoin="round"
    />
  </g>
}

view House(x: Int, roof: Literal) {
  <g transform="translate({x} 0)" opacity="0.75">
    <path d="M-50 0v-112h100V0zM18-130v-32h14v32z" fill="#d9cfc0"/>
    <path d="M-62-108l28-40h68l28 40z" fill={roof}/>
    <path d="M-32-100h18v18h-18zM14-100h18v18h-18z" fill="#fbe9ab"/>
  </g>
}
