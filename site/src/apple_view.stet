// An apple's portrait.
import ./looks { Look, look_of }
import ./varieties { Variety }

const body = "M0-13C6-20 20-17 20-2C20 10 12 20 5 19Q0 17-5 19C-12 20-20 10-20-2C-20-17-6-20 0-13Z"
const cheek = "M9-16.5C15-15.5 20-11 20-2C20 10 12 20 5 19Q0 17-5 19C6 12 13-2 9-16.5Z"
const stripes = "M-5-11Q-17-4-10 13M-2-9Q-8 2-4 14M2-9Q4 3 2 14M5-11Q13-2 8 13M10-12Q19-5 14 7"
const freckles = "M-12 3h0M-5 9h0M-3-1h0M5 4h0M11-5h0M13 5h0M5 13h0M4-6h0M-10 11h0"
const russet_cap = "M0-13C4-18 12-18 16-13Q13-7 9-9Q6-3 2-7Q-2-2-5-8Q-11-5-16-13C-12-18-4-18 0-13Z"
const pips = "M-3-3q-5 6-1 8q3-2 1-8M3-3q5 6 1 8q-3-2-1-8"

// The apple is about 40 wide, and is centered on (0, 0).
pub view Apple(variety: Variety) {
  look = look_of(variety)

  <g data-apple={variety.name} transform="scale({look.width} {look.height})">
    <path
      d="M0-12q-1-7 3-12"
      fill="none"
      stroke="#4d3620"
      stroke-width="2.4"
      stroke-linecap="round"
    />
    <path d={body} fill={look.skin}/>
    <path d={cheek} fill={look.cheek} opacity="0.7"/>
    <Markings look={look}/>
    <path
      d="M-14-4q0-7 6-8"
      fill="none"
      stroke="#fff"
      stroke-width="2.6"
      stroke-linecap="round"
      opacity="0.6"
    />
    <path d={body} fill="none" stroke="#3a2a1a" stroke-width="1.3" opacity="0.75"/>
  </g>
}

view Markings(look: Look) {
  match look.marking {
    :smooth => {}
    :striped => <path
      d={stripes}
      fill="none"
      stroke={look.cheek}
      stroke-width="2.8"
      stroke-linecap="round"
    />
    :freckled => <path d={freckles} stroke="#fff3cf" stroke-width="2.2" stroke-linecap="round"/>
    :russeted => {
      <path d={russet_cap} fill={look.cheek}/>
      <path d={freckles} stroke={look.cheek} stroke-width="1.8" stroke-linecap="round"/>
    }
    :glassy => {
      <ellipse cy="1" rx="9" ry="10" fill="#fff" opacity="0.65"/>
      <path d={pips} fill="#5d5a70" opacity="0.55"/>
    }
  }
}

// An apple by itself, to go among text.
pub view AppleIcon(variety: Variety) {
  <svg class="apple" viewBox="-26 -29 52 54" aria-hidden="true"><Apple variety={variety}/></svg>
}
