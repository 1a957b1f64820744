// What's drawn over the tree in winter: the coming summer's sap, and a button for each branch.
import ./bench
import ./curves { Point }
import ./frame { Place }
import ./growth
import ./harvest { Crop, Summer }
import ./limbs
import ./offers { Offer }
import ./play
import ./words

// These lines go on the wood, and under the name tags.
pub view Tracery(summer: Summer) {
  // What a planned job would take off is left as a ghost.
  for limb in limbs.limbs_of(play.summer.tree) {
    if not summer.tree.has(limb.place) { <path class="ghost" d={limb.strip(0.0, 1.0)}/> }
  }
  for offer in bench.offered {
    if not summer.tree.has(offer.place) {
      <path class="bud" d={limbs.curve_of(offer.place).svg()}/>
    }
  }

  // The sap runs for a while after each change, and then rests, to spare the battery.
  <g class="sap" key={summer.flow.units.map(units => "{units}").join(" ")}>
    for limb in limbs.limbs_of(summer.tree) {
      units = summer.flow.units[limb.place]
      if units > 0 {
        <path d={limb.curve.svg()} stroke-width={1.2 + F64(units).sqrt() * 0.8}/>
      }
    }
  </g>
}

// `on.reach` gets the point of a marker that the keyboard has come to.
pub view Markers(summer: Summer, on.reach: Point) {
  // A branch can be clicked anywhere along it. These go first, so that they cover no marker.
  for limb in limbs.limbs_of(summer.tree) {
    <path
      class="reach"
      role="presentation"
      d={limb.curve.svg()}
      on.click={bench.touch(limb.place)}
    />
  }
  for place in 0..frame.place_count {
    offer = bench.offered.first_where(it => it.place == place)
    if offer is none and not summer.tree.has(place) { continue }
    <Marker
      place={place}
      on.reach={on.reach(value)}
      at={limbs.curve_of(place, is_tied: summer.tree.branches[place]?.is_tied == true).end}
      label={
        if offer is some(it) { words.offer(summer, it) } else { words.forecast(summer, place) }
      }
    >
      if growth.will_wither(summer, place) {
        <path class="withering" d="M-20-20L20 20M20-20L-20 20"/>
      }
      if offer is some(it) {
        <OfferGauge offer={it}/>
      } else if summer.crop_at(place) is some(crop) {
        <Gauge crop={crop}/>
      } else {
        <g class="fork"><circle r="15"/><text y="5">"{summer.flow.units[place]}"</text></g>
      }
    </Marker>
  }
}

// It takes its keys as a real button does: Enter once, and Space as it's let go. A plan moves the
// focus to "Do it", which mustn't get the rest of the same press.
view Marker(place: Place, at: Point, label: Str, children: view(), on.reach: Point) {
  <g
    id="marker-{place}"
    class="marker"
    data-place={place}
    transform="translate({at.svg()})"
    role="button"
    tabindex="0"
    aria-label={label}
    data-tip={label}
    aria-pressed={bench.chosen_place == place}
    on.focus={
      // A pointer gives the focus too, and what it's pressing mustn't move.
      if Window.find(".marker:focus-visible", "id").is_empty() { return }
      on.reach(at)
      Window.scroll_into_view("marker-{place}")
    }
    on.click={bench.touch(place)}
    on.keydown.enter.prevent={if not event.repeat { bench.touch(place) }}
    on.keydown.space.prevent={}
    on.keyup.space={bench.touch(place)}
  >
    <circle class="halo" r="30"/>
    children()
  </g>
}

// The sap that a tip gets, over the sap that one apple takes.
view Gauge(crop: Crop) {
  <g class="gauge" data-health={if crop.variety == :plain { "plain" } else { crop.health().name }}>
    <rect x="-24" y="-14" width="48" height="28" rx="14"/>
    <text y="6">"{crop.sap}"<tspan>"/{crop.variety.thirst}"</tspan></text>
  </g>
}

view OfferGauge(offer: Offer) {
  <g class="offer">
    if offer.crop is some(crop) {
      <Gauge crop={crop}/>
    } else {
      <g class="gauge" data-health="plain">
        <rect x="-14" y="-14" width="28" height="28" rx="14"/><text y="6">"×"</text>
      </g>
    }
  </g>
}
