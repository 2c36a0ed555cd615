// The frames, pins and other guides that lie over the page. The cameras don't see them.
import ./hand
import ./plane { Point, is_on_page, page_corners }
import ./rig { Mount }
import ./route { hops, last_hop }
import ./studio
import ./trace { Trace }

// The corners and the middles of the sides, since a large camera may have no corner on the page.
const knobs = page_corners.flat_map(corner => [corner, corner.mix(corner.perpendicular(), 0.5)])

pub view Guides() {
  <svg
    class="guides"
    class.aiming={hand.tool is :aim}
    viewBox="-500 -500 1000 1000"
    aria-hidden="true"
  >
    for mount in studio.rig.mounts { <Frame mount={mount}/> }
    if hand.traced is some(found) and not found.route.is_empty() { <WayBack found={found}/> }
  </svg>
  <svg
    class="guides pins"
    class.aiming={hand.tool is :aim}
    viewBox="-500 -500 1000 1000"
    aria-hidden="true"
  >
    for mount in studio.rig.mounts { <Pin mount={mount}/> }
    if hand.crosshair is some(place) {
      <path
        class="crosshair"
        transform="translate({listed([place])}) scale({hand.marker_scale})"
        d="M-18 0 H-6 M6 0 H18 M0 -18 V-6 M0 6 V18"
      />
    }
  </svg>
}

view Frame(mount: Mount) {
  live lens = mount.camera.lens()

  <g class="frame" class.selected={is_selected(mount)}>
    <polygon points={listed(page_corners.map(corner => @lens.show(corner)))}/>
    if hand.tool is :aim {
      for i, knob in knobs key i {
        <g transform="translate({listed([@lens.show(knob)])})">
          <circle transform="scale({hand.marker_scale})" r="7"/>
        </g>
      }
    }
  </g>
}

// The pin's point is at the end of the tunnel.
view Pin(mount: Mount) {
  live end = mount.camera.lens().pin()

  if is_on_page(@end) {
    <g class="pin" class.selected={is_selected(mount)} transform="translate({listed([@end])})">
      <g transform="scale({hand.marker_scale})">
        <path d="M0 0 L-3 -24 A12 12 0 1 1 3 -24 Z"/>
        <text y="-35">"{mount.number}"</text>
      </g>
    </g>
  }
}

// Outlines the echo that the pointer is in, and shows each hop from there back to the original.
view WayBack(found: Trace) {
  live places = hops(hand.lenses, found.route, found.original)
  live corners = page_corners.map(corner => last_hop(hand.lenses, found.route, corner))

  <g class="way-back">
    <polygon points={listed(@corners)}/>
    <polyline points={listed(@places)}/>
    for i, hop in @places key i { <circle cx={hop.x} cy={hop.y} r="3"/> }
    <circle class="original" cx={found.original.x} cy={found.original.y} r="15"/>
  </g>
}

fn is_selected(mount: Mount) -> Bool { studio.selected?.number == mount.number }

fn listed(places: [Point]) -> Text {
  places.map(place => "{place.x.to_fixed(1)},{place.y.to_fixed(1)}").join(" ")
}
