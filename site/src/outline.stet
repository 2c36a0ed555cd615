// The outline round the stroke that Erase or Recolor would change. It lies over the canvas, so no
// camera sees it, and it's in no saved picture.
import ./hand
import ./plane { point }
import ./route { last_hop }
import ./saving
import ./scene { Mark }
import ./sight
import ./studio

// A stroke with more points gets a rougher outline, which is quicker to paint.
const most_fine_points = 1000

// The marks of one width, as an SVG path.
data Shape { width: F64, path: Text = "" }

live marks = if hand.picked is some(found) { saving.scene.stroke_at(found.mark) } else { [] }
live is_long = @marks.sum(mark => mark.points.size) > most_fine_points
live originals = shapes_of(@marks)
live stand_ins = shapes_of(sight.stand_ins_of(@marks.first()?.stroke))

pub view Outline() {
  if hand.picked is some(found) {
    <Ring name="originals" shapes={@originals} route={[]}/>
    if found.is_stand_in {
      <Ring name="echo" shapes={@stand_ins} route={[]}/>
    } else if not found.route.is_empty() {
      <Ring name="echo" shapes={@originals} route={found.route}/>
    }
  }
}

// Broad lines are laid over the shapes, and then a mask cuts the ink's own place out of them.
view Ring(name: Literal, shapes: [Shape], route: [Size]) {
  live lenses = studio.rig.lenses()
  live origin = last_hop(@lenses, route, point(0.0, 0.0))
  live across = last_hop(@lenses, route, point(1.0, 0.0)) - @origin
  live down = last_hop(@lenses, route, point(0.0, 1.0)) - @origin
  live unit = hand.marker_scale / @across.length()
  live matrix =
    [@across, @down, @origin].map(step => "{step.x.round_to(6)} {step.y.round_to(6)}").join(" ")

  <svg
    class="outline {name}"
    class.rough={@is_long}
    viewBox="-500 -500 1000 1000"
    aria-hidden="true"
  >
    <mask
      id="outline-{name}"
      maskUnits="userSpaceOnUse"
      x="-500"
      y="-500"
      width="1000"
      height="1000"
    >
      <rect x="-500" y="-500" width="1000" height="1000" fill="white"/>
      <g transform="matrix({@matrix})" stroke="black">
        <Paths shapes={shapes} extra={4.0 * @unit}/>
      </g>
    </mask>
    <g mask="url(#outline-{name})">
      <g class="ring" transform="matrix({@matrix})">
        if not @is_long {
          <g stroke="#0b0a14"><Paths shapes={shapes} extra={13.0 * @unit}/></g>
        }
        <g stroke="white"><Paths shapes={shapes} extra={9.0 * @unit}/></g>
      </g>
    </g>
  </svg>
}

view Paths(shapes: [Shape], extra: F64) {
  for i, shape in shapes key i {
    <path d={shape.path} stroke-width={shape.width + extra}/>
  }
}

fn shapes_of(marks: [Mark]) -> List<Shape> {
  var shapes = Map<u64, Shape>()
  for mark in marks {
    edit shape = shapes.get_or_insert(mark.width.ordered_bits(), Shape { width: mark.width })
    for i, place in mark.points {
      pair = "{(place.x * 10.0).round() / 10.0},{(place.y * 10.0).round() / 10.0}"
      shape.path.add(if i == 0 { "M{pair}h0" } else { "L{pair}" })
    }
  }

  shapes.values()
}
