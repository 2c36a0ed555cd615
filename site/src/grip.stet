// Taking hold of a camera on the page, and dragging it.
import ./camera { Camera }
import ./plane { Point, distance, half_page, is_on_page }
import ./rig { CameraNumber, Mount, Rig }

// The middle of a pin's head is this far above its point.
const pin_head_height = 36.0
const pin_head_radius = 12.0

// If several parts are in reach, the earliest here is gripped.
pub type Part = pin | edge | body

// `mount` is as it was when it was gripped, so a drag that comes back to `start` changes nothing.
pub data Grip { mount: Mount, part: Part, start: Point }

// Between cameras, the smaller one wins, so that a large one never puts a small one out of reach.
// After that it's the selected one, and then the top one.
pub fn grip_at(
  rig: Rig,
  selected: CameraNumber?,
  place: Point,
  reach: F64,
  pin_scale: F64 = 1.0,
) -> Grip? {
  grips = rig.mounts.reversed()
    .filter_map(mount => part_at(mount.camera, place, reach, pin_scale)
      .map(part => Grip { mount, part, start: place }))
  grips.min_by(
    grip => (Int(grip.part), grip.mount.camera.scale.ordered_bits(), grip.mount.number != selected)
  )
}

fn part_at(camera: Camera, place: Point, reach: F64, pin_scale: F64) -> Part? {
  lens = camera.lens()
  if is_on_pin(lens.pin(), place, reach, pin_scale) { return :pin }

  half_side = half_page * camera.scale
  past_edge = lens.source_of(place).max_abs_component() * camera.scale - half_side
  if past_edge > reach { return none }

  // Even the smallest camera keeps some body to be gripped by.
  if past_edge > -min(reach, half_side / 3.0) { :edge } else { :body }
}

// A pin stands above the place that it marks.
fn is_on_pin(pin: Point, place: Point, reach: F64, scale: F64) -> Bool {
  radius = max(reach, pin_head_radius * scale)
  is_on_page(pin)
    and (place.x - pin.x).abs() <= radius
    and -reach <= pin.y - place.y <= pin_head_height * scale + radius
}

pub fn Grip.dragged_to(self, place: Point) -> Camera {
  claim result.fade == @mount.camera.fade

  camera = @mount.camera
  if place == @start { return camera }
  match @part {
    :pin => camera.pinned_at(camera.lens().pin() + place - @start)
    :edge => swung(camera, @start, place)
    :body => camera.moved_to(camera.center() + place - @start)
  }
}

// Scales and tilts a camera about its middle, so that what was at `from` comes to `to`.
fn swung(camera: Camera, from: Point, to: Point) -> Camera {
  center = camera.center()
  growth = distance(to, center) / distance(from, center)
  turn = bearing(to - center) - bearing(from - center)
  camera.scaled_to(camera.scale * growth).tilted_to(camera.tilt + turn)
}

fn bearing(step: Point) -> F64 { step.y.atan2(step.x).to_degrees() }
