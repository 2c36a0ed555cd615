// Turns the pointer's events on the stage into gestures.
import ./brush { Brush }
import ./plane { Point, half_page, is_on_page, page_size, point }
import ./studio
import ./trace { trace }

pub var brush = Brush {}

// The pointer that began the gesture. Any other, such as a palm on the screen, is ignored.
var pointer_id = 0

// Where the pointer is, while it's over the page.
var hover: Point? = none

pub live lenses = @brush.lenses(studio.scene.rig)
pub live traced = @hover.map(place => trace(@lenses, place))

pub fn take_brush(next: Brush) { @brush = next }

pub fn press(event: PointerEvent) {
  if event.button != 0 or not is_heeded(event) { return }
  @pointer_id = event.id
  studio.begin_stroke(@brush, place_of(event))
}

pub fn move(event: PointerEvent) {
  if not is_heeded(event) { return }
  place = place_of(event)
  @hover = if is_on_page(place) { place } else { none }
  studio.drag_to(place)
}

pub fn leave() { @hover = none }

pub fn lift(event: PointerEvent) {
  if event.id == @pointer_id { studio.finish() }
}

// A button that's let go in another window may never be reported.
task finish_on_blur {
  loop {
    await Window.wait_for(["blur"])
    studio.finish()
  }
}

fn is_heeded(event: PointerEvent) -> Bool { studio.is_idle or event.id == @pointer_id }

fn place_of(event: PointerEvent) -> Point {
  point(event.x, event.y) * (page_size / event.width) - half_page
}
