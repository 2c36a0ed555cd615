// Turns the pointer's events on the stage into gestures.
import viewport

import ./brush { Brush }
import ./grip { Grip, grip_at }
import ./plane { Point, half_page, is_on_page, page_size, point }
import ./studio
import ./trace { trace }

pub type Tool = draw | aim

pub var tool = Tool.draw
pub var brush = Brush {}

// The pointer that began the gesture. Any other, such as a palm on the screen, is ignored.
var pointer_id = 0

// Where the pointer is, while it's over the page.
var hover: Point? = none

// How near the pointer has to be to grip something, in the page's units.
var reach = 0.0

// The page is small on a phone, but its pins and knobs mustn't be.
pub live marker_scale = if viewport.width <= 560 { 1.7 } else { 1.0 }

pub live lenses = @brush.lenses(studio.scene.rig)
pub live traced = if @tool is :draw { @hover.map(place => trace(@lenses, place)) } else { none }

pub live within_reach: Grip? = if @tool is :aim and @hover is some(place) {
  studio.held else grip_under(place)
} else {
  none
}

pub fn take_tool(next: Tool) {
  studio.finish()
  @tool = next
}

pub fn take_brush(next: Brush) {
  take_tool(:draw)
  @brush = next
}

pub fn press(event: PointerEvent) {
  if event.button != 0 or not is_heeded(event) { return }
  @pointer_id = event.id
  place = follow(event)
  match @tool {
    :draw => studio.begin_stroke(@brush, place)
    :aim => if grip_under(place) is some(grip) { studio.begin_aiming(grip) }
  }
}

pub fn move(event: PointerEvent) {
  if is_heeded(event) { studio.drag_to(follow(event)) }
}

pub fn leave() { @hover = none }

pub fn lift(event: PointerEvent) {
  if event.id == @pointer_id { studio.finish() }
}

// A button that's let go in another window may never be reported.
task finish_on_blur {
  loop {
    await Window.wait_for(["blur"])
    studio.finish()
  }
}

fn is_heeded(event: PointerEvent) -> Bool { studio.is_idle or event.id == @pointer_id }

// Notes where the pointer is, and returns that in the page's units.
fn follow(event: PointerEvent) -> Point {
  pixel = page_size / event.width
  place = point(event.x, event.y) * pixel - half_page
  @hover = if is_on_page(place) { place } else { none }
  @reach = pixel * (if event.touch { 18.0 } else { 12.0 })
  place
}

fn grip_under(place: Point) -> Grip? {
  grip_at(studio.scene.rig, studio.selected?.number, place, @reach, pin_scale: @marker_scale)
}
