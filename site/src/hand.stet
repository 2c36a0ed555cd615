// Turns the pointer's events on the stage, and the keys that stand in for it, into gestures.
import browser
import viewport

import ./brush { Brush }
import ./colors { Ink }
import ./gesture
import ./grip { Grip, grip_at }
import ./pick { Pick, pick }
import ./plane { Point, half_page, is_on_page, page_size, point }
import ./sight
import ./studio
import ./trace { trace }
import ./trail { Report }

pub type Tool = draw | aim | erase | recolor
type Holder = keys | pointer(id: Int)

const key_step = 10.0
const key_reach = 15.0

pub var tool = Tool.draw
pub var brush = Brush {}

// What's pointing at the page. During a gesture any other pointer, such as a palm, is ignored.
var holder = Holder.pointer(0)

// Where the arrow keys last pointed.
var key_place = point(0.0, 0.0)

// Where the pointer is, while it's over the page.
var hover: Point? = none

// How near the pointer has to be to grip or pick something, in the page's units.
var reach = 0.0

// The page is small on a phone, but its pins and knobs mustn't be.
pub live marker_scale = if viewport.width <= 560 { 1.7 } else { 1.0 }

pub live crosshair: Point? = if @holder is :keys { @hover } else { none }
pub live lenses = @brush.lenses(studio.rig)
pub live traced = if @tool is :draw { @hover.map(place => trace(@lenses, place)) } else { none }

pub live within_reach: Grip? = if @tool is :aim and @hover is some(place) {
  gesture.held else grip_under(place)
} else {
  none
}

pub live picked: Pick? = if @tool is :erase | :recolor and @hover is some(place) {
  pick(sight.current, place, @reach)
} else {
  none
}

pub fn take_tool(next: Tool) {
  gesture.finish()
  @tool = next
}

pub fn take_brush(next: Brush) {
  take_tool(:draw)
  @brush = next
}

pub fn take_ink(ink: Ink) {
  take_tool(if @tool is :recolor { :recolor } else { :draw })
  @brush.ink = ink
}

pub fn press(event: PointerEvent) {
  if event.button == 0 and (is_heeded(event) or @holder is :keys) { press_at(follow(event)) }
}

fn press_at(place: Point) {
  gesture.finish()
  match @tool {
    :draw => gesture.begin_stroke(@brush, place)
    :aim => if grip_under(place) is some(grip) { gesture.begin_aiming(grip) }
    :erase | :recolor => gesture.begin_picking()
  }
}

pub fn move(event: PointerEvent) {
  if is_heeded(event) { gesture.follow_path(path_of(event, follow(event))) }
}

// All the places that the pointer has been since its last event. This one has put it at `end`.
fn path_of(event: PointerEvent, end: Point) -> List<Report> {
  pixel = page_size / event.width
  last = point(event.client_x, event.client_y)
  var moves = merged_moves(event)
  if moves.is_empty() { moves.push((last, event.time_stamp)) }
  moves.map(((spot, ms)) => Report {
    place: end + (spot - last) * pixel,
    ms,
    pixel,
    is_rounded: spot == point(spot.x.round(), spot.y.round()),
  })
}

// The browser sends one event a frame, however many moves there were. This is where in the window
// each one went, and when. Older browsers don't tell, nor any to a page that isn't served securely.
fn merged_moves(event: PointerEvent) -> List<(Point, F64)> {
  whole = browser.event_of(event.handle)?.as<browser.PointerEvent>() else return []
  if not whole.supports("getCoalescedEvents") { return [] }
  whole.get_coalesced_events().map(part => (point(part.client_x, part.client_y), part.time_stamp))
}

pub fn leave() {
  if @holder is not :keys { @hover = none }
}

pub fn lift(event: PointerEvent) {
  if @holder == :pointer(event.id) { let_go() }
}

pub fn interrupt(event: PointerEvent) {
  if @holder == :pointer(event.id) { gesture.finish() }
}

fn let_go() {
  if not gesture.is_picking { return gesture.finish() }
  mark = @picked?.mark else return gesture.finish()
  if @tool is :erase { studio.erase(mark) } else { studio.recolor(mark, @brush.ink) }
}

// A button that's let go in another window may never be reported.
task finish_on_blur {
  loop {
    await Window.wait_for(["blur"])
    gesture.finish()
  }
}

fn is_heeded(event: PointerEvent) -> Bool { gesture.is_idle or @holder == :pointer(event.id) }

// Notes where the pointer is, and returns that in the page's units.
fn follow(event: PointerEvent) -> Point {
  pixel = page_size / event.width
  place = point(event.x, event.y) * pixel - half_page
  @holder = :pointer(event.id)
  @hover = if is_on_page(place) { place } else { none }
  @reach = pixel * (if event.touch { 18.0 } else { 12.0 })
  place
}

// The arrow keys move a crosshair, and Space or Enter presses there, or lets go.
pub fn press_key(event: KeyEvent) {
  if event.ctrl or event.alt or event.meta { return }
  step = if event.shift { 1.0 } else { key_step }
  match event.key {
    "ArrowLeft" => move_crosshair(-step, 0.0)
    "ArrowRight" => move_crosshair(step, 0.0)
    "ArrowUp" => move_crosshair(0.0, -step)
    "ArrowDown" => move_crosshair(0.0, step)
    " " | "Enter" => if not event.repeat { press_or_let_go() }
    else => return
  }

  event.prevent_default()
}

pub fn show_crosshair() { move_crosshair(0.0, 0.0) }

pub fn hide_crosshair() {
  if @holder is not :keys { return }
  gesture.finish()
  @hover = none
}

fn move_crosshair(across: F64, down: F64) {
  if not gesture.is_idle and @holder is not :keys { return }
  @holder = :keys
  @key_place = point(
    (@key_place.x + across).clamp(-half_page, half_page),
    (@key_place.y + down).clamp(-half_page, half_page),
  )
  @hover = @key_place
  @reach = key_reach
  gesture.drag_to(@key_place)
}

fn press_or_let_go() {
  place = @crosshair else return show_crosshair()
  if gesture.is_idle { press_at(place) } else { let_go() }
}

fn grip_under(place: Point) -> Grip? {
  grip_at(studio.rig, studio.selected?.number, place, @reach, pin_scale: @marker_scale)
}
