// A sheet is a canvas that's painted in the page's units, whatever its size in pixels.
import browser

import ./canvases
import ./plane { half_page, half_sheet }
import ./scene { Mark }

pub type Sheet { pub readonly pen: CanvasRenderingContext2D, reach: F64 }

// `density` is in pixels to a unit.
pub fn Sheet.on_screen(canvas: HTMLCanvasElement, density: F64) -> Sheet {
  Sheet.over(canvas, density, half_page)
}

pub fn Sheet.off_screen(density: F64) -> Sheet {
  Sheet.over(document.create_element("canvas"), density, half_sheet)
}

fn Sheet.over(canvas: HTMLCanvasElement, density: F64, reach: F64) -> Sheet {
  pixels = (2.0 * reach * density).round()
  canvas.width = pixels
  canvas.height = pixels
  pen = canvas.get_context("2d") else panic("a new canvas has a 2D context")
  prepare(pen, density, pixels)
  canvas.on_contextrestored(_ => {
    prepare(pen, density, pixels)
    canvases.note_restoration()
  })

  Sheet { pen, reach }
}

fn prepare(pen: CanvasRenderingContext2D, density: F64, pixels: F64) {
  pen.set_transform(density, 0, 0, density, pixels / 2.0, pixels / 2.0)
  pen.line_cap = :round
  pen.line_join = :round
}

pub fn Sheet.clear(self) {
  @pen.clear_rect(-@reach, -@reach, 2.0 * @reach, 2.0 * @reach)
}

pub fn Sheet.fill(self, color: Str) {
  @pen.fill_style = color
  @pen.fill_rect(-@reach, -@reach, 2.0 * @reach, 2.0 * @reach)
}

// Lays another sheet over this one.
pub fn Sheet.lay(self, other: Sheet) {
  side = 2.0 * other.reach
  @pen.draw_image(other.pen.canvas, -other.reach, -other.reach, side, side)
}

pub fn Sheet.lay_behind(self, other: Sheet) {
  @pen.save()
  @pen.global_composite_operation = :destination_over
  @lay(other)
  @pen.restore()
}

// Takes away as much as another sheet would hide.
pub fn Sheet.cut_out(self, other: Sheet) {
  @pen.save()
  @pen.global_composite_operation = :destination_out
  @lay(other)
  @pen.restore()
}

// Mixes a share of a color into all that has been painted, and leaves the rest clear.
pub fn Sheet.tint(self, color: Str, share: F64) {
  @pen.save()
  @pen.global_composite_operation = :source_atop
  @pen.global_alpha = share
  @fill(color)
  @pen.restore()
}

// Makes all that has been painted more transparent, by a share of its strength.
pub fn Sheet.fade(self, share: F64) {
  @pen.save()
  @pen.global_composite_operation = :destination_out
  @pen.global_alpha = share
  @fill("black")
  @pen.restore()
}

pub fn Sheet.paint(self, mark: Mark) {
  start = mark.points.first() else return
  @pen.stroke_style = mark.ink.color
  @pen.line_width = mark.width
  @pen.begin_path()

  // Browsers leave out a line that has no length, so this makes sure that a dot has some.
  @pen.move_to(start.x + 0.01, start.y)
  for place in mark.points { @pen.line_to(place.x, place.y) }
  @pen.stroke()
}

pub fn Sheet.paint_border(self) {
  reach = half_page - 2.0
  @pen.stroke_style = "rgb(160 140 255 / 0.8)"
  @pen.line_width = 4
  @pen.stroke_rect(-reach, -reach, 2.0 * reach, 2.0 * reach)
}
