// The feedback loop itself. As with a real camera and screen, each generation is made from a
// picture of the one before, so it costs the same whether it holds four echoes or four billion.
import browser

import ./camera { Camera }
import ./colors { paper_color }
import ./rig { Rig }
import ./scene { Mark, Scene }
import ./sheet { Sheet }

pub type Feedback { screen: Sheet, marks: Sheet, echoes: Sheet, shot: Sheet, tinted: Sheet }

pub fn Feedback.new(canvas: HTMLCanvasElement, density: F64) -> Feedback {
  Feedback {
    screen: Sheet.on_screen(canvas, density),
    marks: Sheet.off_screen(density),
    echoes: Sheet.off_screen(density),
    shot: Sheet.off_screen(density),
    tinted: Sheet.off_screen(density),
  }
}

pub fn Feedback.wipe_echoes(self) { @echoes.clear() }

pub fn Feedback.repaint_marks(self, scene: Scene) {
  @marks.clear()
  if scene.has_border { @marks.paint_border() }
  @add_marks(scene.marks)
}

pub fn Feedback.add_marks(self, marks: [Mark]) {
  for mark in marks { @marks.paint(mark) }
}

// One generation passes. All the cameras show the same shot, which is taken before any of them
// draws, and nothing else is left of the old echoes. So each echo is exactly one generation older
// than its source.
pub fn Feedback.advance(self, rig: Rig) {
  @shot.clear()
  @lay_page_on(@shot)
  @echoes.clear()
  for mount in rig.mounts { @project(mount.camera) }
}

pub fn Feedback.show(self, wet_ink: [Mark] = []) {
  @screen.fill(paper_color)
  @lay_page_on(@screen)
  for mark in wet_ink { @screen.paint(mark) }
}

fn Feedback.lay_page_on(self, sheet: Sheet) {
  sheet.lay(@echoes)
  sheet.lay(@marks)
}

fn Feedback.project(self, camera: Camera) {
  lens = camera.lens()
  across = if lens.is_mirrored { -lens.axis } else { lens.axis }
  pen = @echoes.pen
  pen.save()
  pen.transform(across.x, across.y, -lens.axis.y, lens.axis.x, lens.center.x, lens.center.y)

  // Finer smoothing keeps thin lines from breaking up in a small echo, but would blur a large one.
  pen.image_smoothing_quality = if camera.scale < 0.45 { :medium } else { :low }
  if camera.shift is :rainbow {
    pen.filter = "hue-rotate({camera.strength}deg) saturate(1.06)"
  }

  @echoes.lay(@shot_for(camera))
  pen.restore()
}

fn Feedback.shot_for(self, camera: Camera) -> Sheet {
  :tint(ink) = camera.shift else return @shot
  @tinted.clear()
  @tinted.lay(@shot)
  @tinted.tint(ink.color, F64(camera.strength) / 100.0)
  @tinted
}
