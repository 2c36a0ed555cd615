// The feedback loop itself. As with a real camera and screen, each generation is made from a
// picture of the one before, so it costs the same whether it holds four echoes or four billion.
import browser

import ./camera { Camera }
import ./colors { Ink, paper_color }
import ./draft { DraftStep }
import ./filters { Filters }
import ./rig { Rig }
import ./scene { Mark, Scene }
import ./sheet { Sheet }

const second_coat = 0.55
const pale_gray = "#c4c4c4"

pub type Feedback { screen: Sheet, page: Picture, draft: Picture, projector: Projector }

type Picture {
  marks: Sheet,
  echoes: Sheet,
  // While the echoes are faded, this shows how much they'd cover with no fade.
  cover: Sheet,
  is_faded: Bool = false,
}

// The sheets that a generation is made on. Nothing on them is needed after it.
pub type Projector { shot: Sheet, shifted: Sheet, second_coats: Sheet, has_filters: Bool }

pub fn Feedback.new(canvas: HTMLCanvasElement, density: F64) -> Feedback {
  Feedback {
    screen: Sheet.on_screen(canvas, density),
    page: Picture(density),
    draft: Picture(density),
    projector: Projector(density),
  }
}

pub fn Feedback.wipe_echoes(edit self) { @page.wipe_echoes() }

pub fn Feedback.repaint_marks(self, scene: Scene) {
  @page.marks.clear()
  @page.paint(scene)
}

pub fn Feedback.add_marks(self, marks: [Mark]) {
  for mark in marks { @page.marks.paint(mark) }
}

pub fn Feedback.advance(edit self, rig: Rig) {
  claim Projector.film.calls.size == 1
  claim before Projector.film(_, _, filming) { identical(filming, rig) }

  @projector.film(edit @page, rig)
}

pub fn Feedback.advance_draft(edit self, step: DraftStep) {
  claim Projector.film.calls.size == 1
  claim before Projector.film(_, _, filming) { identical(filming, step.scene.rig) }

  if step.is_first {
    @draft.marks.clear()
    @draft.wipe_echoes()
  }

  @draft.paint(step.scene)
  @projector.film(edit @draft, step.scene.rig)
  if step.is_last { @page.copy_echoes(@draft) }
}

pub fn Feedback.show(self, stand_ins: [Mark] = []) {
  @screen.fill(paper_color)
  @page.lay_on(@screen)
  for mark in stand_ins { @screen.paint(mark) }
}

fn Picture.new(density: F64) -> Picture {
  Picture {
    marks: Sheet.off_screen(density),
    echoes: Sheet.off_screen(density),
    cover: Sheet.off_screen(density),
  }
}

fn Picture.wipe_echoes(edit self) {
  @echoes.clear()
  @is_faded = false
}

fn Picture.copy_echoes(edit self, other: Picture) {
  @echoes.clear()
  @echoes.lay(other.echoes)
  @is_faded = other.is_faded
  if @is_faded {
    @cover.clear()
    @cover.lay(other.cover)
  }
}

fn Picture.paint(self, scene: Scene) {
  if scene.has_border { @marks.paint_border() }
  for mark in scene.marks { @marks.paint(mark) }
}

fn Picture.lay_on(self, sheet: Sheet) {
  sheet.lay(@echoes)
  sheet.lay(@marks)
}

fn Projector.new(density: F64) -> Projector {
  Projector {
    shot: Sheet.off_screen(density),
    shifted: Sheet.off_screen(density),
    second_coats: Sheet.off_screen(density),
    has_filters: Filters.are_supported(),
  }
}

// One generation passes. All the cameras show the same shot, which is taken before any of them
// draws, and nothing else is left of the old echoes. So each echo is exactly one generation older
// than its source.
fn Projector.film(self, edit picture: Picture, rig: Rig) {
  claim before Projector.project(_, _, _) { Picture.lay_on.calls.size == 1 }

  // Every camera draws once, from the bottom of the stack to the top, and gives one second coat.
  claim Projector.project.calls.size == rig.mounts.size
  claim before Projector.project(_, camera, _) {
    rig.mounts.get(Projector.project.calls.size) is some(mount) and identical(camera, mount.camera)
  }

  claim lay_second_coat.calls.size == rig.mounts.size
  claim before lay_second_coat(_, _, camera) {
    Projector.project.calls.size == lay_second_coat.calls.size + 1
      and rig.mounts.get(lay_second_coat.calls.size) is some(mount)
      and identical(camera, mount.camera)
  }

  // The cover is filmed on the shot's sheet, so that has to be over before the shot is taken.
  claim before Projector.film_cover(_, _, _) { Picture.lay_on.calls.size == 0 }

  // With every fade at 0, none of the work of fading is done.
  claim if rig.mounts.all(mount => mount.camera.fade == 0) {
    Projector.film_cover never called and Sheet.cut_out never called and Sheet.fade never called
  }

  has_fade = rig.has_fade()
  if has_fade { @film_faded(picture, rig) } else { @film_solid(picture, rig) }
  picture.is_faded = has_fade
}

fn Projector.film_solid(self, picture: Picture, rig: Rig) {
  @take_shot(picture)
  picture.echoes.clear()
  for mount in rig.mounts {
    image = @project(mount.camera, picture.echoes)
    lay_second_coat(picture.echoes, image, mount.camera)
  }
}

// Second coats are for thin lines, but would show through faded ink too, and undo the fade. So here
// they're gathered on a sheet of their own, and taken away wherever solid ink would have hidden
// them.
fn Projector.film_faded(self, picture: Picture, rig: Rig) {
  @film_cover(picture, rig)
  @take_shot(picture)
  picture.echoes.clear()
  @second_coats.clear()
  for mount in rig.mounts {
    image = @project(mount.camera, picture.echoes)
    lay_second_coat(@second_coats, image, mount.camera)
  }

  @second_coats.cut_out(picture.cover)
  picture.echoes.lay_behind(@second_coats)
}

// The same generation with no fades. Only what it covers matters, so its colors aren't shifted.
fn Projector.film_cover(self, picture: Picture, rig: Rig) {
  @shot.clear()
  @shot.lay(if picture.is_faded { picture.cover } else { picture.echoes })
  @shot.lay(picture.marks)
  picture.cover.clear()
  for mount in rig.mounts { lay_first_coat(picture.cover, @shot, mount.camera) }
}

fn Projector.take_shot(self, picture: Picture) {
  @shot.clear()
  picture.lay_on(@shot)
}

// Draws the shot through one camera. Returns the image that it drew, for the second coat.
fn Projector.project(self, camera: Camera, echoes: Sheet) -> Sheet {
  image = @shot_for(camera)
  lay_first_coat(echoes, image, camera)
  image
}

fn lay_first_coat(sheet: Sheet, image: Sheet, camera: Camera) {
  sheet.pen.save()
  look_through(sheet, camera)

  // Finer smoothing keeps thin lines from breaking up in a small echo, but would blur a large one.
  sheet.pen.image_smoothing_quality = if camera.scale < 0.45 { :medium } else { :low }
  sheet.lay(image)
  sheet.pen.restore()
}

// Lines dim as they shrink to less than a pixel. A faint second coat keeps deep echoes bright.
// It goes behind the first, where its rounding can't change a solid color.
fn lay_second_coat(sheet: Sheet, image: Sheet, camera: Camera) {
  sheet.pen.save()
  look_through(sheet, camera)
  sheet.pen.global_alpha = (1.0 - camera.scale) * second_coat

  // With low smoothing, Chromium rounds each channel of so faint a coat up, which adds up to gray.
  sheet.pen.image_smoothing_quality = :medium
  sheet.lay_behind(image)
  sheet.pen.restore()
}

fn look_through(sheet: Sheet, camera: Camera) {
  lens = camera.lens()
  across = if lens.is_mirrored { -lens.axis } else { lens.axis }
  sheet.pen.transform(across.x, across.y, -lens.axis.y, lens.axis.x, lens.center.x, lens.center.y)
}

// The shot, with this camera's color shift and fade.
fn Projector.shot_for(self, camera: Camera) -> Sheet {
  if camera.shift is :unchanged and camera.fade == 0 { return @shot }
  @shifted.clear()
  if camera.shift is :rainbow {
    lay_with_hue_turned(@shifted, @shot, F64(camera.amount), @has_filters)
  } else {
    @shifted.lay(@shot)
  }

  if camera.shift is :tint(ink) { @shifted.tint(ink.color, F64(camera.amount) / 100.0) }
  if camera.fade > 0 { @shifted.fade(F64(camera.fade) / 100.0) }
  @shifted
}

// Turning the hue again and again would leave colors dull and brown. So each turn also saturates
// them, and then draws them a little toward one pale gray.
fn lay_with_hue_turned(sheet: Sheet, shot: Sheet, degrees: F64, has_filters: Bool) {
  // Safari has no canvas filters, so there the color drifts toward violet instead.
  sheet.pen.save()
  if has_filters {
    sheet.pen.filter = "hue-rotate({degrees}deg) saturate({1.0 + degrees / 60.0})"
  }

  sheet.lay(shot)
  sheet.pen.restore()
  sheet.tint(if has_filters { pale_gray } else { Ink.violet.color }, degrees / (degrees + 150.0))
}
