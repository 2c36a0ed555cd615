// Runs the feedback loop on the page's canvas.
import browser

import ./canvases
import ./feedback { Feedback }
import ./plane { page_size }
import ./player { Player }
import ./saving
import ./scene { Scene }
import ./settling { generations_to_settle }
import ./showing { Showing }
import ./stroke { Dash }
import ./studio

pub var player = Player()
pub var showing = Showing()

// In generations a second.
pub var pace = 12

pub live generation = @player.generation
pub live is_paused = @player.is_paused
pub live goal = generations_to_settle(studio.rig)
pub live can_step = @generation < @goal
pub live is_redrawing = @player.is_redrawing()
pub live is_settled = @player.is_settled(@goal)
pub live next_stroke = @player.ages.next_stroke

pub fn toggle_pause() { @player.is_paused = not @player.is_paused }

pub fn step() { @player.step() }

pub fn replay() { @player.start_over(false) }

pub fn set_pace(new_pace: Int) { @pace = new_pace }

pub fn draw(dashes: [Dash]) { @player.draw(dashes) }

pub fn follow_cameras() { @player.follow_cameras(studio.rig.lenses()) }

// Grows the echoes again, now that the scene is no longer `earlier`. Any marks that have come since
// have no echoes until that's done.
pub fn rebuild(earlier: Scene) {
  if earlier.marks != saving.scene.marks { @showing.await_echoes(earlier.marks) }
  @player.rebuild(saving.scene, @goal)
}

// No echo is left on show, and any stroke that's under way goes on.
task repaint_restored_canvases {
  run while canvases.restorations > 0
  restart on canvases.restorations

  @showing = Showing()
  @player.rebuild(studio.whole_scene(), @goal)
}

pub fn run(canvas: HTMLCanvasElement) {
  var feedback = Feedback(canvas, density_for(canvas))
  loop {
    await until not @player.is_at_rest(@goal)
    var last_frame: F64? = none
    while not @player.is_at_rest(@goal) {
      now = await Window.next_frame()
      play_frame(edit feedback, now - (last_frame else now))
      last_frame = now
    }
  }
}

fn play_frame(edit feedback: Feedback, elapsed_ms: F64) {
  // The picture advances just when the player counts a generation.
  claim Player.frame.calls.size == 1
  claim every Player.frame returned work {
    Feedback.advance.calls.size == (if work.advances { 1 } else { 0 })
      and Feedback.advance_draft.calls.size == (if work.draft_step is none { 0 } else { 1 })
  }

  if @player.needs_clean_copy(@goal) { @player.begin_clean_copy(studio.whole_scene(), @goal) }
  work = @player.frame(elapsed_ms, @pace, @goal)
  @showing.follow(work, studio.rig)
  if work.wipes_echoes { feedback.wipe_echoes() }
  if work.repaints_marks { feedback.repaint_marks(studio.whole_scene()) }
  feedback.add_marks(work.new_marks)
  if work.advances { feedback.advance(studio.rig) }
  if work.draft_step is some(next) { feedback.advance_draft(next) }
  if work.shows {
    feedback.show(stand_ins: @player.stand_ins.map(dash => dash.echo))
  }
}

// At a multiple of a quarter, the sheets' pixels line up, so laying one on another doesn't blur it.
fn density_for(canvas: HTMLCanvasElement) -> F64 {
  wanted = F64(canvas.client_width) * window.device_pixel_ratio / page_size
  ((wanted * 4.0).round() / 4.0).clamp(1.0, 2.0)
}
