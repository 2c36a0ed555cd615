// The player decides what each frame has to do, and counts the generations as they pass.
import ./scene { Mark }
import ./stroke { Dash }

// What a frame has to do to the picture, in this order.
pub data Work {
  wipes_echoes: Bool = false,
  repaints_marks: Bool = false,
  new_marks: List<Mark> = [],
  advances: Bool = false,
  shows: Bool = false,
}

pub type Player {
  // How many generations have passed since the marks or the cameras last changed.
  pub readonly generation: Int = 0,
  // A mark that's drawn inside an echo takes some generations to get back to the pointer. Until
  // then, wet ink stands in for it there. The cameras don't see wet ink.
  pub readonly wet_ink: List<Dash> = [],
  pub is_paused: Bool = false,
  steps_asked: Int = 0,
  is_hurried: Bool = false,
  waited_ms: F64 = 0.0,
  work: Work = Work { wipes_echoes: true, repaints_marks: true, shows: true },
}

pub fn Player.new() -> Player { Player {} }

pub fn Player.draw(edit self, dashes: [Dash]) {
  for dash in dashes {
    @generation = 0
    @is_hurried = false
    @work.shows = true
    @work.new_marks.push(dash.original)
    if dash.generations > 0 { @wet_ink.push(dash) }
  }
}

// The old echoes are left to drain down the new tunnels, as they do when a real camera is moved.
pub fn Player.follow_cameras(edit self) {
  @generation = 0
  @is_hurried = true
  @wet_ink.clear()
  @work.shows = true
}

// Wipes the echoes, so that they grow again from the marks. In a hurry, each frame is a generation.
pub fn Player.start_over(edit self, is_hurried: Bool) {
  self = Player { is_paused: @is_paused, is_hurried }
}

// Pauses, and lets just one more generation pass.
pub fn Player.step(edit self) {
  @is_paused = true
  @steps_asked += 1
}

// Whether frames can stop until something changes.
pub fn Player.is_at_rest(self, goal: Int) -> Bool {
  not @work.shows and @steps_asked == 0 and (@is_paused or @generation >= goal)
}

// `goal` is the generation at which the echoes have settled, and `pace` is in generations a second.
pub fn Player.frame(edit self, elapsed_ms: F64, pace: Int, goal: Int) -> Work {
  claim @generation == old @generation + (if result.advances { 1 } else { 0 })
  claim if old @generation >= goal { not result.advances }
  claim if old @is_paused and old @steps_asked == 0 { not result.advances }

  if @generation >= goal { @steps_asked = 0 }
  var work = replace(edit @work, Work {})
  work.advances = @generation < goal and @is_due(elapsed_ms, 1000.0 / F64(pace))
  if work.advances {
    @generation += 1
    for edit dash in @wet_ink { dash.generations -= 1 }
    @wet_ink.retain(dash => dash.generations > 0)
    work.shows = true
  }

  work
}

// Time that's lost to a slow frame or a hidden tab isn't made up, so every generation is seen.
fn Player.is_due(edit self, elapsed_ms: F64, interval_ms: F64) -> Bool {
  if @steps_asked > 0 {
    @steps_asked -= 1
    return true
  }

  if @is_paused { return false }
  if @is_hurried { return true }
  @waited_ms += elapsed_ms
  if @waited_ms < interval_ms { return false }
  @waited_ms = @waited_ms.floor_mod(interval_ms)
  true
}
