// The player decides what each frame has to do, and counts the generations as they pass.
import ./ages { Ages }
import ./draft { Draft, DraftStep }
import ./lens { Lens }
import ./scene { Mark, Scene }
import ./stroke { Dash }

// What a frame has to do to the picture, in this order.
pub data Work {
  wipes_echoes: Bool = false,
  repaints_marks: Bool = false,
  new_marks: List<Mark> = [],
  advances: Bool = false,
  draft_step: DraftStep? = none,
  shows: Bool = false,
}

pub type Player {
  // How many generations have passed since the marks or the cameras last changed.
  pub readonly generation: Int = 0,
  // A mark that's drawn inside an echo takes some generations to get back to the pointer. Until
  // then, a stand-in is shown there, which the cameras don't see.
  pub readonly stand_ins: List<Dash> = [],
  pub is_paused: Bool = false,
  steps_asked: Int = 0,
  is_hurried: Bool = false,
  waited_ms: F64 = 0.0,
  // Whether some echoes date from before the last change, and will even after any draft is done.
  has_old_echoes: Bool = false,
  draft: Draft? = none,
  // Whether the draft is to get rid of a mark's echoes, and so has to be finished whatever happens.
  is_draft_needed: Bool = false,
  pub readonly ages: Ages = Ages(),
  work: Work = Work { wipes_echoes: true, repaints_marks: true, shows: true },
}
  claim not @work.advances and @work.draft_step is none
  claim 0 <= @generation <= @ages.oldest and @steps_asked >= 0
  claim if @work.wipes_echoes { @generation == 0 }

pub fn Player.new() -> Player {
  claim every canvas: Canvas { result.knows(canvas) }

  Player {}
}

pub fn Player.draw(edit self, dashes: [Dash]) {
  claim @keeps_pause(old self)
  claim if dashes.is_empty() {
    identical(self, old self)
  } else {
    @has_old_echoes and @generation == 0
  }

  for dash in dashes {
    @note_change()
    @is_hurried = false
    @ages.note(dash)
    @work.new_marks.push(dash.original)
    if dash.generations > 0 { @stand_ins.push(dash) }
  }
}

// The old echoes are left to drain down the new tunnels, as they do when a real camera is moved.
pub fn Player.follow_cameras(edit self, lenses: [Lens]) {
  claim @keeps_pause(old self)
  claim @has_old_echoes and @generation == 0

  @note_change()
  @is_hurried = true
  @stand_ins.retain(dash => dash.arrives_through(lenses))
}

fn Player.note_change(edit self) {
  @generation = 0
  @has_old_echoes = true
  if not @is_draft_needed { @draft = none }
  @work.shows = true
}

// Where cameras overlap, old echoes never quite drain away, but pile up and go on changing color.
// So once the last generation has passed, a clean copy replaces them, as a replay would grow it.
pub fn Player.needs_clean_copy(self, goal: Int) -> Bool {
  @has_old_echoes and @generation >= goal > 0
}

pub fn Player.begin_clean_copy(edit self, scene: Scene, goal: Int) {
  proved require @needs_clean_copy(goal)
  claim @keeps_pause(old self) and @is_redrawing() and not @needs_clean_copy(goal)
  claim every canvas: Canvas { @knows(canvas) }

  @generation = goal
  @draft = Draft(scene, goal)
  @is_draft_needed = false
  @has_old_echoes = false
  @ages.even_out()
}

pub fn Player.is_redrawing(self) -> Bool { @draft is not none }

pub fn Player.is_settled(self, goal: Int) -> Bool {
  // A settled page has just the generations that it says, and no echo from before the last change.
  claim if result and goal > 0 {
    @generation >= goal and every canvas: Canvas {
      if @knows(canvas) { canvas.page == @generation }
    }
  }

  @generation >= goal and not @needs_clean_copy(goal) and not @is_redrawing()
}

// Wipes the echoes, so that they grow again from the marks. In a hurry, each frame is a generation.
pub fn Player.start_over(edit self, is_hurried: Bool) {
  claim @keeps_pause(old self)
  claim every canvas: Canvas { @knows(canvas) }

  self = Player { is_paused: @is_paused, is_hurried }
}

// For when marks or cameras may have been taken away. Wiped echoes wouldn't grow back on a paused
// page, so there a draft grows each mark's echoes as far as they had got.
pub fn Player.rebuild(edit self, scene: Scene, goal: Int) {
  require goal >= 0
  claim @keeps_pause(old self)
  claim @generation <= goal and every canvas: Canvas { @knows(canvas) }

  if not @is_paused { return @start_over(true) }
  depth = min(@ages.oldest, goal)
  has_old_echoes = @generation < goal
  draft = if has_old_echoes { Draft.aged(scene, depth, @ages) } else { Draft(scene, depth) }
  self = Player {
    ..self,
    generation: min(@generation, goal),
    stand_ins: @ages.stand_ins(scene),
    is_hurried: true,
    has_old_echoes,
    draft: if depth > 0 { draft } else { none },
    is_draft_needed: true,
    work: Work { wipes_echoes: depth <= 0, repaints_marks: true, shows: true },
  }
}

// Pauses, and lets just one more generation pass.
pub fn Player.step(edit self) {
  claim @is_paused and @steps_asked == old @steps_asked + 1
  claim every canvas: Canvas {
    if (old self).knows(canvas) { @knows(canvas) }
  }

  @is_paused = true
  @steps_asked += 1
}

// Whether frames can stop until something changes.
pub fn Player.is_at_rest(self, goal: Int) -> Bool {
  // A page that's playing never stops short of settling.
  claim if result and not @is_paused { @is_settled(goal) }

  if @needs_clean_copy(goal) or @is_redrawing() { return false }
  not @work.shows and @steps_asked == 0 and (@is_paused or @generation >= goal)
}

// `goal` is the generation at which the echoes have settled, and `pace` is in generations a second.
pub fn Player.frame(edit self, elapsed_ms: F64, pace: Int, goal: Int) -> Work {
  claim @generation == old @generation + (if result.advances { 1 } else { 0 })
  claim @keeps_pause(old self)
  claim if old @is_paused and result.advances { @steps_asked == old @steps_asked - 1 }
  claim if old @generation >= goal { not result.advances }
  claim if old @is_paused and old @steps_asked == 0 { not result.advances }
  claim every canvas: Canvas {
    if (old self).knows(canvas) { @knows(canvas.after(result)) }
  }

  // A step that's asked for is taken, as soon as any draft is done.
  claim if old @steps_asked > 0 and old @generation < goal and old @draft is none {
    result.advances
  }

  if @generation >= goal { @steps_asked = 0 }
  var work = replace(edit @work, Work {})
  if edit @draft is some(draft) {
    work.draft_step = draft.next_step()
    if draft.done >= draft.generations {
      @draft = none
      work.repaints_marks = true
      work.shows = true
    }

    return work
  }

  work.advances = @generation < goal and @is_due(elapsed_ms, 1000.0 / F64(pace))
  if work.advances {
    @generation += 1
    @ages.pass_generation()
    for edit dash in @stand_ins { dash.generations -= 1 }
    @stand_ins.retain(dash => dash.generations > 0)
    work.shows = true
  }

  work
}

// Time that's lost to a slow frame or a hidden tab isn't made up, so every generation is seen.
fn Player.is_due(edit self, elapsed_ms: F64, interval_ms: F64) -> Bool {
  if @steps_asked > 0 {
    @steps_asked -= 1
    return true
  }

  if @is_paused { return false }
  if @is_hurried { return true }
  @waited_ms += elapsed_ms
  if @waited_ms < interval_ms { return false }
  @waited_ms = @waited_ms.floor_mod(interval_ms)
  true
}

// Whether it's still paused or playing as it was, and no step has been asked for since.
spec fn Player.keeps_pause(self, before: Player) -> Bool {
  @is_paused == before.is_paused and @steps_asked <= before.steps_asked
}

// For the proofs, this stands for the canvas. It has how many generations the page's echoes and the
// draft's have been growing from nothing, or none for echoes that date from before the last change.
spec data Canvas { page: Int?, draft: Int? }

spec fn grown(generations: Int?) -> Int? {
  if generations is some(count) { count + 1 } else { none }
}

spec fn Canvas.after(self, work: Work) -> Canvas {
  wiped: Int? = if work.wipes_echoes { 0 } else { @page }
  page = if work.advances { grown(wiped) } else { wiped }
  next = work.draft_step else return Canvas { page, draft: @draft }
  draft = if next.is_first { some(1) } else { grown(@draft) }
  Canvas { page: if next.is_last { draft } else { page }, draft }
}

// Whether the player's count is true of a canvas. It's so after any change, whatever the canvas
// holds, and each frame keeps it so.
spec fn Player.knows(self, canvas: Canvas) -> Bool {
  if @has_old_echoes { return true }
  draft = @draft else return @work.wipes_echoes or canvas.page == @generation
  draft.generations == @generation
    and 0 <= draft.done < draft.generations
    and (draft.done == 0 or canvas.draft == draft.done)
}
