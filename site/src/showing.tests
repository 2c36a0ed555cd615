import ./brush { Brush }
import ./camera { Camera }
import ./pick { Sight, pick }
import ./plane { point }
import ./player { Player }
import ./scene { Scene }
import ./sight { original_lines }
import ./stroke { Stroke }

const goal = 4
const rigs = [Rig.of([Camera {}]), Rig.of([Camera { x: 1.0 }])]

type Move = draw | erase | undo | move_camera | toggle_pause | step | replay | frame | many_frames

// An echo of the stroke with this number, and which rig made each of its generations.
data Echo { stroke: Int, made_by: List<Int> = [] }

data Picture { strokes: List<Int> = [], echoes: List<Echo> = [] }

fn strokes_in(marks: [Mark]) -> List<Int> { marks.filter_map(mark => mark.stroke) }

fn Picture.film(edit self, rig: Rig) {
  maker = rigs.find(rig) else panic("it's one of the two")
  @echoes = (@strokes.map(stroke => Echo { stroke }) + @echoes).map(echo => Echo {
    ..echo,
    made_by: echo.made_by + [maker],
  })
}

fn carry_out(work: Work, scene: Scene, edit page: Picture, edit draft: Picture) {
  if work.wipes_echoes { page.echoes.clear() }
  if work.repaints_marks { page.strokes = strokes_in(scene.marks) }
  page.strokes += strokes_in(work.new_marks)
  if work.advances { page.film(scene.rig) }
  next = work.draft_step else return
  if next.is_first { draft = Picture {} }
  draft.strokes += strokes_in(next.scene.marks)
  draft.film(next.scene.rig)
  if next.is_last { page.echoes = draft.echoes }
}

test "whatever is done, an echo can be taken just when it's on show, unless its cameras have moved" (
  moves: List<Move>,
  starts_paused: Bool,
) {
  var player = Player(), showing = Showing(), page = Picture {}, draft = Picture {}
  var scene = Scene { rig: rigs[0] }, history = List<Scene>()
  player.is_paused = starts_paused
  for number, move in [Move.draw] + moves + [Move.draw] + moves {
    before = copy scene
    match move {
      :draw => {
        brush = Brush { nib: :fine, draws_inside_echoes: false }
        var stroke = Stroke(brush, scene.rig, number: number + 1)
        player.draw(
          stroke.draw_to(point(300.0 + 10.0 * F64(number / 80), -400.0 + 10.0 * F64(number % 80)))
        )
        scene.add_stroke(stroke.marks, stroke.number)
      }
      :erase => if not scene.marks.is_empty() {
        scene.erase(number % scene.marks.size)
        showing.await_echoes(before.marks)
        player.rebuild(scene, goal)
      }
      :undo => if history.pop() is some(earlier) {
        scene = earlier
        showing.await_echoes(before.marks)
        player.rebuild(scene, goal)
      }
      :move_camera => {
        scene.rig = if scene.rig == rigs[0] { rigs[1] } else { rigs[0] }
        player.follow_cameras(scene.rig.lenses())
      }
      :toggle_pause => player.is_paused = not player.is_paused
      :step => player.step()
      :replay => player.start_over(false)
      :frame | :many_frames => {}
    }

    if move is not :undo and scene != before { history.push(before) }
    for _ in 0..(if move is :many_frames { 5 } else { 1 }) {
      if player.needs_clean_copy(goal) { player.begin_clean_copy(scene, goal) }
      work = player.frame(100.0, 10, goal)
      showing.follow(work, scene.rig)
      carry_out(work, scene, edit page, edit draft)
    }

    visible = page.echoes.filter(echo => echo.made_by.size <= goal)
    if visible.any(echo => echo.made_by.any(maker => rigs[maker] != scene.rig)) {
      expect showing.is_stale(scene.rig, goal)
    }

    // A refusal ends once the page has been redrawn.
    if player.is_settled(goal) { expect not showing.is_stale(scene.rig, goal) }
    if showing.is_stale(scene.rig, goal) { continue }
    sight = Sight {
      lenses: scene.rig.lenses(),
      originals: original_lines(scene, player.ages.births, showing.echoed),
      now: player.ages.oldest,
      deepest: showing.generations,
    }

    for index, mark in scene.marks {
      var place = mark.points[0]
      for generation in 1..=goal {
        place = sight.lenses[0].show(place)
        is_taken = pick(sight, place, 0.0)?.mark == index
        is_shown =
          visible.any(echo => mark.stroke == echo.stroke and echo.made_by.size == generation)
        expect is_taken == is_shown
      }
    }
  }
}
