import ./brush { Brush }
import ./camera { Camera }
import ./colors { Shift }
import ./plane { distance, page_corners, point }
import ./rig { CameraNumber, Rig }
import ./stroke { Stroke }
import ./trace { trace }

fn play(edit player: Player, frames: Int, elapsed_ms: F64 = 20.0) {
  for _ in 0..frames { _ = player.frame(elapsed_ms, 10, 30) }
}

test "generations pass at the pace until the echoes settle, and then there's nothing to do" {
  var player = Player()
  play(edit player, 50)
  expect player.generation == 10
  play(edit player, 500)
  expect player.generation == 30 and player.frame(1000.0, 10, 30) == Work {}
}

test "a long gap between frames is only one generation" {
  var player = Player()
  play(edit player, 1, elapsed_ms: 60_000.0)
  play(edit player, 4)
  expect player.generation == 1
}

test "a stand-in lasts just until its echo arrives" {
  dot = Mark { ink: :gold, width: 8.0, points: [point(0.0, 0.0)] }
  var player = Player()
  player.draw([0, 2].map(generations => Dash { original: dot, echo: dot, generations }))
  expect player.frame(100.0, 10, 30).new_marks == [dot, dot] and player.stand_ins.size == 1
  expect player.frame(100.0, 10, 30).new_marks == [] and player.stand_ins == []
}

test "two quick steps are two generations, and a step past the end isn't saved for later" {
  var player = Player()
  player.step()
  player.step()
  play(edit player, 50)
  expect player.generation == 2 and player.is_at_rest(30)
  player.step()
  _ = player.frame(20.0, 10, 2)
  play(edit player, 50)
  expect player.generation == 2
}

test "a stand-in goes when a camera moves, since its echo will arrive somewhere else" {
  dot = Mark { ink: :gold, width: 8.0, points: [point(0.0, 0.0)] }
  var player = Player()
  player.draw([Dash { original: dot, echo: dot, generations: 5, lenses: [Camera {}.lens()] }])
  player.follow_cameras([Camera { x: 1.0 }.lens()])
  expect player.stand_ins == [] and player.frame(0.0, 10, 30).new_marks == [dot]
}

type RigChange = recolor(Shift) | aim(Camera) | add(Camera) | put_on_top | remove

fn is_in_same_place(a: Camera, b: Camera) -> Bool {
  page_corners.all(corner => distance(a.lens().show(corner), b.lens().show(corner)) < 0.01)
}

test "a stand-in stays through any change that leaves its own cameras in place, and no other" (
  first: Camera,
  others: List<Camera>,
  number: CameraNumber,
  change: RigChange,
) {
  before = Rig.of([first] + others)
  var player = Player(), stroke = Stroke(Brush {}, before), rig = copy before
  player.is_paused = true
  player.draw(stroke.draw_to(first.center()))
  match change {
    :recolor(shift) => rig.set(number, Camera { ..(rig.mount(number)?.camera else first), shift })
    :aim(camera) => rig.set(number, camera)
    :add(camera) => _ = rig.add(camera)
    :put_on_top => rig.bring_to_top(number)
    :remove => rig.remove(number)
  }

  if each(true, false) {
    player.follow_cameras(rig.lenses())
  } else {
    player.rebuild(Scene { rig, marks: stroke.marks }, 30)
  }

  route = trace(before.lenses(), first.center()).route.map(index => before.mounts[index])
  if change is not :aim(_) | :remove or route.all(mount => mount.number != number) {
    expect player.stand_ins.size == 1
  } else if route.any(was => not rig.mounts.any(now => is_in_same_place(was.camera, now.camera))) {
    expect player.stand_ins == []
  }
}

test "a camera's move is followed at once, even if a clean copy was under way" {
  var player = Player()
  player.follow_cameras([])
  play(edit player, 30)
  expect player.needs_clean_copy(30) and not player.is_settled(30) and not player.is_at_rest(30)
  player.begin_clean_copy(Scene { rig: Rig.of([]) }, 30)
  play(edit player, 29)
  expect not player.is_settled(30)
  player.follow_cameras([])
  expect player.frame(0.0, 10, 30) == Work { advances: true, shows: true }
}

type Move = draw | clear | undo | redo | toggle_pause | step | replay | frame | three_frames

// A dot is known by how far down its original is, and an echo by its dot and its generation. A
// line is a dot at each of its points.
data Picture { dots: List<Int> = [], echoes: List<(Int, Int)> = [] }

fn dots_in(marks: [Mark]) -> List<Int> {
  var dots = List<Int>()
  for mark in marks {
    for dot in Set.of(mark.points.map(place => (place.y * 64.0).to_int_clamped())) {
      dots.push(dot)
    }
  }

  dots
}

fn Picture.film(edit self) {
  @echoes = @dots.map(dot => (dot, 1)) + @echoes.map(((dot, age)) => (dot, age + 1))
}

fn carry_out(work: Work, scene: Scene, edit page: Picture, edit draft: Picture) {
  if work.wipes_echoes { page.echoes.clear() }
  if work.repaints_marks { page.dots = dots_in(scene.marks) }
  for dot in dots_in(work.new_marks) {
    if not page.dots.has(dot) { page.dots.push(dot) }
  }

  if work.advances { page.film() }
  next = work.draft_step else return
  if next.is_first { draft = Picture {} }
  draft.dots += dots_in(next.scene.marks)
  draft.film()
  if next.is_last { page.echoes = draft.echoes }
}

test "whatever is done, each dot has an echo for each generation of its age, and nothing else has" (
  moves: List<Move>,
  starts_paused: Bool,
) {
  (rig, goal) = (Rig.of([Camera {}]), 4)
  var player = Player(), page = Picture {}, draft = Picture {}
  var scenes: List<Scene> = [Scene { rig }], current = 0
  var now = 0, wiped = 0, born = Map<Int, Int>()
  player.is_paused = starts_paused
  for number, move in moves + [Move.draw] + moves + moves {
    var frames = 0
    match move {
      :draw | :clear => {
        var marks = List<Mark>()
        if move is :draw {
          // This is in the second echo.
          var stroke = Stroke(Brush {}, rig, number: scenes[current].next_stroke())
          player.draw(stroke.draw_to(point(100.0, F64(number) / 256.0)))
          born[dots_in(stroke.marks)[0]] = now
          marks = scenes[current].marks + stroke.marks
        }

        current += 1
        scenes.truncate(current)
        scenes.push(Scene { rig, marks })
      }
      :undo => current = max(current - 1, 0)
      :redo => current = min(current + 1, scenes.size - 1)
      :toggle_pause => player.is_paused = not player.is_paused
      :step => player.step()
      :replay => player.start_over(false)
      :frame => frames = 1
      :three_frames => frames = 3
    }

    (scene, takes_away) = (scenes[current], move is :clear | :undo | :redo)
    if takes_away { player.rebuild(scene, goal) }
    if move is :replay or (takes_away and not player.is_paused) {
      wiped = now
      born.clear()
    }

    for _ in 0..frames {
      if player.needs_clean_copy(goal) { player.begin_clean_copy(scene, goal) }
      work = player.frame(100.0, 10, goal)
      carry_out(work, scene, edit page, edit draft)
      if work.advances { now += 1 }
      dots = dots_in(scene.marks)
      expect page.dots == dots
      expect dots_in(player.stand_ins.map(dash => dash.original))
        == dots.filter(dot => born.get(dot) is some(time) and now - time < 2)
      if player.is_redrawing() { continue }

      expected = dots.flat_map(
        dot => List.filled_by(min(now - (born.get(dot) else wiped), goal), i => (dot, i + 1))
      )
      expect page.echoes.filter(echo => echo.1 <= goal).sorted() == expected
      expect page.echoes.all(echo => dots.has(echo.0))
      if player.is_settled(goal) {
        expect page.echoes.sorted() == expected and expected.size == dots.size * goal
      }
    }
  }

  // Left to play, it finishes any draft, catches up, makes a clean copy, and then rests.
  player.is_paused = false
  for _ in 0..=3 * goal {
    if player.needs_clean_copy(goal) { player.begin_clean_copy(scenes[current], goal) }
    _ = player.frame(100.0, 10, goal)
  }

  expect player.is_settled(goal) and player.is_at_rest(goal)
}

type Motion = hold_still | go_on | cross_an_edge | begin_again
type Frames = Int where 0 <= it <= 10

test "a paused page is rebuilt as it was, however slowly its strokes were drawn" (
  motions: List<(Motion, Frames)>,
) {
  (rig, goal) = (Rig.of([Camera {}]), 4)
  var player = Player(), page = Picture {}, draft = Picture {}, scene = Scene { rig }
  var stroke = Stroke(Brush {}, rig), finished = List<Mark>(), place = point(252.0, 0.0)
  for (motion, frames) in motions {
    if motion is not :hold_still { place.y += 0.125 }
    if motion is :cross_an_edge { place.x = 500.0 - place.x }
    if motion is :begin_again {
      finished = scene.marks
      stroke = Stroke(Brush {}, rig, number: scene.next_stroke())
    }

    player.draw(stroke.draw_to(place))
    scene.marks = finished + stroke.marks
    for _ in 0..frames {
      if player.needs_clean_copy(goal) { player.begin_clean_copy(scene, goal) }
      carry_out(player.frame(100.0, 10, goal), scene, edit page, edit draft)
    }
  }

  before = Set.of(page.echoes.filter(echo => echo.1 <= goal))
  player.is_paused = true
  player.rebuild(scene, goal)
  for _ in 0..=goal {
    carry_out(player.frame(100.0, 10, goal), scene, edit page, edit draft)
  }

  expect Set.of(page.echoes) == before
}
