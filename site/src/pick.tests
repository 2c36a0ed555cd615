import random { Rng }

import ./camera { Camera, Coordinate }
import ./helpers { gold_dot, scribble }
import ./lens { Fade }
import ./plane { is_within }
import ./presets { Preset }
import ./rig { Rig }
import ./scene { Mark, Scene }
import ./thicket { lines_of }

fn settled(scene: Scene) -> Sight {
  var lines = List<Line>()
  for index, mark in scene.marks { lines += lines_of(mark, index) }
  Sight { lenses: scene.rig.lenses(), originals: Thicket.of(lines), now: 200, deepest: 200 }
}

fn sight_of(cameras: [Camera], marks: [Mark]) -> Sight {
  settled(Scene { rig: Rig.of(cameras), marks })
}

fn found_at(sight: Sight, x: F64, y: F64, reach: F64 = 12.0) -> Text {
  found = pick(sight, point(x, y), reach) else return "nothing"
  "mark {found.mark}, "
    + (if found.is_stand_in { "stand-in" } else { "generation {found.route.size}" })
}

test "ink that's under the pointer beats any that's near, and then the nearest in reach wins" {
  sight = sight_of([Camera {}], [gold_dot(400.0, 0.0), gold_dot(100.0, 70.0)])
  expect found_at(sight, 100.0, 9.0, reach: 30.0) == "mark 0, generation 2"
  expect found_at(sight, 100.0, 19.0) == "mark 0, generation 2"
  expect found_at(sight, 100.0, 21.0) == "mark 1, generation 0"
  expect found_at(sight, 100.0, -22.0) == "mark 0, generation 2"
  expect found_at(sight, 100.0, -22.1) == "nothing"
}

test "a stand-in is before an original, an original before an echo, and a later mark first" {
  var sight =
    sight_of([Camera {}], [gold_dot(200.0, 0.0), gold_dot(210.0, 0.0), gold_dot(400.0, 0.0)])
  expect found_at(sight, 200.0, 0.0) == "mark 1, generation 0"
  expect found_at(sight, 100.0, 0.0) == "mark 1, generation 1"
  sight.stand_ins = lines_of(gold_dot(200.0, 0.0), 0)
  expect found_at(sight, 200.0, 0.0) == "mark 0, stand-in"
}

test "a deep echo in a higher camera is before a shallow one in a lower" {
  (lower, higher) = (Camera { x: -100.0 }, Camera {})
  marks = [gold_dot(400.0, 0.0)]
  expect found_at(sight_of([lower, higher], marks), 100.0, 0.0) == "mark 0, generation 2"
  expect found_at(sight_of([higher, lower], marks), 100.0, 0.0) == "mark 0, generation 1"
}

test "an echo of just 1% can be taken, and no smaller one" {
  for tilt in 0..90 {
    for (scale, found) in [(0.1, "mark 0, generation 2"), (0.2, "nothing")] {
      camera = Camera { scale, tilt: F64(tilt) }
      var echo = point(400.0, 0.0)
      for _ in 0..(if scale == 0.1 { 2 } else { 3 }) { echo = camera.lens().show(echo) }
      expect found_at(sight_of([camera], [gold_dot(400.0, 0.0)]), echo.x, echo.y, reach: 1.0)
        == found
    }
  }
}

test "an echo with just a tenth of its strength can be taken, and no fainter one" {
  (fade, found) = each((20, "mark 0, generation 4"), (21, "nothing"))

  // The dot's echo goes through the left camera once, at any turn, and the right one three times.
  cameras = [Camera { x: -250.0, fade: Fade(fade) }, Camera { x: 250.0, fade: 50 }]
  sight = sight_of(cameras, [gold_dot(0.0, 400.0)])
  for x in [406.25, 343.75, 218.75, -31.25] { expect found_at(sight, x, 25.0) == found }
}

test "a line has no echo that's older than itself, or deeper than those on show" {
  young = Line { ..lines_of(gold_dot(400.0, 0.0), 1)[0], born: 4 }
  originals = Thicket.of(lines_of(gold_dot(400.0, 0.0), 0) + [young])
  sight = Sight { lenses: [Camera {}.lens()], originals, now: 5, deepest: 2 }
  expect [200.0, 100.0, 50.0].map(x => found_at(sight, x, 0.0))
    == ["mark 1, generation 1", "mark 0, generation 2", "nothing"]
}

test "a camera's ink goes 20 units past the page's edge, and what's cut off there isn't ink" {
  sight = sight_of([Camera {}], [gold_dot(500.0, 0.0)])
  expect found_at(sight, 259.0, 0.0, reach: 0.0) == "mark 0, generation 1"
  expect found_at(sight, 261.0, 0.0, reach: 0.0) == "nothing"
  expect found_at(sight, 271.0, 0.0) == "mark 0, generation 1"
  expect found_at(sight, 273.0, 0.0) == "nothing"
}

test "a line is in reach by what shows of it, though its nearest part is off the page" {
  line = Mark { ink: :gold, width: 2.0, points: [point(-100.0, -100.0), point(100.0, 100.0)] }
  sight = sight_of([Camera { x: 500.0 }], [line])
  expect found_at(sight, 499.0, 9.0) == "mark 0, generation 1"
  expect found_at(sight, 499.0, 15.0) == "nothing"
}

// A plain model of which ink is in front, which paints the echoes forward where `pick` follows the
// pointer back. Each dot is a disc, which an edge may have cut.
data Disc {
  mark: Int,
  generation: Int,
  center: Point,
  radius: F64,
  scale: F64,
  is_cut: Bool,
  // Its strength is this, over 100 for each generation, so that nothing is rounded.
  kept: Int = 1,
}

fn Disc.is_too_faint(self) -> Bool { 10 * @kept < 100.pow(@generation) }

fn Disc.seen_within(self, reach: F64) -> Disc? {
  if not is_within(@center, reach + @radius) { return none }
  Disc { ..self, is_cut: @is_cut or not is_within(@center, reach - @radius) }
}

// From back to front.
fn painted(scene: Scene, generations: Int) -> List<Disc> {
  var originals = List<Disc>()
  for mark, dot in scene.marks {
    originals.push(Disc {
      mark,
      generation: 0,
      center: dot.points[0],
      radius: dot.width / 2.0,
      scale: 1.0,
      is_cut: false,
    })
  }

  var picture = copy originals
  for _ in 0..generations {
    shot = picture.filter_map(disc => disc.seen_within(520.0))
    picture = []
    for mount in scene.rig.mounts {
      (lens, scale) = (mount.camera.lens(), mount.camera.scale)
      for disc in shot {
        if disc.scale * scale < 0.01 { continue }
        picture.push(Disc {
          ..disc,
          generation: disc.generation + 1,
          center: lens.show(disc.center),
          radius: disc.radius * scale,
          scale: disc.scale * scale,
          kept: disc.kept * (100 - mount.camera.fade),
        })
      }
    }

    picture += originals
  }

  picture.filter_map(disc => disc.seen_within(500.0))
}

fn anywhere(edit dice: Rng) -> Point {
  point(dice.float() * 1000.0 - 500.0, dice.float() * 1000.0 - 500.0)
}

test "it finds what's in front, or nearest, in a picture that's painted forward" {
  set_time_limit(2m)
  is_faded = each(false, true)
  var dice = random.new(5), compared = 0, echoes = 0, passed_over = 0
  for _ in 0..150 {
    var scene = Scene { rig: Rig.of([]) }
    for _ in 0..=dice.below(4) {
      fade = Fade(if is_faded { [0, 20, 37, 50, 50, 50, 50][dice.below(7)] } else { 0 })
      camera =
        Camera { is_mirrored: dice.chance(0.3), fade }.moved_to(anywhere(edit dice) * dice.float())
      _ = scene.rig.add(camera.scaled_to(0.1 + 0.85 * dice.float()).tilted_to(360.0 * dice.float()))
    }

    for _ in 0..=dice.below(20) {
      scene.marks.push(Mark {
        ink: :gold,
        width: 120.0 * dice.float(),
        points: [anywhere(edit dice)],
      })
    }

    deepest = dice.below(6)
    (discs, sight) = (painted(scene, deepest), Sight { ..settled(scene), deepest })
    for _ in 0..30 {
      pointer = anywhere(edit dice)
      near = discs.reversed().filter(disc => distance(disc.center, pointer) - disc.radius <= 20.0)
      front = near
        .filter(disc => not disc.is_too_faint())
        .min_by(disc => max(distance(disc.center, pointer) - disc.radius, 0.0).ordered_bits())

      // This model doesn't know what's left of a disc that's cut.
      if front?.is_cut == true { continue }
      expected = front.map(disc => "mark {disc.mark}, generation {disc.generation}") else "nothing"
      expect found_at(sight, pointer.x, pointer.y, reach: 20.0) == expected
      compared += 1
      if (front?.generation else 0) > 1 { echoes += 1 }
      if near.any(disc => disc.is_too_faint()) { passed_over += 1 }
    }
  }

  expect compared > 3000 and echoes > 300 and (passed_over > 100) == is_faded
}

// README.md gives this figure. It's written out here, so that the tests don't follow the code's.
const step_limit = 100_000

fn most_steps_in(scene: Scene) -> Int {
  sight = settled(scene)
  var most = 0
  for x in -500..=500 by 20 {
    for y in -500..=500 by 20 {
      // This is a finger's reach on a small phone.
      most = max(most, search_all(sight, point(F64(x), F64(y)), 61.0).steps)
    }
  }

  most
}

test "no echo is passed over in any starting scene, with a minute's drawing or next to nothing" {
  set_time_limit(2m)
  for preset in Preset.all {
    speck = Mark { ink: :gold, width: 4.0, points: [point(-499.0, -499.0)] }
    expect most_steps_in(Scene { ..preset.scene(), marks: [speck] }) <= step_limit
    for (center, radius) in [(0.0, 480.0), (0.0, 100.0), (470.0, 25.0), (-300.0, 150.0)] {
      var scene = preset.scene()
      scribble(edit scene, point(center, center), radius)
      expect most_steps_in(scene) <= step_limit
    }
  }
}

test "under four of the largest cameras, the search ends, and only the deepest echoes are passed over" {
  cameras = [0.0, 7.0, 31.0, 100.0].map(tilt => Camera { scale: 0.95, tilt })
  sight = sight_of(cameras, [Mark { ink: :gold, width: 4.0, points: [point(480.0, 0.0)] }])
  for x in 0..=100 by 20 {
    expect step_limit < search_all(sight, point(F64(x), 0.0), 12.0).steps < step_limit + 100
  }

  // These echoes come through the lowest camera alone, so they're the last of their generations.
  for generation in 0..=5 {
    x = 480.0 * 0.95.pow(F64(generation))
    expect found_at(sight, x, 0.0) == "mark 0, generation {generation}"
  }

  expect found_at(sight, 480.0 * 0.95.pow(7.0), 0.0, reach: 1.0) == "nothing"
}

test "whatever the cameras, a search stops soon after its limit" (
  cameras: List<Camera>,
  x: Coordinate,
  y: Coordinate,
) {
  // They're drawn toward the middle and enlarged, so that they overlap.
  crowded =
    cameras.map(camera => camera.moved_to(camera.center() / 10.0).scaled_to(camera.scale + 0.5))
  for rig in [cameras, crowded] {
    sight = sight_of(rig, [gold_dot(500.0, 500.0)])
    expect search_all(sight, point(x, y), 61.0).steps < step_limit + 1000
  }
}
