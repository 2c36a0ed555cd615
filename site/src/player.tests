import ./plane { point }
import ./rig { Rig }

fn play(edit player: Player, frames: Int, elapsed_ms: F64 = 20.0) {
  for _ in 0..frames { _ = player.frame(elapsed_ms, 10, 30) }
}

test "generations pass at the pace until the echoes settle, and then there's nothing to do" {
  var player = Player()
  play(edit player, 50)
  expect player.generation == 10
  play(edit player, 500)
  expect player.generation == 30 and player.frame(1000.0, 10, 30) == Work {}
}

test "a long gap between frames is only one generation" {
  var player = Player()
  play(edit player, 1, elapsed_ms: 60_000.0)
  play(edit player, 4)
  expect player.generation == 1
}

test "wet ink lasts just until its echo arrives" {
  dot = Mark { ink: :gold, width: 8.0, points: [point(0.0, 0.0)] }
  var player = Player()
  player.draw([0, 2].map(generations => Dash { original: dot, echo: dot, generations }))
  expect player.frame(100.0, 10, 30).new_marks == [dot, dot] and player.wet_ink.size == 1
  expect player.frame(100.0, 10, 30).new_marks == [] and player.wet_ink == []
}

test "two quick steps are two generations, and a step past the end isn't saved for later" {
  var player = Player()
  player.step()
  player.step()
  play(edit player, 50)
  expect player.generation == 2 and player.is_at_rest(30)
  player.step()
  _ = player.frame(20.0, 10, 2)
  play(edit player, 50)
  expect player.generation == 2
}

test "wet ink goes when a camera moves, since its echo will arrive somewhere else" {
  dot = Mark { ink: :gold, width: 8.0, points: [point(0.0, 0.0)] }
  var player = Player()
  player.draw([Dash { original: dot, echo: dot, generations: 5 }])
  player.follow_cameras()
  expect player.wet_ink == [] and player.frame(0.0, 10, 30).new_marks == [dot]
}

test "a camera's move is followed at once, even if a clean copy was under way" {
  var player = Player()
  player.follow_cameras()
  play(edit player, 30)
  expect player.needs_clean_copy(30) and not player.is_settled(30) and not player.is_at_rest(30)
  player.begin_clean_copy(Scene { rig: Rig.of([]) }, 30)
  play(edit player, 29)
  expect not player.is_settled(30)
  player.follow_cameras()
  expect player.frame(0.0, 10, 30) == Work { advances: true, shows: true }
}
