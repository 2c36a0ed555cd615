import ./brush { Brush }
import ./camera { Camera }
import ./plane { point }
import ./rig { Rig }
import ./stroke { Stroke }

fn draw(edit ages: Ages, edit scene: Scene, xs: [F64]) {
  var stroke = Stroke(Brush {}, scene.rig, number: scene.next_stroke())
  for x in xs {
    for dash in stroke.draw_to(point(x, 10.0)) { ages.note(dash) }
  }

  scene.marks.extend(stroke.marks)
}

test "every piece of a stroke that crosses echoes keeps its stand-in until it arrives" {
  var ages = Ages(), scene = Scene { rig: Rig.of([Camera {}]) }
  draw(edit ages, edit scene, [300.0, 200.0, 150.0, 100.0, 80.0])
  expect ages.stand_ins(scene).map(dash => dash.generations) == [1, 1, 1, 2, 2]
  ages.pass_generation()
  expect ages.stand_ins(scene).map(dash => dash.generations) == [1, 1]
  expect ages.pieces(scene).map(piece => piece.age) == [1, 1, 1]
}

test "an undone stroke isn't mistaken for a later one that starts in the same place" {
  var ages = Ages(), scene = Scene { rig: Rig.of([Camera {}]) }
  draw(edit ages, edit scene, [100.0, 120.0])
  ages.pass_generation()
  scene.marks.clear()
  draw(edit ages, edit scene, [100.0, 80.0])
  expect ages.pieces(scene).map(piece => piece.age) == [0]
  expect ages.stand_ins(scene).all(dash => dash.echo.points[1].x <= 100.0)
}

test "a stroke keeps its age and its stand-in when an earlier one goes, even its twin" {
  var ages = Ages(), scene = Scene { rig: Rig.of([Camera {}]) }
  for _ in 0..2 {
    draw(edit ages, edit scene, [50.0])
    ages.pass_generation()
  }

  (gone, age, left) = each((0, 1, 2), (1, 2, 1))
  _ = scene.marks.remove(gone)
  expect ages.pieces(scene).map(piece => piece.age) == [age]
  expect ages.stand_ins(scene).map(dash => dash.generations) == [left]
}

test "a stroke keeps its age in a new ink, and its stand-in takes that ink" {
  var ages = Ages(), scene = Scene { rig: Rig.of([Camera {}]) }
  ages.pass_generation()
  draw(edit ages, edit scene, [100.0])
  scene.marks[0].ink = :green
  expect ages.pieces(scene).map(piece => piece.age) == [0]
  expect ages.stand_ins(scene).map(dash => dash.echo.ink.name) == ["green"]
}
