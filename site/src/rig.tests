fn stack(rig: Rig) -> List<Text> {
  rig.mounts.map(mount => "{mount.number} at {mount.camera.x.to_fixed(0)}")
}

fn three_cameras() -> Rig {
  Rig.of([Camera { x: 10.0 }, Camera { x: 20.0 }, Camera { x: 30.0 }])
}

test "there's room for a fourth camera, but not a fifth" {
  var rig = three_cameras()
  expect rig.add(Camera { x: 40.0 }) == 4
  expect rig.add(Camera { x: 50.0 }) is none
  expect stack(rig) == ["1 at 10", "2 at 20", "3 at 30", "4 at 40"]
}

test "a new camera goes on top, and takes the number of one that was removed" {
  var rig = three_cameras()
  rig.remove(2)
  rig.remove(2)
  expect rig.add(Camera { x: 40.0 }) == 2
  expect stack(rig) == ["1 at 10", "3 at 30", "2 at 40"]
}

test "a camera that's brought to the top keeps its number" {
  var rig = three_cameras()
  rig.bring_to_top(1)
  rig.set(1, Camera { x: 15.0 })
  expect stack(rig) == ["2 at 20", "3 at 30", "1 at 15"]
}
