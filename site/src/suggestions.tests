test "random cameras cover most of the page's area, but not all" (seed: Int) {
  area = random_rig(seed).mounts.sum(mount => mount.camera.scale * mount.camera.scale)
  expect 0.75 < area < 0.95
}

test "a shuffled camera has no fade" (seed: Int) { expect not random_rig(seed).has_fade() }

test "an added camera has no fade, whatever the others have" {
  var rig = Rig.of([])
  for _ in 0..4 {
    spare = spare_camera(rig)
    expect spare.fade == 0
    _ = rig.add(Camera { ..spare, fade: 50 })
  }

  expect rig.has_fade()
}
