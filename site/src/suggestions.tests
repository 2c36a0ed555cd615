test "random cameras cover most of the page's area, but not all" (seed: Int) {
  area = random_rig(seed).mounts.sum(mount => mount.camera.scale * mount.camera.scale)
  expect 0.75 < area < 0.95
}
