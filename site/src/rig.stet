// The rig is the stack of cameras that are aimed at the page.
import json { Json }

import ./camera { Camera }
import ./lens { Lens }

pub const most_cameras = 4

// A camera keeps its number when others are removed, or the stack is reordered.
pub type CameraNumber = Int where 1 <= it <= most_cameras

pub data Mount is Json { key number: CameraNumber, camera: Camera }

// The last mount is on top.
pub type Rig { pub readonly mounts: List<Mount> }
  claim @mounts.size <= 4
  // allow(slow-guard): there are at most four mounts.
  claim every upper in 0..@mounts.size {
    every lower in 0..upper { @mounts[lower].number != @mounts[upper].number }
  }

pub Rig is Json

// Any cameras after the fourth are left out.
pub fn Rig.of(cameras: [Camera]) -> Rig {
  var rig = Rig { mounts: [] }
  for camera in cameras { _ = rig.add(camera) }
  rig
}

pub fn Rig.is_full(self) -> Bool { @mounts.size >= most_cameras }

pub fn Rig.has_fade(self) -> Bool { @mounts.any(mount => mount.camera.fade > 0) }

pub fn Rig.lenses(self) -> List<Lens> {
  // Tracing sees the cameras in the order that they're drawn in.
  claim result.size == @mounts.size
  claim every i in 0..@mounts.size { identical(result[i], @mounts[i].camera.lens()) }

  @mounts.map(mount => mount.camera.lens())
}

pub fn Rig.mount(self, number: CameraNumber) -> Mount? { @mounts[try @position(number)] }

// Puts a camera on top, under the lowest number that's free. Returns none if there's no room.
pub fn Rig.add(edit self, camera: Camera) -> CameraNumber? {
  claim (result is none) == (old @mounts.size == 4)
  claim if result is some(added) {
    identical(@mounts, old @mounts + [Mount { number: added, camera }])
  } else {
    identical(self, old self)
  }

  if @is_full() { return none }
  for number in 1..=most_cameras {
    if @position(number) is none {
      @mounts.push(Mount { number, camera })
      return number
    }
  }

  none
}

pub fn Rig.set(edit self, number: CameraNumber, camera: Camera) {
  if @position(number) is some(at) { @mounts[at].camera = camera }
}

pub fn Rig.remove(edit self, number: CameraNumber) {
  if @position(number) is some(at) { _ = @mounts.remove(at) }
}

pub fn Rig.bring_to_top(edit self, number: CameraNumber) {
  // That camera goes last, and the others keep their order.
  claim every i in 0..old @mounts.size {
    if (old @mounts)[i].number == number {
      identical(@mounts, (old @mounts)[..i] + (old @mounts)[i + 1..] + [(old @mounts)[i]])
    }
  }

  at = @position(number) else return
  mount = @mounts.remove(at)
  @mounts.push(mount)
}

fn Rig.position(self, number: CameraNumber) -> Size? {
  @mounts.find_where(mount => mount.number == number)
}
