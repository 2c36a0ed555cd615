import ./plane { point }

fn gripped(cameras: [Camera], x: F64, y: F64, selected: CameraNumber? = none) -> Text {
  grip = grip_at(Rig.of(cameras), selected, point(x, y), 15.0) else return "nothing"
  "{grip.part.name} {grip.mount.number}"
}

test "from the middle outward, there's the pin, the body, the edge and then nothing" {
  expect [0.0, 230.0, 240.0, 260.0, 270.0].map(x => gripped([Camera { scale: 0.5 }], x, 0.0))
    == ["pin 1", "body 1", "edge 1", "edge 1", "nothing"]
}

test "a small camera can be gripped under a large one, even a selected one" {
  cameras = [Camera { x: 200.0, scale: 0.2 }, Camera { scale: 0.9 }]
  expect gripped(cameras, 180.0, 30.0, selected: 2) == "body 1"
}

test "of two cameras in the same place, the selected one is gripped, or else the top one" {
  expect gripped([Camera {}, Camera {}], 100.0, 0.0, selected: 1) == "body 1"
  expect gripped([Camera {}, Camera {}], 100.0, 0.0) == "body 2"
}

test "an edge can't be dragged out to full size, or in to nothing" {
  grip = grip_at(Rig.of([Camera {}]), none, point(250.0, 0.0), 15.0) else panic("no grip")
  expect grip.dragged_to(point(900.0, 0.0)) == Camera { scale: 0.95 }
  expect grip.dragged_to(point(0.0, 0.0)) == Camera { scale: 0.1 }
}
