const places: List<Bounds> = [
  Bounds { left: 500.0, top: 800.0, right: 600.0, bottom: 830.0 },
  Bounds { left: 680.0, top: 150.0, right: 740.0, bottom: 210.0 },
]

test "the hook never jumps, never passes the jib, and never drags a stone underground" {
  var last = pose_at(0.0, places)
  for step in 1..=3000 {
    pose = pose_at(F64(step) / 1000.0, places)
    expect pose.hook.distance(last.hook) < 6.0 and pose.hook.y > jib_y
    if pose.load is some(load) { expect places[load.stone].bottom + load.offset.y < ground }
    last = pose
  }

  expect last.hook == resting and last.set_count == 2
}

test "a stone starts in the yard, and has reached its place when it's set" {
  waiting = pose_at(1.1, places).load else panic("there's no stone")
  expect (waiting.stone, waiting.is_hooked) == (1, false)
  expect (xy(710.0, 210.0) + waiting.offset).distance(yard) < 1e-9

  landing = pose_at(1.9999, places).load else panic("there's no stone")
  expect landing.offset.length() < 0.01
}

expect pose_at(0.0, []).load is none
