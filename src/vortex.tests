const swept = Element {
  left: vec3(0.0, 10.0, 0.0),
  right: vec3(8.0, 30.0, 5.0),
  control: vec3(20.0, 20.0, 2.5),
}

// Adds up the law of Biot and Savart over short pieces of a straight line.
fn integrated(from: Point, to: Point, at: Point) -> Point {
  piece = (to - from) / 20_000
  var total = vec3(0.0, 0.0, 0.0)
  for i in 0..20_000 {
    offset = at - (from + piece * (F64(i) + 0.5))
    total = total + piece.cross(offset) / (4 * pi * offset.length().powi(3))
  }

  total
}

test "a horseshoe's velocity matches the law, integrated piece by piece" {
  at = vec3(each(-30.0, 20.0, 200.0), each(-15.0, 20.0, 45.0), each(-6.0, 9.0))
  aft = vec3(20_000.0, 0.0, 0.0)
  expected = integrated(swept.left + aft, swept.left, at)
    + integrated(swept.left, swept.right, at)
    + integrated(swept.right, swept.right + aft, at)
  expect (velocity(swept, at, 0.0) - expected).length() <= 2e-3 * expected.length()
}

test "a lifting vortex pushes the air behind it down" {
  expect velocity(swept, swept.control, 0.0).z < 0.0
}

test "the far wake's velocity is the horseshoe's, a long way back" {
  at = vec3(1e7, 17.0, 4.0)
  core = each(0.0, 10.0)
  expect (wake_velocity(swept, at, core) - velocity(swept, at, core)).length() < 1e-12
}

test "the velocity is finite in line with the vortex, and inside a core" {
  expect velocity(swept, vec3(16.0, 50.0, 10.0), 0.0).is_finite()
  expect velocity(swept, vec3(100.0, 30.0, 5.0), 10.0).length() < 0.01
}
