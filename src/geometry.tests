import ./helpers { Degrees, is_heading, is_near, pose, radians }

test "heading 0 is -z, and a quarter turn left is -x" {
  expect is_near(toward(0.0), vec3(0.0, 0.0, -1.0))
  expect is_near(toward(pi / 2.0), vec3(-1.0, 0.0, 0.0))
}

test "a wrapped heading is the same one, from -pi to pi" (heading: Degrees) {
  result = wrapped(radians(heading + 360 * each(-2..=2)))
  expect is_heading(result, heading) and result.abs() <= pi
}

test "rolling a wrist doesn't change its heading" (heading: Degrees, roll: Degrees) {
  expect is_heading(heading_of(pose(up, heading, each(-75, 0, 40), roll)), heading)
}

test "someone who looks straight up or down still has a heading" (heading: Degrees) {
  expect is_heading(heading_of(pose(up, heading, each(-95, -90, -85, 85, 90, 95))), heading)
}
