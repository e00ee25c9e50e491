import extra/space
import ./geometry { toward }
import ./helpers { Centimeters, Degrees, is_near, meters, pose, radians }

test "someone who stands off center is put on the marker, and not the room's center" {
  origin = Origin {}.moved_to(vec3(5.0, 1.0, 5.0), none, pose(vec3(1.0, 1.6, -0.5)))
  expect origin == Origin { position: vec3(4.0, 1.0, 5.5), yaw: 0.0 }
}

test "the head ends up above the feet, looking the chosen way" (
  x: Centimeters,
  z: Centimeters,
  looking: Degrees,
  facing: Degrees,
) {
  head = pose(vec3(meters(x), 1.6, meters(z)), looking)
  origin = Origin { yaw: 2.0 }.moved_to(vec3(7.0, 3.0, -2.0), radians(facing), head)

  // This is how a renderer would apply the origin.
  turn = space.Quat.from_euler(:yxz, origin.yaw, 0.0, 0.0)
  camera = Pose { turn, at: origin.position }.times(head)
  expect is_near(camera.at, vec3(7.0, 4.6, -2.0))
  expect is_near(camera.turn.rotate(vec3(0.0, 0.0, -1.0)), toward(radians(facing)))
}
