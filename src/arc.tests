import vectors { vec3 }
import ./geometry { forward_of }
import ./helpers { Degrees, floor, is_near, mesh_wall, pose, radians, solid, wide_floor }

fn thrown(room: Room, height: F64, pitch: Int, settings: Settings = Settings {}) -> Arc {
  trace_arc(room, up * height, forward_of(pose(up, 0, pitch)), settings)
}

test "it lands where a ball would" (pitch: Degrees) {
  arc = thrown(Room.new(wide_floor()), 1.2, pitch)

  // A ball carries 10 m at 45 degrees if its speed squared is 10 m times gravity.
  gravity = 9.81
  speed = (10.0 * gravity).sqrt()
  rising = speed * radians(pitch).sin()
  seconds = (rising + (rising * rising + 2.0 * gravity * 1.2).sqrt()) / gravity
  expected = vec3(0.0, 0.0, -speed * radians(pitch).cos() * seconds)

  expect arc.hit is some(:ground(ground)) and is_near(ground.point, expected, 0.005)
  expect arc.points.first() == up * 1.2 and arc.points.last() == arc.hit?.point()
}

test "at 45 degrees, it's back at the hand's height after the range" {
  range = each(2.0, 25.0)
  room = Room.new(floor((-50.0, 50.0), (-50.0, -1.0)))
  expect thrown(room, 0.0, 45, Settings { range }).hit is some(:ground(ground))
    and ground.point.z.is_near(-range, 0.005)
}

test "it stops at a thin wall, and clears a low one" {
  room = Room.new(wide_floor(), [solid((-5.0, 5.0), (0.0, 2.0), (-3.0, -3.0))])
  expect thrown(room, 1.2, 10).hit is some(:obstacle(point)) and point.z.is_near(-3.0, 1e-9)
  expect thrown(room, 1.2, 45).hit is some(:ground(_))
}

test "it stops at a mesh from either side, and clears a low one" {
  (z, low, high) = each((-3.0, 10, 45), (3.0, 170, 135))
  room = Room.new(wide_floor(), mesh_wall(z, (0.0, 2.0)))
  expect thrown(room, 1.2, low).hit is some(:obstacle(point)) and point.z.is_near(z, 1e-9)
  expect thrown(room, 1.2, high).hit is some(:ground(_))
}

test "it can't slip through a mesh where two pieces meet" (pitch: Degrees) {
  for joint in thrown(Room.new([]), 1.0, pitch).points {
    if joint.z.abs() > 0.01 {
      room = Room.new([], mesh_wall(joint.z, (-9.0, 9.0)))
      expect thrown(room, 1.0, pitch).hit is some(:obstacle(_))
    }
  }
}

test "it can't slip between two blocks that meet" {
  wall = [(-6.0, 1.3), (1.3, 7.0)].map(x => solid(x, (0.0, 3.0), (-3.1, -3.0)))
  arc = trace_arc(Room.new([], wall), vec3(1.3, 1.2, 0.0), vec3(0.0, 0.0, -1.0), Settings {})
  expect arc.hit is some(:obstacle(_))
}

test "it gives up at the greatest drop" {
  room = Room.new(floor((-50.0, 50.0), (-50.0, 50.0), -7.0))
  arc = thrown(room, 0.0, each(-90, 0, 90))
  expect arc.hit is none and arc.points.last() is some(end) and end.y.is_near(-6.0, 1e-9)
  expect thrown(room, 0.0, 0, Settings { max_drop: 7.5 }).hit is some(:ground(_))
}

test "it can't slip through a floor where two pieces meet" (pitch: Degrees) {
  for joint in thrown(Room.new([]), 1.0, pitch).points {
    if joint.y < 1.0 {
      room = Room.new(floor((-50.0, 50.0), (-50.0, 50.0), joint.y))
      expect thrown(room, 1.0, pitch).hit is some(:ground(_))
    }
  }
}
