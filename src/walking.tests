import ./helpers { floor, is_near, mesh_wall, radians, ramp, room_of, solid, stairs, wide_floor }
import ./solids { Obstacle, Triangle, quad }

// Walks along x = 0, from z = 0 to -1.
fn walk_in(room: Room, settings: Settings = Settings {}) -> Vec3? {
  walk_straight(room, vec3(0.0, 0.0, 0.0), vec3(0.0, 0.0, -1.0), 1.9, settings)?.ground.point
}

fn is_walkable(room: Room, settings: Settings = Settings {}) -> Bool {
  walk_in(room, settings) is not none
}

// Ground that's drawn out sideways from these (distance along the walk, height) points.
fn land(section: [(F64, F64)]) -> List<Triangle> {
  var triangles = List<Triangle>()
  for at in 1..section.size {
    (a, b) =
      (vec3(0.0, section[at - 1].1, -section[at - 1].0), vec3(0.0, section[at].1, -section[at].0))
    side = vec3(5.0, 0.0, 0.0)
    triangles.append(quad(a - side, a + side, b + side, b - side))
  }

  triangles
}

fn wire(distance: F64, y: F64) -> List<Obstacle> { mesh_wall(-distance, (y, y)) }

test "a walk follows a floor, a ramp or stairs" {
  expect walk_in(Room.new(wide_floor())) is some(end) and is_near(end, vec3(0.0, 0.0, -1.0))

  (degrees, settings) = (each(-35, 35), Settings { step_height: each(0.0, 0.25) })
  expect walk_in(Room.new(ramp(degrees)), settings) is some(top)
    and is_near(top, vec3(0.0, radians(degrees).tan(), -1.0))

  flight = room_of(wide_floor(), stairs())
  upstairs = vec3(0.0, 0.72, -1.0)
  expect walk_in(flight) is some(tread) and is_near(tread, upstairs)
  expect walk_straight(flight, upstairs, vec3(0.0, 0.0, 0.5), 1.9, Settings {}) is some(down)
    and is_near(down.ground.point, vec3(0.0, 0.0, 0.5))
}

test "a crest or a dip is no step, even for someone who can't take any" {
  height = each(-0.3, 0.3)
  room = Room.new(land([(-1.0, 0.0), (0.0, 0.0), (0.51, height), (1.02, 0.0), (2.0, 0.0)]))
  expect is_walkable(room, Settings { step_height: 0.0 })
}

test "it goes up or down by a step and no more, even on a slope" {
  (height, is_step) = each((0.249, true), (0.253, false))
  (rise, slope) = (height * each(1.0, -1.0), each(0.0, 0.6) * each(1.0, -1.0))
  edge = 0.5 + 0.007 * F64(each(0..4))
  near = land([(-1.0, -slope), (edge, edge * slope)])
  room = Room.new(near + land([(edge, edge * slope + rise), (2.0, 2.0 * slope + rise)]))

  // A step down a slope that falls the same way is a ledge.
  is_ledge = rise < 0.0 and slope < 0.0
  expect is_walkable(room) == (is_step and not is_ledge)
}

test "a steep face counts as one step, however it's slanted" {
  (height, is_step) = each((0.24, true), (0.26, false), (1.0, false))
  (y, run) = (height * each(1.0, -1.0), height * each(0.01, 0.1, 0.4))
  room = Room.new(land([(-1.0, 0.0), (0.4, 0.0), (0.4 + run, y), (2.0, y)]))
  expect is_walkable(room) == is_step
}

test "it doesn't cross a gap, or go down a cliff of narrow terraces" {
  expect not is_walkable(
    Room.new(land([(-1.0, 0.0), (0.5, 0.0)]) + land([(0.531, 0.0), (2.0, 0.0)]))
  )

  terraces = List.filled_by(5, at => {
    (from, y) = (0.4 + 0.06 * F64(at), -0.2 * F64(at + 1))
    land([(from, y), (if at == 4 { 2.0 } else { from + 0.06 }, y)])
  })

  expect not is_walkable(
    Room.new(land([(-1.0, 0.0), (0.4, 0.0)]) + terraces.flat_map(each => each))
  )
}

test "a wire stops it, from the step height to the headroom above the ground right there" {
  (height, is_open) = each((0.249, true), (0.253, false), (1.899, false), (1.902, true))
  (distance, degrees) = (each(0.0, 0.3, 0.512, 1.0), each(-30, 0, 30))
  room = Room.new(ramp(degrees), wire(distance, distance * radians(degrees).tan() + height))
  expect is_walkable(room) == is_open
}

test "a wire that's beside a step is measured from its own side" {
  (height, is_open) = each((0.249, true), (0.253, false), (1.899, false), (1.902, true))
  y = each(0.2, -0.2)
  ground = floor((-5.0, 5.0), (-0.5, 1.0)) + floor((-5.0, 5.0), (-2.0, -0.5), y)
  expect is_walkable(Room.new(ground, each(wire(0.498, height), wire(0.502, y + height))))
    == is_open
}

test "it squeezes between two posts, and steps over a curb" {
  posts = [(-1.0, -0.001), (0.001, 1.0)].map(x => solid(x, (0.0, 3.0), (-0.6, -0.4)))
  expect is_walkable(
    Room.new(wide_floor(), posts + [solid((-1.0, 1.0), (0.0, 0.25), (-0.3, -0.2))])
  )
}
