import vectors { vec3 }
import ./geometry { turned }
import ./helpers { Degrees, block, floor, is_near, radians, ramp, solid, wide_floor }
import ./solids { Block, Obstacle }

const origin: Vec3 = vec3(0.0, 0.0, 0.0)

fn at(x: F64, z: F64) -> Vec3 { vec3(x, 0.0, z) }

fn place_in(room: Room, settings: Settings = Settings {}) -> Vec3? {
  step_clear(room, origin, 1.9, settings)?.ground.point
}

// The block is turned about the origin, so that no test relies on where the fan's lines lie.
fn swung(x: (F64, F64), y: (F64, F64), z: (F64, F64), yaw: Int) -> Block {
  plain = block(x, y, z)
  Block { ..plain, center: turned(plain.center, radians(yaw)), yaw: radians(yaw) }
}

fn wall(x: (F64, F64), z: (F64, F64), yaw: Int) -> Obstacle { :block(swung(x, (0.0, 3.0), z, yaw)) }

fn is_at(place: Vec3?, x: F64, z: F64, yaw: Int = 0) -> Bool {
  place is some(point) and is_near(point, turned(at(x, z), radians(yaw)), 0.008)
}

const long = (-5.0, 5.0)

type Millimeters = Int where 1 <= it <= 249

test "it steps straight out from a wall, and out of a corner" (
  yaw: Degrees,
  side: Millimeters,
  ahead: Millimeters,
) {
  (x, z) = (F64(side) / 1000.0, F64(ahead) / 1000.0)
  walls = [wall((x, 1.0), long, yaw), wall(long, (z, 1.0), yaw)]
  expect is_at(place_in(Room.new(wide_floor(), walls[..1])), x - 0.25, 0.0, yaw)
  expect is_at(place_in(Room.new(wide_floor(), walls)), x - 0.25, z - 0.25, yaw)
}

test "it steps straight away from a thin post" (yaw: Degrees) {
  room = Room.new(wide_floor(), [wall((0.01, 0.011), (0.0, 0.0), yaw)])
  expect is_at(place_in(room), -0.24, 0.0, yaw)
}

test "it goes as far as the help reach, and no farther" (yaw: Degrees) {
  room = Room.new(wide_floor(), [wall((0.1, 1.0), long, yaw), wall(long, (0.1, 1.0), yaw)])
  expect is_at(place_in(room, Settings { help_reach: 0.218 }), -0.15, -0.15, yaw)
  expect place_in(room, Settings { help_reach: 0.212 }) is none
}

test "it keeps the margin from a ledge" (yaw: Degrees) {
  deck = swung(long, (0.0, 0.0), (-5.0, 0.05), yaw).top()
  expect is_at(place_in(Room.new(deck, [wall((0.1, 1.0), long, yaw)])), -0.15, -0.25, yaw)
}

test "it walks out of a narrow passage, by the nearer end" (yaw: Degrees) {
  sides = [(-1.0, -0.15), (0.15, 1.0)].map(x => wall(x, (-0.33, 0.3), yaw))
  expect is_at(place_in(Room.new(wide_floor(), sides)), 0.0, 0.5, yaw)
}

test "it finds a pocket with 5 cm to spare, at the end of the reach" (yaw: Degrees) {
  walls = [
    wall((-1.0, -0.277), long, yaw),
    wall((0.277, 1.0), long, yaw),
    wall(long, (0.85, 1.0), yaw),
    wall((-1.0, -0.02), (-5.0, 0.296), yaw),
    wall((0.02, 1.0), (-5.0, 0.296), yaw),
  ]

  expect is_at(place_in(Room.new(wide_floor(), walls)), 0.0, 0.546, yaw)
}

test "it doesn't stop on a curb that it can step over" {
  room = Room.new(wide_floor(), [
    solid((0.1, 1.0), (0.0, 3.0), long),
    solid((-0.3, -0.1), (0.0, 0.1), long),
  ])
  expect is_at(place_in(room), -0.3, 0.0)
}

test "nearness is as seen from above" {
  room = Room.new(ramp(30), [solid(long, (-1.0, 3.0), (0.1, 1.0))])
  expect place_in(room) is some(point) and is_near(point, vec3(0.0, 0.087, -0.15), 0.008)
}

test "the side of a step is a ledge from above, and not from below" {
  // From the first tread, the floor beside the stairs is the only place that's wide enough.
  treads = [(0.0, (-0.1, 0.2)), (0.18, (-5.0, -0.1))]
  ground = floor(long, long, -0.18) + treads.flat_map(((y, z)) => floor((-0.05, 0.3), z, y))
  walls = [solid((0.2, 1.0), (-1.0, 3.0), long), solid(long, (-1.0, 3.0), (0.2, 1.0))]
  expect place_in(Room.new(ground, walls)) is some(point)
    and is_near(point, vec3(-0.295, -0.18, -0.05), 0.008)
}

test "it doesn't cross a narrow gap to the room beyond" (yaw: Degrees) {
  halves = [(-0.06, 5.0), (-5.0, -0.095)].flat_map(x => swung(x, (0.0, 0.0), long, yaw).top())
  room = Room.new(halves, [wall((0.1, 1.0), long, yaw)])
  expect place_in(room, Settings { ledge_margin: each(0.0, 0.3) }) is none
}
