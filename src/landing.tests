import vectors { vec3 }
import ./arc { trace_arc }
import ./geometry { forward_of, up }
import ./help { find_landing }
import ./helpers { Degrees, floor, is_near, mesh, pose, ramp, solid, wide_floor }
import ./room { Spot }
import ./solids { Triangle, quad }

fn at(x: F64, z: F64) -> Vec3 { vec3(x, 0.0, z) }

fn landing(room: Room, hand: Vec3, direction: Vec3, facing: F64? = 0.5) -> Marker {
  arc = trace_arc(room, hand, direction, Settings {})
  find_landing(room, arc, facing, 1.9, Settings {}).marker
}

// Points straight down at a place on the floor.
fn landing_at(room: Room, x: F64, z: F64, facing: F64? = 0.5) -> Marker {
  landing(room, vec3(x, 1.0, z), -up, facing)
}

test "open floor is landed on where it's hit" {
  marker = landing_at(Room.new(wide_floor()), 1.0, 2.0)
  expect is_near(marker.position, at(1.0, 2.0)) and marker.normal == up
  expect marker.facing == 0.5 and marker.spot is none
}

test "each bad landing has its reason" {
  crate = solid((-1.0, 1.0), (0.0, 0.5), (-1.0, 1.0))
  fence = solid((1.4, 1.4), (0.0, 1.0), (-1.0, 1.0))
  shelf = solid((-1.0, 1.0), (1.5, 1.6), (-1.0, 1.0))
  expect landing_at(Room.new([]), 0.0, 0.0) fails :no_ground
  expect landing_at(Room.new(wide_floor(), [crate]), 0.0, 0.0) fails :not_walkable
  expect landing(Room.new(wide_floor()), -up, up) fails :not_walkable
  expect landing_at(Room.new(ramp(40)), 0.0, 0.0) fails :too_steep
  expect landing_at(Room.new(wide_floor(), [shelf]), 0.0, 0.0) fails :no_headroom
  expect landing_at(Room.new(wide_floor(), [crate, fence]), 1.1, 0.0) fails :too_tight
  expect landing_at(Room.new(floor((-0.2, 0.2), (-5.0, 5.0))), 0.0, 0.0) fails :too_narrow
}

test "a floor wins over an obstacle that's half a millimeter above it, for a level aim too" {
  room = Room.new(wide_floor(), [solid((-50.0, 50.0), (-1.0, 0.0005), (-50.0, 50.0))])
  expect is_near(landing(room, up * 1.2, vec3(0.0, 0.0, -1.0)).position, at(0.0, -4.9), 0.01)
}

type Microns = Int where -990 <= it <= 990
type Slope = Int where -30 <= it <= 30

test "an obstacle within a millimeter of the ground never changes a landing" (
  height: Microns,
  slope: Slope,
  heading: Degrees,
  pitch: Degrees,
) {
  lift = up * (F64(height) / 1e6)
  shell = ramp(slope).map(each => Triangle { a: each.a + lift, b: each.b + lift, c: each.c + lift })
  (hand, direction) = (up * each(0.05, 1.2), forward_of(pose(up, heading, pitch)))
  bare = landing(Room.new(ramp(slope)), hand, direction) catch _ { return }
  covered = landing(Room.new(ramp(slope), mesh(shell)), hand, direction)

  // An arc that only grazes the ground meets the obstacle a little sooner.
  expect is_near(covered.position, bare.position, 0.02) and is_near(covered.normal, bare.normal)
  expect covered.position.dot(bare.normal).abs() <= 1e-9
}

test "clearance is checked where the nudge ends" {
  room = Room.new(floor((-5.0, 0.0), (-5.0, 5.0)), [solid((-1.0, -0.28), (1.5, 1.6), (-1.0, 1.0))])
  expect landing_at(room, -0.01, 0.0) fails :no_headroom
}

test "the nearest spot in reach takes the landing, and the first one takes a tie" {
  spots = [Spot { position: at(0.0, 0.0) }, Spot { position: vec3(1.0, 0.0, 0.0) }]
  room = Room.new(wide_floor(), [], spots)
  expect landing_at(room, 0.5, 0.0).spot == 0
  expect landing_at(room, 0.6, 0.0).spot == 1
  expect is_near(landing_at(room, 0.6, 0.0).position, at(1.0, 0.0))
  expect landing_at(room, 1.8, 0.0).spot is none
}

test "a spot's reach counts height too" {
  room = Room.new(wide_floor(), [], [Spot { position: vec3(0.2, -0.2, 0.0), radius: 0.25 }])
  expect landing_at(room, 0.1, 0.0).spot == 0 and landing_at(room, 0.0, 0.0).spot is none
}

test "a marker lies flat on a ramp, on a spot or not" {
  spots: List<Spot> = each([], [Spot { position: at(0.0, 0.0) }])
  marker = landing_at(Room.new(ramp(30), [], spots), 0.0, 0.0)
  expect is_near(marker.normal, vec3(0.0, 0.75.sqrt(), 0.5))
}

test "a spot sets the facing, unless the person is never turned" {
  room = Room.new(wide_floor(), [], [Spot { position: at(0.0, 0.0), facing: 2.0 }])
  expect landing_at(room, 0.3, 0.0).facing == 2.0
  expect landing_at(room, 0.3, 0.0, none).facing is none
}

test "a spot may be right on the seam between two floors" {
  x = each(-1.7, -1.2, 1.3, 1.8)
  tiles = floor((-6.0, x), (-9.0, 9.0)) + floor((x, 7.0), (-9.0, 9.0))
  room = Room.new(tiles, [], [Spot { position: at(x, 0.0) }])
  expect landing_at(room, x + 0.2, 0.1).spot == 0
}

test "a stepping stone can be a spot, even if the arc ends in the water" {
  water = solid((-5.0, 5.0), (-1.0, -0.2), (-5.0, 5.0))
  room = Room.new(floor((-0.1, 0.1), (-0.1, 0.1)), [water], [Spot { position: up * 0.1 }])
  marker = landing_at(room, 0.5, 0.0)
  expect is_near(marker.position, at(0.0, 0.0))
  expect marker_refusal(room, marker, 1.9, Settings {}) is none
}

test "a spot that's covered or in midair is passed over" {
  crate = solid((-0.2, 0.2), (0.0, 0.2), (-0.2, 0.2))
  room =
    Room.new(wide_floor(), [crate], [Spot { position: each(at(0.0, 0.0), vec3(1.0, 0.4, 0.0)) }])
  expect is_near(landing_at(room, 0.6, 0.0).position, at(0.6, 0.0))
}

test "a spot that's over a step from the ground is passed over, for the next nearest" {
  spots = [Spot { position: up * each(-0.26, 0.26) }, Spot { position: at(0.5, 0.0) }]
  expect landing_at(Room.new(wide_floor(), [], spots), 0.0, 0.0).spot == 1
}

test "a spot where the body doesn't fit is passed over, for the next nearest" {
  spots = [Spot { position: at(0.0, 0.0) }, Spot { position: at(0.5, 0.0) }]
  post = solid((-0.3, -0.2), (0.0, 2.0), (-0.1, 0.1))
  expect landing_at(Room.new(wide_floor(), [post], spots), 0.0, 0.0).spot == 1
}

test "a spot doesn't pull a landing through a wall" {
  wall = solid((0.0, 0.0), (0.0, 3.0), (-5.0, 5.0))
  room = Room.new(wide_floor(), [wall], [Spot { position: at(0.3, 0.0), radius: 3.0 }])
  expect landing_at(room, -0.3, 0.0).spot is none
  at_foot = landing(room, vec3(-1.0, 1.0, 0.0), vec3(1.0, 0.0, 0.0))
  expect at_foot.spot is none and is_near(at_foot.position, at(-0.25, 0.0), 0.002)
  expect landing(room, vec3(1.0, 1.0, 0.0), vec3(-1.0, 0.0, 0.0)).spot == 0
}

test "a nudge doesn't start from behind a wall that leans over the arc's end" {
  // The wall stands 2 cm from the deck's edge, and leans out over the drop.
  wall = quad(at(-0.02, -5.0), at(-0.02, 5.0), vec3(0.98, 3.0, 5.0), vec3(0.98, 3.0, -5.0))
  deck = floor((-5.0, 0.0), (-5.0, 5.0))
  (hand, direction) = (vec3(0.09, 0.1, 0.0), vec3(-1.0, -1.0, 0.0) / 2.0.sqrt())
  expect landing(Room.new(deck), hand, direction).position.x <= -0.3
  expect landing(Room.new(deck, mesh(wall)), hand, direction) fails :too_tight
}

test "a route follows the arc to its end, and then each nudge at knee height" {
  room = Room.new(floor((-5.0, 0.0), (-5.0, 5.0)))
  arc = trace_arc(room, vec3(-0.01, 1.0, 0.0), -up, Settings {})
  Landing { marker, route, .. } = find_landing(room, arc, none, 1.9, Settings {})
  traced = arc.points.size - 1
  expect route[..traced] == arc.points[..traced]

  [aim, rising, .., nudged, end] = route[traced..] else panic("the route is too short")
  expect is_near(aim, vec3(-0.01, 0.003, 0.0)) and is_near(rising, vec3(-0.01, 0.251, 0.0))
  expect is_near(nudged, marker.position + up * 0.251) and is_near(end, marker.position + up * 0.95)
}

test "a marker stops being good when the room changes around it" {
  marker = landing_at(Room.new(wide_floor()), 0.0, 0.0)
  door = solid((0.1, 0.2), (0.0, 2.0), (-1.0, 1.0))
  expect marker_refusal(Room.new(wide_floor(), [door]), marker, 1.9, Settings {}) == :too_tight
  expect marker_refusal(Room.new([]), marker, 1.9, Settings {}) == :no_ground
  expect marker_refusal(Room.new(floor((-5.0, 0.1), (-5.0, 5.0))), marker, 1.9, Settings {})
    == :too_narrow
}
