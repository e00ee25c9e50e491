import ./geometry { turned }
import ./helpers { Degrees, floor, is_near, radians, ramp, room_of, solid, stairs }
import ./nudging { away_from_ledges }
import ./solids { Block, Obstacle, Triangle, quad }

fn nudged(room: Room, point: Vec3, settings: Settings = Settings {}) -> Vec3 {
  away_from_ledges(room, Ground { point, normal: up }, settings).ground.point
}

fn at(x: F64, z: F64) -> Vec3 { vec3(x, 0.0, z) }
fn deck() -> List<Triangle> { floor((-5.0, 0.0), (-5.0, 0.0)) }

test "a landing far from any edge stays where it is" {
  expect nudged(Room.new(deck()), at(-0.31, -2.0)) == at(-0.31, -2.0)
}

test "a landing glides along the margin as the aim nears an edge" {
  aim = at(F64(each(0..30)) / -100.0, -2.0)
  expect is_near(nudged(Room.new(deck()), aim), at(-0.3, -2.0), 0.005)
}

test "a corner pushes both ways" {
  expect is_near(nudged(Room.new(deck()), at(-0.01, -0.01)), at(-0.3, -0.3), 0.01)
}

test "a margin of 0 turns nudging off" {
  expect nudged(Room.new(deck()), at(-0.01, -1.0), Settings { ledge_margin: 0.0 })
    == at(-0.01, -1.0)
}

type Percent = Int where -99 <= it <= 99

test "anywhere on a turned platform ends up near the aim and clear of its edges" (
  yaw: Degrees,
  x: Percent,
  z: Percent,
) {
  platform = Block { center: vec3(0.0, -0.5, 0.0), size: vec3(0.7, 1.0, 2.0), yaw: radians(yaw) }
  room = room_of(floor((-9.0, 9.0), (-9.0, 9.0), -1.0), [platform])
  aim = turned(at(F64(x) * 0.0035, F64(z) * 0.01), platform.yaw)
  landing = nudged(room, aim)
  local = turned(landing, -platform.yaw)
  expect 0.35 - local.x.abs() >= 0.297 and 1.0 - local.z.abs() >= 0.297
  expect is_near(landing, aim, 0.45)
}

test "a plank or a post is too narrow" {
  expect nudged(
    Room.new(floor((-0.25, 0.25), (-5.0, 5.0))),
    at(each(0.0, 0.2), 0.0),
  ) fails :too_narrow
  expect nudged(Room.new(floor((-0.1, 0.1), (-0.1, 0.1))), at(0.0, 0.0)) fails :too_narrow
}

// The deck narrows to a point at the origin, and the nearest place to stand is 1.7 margins from it.
// With the sharper point, that's 2.4 margins.
test "a nudge goes up to two margins from the aim, and no farther" {
  settings = Settings { ledge_margin: each(0.15, 0.3, 1.0) }
  aim = at(0.0, -0.001)
  landing = nudged(pointed_deck(36), aim, settings)
  expect 1.65 <= (landing - aim).length() / settings.ledge_margin <= 2.0
  expect nudged(pointed_deck(25), aim, settings) fails :too_narrow
}

fn pointed_deck(half_angle: Int, obstacles: [Obstacle] = []) -> Room {
  x = 9.0 * radians(half_angle).tan()
  Room.new([Triangle { a: at(0.0, 0.0), b: at(x, -9.0), c: at(-x, -9.0) }], obstacles)
}

test "a nudge out of a sharp corner goes to the nearest place, and not past a fence or a rail" {
  aim = at(0.1, -0.7)
  expect is_near(nudged(pointed_deck(15), aim), at(0.0, -1.16), 0.01)

  across = solid((-5.0, 5.0), each((0.0, 0.5), (0.3, 3.0), (1.0, 1.02)), (-1.1, -1.1))
  expect nudged(pointed_deck(15, [across]), aim) fails :too_narrow | :too_tight
}

test "seams, ramps and stairs aren't ledges" {
  tiles = deck() + floor((0.0, 5.0), (-2.5, 0.0)) + floor((0.0, 5.0), (-5.0, -2.5))
  expect nudged(Room.new(tiles), at(0.0, -2.5)) == at(0.0, -2.5)
  expect nudged(Room.new(ramp(35)), at(0.0, 0.0), Settings { step_height: each(0.0, 0.25) })
    == at(0.0, 0.0)
  expect nudged(room_of([], stairs()), vec3(0.0, 0.72, -0.85)) == vec3(0.0, 0.72, -0.85)
}

test "a drop is a ledge only if it's more than a step" {
  aim = at(-0.1, -2.0)
  expect nudged(Room.new(deck() + floor((0.0, 5.0), (-5.0, 0.0), -0.24)), aim) == aim
  expect nudged(Room.new(deck() + floor((0.0, 5.0), (-5.0, 0.0), -0.26)), aim).x <= -0.3
}

test "the step's height is a setting" {
  room = Room.new(deck() + floor((0.0, 5.0), (-5.0, 0.0), -0.15))
  expect nudged(room, at(-0.1, -2.0), Settings { step_height: 0.1 }).x <= -0.3
}

fn deck_beside_slope(height: F64) -> Room {
  Room.new(
    deck() + quad(at(0.0, 0.0), at(0.0, -5.0), vec3(1.0, height, -5.0), vec3(1.0, height, 0.0))
  )
}

test "a steep slope is a ledge from above, and not from below" {
  expect nudged(deck_beside_slope(-1.0), at(-0.12, -2.0)).x <= -0.3
  expect nudged(deck_beside_slope(1.0), at(-0.12, -2.0)) == at(-0.12, -2.0)
}

// A strip of ground, from one (x, y) to another.
fn strip(from: (F64, F64), to: (F64, F64)) -> List<Triangle> {
  quad(
    vec3(from.0, from.1, 0.0),
    vec3(from.0, from.1, -5.0),
    vec3(to.0, to.1, -5.0),
    vec3(to.0, to.1, 0.0),
  )
}

test "a steep slope is a ledge from its very top, when the ground climbs to it" {
  hill = Room.new(strip((-3.0, -2.0), (0.0, 0.0)) + strip((0.0, 0.0), (3.0, -2.5)))
  expect nudged(hill, vec3(-0.288, -0.192, -2.0)).x <= -0.3
}

test "a low, steep lip doesn't hide the drop behind it" {
  room = Room.new(deck() + strip((0.0, 0.0), (0.06, each(0.06, 0.24))))
  expect -0.31 <= nudged(room, at(-0.005 - F64(each(0..20)) / 100.0, -2.0)).x <= -0.235
}

test "a low ridge with ground behind it isn't a ledge, and nor is a bank that's over a step" {
  ridge = strip((0.0, 0.0), (0.1, 0.1)) + strip((0.1, 0.1), (0.2, 0.0))
  beyond = each(ridge + floor((0.2, 5.0), (-5.0, 0.0)), strip((0.0, 0.0), (0.06, each(0.4, 3.0))))
  aim = at(F64(each(1..30)) / -100.0, -2.0)
  expect nudged(Room.new(deck() + beyond), aim) == aim
}

test "ground that falls away doesn't hide the cliff beyond it" {
  shoulder = Room.new(deck() + strip((0.0, 0.0), (0.3, -0.2)))
  settings = Settings { step_height: 0.05, ledge_margin: 0.6 }
  expect nudged(shoulder, at(-0.15, -2.0), settings).x <= -0.3

  steps = floor((0.0, 0.05), (-5.0, 0.0), -0.24) + floor((0.05, 0.1), (-5.0, 0.0), -0.48)
  expect nudged(Room.new(deck() + steps), at(-0.14, -2.0)).x <= -0.2
}

// Steps that go down from the deck's edge.
fn terraced(tread: F64, riser: F64) -> Room {
  var ground = deck()
  for step in 0..40 {
    ground += floor((F64(step) * tread, F64(step + 1) * tread), (-5.0, 0.0), F64(step + 1) * -riser)
  }

  Room.new(ground)
}

test "a cliff that's cut into narrow terraces is a ledge" {
  (tread, riser) = each((0.06, 0.24), (0.05, 0.1), (0.1, 0.2))
  expect -0.31 <= nudged(terraced(tread, riser), at(-0.01, -2.0)).x <= -0.3
}

test "stairs of up to 45 degrees aren't a ledge, whatever the margin and the slope's limit" {
  (tread, riser) = each((0.28, 0.18), (0.22, 0.2), (0.25, 0.25), (0.1, 0.1))
  settings = Settings { ledge_margin: each(0.3, 1.0), max_slope_degrees: each(0.0, 35.0) }
  aim = at(F64(each(1..10)) / -100.0, -2.0)
  expect nudged(terraced(tread, riser), aim, settings) == aim
}

test "a groove between paving stones isn't a ledge" {
  groove = strip((0.0, 0.0), (0.01, -0.01)) + strip((0.01, -0.01), (0.02, 0.0))
  aim = at(F64(each(1..30)) / -100.0, -2.0)
  expect nudged(Room.new(deck() + groove + floor((0.02, 5.0), (-5.0, 0.0))), aim) == aim
}

test "a step isn't a ledge for having a beveled nose or a slanted riser" {
  (x, y) = each((0.02, -0.02), (0.15, -0.18))
  room = Room.new(deck() + strip((0.0, 0.0), (x, y)) + strip((x, -0.18), (5.0, -0.18)))
  aim = at(F64(each(1..30)) / -100.0, -2.0)
  expect nudged(room, aim) == aim
}

test "a narrow gutter along a wall isn't a ledge" {
  gutter = floor((0.0, 0.08), (-5.0, 0.0), -0.2)
  room = Room.new(deck() + gutter, [solid((0.08, 0.2), (-1.0, 3.0), (-5.0, 0.0))])
  expect nudged(room, at(-0.27, -2.0)) == at(-0.27, -2.0)
}

test "a curb at the top of a step doesn't hide the cliff beyond it" {
  curb = solid((-0.02, 0.0), (0.0, 0.2), (-5.0, 0.0))
  room = Room.new(deck() + floor((0.0, 0.22), (-5.0, 0.0), -0.2), [curb])
  expect nudged(room, at(-0.045, -2.0)).x <= -0.08
}

test "a nudge goes over the crest of a hill" {
  hill = Room.new(strip((-0.15, -0.1), (0.0, 0.0)) + strip((0.0, 0.0), (3.0, -2.0)))
  expect nudged(hill, vec3(-0.135, -0.09, -2.0), Settings { step_height: 0.02 }).x >= 0.15
}

test "a floor that ends at a wall has no ledge there" {
  room = Room.new(deck(), [solid((0.0, 0.1), (0.0, 3.0), (-5.0, 0.0))])
  expect nudged(room, at(-0.27, -2.0)) == at(-0.27, -2.0)
}

test "a nudge that runs into a wall or up a bank is refused" {
  shelf = floor((-0.2, 0.0), (-5.0, 0.0))
  behind = strip((-0.2, 0.0), each((-0.2, 3.0), (-1.2, 1.0)))
  expect nudged(Room.new(shelf + behind), at(-0.02, -2.0)) fails :too_tight
}

test "a nudge never crosses a fence" {
  room = Room.new(deck(), [solid((-0.04, -0.04), (0.0, 1.0), (-5.0, 0.0))])
  expect nudged(room, at(-0.02, -2.0)) fails :too_tight
}

test "the corner of a pit is kept at least three quarters of the margin away" (
  yaw: Degrees,
  x: Percent,
  z: Percent,
) {
  // The pit is the quarter where both x and z are positive.
  turn = radians(yaw)
  tiles = floor((-5.0, 0.0), (-5.0, 5.0)) + floor((0.0, 5.0), (-5.0, 0.0))
  room = Room.new(tiles.map(t => Triangle {
    a: turned(t.a, turn),
    b: turned(t.b, turn),
    c: turned(t.c, turn),
  }))

  aim = at(-0.001 - F64(x.abs()) * 0.003, F64(z) * 0.003)
  local = turned(nudged(room, turned(aim, turn)), -turn)
  expect min(local.x, 0.0).hypot(min(local.z, 0.0)) >= 0.225
}

// README.md gives this limit. The directions fan out, so a smaller hole can fit between two.
test "a hole within the margin is found if it's 10 cm wide and a third of the margin" (
  heading: Degrees,
  reach: Percent,
) {
  margin = each(0.2, 0.3, 1.0, 3.0)
  half = max(0.1, margin / 3.0) / 2.0
  distance = 1.5 * half + (margin - 2.5 * half) * F64(reach.abs()) / 99.0
  hole = toward(radians(heading)) * distance
  x = (hole.x - half, hole.x + half)
  z = (hole.z - half, hole.z + half)
  sides = floor((-9.0, x.0), (-9.0, 9.0)) + floor((x.1, 9.0), (-9.0, 9.0))
  room = Room.new(sides + floor(x, (-9.0, z.0)) + floor(x, (z.1, 9.0)))
  start = Ground { point: at(0.0, 0.0), normal: up }
  expect is_near_ledge(room, start, Settings { ledge_margin: margin })
}
