// Someone jumps to a lift or a boat, which moves while the view fades out.

import math { tau }
import teleport {
  Block, Frame, Marker, Origin, Outcome, Pose, Readings, Room, Settings, Spot, Teleporter, Triangle,
  Vec3,
}
import vectors { vec2, vec3 }
import extra/space
import /src/helpers { across, block, floor, room_with, up }

const head = Pose { at: vec3(0.0, 1.6, 0.0), turn: space.Quat.identity() }

// This puts the marker at z = -5.1 on a floor at y = 0.
const hand = Pose { at: vec3(0.0, 1.2, -0.2), turn: space.Quat.identity() }

fn lift(top: F64, z: (F64, F64) = (-7.0, -3.0)) -> Block { block((-2.0, 2.0), (top - 0.3, top), z) }

// A fixed floor ends at z = -3. The decks are solid, with walkable tops.
fn dock(
  decks: [Block],
  obstacles: [Block] = [],
  walkable: [Triangle] = [],
  spots: [Spot] = [],
) -> Room {
  ground = floor(z: (-3.0, 9.0)) + decks.flat_map(deck => deck.top()) + walkable
  room_with(decks + obstacles, ground, spots)
}

data Jump { shown: Marker, outcome: Outcome, origin: Origin }

// Aims and lets go in one room, which has become the other by the move. The app has then `carried`
// the play area up by this much.
fn jump(before: Room, after: Room, settings: Settings = Settings {}, carried: F64 = 0.0) -> Jump {
  var teleporter = Teleporter.new(settings), frames = List<Frame>()
  for at, tilt in [0.0, 1.0, 1.0, 0.0, 0.0, 0.0] {
    readings = Readings { head, hand, stick: vec2(0.0, tilt) }
    origin = Origin { position: up * if at <= 3 { 0.0 } else { carried } }
    frames.push(teleporter.update(if at <= 3 { before } else { after }, origin, readings, 100ms))
  }

  some(:marker(shown)) = frames[2].target else panic("no marker was shown")
  Jump { shown, outcome: frames[5].outcome else panic("no outcome"), origin: frames[5].origin }
}

fn Jump.expect_landed(self, y: F64, normal: Vec3 = up) {
  expect @outcome is :jumped(_)
  :jumped(marker) = @outcome else return
  expect marker.position.xz() == @shown.position.xz() and (marker.position.y - y).abs() <= 1e-9
  expect (marker.normal - normal).length() <= 1e-9
  expect marker.facing == @shown.facing and marker.spot == @shown.spot
  expect @origin.position.y == marker.position.y
  expect (@origin.to_world(head.at) - marker.position - head.at).length() <= 1e-9
}

fn Jump.expect_refused(self, reason: teleport.Refusal) {
  expect @outcome == :refused(reason) and @origin == Origin {}
}

test "the landing follows a lift by up to a step" {
  top = each(0.0005, 0.002, 0.1, 0.24, 0.25) * each(1.0, -1.0)
  jump(dock([lift(0.0)]), dock([lift(top)])).expect_landed(top)
}

test "a lift that has moved by over a step, or has gone, is no ground" {
  decks: List<Block> = each([lift(0.3)], [lift(-0.3)], [lift(0.2501)], [lift(-0.2501)], [])
  jump(dock([lift(0.0)]), dock(decks)).expect_refused(:no_ground)
}

test "a lift that slides sideways doesn't carry the landing along" {
  jump(dock([lift(0.0)]), dock([lift(-0.1, (-8.0, -4.0))])).expect_landed(-0.1)
}

test "a low ceiling is measured from the lift's new height" {
  ceiling = across((1.95, 2.2), (-7.0, -3.0))
  jump(dock([lift(0.0)], [ceiling]), dock([lift(0.1)], [ceiling])).expect_refused(:no_headroom)
}

test "a curb that a lift sinks below is in the body's way" {
  curb = across((0.0, 0.2), (-5.4, -5.3))
  jump(dock([lift(0.0)], [curb]), dock([lift(-0.1)], [curb])).expect_refused(:too_tight)
}

test "a step that the lift turns into a drop is refused, and isn't nudged from" {
  beyond = floor(z: (-9.0, -5.2), y: -0.2)
  before = dock([lift(0.0, (-5.2, -3.0))], walkable: beyond)
  after = dock([lift(0.1, (-5.2, -3.0))], walkable: beyond)
  jump(before, after).expect_refused(:too_narrow)
}

// A deck through this point that climbs toward -z.
fn sloping(middle: Vec3, degrees: F64) -> List<Triangle> {
  along = vec3(0.0, degrees.to_radians().tan(), -1.0)
  side = vec3(2.0, 0.0, 0.0)
  teleport.quad(
    middle + along + side,
    middle + along - side,
    middle - along - side,
    middle - along + side,
  )
}

fn normal_of(degrees: F64) -> Vec3 {
  vec3(0.0, degrees.to_radians().cos(), degrees.to_radians().sin())
}

test "a deck that tilts gives its new normal, unless that's too steep" {
  level = dock([lift(0.0)])
  y = each(0.1, 0.0, -0.1)
  middle = jump(level, level).shown.position + up * y
  jump(level, Room.new(sloping(middle, 10.0))).expect_landed(y, normal_of(10.0))
  jump(level, Room.new(sloping(middle, 40.0))).expect_refused(:too_steep)
}

test "of several surfaces within a step, the highest is landed on" {
  (other, expected) = each((-0.2, -0.15), (-0.05, -0.05), (0.2, 0.2))
  after = dock([], walkable: floor(z: (-7.0, -3.0), y: -0.15) + floor(z: (-7.0, -3.0), y: other))
  jump(dock([lift(0.0)]), after).expect_landed(expected)
}

test "a spot at a lift's brink keeps its facing, and has to be there at the move" {
  lookout = Spot { position: vec3(0.0, 0.0, -5.25), facing: 1.0 }
  moved = Spot { position: lookout.position - up * 0.2, facing: 2.0 }
  before = dock([lift(0.0, (-5.3, -3.0))], spots: [lookout])
  decks = [lift(-0.2, (-5.3, -3.0))]
  made = jump(before, dock(decks, spots: [Spot { position: up }, moved]))
  expect made.shown.spot == 0 and made.shown.facing == 1.0
  made.expect_landed(-0.2)
  jump(before, dock(decks)).expect_refused(:too_narrow)
}

test "in a room that doesn't change, the jump has exactly the marker that was shown" {
  // The arc slips under the edge of a mat, which is then the highest surface over the marker.
  mat = floor(z: (-7.0, -5.0965), y: 0.0015)
  room = dock([lift(0.0)], walkable: mat)
  made = jump(room, room)
  expect made.shown.position.y < 0.001 and made.shown.position.z < -5.0965
  expect made.outcome == :jumped(made.shown)
}

// A lift that starts at z = -5.09 nudges the marker, and the arc then goes in by its side.
test "a rising lift doesn't block the way, wherever its edge is and however thick it is" {
  (edge, thickness, top) = (each(-4.7, -4.9, -5.09), each(0.0, 0.05, 3.0), each(0.02, 0.25))
  before = dock([across((-thickness, 0.0), (-7.0, edge))])
  jump(before, dock([across((top - thickness, top), (-7.0, edge))])).expect_landed(top)
}

test "nor does a rim of the lift that can't be walked on" {
  before = dock([], [lift(0.0)], floor(z: (-7.0, -4.9)))
  jump(before, dock([], [lift(0.24)], floor(z: (-7.0, -4.9), y: 0.24))).expect_landed(0.24)
}

test "nor does a higher part of its deck, where that covers the arc's last part" {
  before = dock([lift(0.0), lift(0.15, (-4.7, -3.0))])
  jump(before, dock([lift(0.24), lift(0.39, (-4.7, -3.0))])).expect_landed(0.24)
}

test "a wall along the part of the arc that the lift covers blocks the way" {
  wall = across((0.0, each(3.0, 0.25)), (-4.7, -4.6))
  jump(dock([lift(0.0)]), dock([lift(0.24)], [wall])).expect_refused(:way_blocked)
}

test "a lift that covers the arc under a hanging wall blocks the way" {
  wall = across((0.2, 3.0), (-4.8, -4.79))
  before = dock([lift(0.0)], [wall])
  jump(before, dock([lift(0.13)], [wall])).expect_landed(0.13)
  jump(before, dock([lift(each(0.19, 0.21))], [wall])).expect_refused(:way_blocked)
}

fn hall(y: F64, doors: [Block] = [], deck: [Triangle] = []) -> Room {
  room_with(doors, floor(y: y) + deck)
}

test "a door that closes to under a step above a risen floor blocks the way" {
  door = across((each(0.205, 0.44), 3.0), (-4.82, -4.78))
  made = jump(hall(0.0), hall(0.2, [door]), carried: 0.2)
  expect made.outcome == :refused(:way_blocked) and made.origin == Origin { position: up * 0.2 }

  doors: List<Block> = each([], [across((0.46, 3.0), (-4.82, -4.78))])
  jump(hall(0.0), hall(0.2, doors), carried: 0.2).expect_landed(0.2)
}

test "so does one on a deck that rises by only 4 cm into a flat arc" {
  (before, risen) = (hall(0.0, [], floor(z: (-9.0, -1.0), y: 1.1)), floor(z: (-9.0, -1.0), y: 1.14))
  door = across((1.15, 4.0), (-1.33, -1.29))
  jump(before, hall(0.0, [door], risen)).expect_refused(:way_blocked)

  made = jump(before, hall(0.0, [], risen))
  expect made.shown.position.z.is_near(-1.61, 0.01)
  made.expect_landed(1.14)
}

test "a bar on the arc blocks the way, though it's lower than the lift beyond it" {
  after = dock([lift(0.24, (-7.0, -4.78))], [across((0.0, 0.2), (-4.73, -4.72))])
  jump(dock([lift(0.0, (-7.0, -4.78))]), after).expect_refused(:way_blocked)
}

test "other ground that gets into the arc blocks the way" {
  (top, crate) = each(
    (0.24, across((0.0, 0.9), (-3.0, -2.9))),
    (0.24, across((0.0, 0.4), (-4.4, -4.3))),
    (0.24, across((0.0, 0.6), (-4.7, -4.6))),
    (0.1, across((0.0, 0.3), (-4.95, -4.9))),
    (0.0, across((0.0, 0.1), (-4.95, -4.9))),
  )

  jump(dock([lift(0.0)]), dock([lift(top), crate])).expect_refused(:way_blocked)
}

test "a slot that the arc went through stays open while the lift rises" {
  walls = [across((0.0, 0.3), (-4.4, -4.39)), across((0.35, 3.0), (-4.4, -4.39))]
  jump(dock([lift(0.0)], walls), dock([lift(0.2)], walls)).expect_landed(0.2)
}

// The arc ends on a floor that's 10 cm lower, at z = -5.3, either short of the lift or beyond it.
test "a rising lift doesn't block the way to a spot on it" {
  (z, middle) = each(((-7.0, -5.5), -6.0), ((-5.0, -4.0), -4.8))
  spots = [Spot { position: vec3(0.0, 0.0, middle), radius: 1.0 }]
  lower = floor(z: (-9.0, -3.0), y: -0.1)
  made = jump(dock([lift(0.0, z)], [], lower, spots), dock([lift(0.24, z)], [], lower, spots))
  expect made.shown.spot == 0
  made.expect_landed(0.24)
}

test "a boat that rocks about its spot doesn't block the way to it" {
  spots = [Spot { position: vec3(0.0, 0.0, -5.6) }]
  degrees = each(-5.0, 5.0)
  before = Room.new(sloping(spots[0].position, 0.0), [], spots)
  jump(before, Room.new(sloping(spots[0].position, degrees), [], spots))
    .expect_landed(0.0, normal_of(degrees))
}

fn bobbing(time: Duration) -> F64 { 0.05 * (tau * time.float_seconds() / 4.0).sin() }

test "every jump to a bobbing deck is made" {
  start = 100ms * each(0..40)
  var teleporter = Teleporter.new(), jumps = 0
  for at in 0..25 {
    top = bobbing(start + 11ms * at)
    readings = Readings { head, hand, stick: vec2(0.0, if 1 <= at <= 8 { 1.0 } else { 0.0 }) }
    frame = teleporter.update(dock([lift(top)]), Origin {}, readings, 11ms)
    if frame.outcome is none { continue }
    expect frame.has_jumped() and (frame.origin.position.y - top).abs() <= 1e-9
    jumps += 1
  }

  expect jumps == 1
}
