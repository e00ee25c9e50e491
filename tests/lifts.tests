// Someone jumps to a lift or a boat, which moves while the view fades out.

import math { tau }
import teleport { Block, Origin, Refusal, Room, Spot, Triangle, Vec3 }
import vectors { vec3 }
import /src/driver { App, level_head }
import /src/helpers { across, block, centered, floor, forward, room_with, up }
import ./tries { Try, try_in }

fn lift(top: F64, z: (F64, F64) = (-7.0, -3.0)) -> Block { block((-2.0, 2.0), (top - 0.3, top), z) }

// A fixed floor ends at z = -3. The decks are solid, with walkable tops.
fn dock(
  decks: [Block],
  obstacles: [Block] = [],
  walkable: [Triangle] = [],
  spots: [Spot] = [],
) -> Room {
  ground = floor(z: (-3.0, 9.0)) + decks.flat_map(deck => deck.top()) + walkable
  room_with(decks + obstacles, ground, spots)
}

// The jump was made, to the marker that was shown at this new height.
fn Try.expect_followed(self, y: F64, normal: Vec3 = up) {
  expect @outcome is :jumped(_)
  :jumped(marker) = @outcome else return
  expect marker.position.xz() == @shown().position.xz() and (marker.position.y - y).abs() <= 1e-9
  expect (marker.normal - normal).length() <= 1e-9
  expect marker.facing == @shown().facing and marker.spot == @shown().spot
  expect @origin.position.y == marker.position.y
  expect (@origin.to_world(level_head.at) - marker.position - level_head.at).length() <= 1e-9
}

// A marker was shown, but the jump was refused at the move.
fn Try.expect_stopped(self, reason: Refusal) {
  expect @target() is :marker(_) and @outcome == :refused(reason) and @origin == Origin {}
}

test "the landing follows a lift by up to a step" {
  top = each(0.0005, 0.002, 0.1, 0.24, 0.25) * each(1.0, -1.0)
  try_in(dock([lift(0.0)]), later: dock([lift(top)])).expect_followed(top)
}

test "a lift that has moved by over a step, or has gone, is no ground" {
  decks: List<Block> = each([lift(0.3)], [lift(-0.3)], [lift(0.2501)], [lift(-0.2501)], [])
  try_in(dock([lift(0.0)]), later: dock(decks)).expect_stopped(:no_ground)
}

test "a lift that slides sideways doesn't carry the landing along" {
  try_in(dock([lift(0.0)]), later: dock([lift(-0.1, (-8.0, -4.0))])).expect_followed(-0.1)
}

test "a low ceiling is measured from the lift's new height" {
  ceiling = across((1.95, 2.2), (-7.0, -3.0))
  try_in(dock([lift(0.0)], [ceiling]), later: dock([lift(0.1)], [ceiling]))
    .expect_stopped(:no_headroom)
}

test "a curb that a lift sinks below is in the body's way" {
  curb = across((0.0, 0.2), (-5.4, -5.3))
  try_in(dock([lift(0.0)], [curb]), later: dock([lift(-0.1)], [curb])).expect_stopped(:too_tight)
}

test "a step that the lift turns into a drop is refused, and isn't nudged from" {
  beyond = floor(z: (-9.0, -5.2), y: -0.2)
  before = dock([lift(0.0, (-5.2, -3.0))], walkable: beyond)
  after = dock([lift(0.1, (-5.2, -3.0))], walkable: beyond)
  try_in(before, later: after).expect_stopped(:too_narrow)
}

// A deck through this point that climbs toward -z.
fn sloping(middle: Vec3, degrees: F64) -> List<Triangle> {
  along = vec3(0.0, degrees.to_radians().tan(), -1.0)
  side = vec3(2.0, 0.0, 0.0)
  teleport.quad(
    middle + along + side,
    middle + along - side,
    middle - along - side,
    middle - along + side,
  )
}

fn normal_of(degrees: F64) -> Vec3 {
  vec3(0.0, degrees.to_radians().cos(), degrees.to_radians().sin())
}

test "a deck that tilts gives its new normal, unless that's too steep" {
  level = dock([lift(0.0)])
  y = each(0.1, 0.0, -0.1)
  middle = try_in(level, later: level).shown().position + up * y
  try_in(level, later: Room.new(sloping(middle, 10.0))).expect_followed(y, normal_of(10.0))
  try_in(level, later: Room.new(sloping(middle, 40.0))).expect_stopped(:too_steep)
}

test "of several surfaces within a step, the highest is landed on" {
  (other, expected) = each((-0.2, -0.15), (-0.05, -0.05), (0.2, 0.2))
  after = dock([], walkable: floor(z: (-7.0, -3.0), y: -0.15) + floor(z: (-7.0, -3.0), y: other))
  try_in(dock([lift(0.0)]), later: after).expect_followed(expected)
}

test "a spot at a lift's brink keeps its facing, and has to be there at the move" {
  lookout = Spot { position: vec3(0.0, 0.0, -5.25), facing: 1.0 }
  moved = Spot { position: lookout.position - up * 0.2, facing: 2.0 }
  before = dock([lift(0.0, (-5.3, -3.0))], spots: [lookout])
  decks = [lift(-0.2, (-5.3, -3.0))]
  made = try_in(before, later: dock(decks, spots: [Spot { position: up }, moved]))
  expect made.shown().spot == 0 and made.shown().facing == 1.0
  made.expect_followed(-0.2)
  try_in(before, later: dock(decks)).expect_stopped(:too_narrow)
}

test "in a room that doesn't change, the jump has exactly the marker that was shown" {
  // The arc slips under the edge of a mat, which is then the highest surface over the marker.
  mat = floor(z: (-7.0, -5.0965), y: 0.0015)
  room = dock([lift(0.0)], walkable: mat)
  made = try_in(room, later: room)
  expect made.shown().position.y < 0.001 and made.shown().position.z < -5.0965
  expect made.outcome == :jumped(made.shown())
}

// A lift that starts at z = -5.09 nudges the marker, and the arc then goes in by its side.
test "a rising lift doesn't block the way, wherever its edge is and however thick it is" {
  (edge, thickness, top) = (each(-4.7, -4.9, -5.09), each(0.0, 0.05, 3.0), each(0.02, 0.25))
  before = dock([across((-thickness, 0.0), (-7.0, edge))])
  try_in(before, later: dock([across((top - thickness, top), (-7.0, edge))])).expect_followed(top)
}

test "nor does a rim of the lift that can't be walked on" {
  before = dock([], [lift(0.0)], floor(z: (-7.0, -4.9)))
  try_in(before, later: dock([], [lift(0.24)], floor(z: (-7.0, -4.9), y: 0.24)))
    .expect_followed(0.24)
}

test "nor does a higher part of its deck, where that covers the arc's last part" {
  before = dock([lift(0.0), lift(0.15, (-4.7, -3.0))])
  try_in(before, later: dock([lift(0.24), lift(0.39, (-4.7, -3.0))])).expect_followed(0.24)
}

test "a wall along the part of the arc that the lift covers blocks the way" {
  wall = across((0.0, each(3.0, 0.25)), (-4.7, -4.6))
  try_in(dock([lift(0.0)]), later: dock([lift(0.24)], [wall])).expect_stopped(:way_blocked)
}

test "a lift that covers the arc under a hanging wall blocks the way" {
  wall = across((0.2, 3.0), (-4.8, -4.79))
  before = dock([lift(0.0)], [wall])
  try_in(before, later: dock([lift(0.13)], [wall])).expect_followed(0.13)
  try_in(before, later: dock([lift(each(0.19, 0.21))], [wall])).expect_stopped(:way_blocked)
}

fn hall(y: F64, doors: [Block] = [], deck: [Triangle] = []) -> Room {
  room_with(doors, floor(y: y) + deck)
}

test "a door that closes to under a step above a risen floor blocks the way" {
  door = across((each(0.205, 0.44), 3.0), (-4.82, -4.78))
  made = try_in(hall(0.0), later: hall(0.2, [door]), carried: 0.2)
  expect made.outcome == :refused(:way_blocked) and made.origin == Origin { position: up * 0.2 }

  doors: List<Block> = each([], [across((0.46, 3.0), (-4.82, -4.78))])
  try_in(hall(0.0), later: hall(0.2, doors), carried: 0.2).expect_followed(0.2)
}

test "so does one on a deck that rises by only 4 cm into a flat arc" {
  (before, risen) = (hall(0.0, [], floor(z: (-9.0, -1.0), y: 1.1)), floor(z: (-9.0, -1.0), y: 1.14))
  door = across((1.15, 4.0), (-1.33, -1.29))
  try_in(before, later: hall(0.0, [door], risen)).expect_stopped(:way_blocked)

  made = try_in(before, later: hall(0.0, [], risen))
  expect made.shown().position.z.is_near(-1.61, 0.01)
  made.expect_followed(1.14)
}

test "a bar on the arc blocks the way, though it's lower than the lift beyond it" {
  after = dock([lift(0.24, (-7.0, -4.78))], [across((0.0, 0.2), (-4.73, -4.72))])
  try_in(dock([lift(0.0, (-7.0, -4.78))]), later: after).expect_stopped(:way_blocked)
}

test "other ground that gets into the arc blocks the way" {
  (top, crate) = each(
    (0.24, across((0.0, 0.9), (-3.0, -2.9))),
    (0.24, across((0.0, 0.4), (-4.4, -4.3))),
    (0.24, across((0.0, 0.6), (-4.7, -4.6))),
    (0.1, across((0.0, 0.3), (-4.95, -4.9))),
    (0.0, across((0.0, 0.1), (-4.95, -4.9))),
  )

  try_in(dock([lift(0.0)]), later: dock([lift(top), crate])).expect_stopped(:way_blocked)
}

test "a slot that the arc went through stays open while the lift rises" {
  walls = [across((0.0, 0.3), (-4.4, -4.39)), across((0.35, 3.0), (-4.4, -4.39))]
  try_in(dock([lift(0.0)], walls), later: dock([lift(0.2)], walls)).expect_followed(0.2)
}

// The arc ends on a floor that's 10 cm lower, at z = -5.3, either short of the lift or beyond it.
test "a rising lift doesn't block the way to a spot on it" {
  (z, middle) = each(((-7.0, -5.5), -6.0), ((-5.0, -4.0), -4.8))
  spots = [Spot { position: vec3(0.0, 0.0, middle), radius: 1.0 }]
  lower = floor(z: (-9.0, -3.0), y: -0.1)
  made =
    try_in(dock([lift(0.0, z)], [], lower, spots), later: dock([lift(0.24, z)], [], lower, spots))
  expect made.shown().spot == 0
  made.expect_followed(0.24)
}

test "a boat that rocks about its spot doesn't block the way to it" {
  spots = [Spot { position: vec3(0.0, 0.0, -5.6) }]
  degrees = each(-5.0, 5.0)
  before = Room.new(sloping(spots[0].position, 0.0), [], spots)
  try_in(before, later: Room.new(sloping(spots[0].position, degrees), [], spots))
    .expect_followed(0.0, normal_of(degrees))
}

fn bobbing(time: Duration) -> F64 { 0.05 * (tau * time.float_seconds() / 4.0).sin() }

test "every jump to a bobbing deck is made" {
  start = 100ms * each(0..40)
  var app = App { room: dock([]) }, jumps = 0
  for at in 0..25 {
    top = bobbing(start + 11ms * at)
    app.room = dock([lift(top)])
    frame = app.hold(if 1 <= at <= 8 { forward } else { centered }, 1, 11ms)[0]
    if frame.outcome is none { continue }
    expect frame.has_jumped() and (frame.origin.position.y - top).abs() <= 1e-9
    jumps += 1
  }

  expect jumps == 1
}
