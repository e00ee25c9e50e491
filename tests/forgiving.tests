// Someone aims at walls, furniture and stairs, and gets the landing that they plainly meant.

import teleport { Block, Pose, Room, Settings, Spot, Triangle }
import vectors { vec3 }
import /src/driver { level_hand }
import /src/helpers { across, block, floor, is_near, room_of, room_with, turn, wall }
import ./tries { pitched, try_in }

// Stepping clear

// These run along the way, from z = -1 to -9.
fn beside(x: (F64, F64), y: (F64, F64) = (0.0, 3.0)) -> Block { block(x, y, (-1.0, -9.0)) }
const side_wall = beside((0.1, 0.2))
const rail = beside((0.1, 0.12), (1.0, 1.02))

test "an aim beside a wall or in a corner steps clear, within the help reach" {
  (blocks, z): (List<Block>, F64) = each(([side_wall], -5.1), ([side_wall, wall(-5.2)], -4.95))
  made = try_in(room_with(blocks))
  made.expect_landed(-0.15, 0.0, z)
  expect is_near(made.arc_end(), vec3(0.0, 0.0, -5.1), 0.02) and made.shown().facing == 0.0
  try_in(room_with(blocks), Settings { help_reach: each(0.0, 0.1) }).expect_refused(:too_tight)
}

test "an aim in a doorway stays in the doorway" {
  jambs = [(-9.0, -0.1), (0.7, 9.0)].map(x => block(x, (0.0, 3.0), (-5.05, -5.15)))
  try_in(room_with(jambs)).expect_landed(0.15, 0.0, -5.1)
}

test "it steps away from a rail, and never under it or through a wall" {
  try_in(room_with([rail])).expect_landed(-0.15, 0.0, -5.1)
  try_in(room_with([rail, beside((-0.3, -0.32))])).expect_refused(:too_tight)
}

test "it steps toward a drop as far as the margin, and never down it" {
  lower = floor(y: -0.5)
  try_in(room_with([side_wall], floor(x: (-0.55, 9.0)) + lower)).expect_landed(-0.15, 0.0, -5.1)
  try_in(room_with([side_wall], floor(x: (-0.2, 9.0)) + lower), Settings {
    help_reach: each(0.6, 2.0),
  }).expect_refused(:too_tight)
}

test "it never steps across a gap" {
  room = room_with([side_wall], floor(x: (-0.1, 9.0)) + floor(x: (-9.0, -0.2)))
  try_in(room, Settings { help_reach: each(0.6, 2.0) }).expect_refused(:too_tight)
}

test "a nudge that ends too near a wall steps clear from where the arc came down" {
  room = room_with([block((-0.45, -0.4), (0.0, 3.0), (-5.1, -9.0))], floor(x: (-9.0, 0.05)))
  try_in(room).expect_landed(-0.25, 0.0, -4.9)
  try_in(room, Settings { help_reach: 0.3 }).expect_refused(:too_tight)
}

test "so does one that ends in a book on the floor" {
  book = block((-0.1, 0.1), (0.0, 0.02), (-4.8, -4.95))
  made = try_in(room_with([book], floor(z: (-5.2, 9.0))))
  feet = made.shown().position
  expect is_near(vec3(feet.x.abs(), feet.y, feet.z), vec3(0.1, 0.0, -4.9), 0.02)
  expect feet.x.abs() > 0.1 and made.outcome == :jumped(made.shown())
}

test "a usable spot wins first, and a blocked one is passed over and isn't moved" {
  usable = Spot { position: vec3(-0.6, 0.0, -5.1) }
  blocked = Spot { position: vec3(0.0, 0.0, -5.4), facing: 1.0 }
  expect try_in(room_with([side_wall], spots: [blocked, usable])).shown().spot == 1

  // The other spot is in reach of the marker, but not of the arc's end.
  made = try_in(room_with([side_wall], spots: [blocked, Spot { ..usable, radius: 0.5 }]))
  made.expect_landed(-0.15, 0.0, -5.1)
  expect made.shown().spot is none and made.shown().facing == 0.0
}

test "the marker glides along a wall as the aim sweeps toward it" {
  heading = F64(each(-11..=11)) / 10.0
  hand = Pose { ..level_hand, turn: turn(heading.to_radians()) }
  made = try_in(room_with([side_wall]), hand: hand)
  expect (made.shown().position - vec3(-0.15, 0.0, made.arc_end().z)).length() <= 0.003
}

// Landing at the foot

test "an aim at a wall lands at its foot, and the arc still ends on the wall" {
  made = try_in(room_with([wall(-3.0)]), Settings { help_reach: each(0.0, 0.6) })
  made.expect_landed(0.0, 0.0, -2.75)
  expect is_near(made.arc_end(), vec3(0.0, 0.81, -3.0), 0.02) and made.shown().facing == 0.0
}

test "a spot in reach of the foot takes the landing" {
  spots = [Spot { position: vec3(0.5, 0.0, -2.5), radius: 0.75, facing: 1.0 }]
  made = try_in(room_with([wall(-3.0)], spots: spots))
  made.expect_landed(0.5, 0.0, -2.5)
  expect made.shown().spot == 0 and made.shown().facing == 1.0
}

test "a spot in reach of the arc's own end wins over one at the foot" {
  spots = [
    Spot { position: vec3(0.0, 0.0, -2.7), radius: 0.2 },
    Spot { position: vec3(1.0, 0.0, -2.5), radius: 1.5 },
  ]

  expect try_in(room_with([wall(-3.0)], spots: spots)).shown().spot == 1
}

test "an aim falls no farther than the help fall" {
  room = room_with([wall(-3.0)])
  try_in(room, hand: pitched(30.0)).expect_refused(:not_walkable)
  try_in(room, Settings { help_fall: each(0.0, 0.8, 0.87) }).expect_refused(:not_walkable)
  try_in(room, Settings { help_fall: 0.88 }).expect_landed(0.0, 0.0, -2.75)
  try_in(room, Settings { help_fall: 10.0 }, hand: pitched(30.0)).expect_landed(0.0, 0.0, -2.75)
}

fn table_from(z: F64) -> Block { block((-1.0, 1.0), (0.0, 0.75), (z, -4.0)) }

test "an aim at a table's edge lands before it, unless it may not step clear" {
  try_in(room_with([table_from(-3.1)])).expect_landed(0.0, 0.0, -2.85)
  try_in(room_with([table_from(-3.1)]), Settings { help_reach: 0.0 }).expect_refused(:not_walkable)
}

test "an aim at the middle of a table falls only once" {
  try_in(room_with([table_from(each(-2.5, -2.9))])).expect_refused(:not_walkable)
}

test "a spot doesn't take an aim that falls on a table" {
  spots = [Spot { position: vec3(0.0, 0.0, -2.2), radius: 1.15 }]
  try_in(room_with([table_from(-2.5)], spots: spots)).expect_refused(:not_walkable)
}

fn stairs() -> List<Block> {
  List.filled_by(10, at => {
    front = -2.7 - 0.28 * F64(at)
    block((-2.0, 2.0), (0.0, 0.18 * F64(at + 1)), (front, front - 0.28))
  })
}

test "an aim at a riser lands on the tread below it" {
  made = try_in(room_of(floor(), stairs()))
  made.expect_landed(0.0, 0.54, -3.29)
  expect made.arc_end().z.is_near(-3.54, 1e-6)
}

// It climbs away at 63 degrees, and the arc hits it about 0.4 m in.
fn bank(foot: F64, bottom: F64 = 0.0) -> List<Triangle> {
  teleport.quad(
    vec3(-9.0, bottom, foot),
    vec3(9.0, bottom, foot),
    vec3(9.0, bottom + 4.0, foot - 2.0),
    vec3(-9.0, bottom + 4.0, foot - 2.0),
  )
}

test "an aim at a steep bank lands at its foot, unless it falls on the bank again" {
  try_in(room_with([], floor() + bank(-4.5))).expect_landed(0.0, 0.0, -4.36)
  try_in(room_with([], floor() + bank(-2.6))).expect_refused(:too_steep)
}

test "an aim backs up no farther than the hand" {
  try_in(room_with([across((1.15, 1.25), (-0.3, -0.4))]), Settings { body_radius: 0.05 })
    .expect_landed(0.0, 0.0, -0.25)

  // It points up at the underside of the floor above, and the hand is exactly the help fall up.
  upstairs = room_with([], floor() + floor(y: 2.2))
  try_in(upstairs, Settings { help_fall: 1.2 }, hand: pitched(each(85.0, 90.0)))
    .expect_landed(0.0, 0.0, -0.2)
}

test "a fall is nudged from a ledge" {
  try_in(room_with([wall(-3.0)], floor(x: (-9.0, 0.1)))).expect_landed(-0.2, 0.0, -2.75)
}

test "a fall that finds no landing leaves the refusal as it was" {
  room = each(
    room_with([wall(-3.0)], floor(z: (-2.0, 9.0))),
    room_with([wall(-3.0)], floor(x: (-0.1, 0.1))),
    room_with([wall(-3.0), across((1.5, 1.6), (-2.0, -3.0))]),
    room_with([wall(-3.0), across((0.0, 0.5), (-2.5, -2.6))]),
  )

  try_in(room).expect_refused(:not_walkable)
}

test "other refusals get no help" {
  try_in(room_with([], floor(z: (-5.0, 9.0)))).expect_refused(:no_ground)
  try_in(room_with([across((1.5, 1.6), (-5.05, -6.0))])).expect_refused(:no_headroom)
  try_in(room_with([], floor(z: (-4.9, 9.0)) + floor(z: (-5.2, -5.05)))).expect_refused(:too_narrow)
}

test "the way goes along the arc and down the fall, and not on to what the arc hit" {
  before = room_with([wall(-3.0)])
  low_door = across((0.0, 0.7), (-2.0, -2.1))
  try_in(before, later: room_with([wall(-3.0), low_door])).expect_landed(0.0, 0.0, -2.75)
  try_in(before, later: room_with([])).expect_landed(0.0, 0.0, -2.75)
  expect try_in(before, later: room_with([wall(-3.0), wall(-2.0)])).outcome
    == :refused(:way_blocked)

  // The spot takes the body out from under a shelf that slides into the fall.
  spots = [Spot { position: vec3(0.6, 0.0, -2.7) }]
  shelf = block((-0.1, 0.1), (0.5, 0.51), (-2.7, -2.8))
  made = try_in(
    room_with([wall(-3.0)], spots: spots),
    later: room_with([wall(-3.0), shelf], spots: spots),
  )

  expect made.shown().spot == 0 and made.outcome == :refused(:way_blocked)
}

// A fixed floor ends at z = -3, where a solid lift begins.
fn lift_at(top: F64, blocks: [Block]) -> Room {
  lift = block((-2.0, 2.0), (top - 0.3, top), (-3.0, -7.0))
  room_with(blocks + [lift], floor(z: (-3.0, 9.0)) + lift.top())
}

test "a landing at the foot of a wall follows a lift, unless another wall appears" {
  top = each(0.24, 0.25, 0.165, 0.1, -0.24)
  made = try_in(lift_at(0.0, [wall(-5.0)]), later: lift_at(top, [wall(-5.0)]))
  expect is_near(made.shown().position, vec3(0.0, 0.0, -4.75), 0.02)
  expect made.outcome is :jumped(marker) and is_near(marker.position, vec3(0.0, top, -4.75), 0.02)

  blocked = try_in(lift_at(0.0, [wall(-5.0)]), later: lift_at(top, [wall(-5.0), wall(-4.1)]))
  expect blocked.outcome == :refused(:way_blocked)
}

// The walk at the move

// The arc comes down in a narrow passage, and the marker is half a meter on, past its end.
const passage = [
  block((-1.0, -0.15), (0.0, 3.0), (-4.0, -5.4)),
  block((0.15, 1.0), (0.0, 3.0), (-4.0, -5.4)),
]

test "whatever comes across the walk during the fade blocks the way, at any height" {
  (y, is_open) = each((0.24, true), (0.26, false), (1.0, false), (1.89, false), (1.91, true))
  made = try_in(room_with(passage), later: room_with(passage + [across((y, y), (-5.2, -5.2))]))
  expect is_near(made.shown().position, vec3(0.0, 0.0, -5.6), 0.02)
  expect made.outcome == if is_open { :jumped(made.shown()) } else { :refused(:way_blocked) }
}

test "so does a gap that opens under the walk" {
  later = room_with(passage, floor(z: (-5.15, 9.0)) + floor(z: (-9.0, -5.25)))
  expect try_in(room_with(passage), later: later).outcome == :refused(:way_blocked)
}

test "a walk follows a lift, along with a curb that's on it" {
  top = each(0.25, 0.1, -0.25)
  (before, after) = (across((0.0, 0.2), (-5.2, -5.25)), across((top, top + 0.2), (-5.2, -5.25)))
  made = try_in(lift_at(0.0, passage + [before]), later: lift_at(top, passage + [after]))
  expect made.outcome is :jumped(marker) and is_near(marker.position, vec3(0.0, top, -5.6), 0.02)
}

test "a walk may go from a fixed floor onto a lift that moves" {
  top = each(0.25, -0.2)
  [before, after] = [0.0, top].map(y => {
    lift = across((y - 0.3, y), (-5.2, -9.0))
    room_with(passage + [lift], floor(z: (-5.2, 9.0)) + lift.top())
  }) else panic("there are two rooms")

  made = try_in(before, later: after)
  expect made.outcome is :jumped(marker) and is_near(marker.position, vec3(0.0, top, -5.6), 0.02)
}

test "there's no new help at the move" {
  made = try_in(room_with([side_wall]), later: room_with([beside((0.09, 0.2))]))
  expect made.outcome == :refused(:too_tight)
}
