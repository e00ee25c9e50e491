// Someone aims in under something low, such as a stair's nosing or a mat.

import random
import teleport { Block, Pose, Room, Settings, Vec3 }
import vectors { vec2, vec3 }
import /src/helpers { between, block, floor, is_near, room_of, room_with, turn, up }
import ./tries { pitched, try_in }

// Each tread overhangs its riser by 2.5 cm.
fn stairs_with_nosings(y: F64 = 0.0) -> Room {
  var blocks = List<Block>()
  for at in 0..10 {
    (front, top) = (-2.0 - 0.28 * F64(at), y + 0.18 * F64(at + 1))
    blocks.push(block((-1.0, 1.0), (y, top), (front, -6.0)))
    blocks.push(block((-1.0, 1.0), (top - 0.03, top), (front + 0.025, front)))
  }

  room_of(floor(y: y), blocks)
}

test "an aim under a stair's nosing steps clear, and is too tight if it may not" {
  made = try_in(stairs_with_nosings(), hand: pitched(-29.0))
  expect is_near(made.arc_end(), vec3(0.0, 0.0, -1.99), 0.02)
    and made.outcome == :jumped(made.shown())

  feet = made.shown().position
  expect (feet.xz() - vec2(0.0, -1.99)).length() <= 0.1
  expect feet.y.is_near(if feet.z > -1.975 { 0.0 } else { 0.18 }, 1e-9)
  try_in(stairs_with_nosings(), Settings { help_reach: 0.0 }, hand: pitched(-29.0))
    .expect_refused(:too_tight)
}

test "a landing on top of a nosing follows stairs that rise or sink" {
  y = each(0.1, -0.1)
  made =
    try_in(stairs_with_nosings(), later: stairs_with_nosings(y), carried: y, hand: pitched(-29.0))
  expect is_near(made.shown().position, vec3(0.0, 0.18, -1.99), 0.01)
  expect made.outcome is :jumped(marker)
    and is_near(marker.position, vec3(0.0, 0.18 + y, -1.99), 0.01)
}

test "the marker never blinks as the aim sweeps up stairs with nosings" {
  room = stairs_with_nosings()
  for hundredths in -3500..=2500 {
    made = try_in(room, hand: pitched(F64(hundredths) / 100.0))
    expect made.aimed.target is some(:marker(marker)) and made.outcome == :jumped(marker)
  }
}

test "an aim under a mat lands on it, and is too tight if it may not step clear" {
  room = Room.new(floor() + floor((-2.0, 2.0), (-3.0, -6.0), 0.01))
  made = try_in(room, hand: pitched(-15.4))
  expect made.arc_end().y.is_near(0.0, 1e-9) and made.outcome == :jumped(made.shown())
  expect is_near(made.shown().position, vec3(0.0, 0.01, -3.01), 0.01)
  try_in(room, Settings { help_reach: 0.0 }, hand: pitched(-15.4)).expect_refused(:too_tight)
}

test "an aim under a table has no headroom" {
  try_in(room_with([block((-1.0, 1.0), (0.7, 0.75), (-4.6, -6.0))])).expect_refused(:no_headroom)
}

test "something low that covers the marker by the move is too tight, with no new help" {
  low = block((-0.1, 0.1), (each(0.0, 0.2), 0.25), (-5.0, -5.2))
  expect try_in(room_with([]), later: room_with([low])).outcome == :refused(:too_tight)
}

// Random overhangs
//
// An arc slips in under something that's no higher than a step, such as a nosing, a mat or a low
// shelf. There may be a roof over it, or a fence on its edge. Each try is judged with none of the
// package's geometry.

const ground = floor((-30.0, 30.0), (-30.0, 30.0))

// A line on the floor, across the way.
data Edge { middle: Vec3, yaw: F64 }

fn Edge.inward(self) -> Vec3 { turn(@yaw).rotate(vec3(0.0, 0.0, -1.0)) }
fn Edge.depth_of(self, point: Vec3) -> F64 { (point - @middle).dot(@inward()) }

// A block that reaches from the edge to this depth.
fn Edge.block(self, depth: F64, y: (F64, F64)) -> Block {
  Block {
    center: @middle + @inward() * (depth / 2.0) + up * ((y.0 + y.1) / 2.0),
    size: vec3(20.0, y.1 - y.0, depth),
    yaw: @yaw,
  }
}

type Extra = open_sky | roof | fence

// Returns what else there was, or none if the arc didn't get under the low thing.
fn aim_under(seed: Int) -> Extra? {
  var rng = random.new(seed)
  settings = Settings { step_height: between(edit rng, 0.05, 0.3) }
  hand = Pose { at: up * 1.2, turn: turn(0.0, between(edit rng, -0.8, 0.5)) }
  end = try_in(Room.new(ground), settings, hand: hand).arc_end()
  top = between(edit rng, 0.003, settings.step_height)
  underside = if rng.chance(0.3) { top } else { top * between(edit rng, 0.5, 1.0) }
  edge = Edge {
    middle: end + vec3(0.0, 0.0, underside * between(edit rng, 0.01, 1.5)),
    yaw: between(edit rng, -1.0, 1.0),
  }

  low = edge.block(2.0, (underside, top))
  is_walkable = rng.chance(0.5)
  var solids: List<Block> = if is_walkable and underside == top { [] } else { [low] }
  extra = Extra.all[rng.below(3)]
  height = settings.step_height + 0.002 + between(edit rng, 0.0, 1.2).powi(2)
  match extra {
    :open_sky => {}
    :roof => solids.push(edge.block(2.0, (height, height + 0.01)))
    :fence => solids.push(edge.block(0.0, (top, top + height)))
  }

  walkable = ground + if is_walkable { low.top() } else { [] }
  made = try_in(room_with(solids, walkable), settings, hand: hand)
  if made.aimed.arc.last() is some(last) and (last - end).length() > 1e-9 { return none }

  match extra {
    :open_sky => {
      marker = made.shown()
      expect made.outcome == :jumped(marker)

      // The feet are on the low thing or before it, and no farther off than its edge.
      is_over_it = edge.depth_of(marker.position) >= 0.0
      expect marker.position.y.is_near(if is_over_it { top } else { 0.0 }, 1e-9)
      expect is_walkable or not is_over_it
      expect (marker.position - end).xz().length() <= edge.depth_of(end) + 0.02
    }
    :roof => expect made.target() == :refused(:no_headroom)
    :fence => expect match made.target() {
      :marker(marker) => edge.depth_of(marker.position) < 0.0
      else => made.target() == :refused(:too_tight)
    }
  }

  extra
}

test "only what's higher than a step takes the headroom, and what's lower is stepped clear of" (
  seed: Int,
) {
  _ = aim_under(seed)
}

test "plenty of arcs get under the low thing, whatever else there is" {
  extras = List.filled_by(300, seed => aim_under(seed))
  expect Extra.all.all(extra => extras.count(each => each == extra) >= 30)
}
