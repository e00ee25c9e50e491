// Someone aims near a sharp corner of the ground, such as a boat's bow.

import math { pi }
import random
import teleport { Block, Room, Settings, Triangle }
import vectors { vec2, vec3 }
import /src/helpers { between, block, floor, is_near, room_with }
import ./tries { try_down_at, try_in }

// The deck is one triangle, whose tip is a little to one side of the arc.
fn bow(tip: F64, half_width: F64, y: F64 = 0.0, blocks: [Block] = []) -> Room {
  (middle, side) = (vec3(0.05, y, tip + 10.0), vec3(half_width, 0.0, 0.0))
  room_with(blocks, [Triangle { a: vec3(0.05, y, tip), b: middle - side, c: middle + side }])
}

test "an aim near a boat's bow is nudged, with help or without" {
  (tip, half_width) = each((-5.8, 4.0), (-6.1, 2.68))
  settings = each(Settings {}, Settings { help_reach: 0.0, help_fall: 0.0 })
  made = try_in(bow(tip, half_width), settings)
  expect made.outcome is :jumped(marker) and marker == made.shown()

  feet = made.shown().position
  to_edge =
    vec2(-10.0, half_width).normalize_or_zero().dot(vec2((feet.x - 0.05).abs(), feet.z - tip))
  expect to_edge >= 0.29 and (feet - vec3(0.0, 0.0, -5.1)).length() <= 0.6
}

test "a nudge out of a bow follows the deck as it rises" {
  made = try_in(bow(-6.1, 2.68), later: bow(-6.1, 2.68, 0.2), carried: 0.2)
  expect is_near(made.shown().position, vec3(0.05, 0.0, -4.94), 0.01)
  expect made.outcome is :jumped(marker) and is_near(marker.position, vec3(0.05, 0.2, -4.94), 0.01)
}

test "a nudge out of a bow that ends beside a post is too tight" {
  post = block((0.04, 0.06), (0.0, 2.0), (-4.72, -4.7))
  try_in(bow(-6.1, 2.68, blocks: [post]), Settings { help_reach: 0.0 }).expect_refused(:too_tight)
}

test "a plank is still too narrow" {
  try_in(room_with([], floor((-0.25, 0.25), (-9.0, 4.0)))).expect_refused(:too_narrow)
}

// Random corners
//
// Someone points straight down near a corner of a deck that's one triangle. The good places on it
// make a smaller triangle, so each try is judged by its distance from that.

type Point = vectors.Vec2<F64>

const margin = 0.3

fn heading(angle: F64) -> Point { vec2(angle.cos(), angle.sin()) }

// Returns how far a point is from the outline of a triangle.
fn to_edge(corners: [Point], point: Point) -> F64 {
  var least = F64.infinity()
  for at, from in corners {
    edge = corners[(at + 1) % 3] - from
    share = ((point - from).dot(edge) / edge.length_squared()).clamp(0.0, 1.0)
    least = min(least, (from + edge * share - point).length())
  }

  least
}

// Returns whether the aim got a marker.
fn aim_in_corner(seed: Int) -> Bool {
  var rng = random.new(seed)

  // The largest circle on the deck is around the origin, and may have little room to spare, or
  // none.
  spare = between(edit rng, 0.07, 1.5).powi(2)
  radius = if rng.chance(0.9) { margin + spare } else { between(edit rng, 0.1, 0.29) }
  half = (15.0 + between(edit rng, 0.0, 6.0).powi(2)).to_radians()
  (axis, other) = (between(edit rng, -pi, pi), (pi / 2.0 - half) / 2.0)
  corners = [
    heading(axis) / half.sin(),
    heading(axis + pi / 2.0 + other) / other.sin(),
    heading(axis - pi / 2.0 - other) / other.sin(),
  ].map(corner => corner * radius)

  gradient = heading(between(edit rng, -pi, pi)) * if rng.chance(0.5) { 0.0 } else { 0.3 }
  [a, b, c] = corners.map(at => vec3(at.x, gradient.dot(at), at.y)) else panic("there are three")

  // The aim is between the tip and a little way past the first good place, and often on an edge.
  depth = between(edit rng, 0.001, min(1.2 * margin, radius) / half.sin())
  side = between(edit rng, -1.1, 1.1).clamp(-0.9999, 0.9999) * depth * half.tan()
  aim = corners[0] - heading(axis) * depth + heading(axis + pi / 2.0) * side
  if to_edge(corners, aim) >= margin { return false }

  settings = if rng.chance(0.5) {
    Settings {}
  } else {
    Settings { help_reach: 0.0, help_fall: 0.0 }
  }

  made =
    try_down_at(Room.new([Triangle { a, b, c }]), vec3(aim.x, gradient.dot(aim), aim.y), settings)
  :marker(marker) = made.target() else {
    good = corners.map(corner => corner * (1.0 - margin / radius))
    expect made.target() == :refused(:too_narrow)
    expect radius < margin or to_edge(good, aim) > 0.5
    return false
  }

  feet = marker.position.xz()
  expect to_edge(corners, feet) >= 0.99 * margin and (feet - aim).length() <= 2.0 * margin
  expect marker.position.y.is_near(gradient.dot(feet), 1e-9)
  expect made.outcome == :jumped(marker)
  true
}

test "in a corner of 30 degrees or more, an aim is nudged if a good place is within 50 cm" (
  seed: Int,
) {
  _ = aim_in_corner(seed)
}

test "plenty of aims in corners are nudged, and plenty aren't" {
  expect 100 <= List.filled_by(400, seed => aim_in_corner(seed)).count(each => each) <= 350
}
