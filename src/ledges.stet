// Finds drops near a landing by walking outward from it, and moves the landing away from them.
//
// Walking follows ramps and stairs, and doesn't care how the ground was cut into triangles.

import math { tau }
import vectors { vec3 }
import ./corners { Corners }
import ./geometry { Vec3, toward, up }
import ./pacing { pace_along, pace_to_footing }
import ./refusal { Refusal }
import ./room { Ground, Room, skin }
import ./route { Walked, is_open }
import ./settings { Settings }
import ./walking { can_walk }

const directions: List<Vec3> = List.filled_by(24, at => toward(tau * F64(at) / 24.0))

// Each nudge goes this much farther than it has to, so that a few of them get out of a corner.
const overshoot = 0.003
const most_nudges = 8

// Returns a place near `start` that's the ledge margin away from every drop. That's `start` itself
// if it will do, and is never more than two margins from it, seen from above.
pub fn away_from_ledges(room: Room, start: Ground, settings: Settings) -> Walked fails Refusal {
  claim if succeeds { not is_near_ledge(room, result.ground, settings) }
  claim if not is_near_ledge(room, start, settings) { succeeds and identical(result.ground, start) }
  claim if succeeds and not identical(result.ground, start) {
    (result.ground.point - start.point).xz().length() <= 2.0 * settings.ledge_margin
  }

  pushed_from_ledges(room, start, settings) catch reason {
    if reason is not :too_narrow { fail reason }
    out_of_corner(room, start, settings) else fail reason
  }
}

// Goes straight away from the drops that are near, a few times over.
fn pushed_from_ledges(room: Room, start: Ground, settings: Settings) -> Walked fails Refusal {
  var ground = copy start, trail = List<Vec3>()
  for _ in 0..most_nudges {
    nudge = nudge_needed(room, ground, settings) else return Walked { ground, trail }
    direction = nudge.normalize() else fail :too_narrow
    next = pace_to_footing(room, ground, direction, nudge.length(), settings)

    // The ground may go on under a fence, but the landing mustn't.
    if not is_open(room, next.trail) { fail :too_tight }
    is_near_start = (next.ground.point - start.point).xz().length() <= 2.0 * settings.ledge_margin
    if not is_near_start { fail :too_narrow }
    trail.extend(if trail.is_empty() { next.trail[..] } else { next.trail[1..] })
    ground = next.ground
  }

  fail :too_narrow
}

// In a sharp corner, a push away from one edge is a push toward the other. This remembers every
// brink that it has seen, and tries the nearest place that's clear of them all.
fn out_of_corner(room: Room, start: Ground, settings: Settings) -> Walked? {
  reach = 2.0 * settings.ledge_margin
  var corners = Corners.new(settings.ledge_margin + 2.0 * skin, reach), seen_from = copy start
  for _ in 0..most_nudges {
    for direction in directions {
      // It's taken to be just past the edge, so that it has a direction even from right on that.
      brink = brink_toward(room, seen_from, direction, reach, settings) else continue
      corners.add_brink((brink + direction * skin - start.point).xz())
    }

    next = try walk_to_nearest(room, start, edit corners, settings)
    if not is_near_ledge(room, next.ground, settings) { return next }
    seen_from = next.ground
  }

  none
}

// Passes over the places that are beyond an edge, or have anything in the way.
fn walk_to_nearest(
  room: Room,
  start: Ground,
  edit corners: Corners,
  settings: Settings,
) -> Walked? {
  loop {
    place = try corners.take_nearest()
    direction = vec3(place.x, 0.0, place.y).normalize() else continue
    next = pace_to_footing(room, start, direction, place.length(), settings) catch _ { continue }
    is_reached = (next.ground.point - start.point).xz().length() <= 2.0 * settings.ledge_margin
      and is_open(room, next.trail)
      and can_walk(room, start.point, next.ground.point, settings.headroom, settings)
    if is_reached { return next }
  }
}

pub fn is_near_ledge(room: Room, ground: Ground, settings: Settings) -> Bool {
  nudge_needed(room, ground, settings) is not none
}

// Returns none if no ledge is within the margin. Otherwise it returns points in order along the
// brink of one, on the plane of `ground`. They go on past the margin, to show which way it runs.
pub fn brink_near(room: Room, ground: Ground, settings: Settings) -> List<Vec3>? {
  claim if result is none { not is_near_ledge(room, ground, settings) }

  margin = settings.ledge_margin
  for first, direction in directions {
    invariant has_no_drop(room, ground, first, settings)

    var brink: List<Vec3> = [brink_toward(room, ground, direction, margin, settings) else continue]
    for side in [-1, 1] {
      brink.reverse()
      for turns in 1..=directions.size / 2 {
        next = directions[(first + side * turns).floor_mod(directions.size)]
        brink.push(brink_toward(room, ground, next, 1.5 * margin, settings) else break)
      }
    }

    return brink
  }

  none
}

fn brink_toward(
  room: Room,
  start: Ground,
  direction: Vec3,
  reach: F64,
  settings: Settings,
) -> Vec3? {
  :drop(distance) = pace_along(room, start, direction, reach, settings) else return none
  start.point + (direction - up * (direction.dot(start.normal) / start.normal.y)) * distance
}

// Returns none if no drop is within the margin. The nudge is 0 if the drops around it cancel out.
fn nudge_needed(room: Room, start: Ground, settings: Settings) -> Vec3? {
  claim if has_no_drop(room, start, directions.size, settings) { result is none }

  var away = vec3(0.0, 0.0, 0.0), deepest = 0.0
  for direction in directions {
    if pace_along(room, start, direction, settings.ledge_margin, settings) is :drop(distance) {
      depth = settings.ledge_margin - distance + overshoot
      away -= direction * depth
      deepest = max(deepest, depth)
    }
  }

  if deepest > 0.0 { away.normalize_or_zero() * deepest } else { none }
}

// Whether there's no drop within the margin in the first `count` directions.
spec fn has_no_drop(room: Room, start: Ground, count: Int, settings: Settings) -> Bool {
  every at in 0..min(count, directions.size) {
    pace_along(room, start, directions[at], settings.ledge_margin, settings) is not :drop(_)
  }
}
