// Finds drops near a landing by walking outward from it, and moves the landing away from them.
//
// Walking follows ramps and stairs, and doesn't care how the ground was cut into triangles.

import math { tau }
import vectors { vec3 }
import ./corners { Corners }
import ./footing { is_gentle }
import ./geometry { Vec3, toward, up }
import ./refusal { Refusal }
import ./room { Ground, Room, skin }
import ./route { is_open }
import ./settings { Settings }
import ./walking { can_walk }

const directions: List<Vec3> = List.filled_by(24, at => toward(tau * F64(at) / 24.0))

// A gap that's narrower than this may be stepped over.
const longest_pace = 0.05

// How many paces ahead to look for the foot of a step. That's more than a stair's tread.
const paces_per_step = 8

// Each nudge goes this much farther than it has to, so that a few of them get out of a corner.
const overshoot = 0.003
const most_nudges = 8

// It's too steep if it ends on a steep face. A drop holds how far the walk got.
type Walk = arrived(Nudged) | too_steep | wall | drop(F64)

// The trail is the way that was walked to get there, at knee height. It's empty if nobody moved.
pub data Nudged { ground: Ground, trail: List<Vec3> }

// Returns a place near `start` that's the ledge margin away from every drop. That's `start` itself
// if it will do, and is never more than two margins from it, seen from above.
pub fn away_from_ledges(room: Room, start: Ground, settings: Settings) -> Nudged fails Refusal {
  claim if succeeds { not is_near_ledge(room, result.ground, settings) }
  claim if not is_near_ledge(room, start, settings) { succeeds and identical(result.ground, start) }
  claim if succeeds and not identical(result.ground, start) {
    (result.ground.point - start.point).xz().length() <= 2.0 * settings.ledge_margin
  }

  pushed_from_ledges(room, start, settings) catch reason {
    if reason is not :too_narrow { fail reason }
    out_of_corner(room, start, settings) else fail reason
  }
}

// Goes straight away from the drops that are near, a few times over.
fn pushed_from_ledges(room: Room, start: Ground, settings: Settings) -> Nudged fails Refusal {
  var ground = copy start, trail = List<Vec3>()
  for _ in 0..most_nudges {
    nudge = nudge_needed(room, ground, settings) else return Nudged { ground, trail }
    direction = nudge.normalize() else fail :too_narrow
    next = walk_to_footing(room, ground, direction, nudge.length(), settings)

    // The ground may go on under a fence, but the landing mustn't.
    if not is_open(room, next.trail) { fail :too_tight }
    is_near_start = (next.ground.point - start.point).xz().length() <= 2.0 * settings.ledge_margin
    if not is_near_start { fail :too_narrow }
    trail.extend(if trail.is_empty() { next.trail[..] } else { next.trail[1..] })
    ground = next.ground
  }

  fail :too_narrow
}

// In a sharp corner, a push away from one edge is a push toward the other. This remembers every
// brink that it has seen, and tries the nearest place that's clear of them all.
fn out_of_corner(room: Room, start: Ground, settings: Settings) -> Nudged? {
  reach = 2.0 * settings.ledge_margin
  var corners = Corners.new(settings.ledge_margin + 2.0 * skin, reach), seen_from = copy start
  for _ in 0..most_nudges {
    for direction in directions {
      // It's taken to be just past the edge, so that it has a direction even from right on that.
      brink = brink_toward(room, seen_from, direction, reach, settings) else continue
      corners.add_brink((brink + direction * skin - start.point).xz())
    }

    next = try walk_to_nearest(room, start, edit corners, settings)
    if not is_near_ledge(room, next.ground, settings) { return next }
    seen_from = next.ground
  }

  none
}

// Passes over the places that are beyond an edge, or have anything in the way.
fn walk_to_nearest(
  room: Room,
  start: Ground,
  edit corners: Corners,
  settings: Settings,
) -> Nudged? {
  loop {
    place = try corners.take_nearest()
    direction = vec3(place.x, 0.0, place.y).normalize() else continue
    next = walk_to_footing(room, start, direction, place.length(), settings) catch _ { continue }
    is_reached = (next.ground.point - start.point).xz().length() <= 2.0 * settings.ledge_margin
      and is_open(room, next.trail)
      and can_walk(room, start.point, next.ground.point, settings.headroom, settings)
    if is_reached { return next }
  }
}

// A walk that would end on the side of a groove or a step goes on to the ground beyond it.
fn walk_to_footing(
  room: Room,
  start: Ground,
  direction: Vec3,
  distance: F64,
  settings: Settings,
) -> Nudged fails Refusal {
  for extra in 0..=paces_per_step {
    match walk(room, start, direction, distance + F64(extra) * longest_pace, settings) {
      :arrived(next) => return next
      :too_steep => {}
      :wall => fail :too_tight
      :drop(_) => fail :too_narrow
    }
  }

  fail :too_tight
}

pub fn is_near_ledge(room: Room, ground: Ground, settings: Settings) -> Bool {
  nudge_needed(room, ground, settings) is not none
}

// Returns none if no ledge is within the margin. Otherwise it returns points in order along the
// brink of one, on the plane of `ground`. They go on past the margin, to show which way it runs.
pub fn brink_near(room: Room, ground: Ground, settings: Settings) -> List<Vec3>? {
  claim if result is none { not is_near_ledge(room, ground, settings) }

  margin = settings.ledge_margin
  for first, direction in directions {
    invariant has_no_drop(room, ground, first, settings)

    var brink: List<Vec3> = [brink_toward(room, ground, direction, margin, settings) else continue]
    for side in [-1, 1] {
      brink.reverse()
      for turns in 1..=directions.size / 2 {
        next = directions[(first + side * turns).floor_mod(directions.size)]
        brink.push(brink_toward(room, ground, next, 1.5 * margin, settings) else break)
      }
    }

    return brink
  }

  none
}

fn brink_toward(
  room: Room,
  start: Ground,
  direction: Vec3,
  reach: F64,
  settings: Settings,
) -> Vec3? {
  :drop(distance) = walk(room, start, direction, reach, settings) else return none
  start.point + (direction - up * (direction.dot(start.normal) / start.normal.y)) * distance
}

// Returns none if no drop is within the margin. The nudge is 0 if the drops around it cancel out.
fn nudge_needed(room: Room, start: Ground, settings: Settings) -> Vec3? {
  claim if has_no_drop(room, start, directions.size, settings) { result is none }

  var away = vec3(0.0, 0.0, 0.0), deepest = 0.0
  for direction in directions {
    if walk(room, start, direction, settings.ledge_margin, settings) is :drop(distance) {
      depth = settings.ledge_margin - distance + overshoot
      away -= direction * depth
      deepest = max(deepest, depth)
    }
  }

  if deepest > 0.0 { away.normalize_or_zero() * deepest } else { none }
}

// Whether there's no drop within the margin in the first `count` directions.
spec fn has_no_drop(room: Room, start: Ground, count: Int, settings: Settings) -> Bool {
  every at in 0..min(count, directions.size) {
    walk(room, start, directions[at], settings.ledge_margin, settings) is not :drop(_)
  }
}

fn rise_per_pace(settings: Settings) -> F64 {
  max(settings.step_height, longest_pace * settings.max_slope_degrees.to_radians().tan()) + skin
}

// Stairs may be steeper than a slope, up to 45 degrees.
fn stair_gradient(settings: Settings) -> F64 {
  max(1.0, settings.max_slope_degrees.to_radians().tan())
}

// Whether `to` is no farther below `from` than stairs would go in this distance.
fn is_within_stairs(from: Vec3, to: Ground, distance: F64, settings: Settings) -> Bool {
  from.y - to.point.y <= distance * stair_gradient(settings) + skin
}

// Follows the ground along a level unit vector.
fn walk(room: Room, start: Ground, direction: Vec3, distance: F64, settings: Settings) -> Walk {
  paces = (distance / longest_pace).ceil().to_int() else panic("a walk is a few meters at most")
  pace = distance / F64(paces)
  rise = rise_per_pace(settings)

  // On a steep face there's no ground to stand on, and `here` stays at the height of the last that
  // there was. So the walk goes on over a lip or a groove, and finds any drop behind it.
  var here = start.point, ground: Ground? = start
  var trail: List<Vec3> = [here + up * rise]
  for done in 0..paces {
    ahead = here + direction * pace
    match room.ground_near(ahead, rise) {
      some(next) if not is_over_brink(room, here, next, direction, pace, settings) => {
        (here, ground) = if is_gentle(next, settings) {
          (next.point, some(next))
        } else {
          (ahead, none)
        }
      }

      // Nobody falls where the ground ends at a wall, or at a bank that's higher than a step.
      _ if not is_open(room, trail + [ahead + up * rise]) => return :wall
      _ => return :drop(F64(done) * pace + distance_to_edge(room, here, direction, pace, settings))
    }

    // The trail stays up until it's past a step down, or a curb at the top would count as a wall.
    trail.push(vec3(here.x, max(here.y, ahead.y) + rise, here.z))
  }

  if ground is some(end) { :arrived(Nudged { ground: end, trail }) } else { :too_steep }
}

// Whether a pace from `here` to `next` is the start of a drop, though it's no deeper than a step.
pub fn is_over_brink(
  room: Room,
  here: Vec3,
  next: Ground,
  direction: Vec3,
  pace: F64,
  settings: Settings,
) -> Bool {
  if is_gentle(next, settings) {
    return not is_within_stairs(here, next, pace, settings)
      and not is_step_down(room, here, direction, settings)
  }

  // A walk may run along a bevel, so this looks straight down the face.
  downhill = vec3(next.normal.x, 0.0, next.normal.z).normalize_or_zero()
  is_falling = next.point.y < here.y - skin or downhill.dot(direction) > 0.0
  is_falling and not is_step_down(room, here + direction * pace, downhill, settings)
}

// Where the ground falls away from `brink`, says whether that's only a step. It's the top of a
// cliff if there's no tread below it, or if the treads are narrower than they are high.
fn is_step_down(room: Room, brink: Vec3, direction: Vec3, settings: Settings) -> Bool {
  rise = rise_per_pace(settings)
  var tread: F64? = none
  for paces in 1..=paces_per_step {
    distance = F64(paces) * longest_pace
    ahead = brink + direction * distance
    match room.ground_near(vec3(ahead.x, tread else brink.y, ahead.z), rise) {
      some(next) if is_within_stairs(brink - up * rise, next, distance, settings) => {
        if not is_gentle(next, settings) { continue }
        if is_within_stairs(brink, next, distance, settings) { return true }
        tread = next.point.y
      }

      // A gutter along a wall may be as narrow as it likes.
      _ => return room.is_blocked(brink + up * rise, ahead + up * rise)
    }
  }

  tread is not none
}

// Finds the edge within one pace, to under a millimeter, so that the marker glides and doesn't hop.
fn distance_to_edge(room: Room, from: Vec3, direction: Vec3, pace: F64, settings: Settings) -> F64 {
  rise = rise_per_pace(settings)
  var safe = 0.0, beyond = pace
  for _ in 0..6 {
    middle = (safe + beyond) / 2.0
    found = room.ground_near(from + direction * middle, rise)
    if found is some(ground)
        and is_gentle(ground, settings)
        and is_within_stairs(from, ground, middle, settings) {
      safe = middle
    } else {
      beyond = middle
    }
  }

  safe
}
