// Finds drops near a landing, by pacing outward from it in every direction.

import math { tau }
import vectors { vec3 }
import ./geometry { Vec3, toward, up }
import ./pacing { pace_along }
import ./room { Ground, Room }
import ./settings { Settings }

pub const directions: List<Vec3> = List.filled_by(24, at => toward(tau * F64(at) / 24.0))

// Each nudge goes this much farther than it has to, so that a few of them get out of a corner.
const overshoot = 0.003

pub fn is_near_ledge(room: Room, ground: Ground, settings: Settings) -> Bool {
  nudge_needed(room, ground, settings) is not none
}

// Returns none if no ledge is within the margin. Otherwise it returns points in order along the
// brink of one, on the plane of `ground`. They go on past the margin, to show which way it runs.
pub fn brink_near(room: Room, ground: Ground, settings: Settings) -> List<Vec3>? {
  claim if result is none { not is_near_ledge(room, ground, settings) }

  margin = settings.ledge_margin
  for first, direction in directions {
    invariant has_no_drop(room, ground, first, settings)

    var brink: List<Vec3> = [brink_toward(room, ground, direction, margin, settings) else continue]
    for side in [-1, 1] {
      brink.reverse()
      for turns in 1..=directions.size / 2 {
        next = directions[(first + side * turns).floor_mod(directions.size)]
        brink.push(brink_toward(room, ground, next, 1.5 * margin, settings) else break)
      }
    }

    return brink
  }

  none
}

// Returns the brink of the first drop in this direction, on the plane of `start`.
pub fn brink_toward(
  room: Room,
  start: Ground,
  direction: Vec3,
  reach: F64,
  settings: Settings,
) -> Vec3? {
  :drop(distance) = pace_along(room, start, direction, reach, settings) else return none
  start.point + (direction - up * (direction.dot(start.normal) / start.normal.y)) * distance
}

// Returns none if no drop is within the margin. The nudge is 0 if the drops around it cancel out.
pub fn nudge_needed(room: Room, start: Ground, settings: Settings) -> Vec3? {
  claim if has_no_drop(room, start, directions.size, settings) { result is none }

  var away = vec3(0.0, 0.0, 0.0), deepest = 0.0
  for direction in directions {
    if pace_along(room, start, direction, settings.ledge_margin, settings) is :drop(distance) {
      depth = settings.ledge_margin - distance + overshoot
      away -= direction * depth
      deepest = max(deepest, depth)
    }
  }

  if deepest > 0.0 { away.normalize_or_zero() * deepest } else { none }
}

// Whether there's no drop within the margin in the first `count` directions.
spec fn has_no_drop(room: Room, start: Ground, count: Int, settings: Settings) -> Bool {
  every at in 0..min(count, directions.size) {
    pace_along(room, start, directions[at], settings.ledge_margin, settings) is not :drop(_)
  }
}
