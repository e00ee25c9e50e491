// Tells a step down from the start of a drop. The walks in pacing.stet and walking.stet both go by
// this.

import vectors { vec3 }
import ./footing { is_gentle }
import ./geometry { Vec3, up }
import ./room { Ground, Room, skin }
import ./settings { Settings }

// A gap that's narrower than this may be stepped over.
pub const longest_pace = 0.05

// How many paces ahead to look for the foot of a step. That's more than a stair's tread.
pub const paces_per_step = 8

// Whether a pace from `here` to `next` is the start of a drop, though it's no deeper than a step.
pub fn is_over_brink(
  room: Room,
  here: Vec3,
  next: Ground,
  direction: Vec3,
  pace: F64,
  settings: Settings,
) -> Bool {
  if is_gentle(next, settings) {
    return not is_within_stairs(here, next, pace, settings)
      and not is_step_down(room, here, direction, settings)
  }

  // A walk may run along a bevel, so this looks straight down the face.
  downhill = vec3(next.normal.x, 0.0, next.normal.z).normalize_or_zero()
  is_falling = next.point.y < here.y - skin or downhill.dot(direction) > 0.0
  is_falling and not is_step_down(room, here + direction * pace, downhill, settings)
}

// Where the ground falls away from `brink`, says whether that's only a step. It's the top of a
// cliff if there's no tread below it, or if the treads are narrower than they are high.
fn is_step_down(room: Room, brink: Vec3, direction: Vec3, settings: Settings) -> Bool {
  rise = rise_per_pace(settings)
  var tread: F64? = none
  for paces in 1..=paces_per_step {
    distance = F64(paces) * longest_pace
    ahead = brink + direction * distance
    match room.ground_near(vec3(ahead.x, tread else brink.y, ahead.z), rise) {
      some(next) if is_within_stairs(brink - up * rise, next, distance, settings) => {
        if not is_gentle(next, settings) { continue }
        if is_within_stairs(brink, next, distance, settings) { return true }
        tread = next.point.y
      }

      // A gutter along a wall may be as narrow as it likes.
      _ => return room.is_blocked(brink + up * rise, ahead + up * rise)
    }
  }

  tread is not none
}

pub fn rise_per_pace(settings: Settings) -> F64 {
  max(settings.step_height, longest_pace * settings.max_slope_degrees.to_radians().tan()) + skin
}

// Stairs may be steeper than a slope, up to 45 degrees.
fn stair_gradient(settings: Settings) -> F64 {
  max(1.0, settings.max_slope_degrees.to_radians().tan())
}

// Whether `to` is no farther below `from` than stairs would go in this distance.
pub fn is_within_stairs(from: Vec3, to: Ground, distance: F64, settings: Settings) -> Bool {
  from.y - to.point.y <= distance * stair_gradient(settings) + skin
}
