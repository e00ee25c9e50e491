// The walk that looks for drops, and that a nudge goes by. It follows ramps and stairs in paces of
// 5 cm, doesn't care how the ground was cut into triangles, and says how far off a drop is.
//
// It runs dozens of times a frame, so it only feels the ground, and only looks for a wall where
// that ends. To ask whether a person could really walk a line, use walking.stet. The two give
// different answers on purpose: this one goes on under a rail, to find the drop behind it.

import vectors { vec3 }
import ./brink { is_over_brink, is_within_stairs, longest_pace, paces_per_step, rise_per_pace }
import ./footing { is_gentle }
import ./geometry { Vec3, up }
import ./refusal { Refusal }
import ./room { Ground, Room }
import ./route { Walked, is_open }
import ./settings { Settings }

// It's too steep if it ends on a steep face. A drop holds how far the walk got.
pub type Paced = arrived(Walked) | too_steep | wall | drop(F64)

// Follows the ground along a level unit vector. The trail is as high as one pace can climb, which
// is knee height unless the step is very low or the slope's limit very steep.
pub fn pace_along(
  room: Room,
  start: Ground,
  direction: Vec3,
  distance: F64,
  settings: Settings,
) -> Paced {
  paces = (distance / longest_pace).ceil().to_int() else panic("a walk is a few meters at most")
  pace = distance / F64(paces)
  rise = rise_per_pace(settings)

  // On a steep face there's no ground to stand on, and `here` stays at the height of the last that
  // there was. So the walk goes on over a lip or a groove, and finds any drop behind it.
  var here = start.point, ground: Ground? = start
  var trail: List<Vec3> = [here + up * rise]
  for done in 0..paces {
    ahead = here + direction * pace
    match room.ground_near(ahead, rise) {
      some(next) if not is_over_brink(room, here, next, direction, pace, settings) => {
        (here, ground) = if is_gentle(next, settings) {
          (next.point, some(next))
        } else {
          (ahead, none)
        }
      }

      // Nobody falls where the ground ends at a wall, or at a bank that's higher than a step.
      _ if not is_open(room, trail + [ahead + up * rise]) => return :wall
      _ => return :drop(F64(done) * pace + distance_to_edge(room, here, direction, pace, settings))
    }

    // The trail stays up until it's past a step down, or a curb at the top would count as a wall.
    trail.push(vec3(here.x, max(here.y, ahead.y) + rise, here.z))
  }

  if ground is some(end) { :arrived(Walked { ground: end, trail }) } else { :too_steep }
}

// A walk that would end on the side of a groove or a step goes on to the ground beyond it.
pub fn pace_to_footing(
  room: Room,
  start: Ground,
  direction: Vec3,
  distance: F64,
  settings: Settings,
) -> Walked fails Refusal {
  for extra in 0..=paces_per_step {
    match pace_along(room, start, direction, distance + F64(extra) * longest_pace, settings) {
      :arrived(next) => return next
      :too_steep => {}
      :wall => fail :too_tight
      :drop(_) => fail :too_narrow
    }
  }

  fail :too_tight
}

// Finds the edge within one pace, to under a millimeter, so that the marker glides and doesn't hop.
fn distance_to_edge(room: Room, from: Vec3, direction: Vec3, pace: F64, settings: Settings) -> F64 {
  rise = rise_per_pace(settings)
  var safe = 0.0, beyond = pace
  for _ in 0..6 {
    middle = (safe + beyond) / 2.0
    found = room.ground_near(from + direction * middle, rise)
    if found is some(ground)
        and is_gentle(ground, settings)
        and is_within_stairs(from, ground, middle, settings) {
      safe = middle
    } else {
      beyond = middle
    }
  }

  safe
}
