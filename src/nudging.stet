// Moves a landing away from ledges. It's first pushed straight away from them, and if that finds no
// place, corners.stet searches for one.

import ./corners { out_of_corner }
import ./geometry { Vec3 }
import ./ledges { is_near_ledge, nudge_needed }
import ./pacing { pace_to_footing }
import ./refusal { Refusal }
import ./room { Ground, Room }
import ./route { Walked, is_open }
import ./settings { Settings }

// A landing that this many pushes haven't got clear is left to the search.
const most_pushes = 8

// Returns a place near `start` that's the ledge margin away from every drop. That's `start` itself,
// with an empty trail, if it will do. It's never more than two margins from it, seen from above.
pub fn away_from_ledges(room: Room, start: Ground, settings: Settings) -> Walked fails Refusal {
  claim if succeeds { not is_near_ledge(room, result.ground, settings) }
  claim if not is_near_ledge(room, start, settings) { succeeds and identical(result.ground, start) }
  claim if succeeds and not identical(result.ground, start) {
    (result.ground.point - start.point).xz().length() <= 2.0 * settings.ledge_margin
  }

  pushed_from_ledges(room, start, settings) catch reason {
    if reason is not :too_narrow { fail reason }
    out_of_corner(room, start, settings) else fail reason
  }
}

// Goes straight away from the drops that are near, a few times over.
fn pushed_from_ledges(room: Room, start: Ground, settings: Settings) -> Walked fails Refusal {
  var ground = copy start, trail = List<Vec3>()
  for _ in 0..most_pushes {
    nudge = nudge_needed(room, ground, settings) else return Walked { ground, trail }
    direction = nudge.normalize() else fail :too_narrow
    next = pace_to_footing(room, ground, direction, nudge.length(), settings)

    // The ground may go on under a fence, but the landing mustn't.
    if not is_open(room, next.trail) { fail :too_tight }
    is_near_start = (next.ground.point - start.point).xz().length() <= 2.0 * settings.ledge_margin
    if not is_near_start { fail :too_narrow }
    trail.extend(if trail.is_empty() { next.trail[..] } else { next.trail[1..] })
    ground = next.ground
  }

  fail :too_narrow
}
