// Ground that rises during the fade covers the last part of a route. This lifts that part onto the
// ground and leaves the rest where it was, so that whatever else is in the way still is. Nobody
// saw the lifted part go through any opening, so it needs a step's height clear above the ground.

import vectors { vec3 }
import ./geometry { Vec3, up }
import ./room { Ground, Room, skin }
import ./settings { Settings }
import ./sheet { Sheet }

// The route is followed in paces of this length. A leg of over 10 m gets longer ones, which bounds
// the work.
const pace = 0.01
const most_paces = 1000

// Ground that's this near below a point may cut the route before the next one.
const near = 2.0 * pace

const no_floor = -F64.infinity()

// How the ground has moved: it `was` one way at the marker and is `now` another. The `height` is
// how far it rose there or at the arc's end, whichever is more, as the two differ if a boat rocks.
pub data Rise { was: Ground, now: Ground, height: F64 }

// Returns none if something hangs too low over the risen ground. `route[arc_end]` is the point just
// before the arc's hit.
pub fn over_risen_ground(
  room: Room,
  route: [Vec3],
  arc_end: Int,
  rise: Rise,
  settings: Settings,
) -> List<Vec3>? {
  arc = in_paces(route[..arc_end + 1])
  points = arc + in_paces(route[arc_end..])[1..]

  // An arc that hit the very edge of a lift stops just outside it, so this looks at the hit itself.
  var probes = copy points
  if arc is [.., before, end] {
    probes[arc.size - 1] += (end - before).normalize_or_zero() * (2.0 * skin)
  }

  // The allowance keeps rounding from refusing a gap of exactly a step.
  step = settings.step_height - 1e-6

  // The last part goes back from the arc's end for as long as the ground covers it. `tops` has the
  // height up to which the way has to be clear over each point.
  var floors = List.filled(points.size, no_floor), tops = List.filled(points.size, no_floor)
  for at, probe in reverse probes {
    is_last_part = at >= arc.size - 1 or floors[at + 1] > no_floor
    covering = if is_last_part { covering_ground(room, probe, rise) } else { none }
    for found in [flush_ground(room, probe, rise, near), covering] {
      ground = found else continue
      floors[at] = max(floors[at], floor_over(ground))
      if ground.point.y > probe.y { tops[at] = max(tops[at], ground.point.y + step) }
    }

    // The way on from the arc's end was laid out from the ground, which may have brought the gap
    // under a door up to it. So it also needs the height that it would have had on a still floor.
    if at >= arc.size and flush_ground(room, probe, rise, step) is some(ground) {
      height = -depth_under(rise.was, probe)
      tops[at] = max(tops[at], ground.point.y + min(height, step))
    }
  }

  // Each point clears the floors beside it too, so the route is up before it gets to a lift's side.
  // None goes up by much more than a step, however long the paces are.
  lifted = List.filled_by(points.size, at => {
    floor = max(floors[max(at - 1, 0)], max(floors[at], floors[min(at + 1, points.size - 1)]))
    points[at] + up * (floor - points[at].y).clamp(0.0, settings.step_height + 2.0 * near)
  })

  is_clear = every at in 1..lifted.size {
    is_clear_over(room, lifted[at - 1], lifted[at], max(tops[at - 1], tops[at]))
  }

  if is_clear { lifted } else { none }
}

// Whether nothing is over one pace, from its higher end up to `top`.
fn is_clear_over(room: Room, from: Vec3, to: Vec3, top: F64) -> Bool {
  bottom = max(from.y, to.y)
  if top <= bottom or (to - from).xz().length() == 0.0 { return true }
  not room.crosses(Sheet {
    from: vec3(from.x, bottom, from.z),
    to: vec3(to.x, bottom, to.z),
    height: top - bottom,
  })
}

fn in_paces(route: [Vec3]) -> List<Vec3> {
  var points: List<Vec3> = [route[0]]
  for at in 1..route.size {
    (from, to) = (route[at - 1], route[at])
    paces = ((to - from).length() / pace).ceil().to_int_clamped(1, most_paces)
    for done in 1..=paces { points.push(from.mix(to, F64(done) / F64(paces))) }
  }

  points
}

// A floor is the least height at which the route clears some ground.
fn floor_over(ground: Ground) -> F64 {
  ground.point.y + 3.0 * skin + pace * ground.normal.xz().length()
}

fn covering_ground(room: Room, point: Vec3, rise: Rise) -> Ground? {
  (above, below) = (rise.height + skin, near)
  room.ground_near(point + up * ((above - below) / 2.0), (above + below) / 2.0)
}

// A top that's flush with the landing is part of the same lift. That takes in a rim that can't be
// walked on, and a deck that the arc flew over before a spot drew it back. It may be over the
// point, or as far as `below` under it.
fn flush_ground(room: Room, point: Vec3, rise: Rise, below: F64) -> Ground? {
  depth = depth_under(rise.now, point)
  if depth < -below or depth_under(rise.was, point) > skin { return none }

  (top, above) = (point + up * depth, point + up * (depth + 2.0 * skin))
  is_flush = room.first_hit(above, top - up * skin) is some(hit) and hit.point().y < above.y
  if is_flush { Ground { ..rise.now, point: top } } else { none }
}

// Returns how far a point is straight below the plane of some gentle ground.
fn depth_under(ground: Ground, point: Vec3) -> F64 {
  (ground.point - point).dot(ground.normal) / ground.normal.y
}
