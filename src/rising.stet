// Ground that rises during the fade covers the last part of a route. This lifts that part onto the
// ground and leaves the rest where it was, so that whatever else is in the way still is.

import ./geometry { Vec3, up }
import ./room { Ground, Room, skin }
import ./settings { Settings }

// The route is followed in paces of this length. A leg of over 10 m gets longer ones, which bounds
// the work.
const pace = 0.01
const most_paces = 1000

// Ground that's this near below a point may cut the route before the next one.
const near = 2.0 * pace

const no_floor = -F64.infinity()

// How the ground has moved: it `was` one way at the marker and is `now` another. The `height` is
// how far it rose there or at the arc's end, whichever is more, as the two differ if a boat rocks.
pub data Rise { was: Ground, now: Ground, height: F64 }

// `route[arc_end]` is the point just before the arc's hit.
pub fn over_risen_ground(
  room: Room,
  route: [Vec3],
  arc_end: Int,
  rise: Rise,
  settings: Settings,
) -> List<Vec3> {
  arc = in_paces(route[..arc_end + 1])
  points = arc + in_paces(route[arc_end..])[1..]

  // An arc that hit the very edge of a lift stops just outside it, so this looks at the hit itself.
  var probes = copy points
  if arc is [.., before, end] {
    probes[arc.size - 1] += (end - before).normalize_or_zero() * (2.0 * skin)
  }

  // The last part goes back from the arc's end for as long as the ground covers it.
  var floors = List.filled(points.size, no_floor)
  for at, probe in reverse probes {
    floors[at] = floor_in_plane(room, probe, rise)
    is_last_part = at >= arc.size - 1 or floors[at + 1] > no_floor
    if is_last_part {
      floors[at] = max(floors[at], floor_of_ground(room, probe, rise))
    }
  }

  // Each point clears the floors beside it too, so the route is up before it gets to a lift's side.
  // None goes up by much more than a step, however long the paces are.
  List.filled_by(points.size, at => {
    floor = max(floors[max(at - 1, 0)], max(floors[at], floors[min(at + 1, points.size - 1)]))
    points[at] + up * (floor - points[at].y).clamp(0.0, settings.step_height + 2.0 * near)
  })
}

fn in_paces(route: [Vec3]) -> List<Vec3> {
  var points: List<Vec3> = [route[0]]
  for at in 1..route.size {
    (from, to) = (route[at - 1], route[at])
    paces = ((to - from).length() / pace).ceil().to_int_clamped(1, most_paces)
    for done in 1..=paces { points.push(from.mix(to, F64(done) / F64(paces))) }
  }

  points
}

// A floor is the least height at which the route clears some ground.
fn floor_over(ground: Ground) -> F64 {
  ground.point.y + 3.0 * skin + pace * ground.normal.xz().length()
}

fn floor_of_ground(room: Room, point: Vec3, rise: Rise) -> F64 {
  (above, below) = (rise.height + skin, near)
  ground = room.ground_near(point + up * ((above - below) / 2.0), (above + below) / 2.0)
  ground.map(floor_over) else no_floor
}

// A top that's flush with the landing is part of the same lift. That takes in a rim that can't be
// walked on, and a deck that the arc flew over before a spot drew it back.
fn floor_in_plane(room: Room, point: Vec3, rise: Rise) -> F64 {
  depth = depth_under(rise.now, point)
  if depth < -near or depth_under(rise.was, point) > skin { return no_floor }

  (top, above) = (point + up * depth, point + up * (depth + 2.0 * skin))
  is_flush = room.first_hit(above, top - up * skin) is some(hit) and hit.point().y < above.y
  if is_flush { floor_over(Ground { ..rise.now, point: top }) } else { no_floor }
}

// Returns how far a point is straight below the plane of some gentle ground.
fn depth_under(ground: Ground, point: Vec3) -> F64 {
  (ground.point - point).dot(ground.normal) / ground.normal.y
}
