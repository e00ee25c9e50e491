// Ground that rises during the fade covers the last part of a route. This lifts that part onto the
// ground and leaves the rest where it was, so that whatever else is in the way still is. Nobody
// saw the lifted part go through any opening, so it needs a step's height clear above the ground.

import vectors { vec3 }
import ./geometry { Vec3, up }
import ./room { Ground, Room, skin }
import ./settings { Settings }
import ./sheet { Sheet }

// The route is followed in paces of this length. A leg of over 10 m gets longer ones, which bounds
// the work.
const pace = 0.01
const most_paces = 1000

// Ground that's this near below a point may cut the route before the next one.
const near = 2.0 * pace

// A route is kept this far above the ground. An obstacle may stand a skin above that, a leg reaches
// a skin past its end, and the third skin is to spare.
const clearance = 3.0 * skin

// No point is lifted by more than a step and this, however long the paces are. These 4 cm leave
// room for the clearance, and for a floor that's a pace or two farther up a slope.
const most_extra_lift = 2.0 * near

// It's lower than any height, so it never wins a `max`.
const no_height = -F64.infinity()

// How the ground has moved: it `was` one way at the marker and is `now` another. The `height` is
// how far it rose there or at the arc's end, whichever is more, as the two differ if a boat rocks.
pub data Rise { was: Ground, now: Ground, height: F64 }

// A route in paces, with the risen ground that was found along it.
pub type RisenRoute {
  waypoints: List<Waypoint>,
  // Those before this one aren't near any risen ground, so they needn't be lifted or checked.
  start: Int,
  // How many lead to the arc's end. The rest go on from there to the marker.
  arc_size: Int,
  rise: Rise,
  step_height: F64,
}

// The `floor` is the least height at which the route clears the ground at this point, and
// `buried_to` is the height of any ground that has risen over it.
data Waypoint { point: Vec3, floor: F64 = no_height, buried_to: F64 = no_height }

// Finding the risen ground

// `route[arc_end]` is the point just before the arc's hit.
pub fn RisenRoute.new(
  room: Room,
  route: [Vec3],
  arc_end: Int,
  rise: Rise,
  settings: Settings,
) -> RisenRoute {
  var arc = in_paces(route[..arc_end + 1]), onward = in_paces(route[arc_end..])
  find_ground_along(room, edit arc, rise)
  for edit waypoint in onward[1..] { waypoint.find_ground(room, rise) }

  arc_size = arc.size
  first_met = arc.find_where(waypoint => waypoint.floor > no_height) else arc_size
  arc.extend(onward[1..])
  RisenRoute {
    waypoints: arc,
    start: max(first_met - 1, 0),
    arc_size,
    rise,
    step_height: settings.step_height,
  }
}

// Ground that only covers the arc counts if it goes back from the arc's end without a break. Any
// other is a separate thing that has got in the way.
fn find_ground_along(room: Room, edit arc: [Waypoint], rise: Rise) {
  // An arc that hit the very edge of a lift stops just outside it, so this looks at the hit itself.
  [.., before, end] = arc else panic("a route has the head and the hand")
  var hit = Waypoint {
    point: end.point + (end.point - before.point).normalize_or_zero() * (2.0 * skin),
  }

  hit.find_ground(room, rise)
  arc[arc.size - 1] = Waypoint { ..hit, point: end.point }

  for at in reverse 0..arc.size - 1 {
    is_unbroken = arc[at + 1].floor > no_height
    if is_unbroken {
      arc[at].find_ground(room, rise)
    } else {
      arc[at].find_flush_ground(room, rise)
    }
  }
}

fn Waypoint.find_ground(edit self, room: Room, rise: Rise) {
  @find_flush_ground(room, rise)
  if covering_ground(room, @point, rise) is some(ground) { @add_ground(ground) }
}

fn Waypoint.find_flush_ground(edit self, room: Room, rise: Rise) {
  if flush_ground(room, @point, rise, near) is some(ground) { @add_ground(ground) }
}

fn Waypoint.add_ground(edit self, ground: Ground) {
  // The ground may slope up for a pace before it's next looked at.
  @floor = max(@floor, ground.point.y + clearance + pace * ground.normal.xz().length())
  if ground.point.y > @point.y { @buried_to = max(@buried_to, ground.point.y) }
}

fn in_paces(route: [Vec3]) -> List<Waypoint> {
  var waypoints: List<Waypoint> = [Waypoint { point: route[0] }]
  for at in 1..route.size {
    (from, to) = (route[at - 1], route[at])
    paces = ((to - from).length() / pace).ceil().to_int_clamped(1, most_paces)
    for done in 1..=paces {
      waypoints.push(Waypoint { point: from.mix(to, F64(done) / F64(paces)) })
    }
  }

  waypoints
}

fn covering_ground(room: Room, point: Vec3, rise: Rise) -> Ground? {
  (above, below) = (rise.height + skin, near)
  room.ground_near(point + up * ((above - below) / 2.0), (above + below) / 2.0)
}

// A top that's flush with the landing is part of the same lift. That takes in a rim that can't be
// walked on, and a deck that the arc flew over before a spot drew it back. It may be over the
// point, or as far as `below` under it.
fn flush_ground(room: Room, point: Vec3, rise: Rise, below: F64) -> Ground? {
  depth = depth_under(rise.now, point)
  if depth < -below or depth_under(rise.was, point) > skin { return none }

  (top, above) = (point + up * depth, point + up * (depth + 2.0 * skin))
  is_flush = room.first_hit(above, top - up * skin) is some(hit) and hit.point().y < above.y
  if is_flush { Ground { ..rise.now, point: top } } else { none }
}

// Returns how far a point is straight below the plane of some gentle ground.
fn depth_under(ground: Ground, point: Vec3) -> F64 {
  (ground.point - point).dot(ground.normal) / ground.normal.y
}

// Lifting the route onto it

pub fn RisenRoute.lifted(self) -> List<Vec3> {
  List.filled_by(@waypoints.size, at => {
    if at < @start { @waypoints[at].point } else { @lifted_point(at) }
  })
}

// Each point clears the floors beside it too, so the route is up before it gets to a lift's side.
fn RisenRoute.lifted_point(self, at: Int) -> Vec3 {
  (before, after) = (max(at - 1, 0), min(at + 1, @waypoints.size - 1))
  floor = max(@waypoints[before].floor, max(@waypoints[at].floor, @waypoints[after].floor))
  point = @waypoints[at].point
  point + up * (floor - point.y).clamp(0.0, @step_height + most_extra_lift)
}

// Checking what hangs over it

// Whether anything is above the lifted route, and less than a step above the risen ground.
pub fn RisenRoute.is_hung_over(self, room: Room) -> Bool {
  var last_top = @top_at(room, @start)
  for at in @start + 1..@waypoints.size {
    top = @top_at(room, at)
    highest = max(last_top, top)
    if highest > no_height and @is_crossed_over(room, at, highest) { return true }
    last_top = top
  }

  false
}

// Returns the height up to which the way has to be clear over a waypoint.
fn RisenRoute.top_at(self, room: Room, at: Int) -> F64 {
  // The allowance keeps rounding from refusing a gap of exactly a step.
  step = @step_height - 1e-6
  waypoint = @waypoints[at]
  top = waypoint.buried_to + step
  if at < @arc_size { top } else { max(top, height_kept(room, waypoint.point, @rise, step)) }
}

// The way on from the arc's end was laid out from the ground, which may have brought the gap under
// a door up to it. So it also needs the height that it would have had on a still floor, up to a
// step.
fn height_kept(room: Room, point: Vec3, rise: Rise, step: F64) -> F64 {
  ground = flush_ground(room, point, rise, step) else return no_height
  ground.point.y + min(-depth_under(rise.was, point), step)
}

// Whether anything is over the lifted pace that ends at this waypoint, from its higher end up to
// `top`.
fn RisenRoute.is_crossed_over(self, room: Room, at: Int, top: F64) -> Bool {
  (from, to) = (@lifted_point(at - 1), @lifted_point(at))
  bottom = max(from.y, to.y)
  if top <= bottom or (to - from).xz().length() == 0.0 { return false }
  room.crosses(Sheet {
    from: vec3(from.x, bottom, from.z),
    to: vec3(to.x, bottom, to.z),
    height: top - bottom,
  })
}
