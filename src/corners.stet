// Nudges a landing out of a sharp corner, where a push away from one edge is a push toward the
// other.

import vectors { Vec2, vec3 }
import ./ledges { brink_toward, directions, is_near_ledge }
import ./pacing { pace_to_footing }
import ./room { Ground, Room, skin }
import ./route { Walked, is_open }
import ./settings { Settings }
import ./walking { can_walk }

// The search looks around from at most this many places, which bounds the work.
const most_places = 8

// Remembers every brink that it has seen, and tries the nearest place that's clear of them all.
pub fn out_of_corner(room: Room, start: Ground, settings: Settings) -> Walked? {
  reach = 2.0 * settings.ledge_margin
  var corners = Corners.new(settings.ledge_margin + 2.0 * skin, reach), seen_from = copy start
  for _ in 0..most_places {
    for direction in directions {
      // It's taken to be just past the edge, so that it has a direction even from right on that.
      brink = brink_toward(room, seen_from, direction, reach, settings) else continue
      corners.add_brink((brink + direction * skin - start.point).xz())
    }

    next = try walk_to_nearest(room, start, edit corners, settings)
    if not is_near_ledge(room, next.ground, settings) { return next }
    seen_from = next.ground
  }

  none
}

// Passes over the places that are beyond an edge, or have anything in the way.
fn walk_to_nearest(
  room: Room,
  start: Ground,
  edit corners: Corners,
  settings: Settings,
) -> Walked? {
  loop {
    place = try corners.take_nearest()
    direction = vec3(place.x, 0.0, place.y).normalize() else continue
    next = pace_to_footing(room, start, direction, place.length(), settings) catch _ { continue }
    is_reached = (next.ground.point - start.point).xz().length() <= 2.0 * settings.ledge_margin
      and is_open(room, next.trail)
      and can_walk(room, start.point, next.ground.point, settings.headroom, settings)
    if is_reached { return next }
  }
}

// It's measured from where the arc came down.
type Offset = Vec2<F64>

// The places that are clear of every brink that's been found so far, as seen from above.
//
// Each brink rules out a circle around it. The nearest place outside all the circles is either the
// nearest point of one, or a corner where two of them cross, so only those are kept.
type Corners { clearance: F64, reach: F64, brinks: List<Offset>, places: List<Offset> }

// A place has to be `clearance` from every brink, and no farther out than `reach`.
fn Corners.new(clearance: F64, reach: F64) -> Corners {
  Corners { clearance, reach, brinks: [], places: [] }
}

fn Corners.add_brink(edit self, brink: Offset) {
  @places.retain(place => (place - brink).length() >= @clearance)
  if brink.normalize() is some(outward) { @offer(brink - outward * @clearance) }

  for at in 0..@brinks.size {
    half = (@brinks[at] - brink) / 2.0
    if half.length() >= @clearance { continue }
    across = half.perpendicular().normalize() else continue
    aside = across * (@clearance * @clearance - half.length_squared()).sqrt()
    @offer(brink + half + aside)
    @offer(brink + half - aside)
  }

  @brinks.push(brink)
}

fn Corners.offer(edit self, place: Offset) {
  // The allowance keeps rounding from putting a corner inside one of its own circles.
  is_clear =
    place.length() <= @reach and @brinks.all(brink => (place - brink).length() >= @clearance - 1e-9)
  if is_clear { @places.push(place) }
}

// Returns the nearest place that hasn't been taken yet.
fn Corners.take_nearest(edit self) -> Offset? {
  @places.swap_remove(try @places.find_min_by(place => place.length()))
}
