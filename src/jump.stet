// A landing that has been shown, and the checks that are made again at the move. By then the person
// may have stepped aside, a door may have closed, and the ground may have risen or sunk.

import vectors { vec3 }
import ./geometry { Vec3, up }
import ./landing { Landing }
import ./marker { Marker, is_at_body_height, waist }
import ./rising { Rise, RisenRoute }
import ./room { Ground, Room }
import ./route { is_open }
import ./settings { Settings }
import ./walking { can_walk }

pub data Jump {
  landing: Landing,
  // Where the head was when the marker was shown.
  eyes: Vec3,
  // What `ground_within_step` found then, at the marker and at the arc's end.
  ground: Ground?,
  aimed_ground: Ground?,
}

pub fn Jump.new(room: Room, eyes: Vec3, take landing: Landing, settings: Settings) -> Jump {
  claim identical(result.landing, landing) and identical(result.eyes, eyes)
  claim result.remembers(room, settings)

  ground = ground_within_step(room, landing.marker.position, settings)
  aimed_ground = ground_within_step(room, landing.aimed_point(), settings)
  Jump { landing, eyes, ground, aimed_ground }
}

// Returns the route that was shown, from the head.
fn Jump.route(self) -> List<Vec3> {
  claim identical(result, [@eyes] + @landing.route)

  [@eyes] + @landing.route
}

// Returns where the arc ends in that route, which has the head before the landing's first point.
fn Jump.arc_end(self) -> Int { 1 + @landing.arc_end }

// Returns the highest walkable point that's at most a step straight above or below this one.
fn ground_within_step(room: Room, point: Vec3, settings: Settings) -> Ground? {
  // The allowance keeps rounding from refusing ground that has moved by exactly a step.
  room.ground_near(point, settings.step_height + 1e-9)
}

// Returns the marker on the ground as it is now, or none if that's gone or is over a step away. On
// ground that hasn't moved, it's exactly the marker that was shown.
pub fn Jump.marker_in(self, room: Room, settings: Settings) -> Marker? {
  claim if result is some(marker) { marker.is_in_line_with(@landing.marker) }

  // It's on the ground that's found within a step, unless that's the same as was found before.
  spec now = ground_within_step(room, @landing.marker.position, settings)
  claim if now is some(ground) and now != @ground {
    result is some(marker)
      and identical((marker.position.y, marker.normal), (ground.point.y, ground.normal))
  } else {
    identical(result, if now == @ground { some(@landing.marker) } else { none })
  }

  shown = @landing.marker
  found = ground_within_step(room, shown.position, settings)
  if found == @ground { return shown }
  Ground { point, normal } = try found
  Marker { ..shown, position: vec3(shown.position.x, point.y, shown.position.z), normal }
}

// Returns none if the ground is as it was, both at the marker and at the arc's end.
fn Jump.rise_to(self, room: Room, marker: Marker, settings: Settings) -> Rise? {
  shown = @landing.marker
  aimed = ground_within_step(room, @landing.aimed_point(), settings)
  if marker == shown and aimed == @aimed_ground { return none }

  var height = max(marker.position.y - shown.position.y, 0.0)
  if (@aimed_ground, aimed) is (some(was), some(now)) {
    height = max(height, now.point.y - was.point.y)
  }

  Rise { was: shown.ground(), now: marker.ground(), height }
}

// Whether any walk to the marker can still be made. A rail may have come down over it, or a gap
// have opened under it, without touching the route.
pub fn Jump.can_walk_to(
  self,
  room: Room,
  marker: Marker,
  headroom: F64,
  settings: Settings,
) -> Bool {
  from = @landing.walk_from else return true
  lifted = from + up * (marker.position.y - @landing.marker.position.y)
  can_walk(room, lifted, marker.position, headroom, settings)
}

// Returns the way from the head to the waist at the marker's new height, or none if it's blocked.
pub fn Jump.open_way(
  self,
  room: Room,
  eyes: Vec3,
  marker: Marker,
  headroom: F64,
  settings: Settings,
) -> List<Vec3>? {
  // It's open, and leads from the head to a point in the space that the body will fill.
  claim if result is some(way) {
    is_open(room, way)
      and identical(way[0], eyes)
      and way.last() is some(last)
      and identical((last.x, last.z), (marker.position.x, marker.position.z))
      and is_at_body_height(last.y, marker.position.y, headroom)
  }

  claim if result is not none { @can_walk_to(room, marker, headroom, settings) }

  // Nothing hangs low over ground that has risen.
  spec is_hung_over = @rise_to(room, marker, settings) is some(rise)
    and rise.height > 0.0
    and RisenRoute.new(room, @route(), @arc_end(), rise, settings).is_hung_over(room)
  claim if is_hung_over { result is none }

  // Otherwise the route that was shown will do if it's open, and no other will unless the ground
  // has moved.
  spec is_still_open = is_open(room, [eyes] + @route() + [waist(marker.position, headroom)])
    and @can_walk_to(room, marker, headroom, settings)
  claim if is_still_open and not is_hung_over { result is not none }
  claim if marker == @landing.marker
      and ground_within_step(room, @landing.aimed_point(), settings) == @aimed_ground {
    (result is not none) == is_still_open
  }

  end = waist(marker.position, headroom)
  as_shown = [eyes] + @route() + [end]
  if not @can_walk_to(room, marker, headroom, settings) { return none }
  if is_open(room, as_shown) {
    // An open route isn't enough, since rising ground may have carried the gap under a door up to
    // it.
    return if @is_hung_over(room, marker, settings) { none } else { as_shown }
  }

  // All that blocks it may be ground that has moved, which the route is allowed to go over.
  moved = @over_risen_ground(room, try @rise_to(room, marker, settings), settings)
  if moved.is_hung_over(room) { return none }
  lifted = [eyes] + moved.lifted() + [end]
  if is_open(room, lifted) { lifted } else { none }
}

// Whether the ground has risen, and something hangs less than a step over it on the way.
fn Jump.is_hung_over(self, room: Room, marker: Marker, settings: Settings) -> Bool {
  rise = @rise_to(room, marker, settings) else return false
  rise.height > 0.0 and @over_risen_ground(room, rise, settings).is_hung_over(room)
}

fn Jump.over_risen_ground(self, room: Room, rise: Rise, settings: Settings) -> RisenRoute {
  RisenRoute.new(room, @route(), @arc_end(), rise, settings)
}

pub spec fn Jump.remembers(self, room: Room, settings: Settings) -> Bool {
  identical(@ground, ground_within_step(room, @landing.marker.position, settings))
}
