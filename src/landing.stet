// Turns the end of an arc into a landing, or a reason why there's none. help.stet has a second try
// at some of those that are refused.

import vectors { vec3 }
import ./arc { Arc }
import ./footing { footing_refusal, is_gentle }
import ./geometry { Vec3, up }
import ./ledges { Nudged, away_from_ledges, is_near_ledge }
import ./marker { Marker, is_at_body_height, marker_refusal, waist }
import ./refusal { Refusal }
import ./rising { Rise, over_risen_ground }
import ./room { Ground, Hit, Room, skin }
import ./route { hit_on_leg, is_open }
import ./settings { Settings }
import ./walking { can_walk }

pub data Landing {
  marker: Marker,
  // The way by which the marker was reached, which ends straight above it.
  route: List<Vec3>,
  // How many of the route's points come after the arc's end.
  after_arc: Size,
  // What `ground_within_step` found at the marker and at the arc's end, when the marker was placed.
  ground: Ground?,
  aimed_ground: Ground?,
  // Where the walk to the marker starts, if it stepped clear.
  walk_from: Vec3? = none,
} where after_arc < route.size

fn Landing.arc_end(self) -> Int { @route.size - 1 - @after_arc }

// Returns the highest walkable point that's at most a step straight above or below this one.
pub fn ground_within_step(room: Room, point: Vec3, settings: Settings) -> Ground? {
  // The allowance keeps rounding from refusing ground that has moved by exactly a step.
  room.ground_near(point, settings.step_height + 1e-9)
}

// Returns the marker on the ground as it is now, or none if that's gone or is over a step away. On
// ground that hasn't moved, it's exactly the marker that was shown.
pub fn Landing.marker_in(self, room: Room, settings: Settings) -> Marker? {
  claim if result is some(marker) { marker.is_in_line_with(@marker) }

  // It's on the ground that's found within a step, unless that's the same as was found before.
  spec now = ground_within_step(room, @marker.position, settings)
  claim if now is some(ground) and now != @ground {
    result is some(marker)
      and identical((marker.position.y, marker.normal), (ground.point.y, ground.normal))
  } else {
    identical(result, if now == @ground { some(@marker) } else { none })
  }

  found = ground_within_step(room, @marker.position, settings)
  if found == @ground { return @marker }
  Ground { point, normal } = try found
  Marker { ..@marker, position: vec3(@marker.position.x, point.y, @marker.position.z), normal }
}

// Returns none if the ground is as it was, both at the marker and at the arc's end.
fn Landing.rise_to(self, room: Room, marker: Marker, settings: Settings) -> Rise? {
  aimed = ground_within_step(room, @route[@arc_end()], settings)
  if marker == @marker and aimed == @aimed_ground { return none }

  var height = max(marker.position.y - @marker.position.y, 0.0)
  if (@aimed_ground, aimed) is (some(was), some(now)) {
    height = max(height, now.point.y - was.point.y)
  }

  Rise { was: @marker.ground(), now: marker.ground(), height }
}

// Whether any walk to the marker can still be made. A rail may have come down over it, or a gap
// have opened under it, without touching the route.
pub fn Landing.can_walk_to(
  self,
  room: Room,
  marker: Marker,
  headroom: F64,
  settings: Settings,
) -> Bool {
  from = @walk_from else return true
  lifted = from + up * (marker.position.y - @marker.position.y)
  can_walk(room, lifted, marker.position, headroom, settings)
}

// Returns the way from the head to the waist at the marker's new height, or none if it's blocked.
pub fn Landing.open_way(
  self,
  room: Room,
  eyes: Vec3,
  marker: Marker,
  headroom: F64,
  settings: Settings,
) -> List<Vec3>? {
  // It's open, and leads from the head to a point in the space that the body will fill.
  claim if result is some(way) {
    is_open(room, way)
      and identical(way[0], eyes)
      and way.last() is some(last)
      and identical((last.x, last.z), (marker.position.x, marker.position.z))
      and is_at_body_height(last.y, marker.position.y, headroom)
  }

  claim if result is not none { @can_walk_to(room, marker, headroom, settings) }

  // Nothing hangs low over ground that has risen.
  spec is_hung_over = @rise_to(room, marker, settings) is some(rise)
    and rise.height > 0.0
    and over_risen_ground(room, @route, @arc_end(), rise, settings) is none
  claim if is_hung_over { result is none }

  // Otherwise the route that was shown will do if it's open, and no other will unless the ground
  // has moved.
  spec is_still_open = is_open(room, [eyes] + @route + [waist(marker.position, headroom)])
    and @can_walk_to(room, marker, headroom, settings)
  claim if is_still_open and not is_hung_over { result is not none }
  claim if marker == @marker
      and ground_within_step(room, @route[@arc_end()], settings) == @aimed_ground {
    (result is not none) == is_still_open
  }

  end = waist(marker.position, headroom)
  as_shown = [eyes] + @route + [end]
  if not @can_walk_to(room, marker, headroom, settings) { return none }
  is_as_shown = is_open(room, as_shown)
  moved = @rise_to(room, marker, settings)
  has_risen = moved is some(ground) and ground.height > 0.0
  if is_as_shown and not has_risen { return as_shown }

  lifted = [eyes] + (try over_risen_ground(room, @route, @arc_end(), try moved, settings)) + [end]
  if is_as_shown { as_shown } else if is_open(room, lifted) { lifted } else { none }
}

pub spec fn Landing.remembers(self, room: Room, settings: Settings) -> Bool {
  identical(@ground, ground_within_step(room, @marker.position, settings))
}

pub spec fn Landing.ends_above_marker(self) -> Bool {
  @route.last() is some(end)
    and identical(end.x, @marker.position.x)
    and identical(end.z, @marker.position.z)
}

// Whether the route ends in the space that the body will fill, and not on another story.
pub spec fn Landing.ends_within(self, headroom: F64) -> Bool {
  @route.last() is some(end) and is_at_body_height(end.y, @marker.position.y, headroom)
}

pub fn unhelped_landing(
  room: Room,
  arc: Arc,
  facing: F64?,
  headroom: F64,
  settings: Settings,
) -> Landing fails Refusal {
  // Unless a spot takes it, the marker is where the arc hit the ground, or was nudged from there.
  claim if succeeds and result.marker.spot is none {
    arc.hit is some(:ground(aimed))
      and if not identical(result.marker.ground(), aimed) {
        is_near_ledge(room, aimed, settings)
          and (result.marker.position - aimed.point).xz().length() <= 2.0 * settings.ledge_margin
      }
  }

  hit = arc.hit else fail :no_ground
  aim = arc.just_before_end()
  if marker_on_spot(room, aim, facing, headroom, settings) is some(marker) {
    return landing_by(room, arc, [aim, waist(marker.position, headroom)], marker, settings)
  }

  Nudged { ground, trail } = away_from_ledges(room, gentle_ground(hit, settings), settings)
  if footing_refusal(room, ground.point, headroom, settings) is some(reason) { fail reason }
  marker = Marker { position: ground.point, normal: ground.normal, facing, spot: none }
  landing_by(room, arc, [aim] + trail + [waist(marker.position, headroom)], marker, settings)
}

// The route follows the arc, but goes by `ending` in place of the arc's last point. The legs that
// it shares with the arc have been traced already.
pub fn landing_by(
  room: Room,
  arc: Arc,
  ending: [Vec3],
  marker: Marker,
  settings: Settings,
) -> Landing fails Refusal {
  claim if succeeds and is_open(room, arc.points[..arc.points.size - 1]) {
    is_open(room, result.route)
  }

  traced = arc.points[..arc.points.size - 1]
  route = traced + ending
  if not is_open(room, route[traced.size - 1..]) { fail :too_tight }
  Landing {
    marker,
    route,
    after_arc: ending.size - 1,
    ground: ground_within_step(room, marker.position, settings),
    aimed_ground: ground_within_step(room, ending[0], settings),
  }
}

pub fn gentle_ground(hit: Hit, settings: Settings) -> Ground fails Refusal {
  :ground(ground) = hit else fail :not_walkable
  is_underside = ground.normal.y < -skin
  if is_underside { fail :not_walkable }
  if not is_gentle(ground, settings) { fail :too_steep }
  ground
}

// Tries the spots that are in reach of `aim`, nearest first. A spot that can't be used is passed
// over, so that it doesn't spoil the ground around it.
fn marker_on_spot(
  room: Room,
  aim: Vec3,
  facing: F64?,
  headroom: F64,
  settings: Settings,
) -> Marker? {
  claim if result is some(marker) { marker.has_facing(facing, room) }
  claim if result is some(marker) { marker_refusal(room, marker, headroom, settings) is none }

  for (index, spot) in room.spots_reaching(aim) {
    ground = room.ground_near(spot.position, settings.step_height + skin) else continue
    if hit_on_leg(room, aim, waist(ground.point, headroom)) is not none { continue }
    marker = Marker {
      position: ground.point,
      normal: ground.normal,
      facing: facing.map(chosen => spot.facing else chosen),
      spot: index,
    }

    if marker_refusal(room, marker, headroom, settings) is none { return marker }
  }

  none
}
