// Turns the end of an arc into a landing, or a reason why there's none. help.stet has a second try
// at some of those that are refused.

import ./arc { Arc }
import ./footing { footing_refusal, is_gentle, knee_height }
import ./geometry { Vec3 }
import ./ledges { is_near_ledge }
import ./marker { Marker, is_at_body_height, marker_refusal, waist }
import ./nudging { away_from_ledges }
import ./refusal { Refusal }
import ./room { Ground, Hit, Room, skin }
import ./route { Walked, hit_on_leg, is_open }
import ./settings { Settings }

pub data Landing {
  marker: Marker,
  // The way by which the marker was reached. It starts at the hand, and ends straight above the
  // marker.
  route: List<Vec3>,
  // The route follows the arc and any fall up to this point, and then any nudge or walk.
  arc_end: Size,
  // Where the walk to the marker starts, if it stepped clear.
  walk_from: Vec3? = none,
} where arc_end < route.size

// Returns the point at which the route leaves the arc.
pub fn Landing.aimed_point(self) -> Vec3 { @route[@arc_end] }

pub spec fn Landing.ends_above_marker(self) -> Bool {
  @route.last() is some(end)
    and identical(end.x, @marker.position.x)
    and identical(end.z, @marker.position.z)
}

// Whether the route ends in the space that the body will fill, and not on another story.
pub spec fn Landing.ends_within(self, headroom: F64) -> Bool {
  @route.last() is some(end) and is_at_body_height(end.y, @marker.position.y, headroom)
}

pub fn unhelped_landing(
  room: Room,
  arc: Arc,
  facing: F64?,
  headroom: F64,
  settings: Settings,
) -> Landing fails Refusal {
  // Unless a spot takes it, the marker is where the arc hit the ground, or was nudged from there.
  claim if succeeds and result.marker.spot is none {
    arc.hit is some(:ground(aimed))
      and if not identical(result.marker.ground(), aimed) {
        is_near_ledge(room, aimed, settings)
          and (result.marker.position - aimed.point).xz().length() <= 2.0 * settings.ledge_margin
      }
  }

  hit = arc.hit else fail :no_ground
  aim = arc.just_before_end()
  if marker_on_spot(room, aim, facing, headroom, settings) is some(marker) {
    return landing_by(room, arc, [aim, waist(marker.position, headroom)], marker)
  }

  Walked { ground, trail } = away_from_ledges(room, gentle_ground(hit, settings), settings)
  if footing_refusal(room, ground.point, headroom, settings) is some(reason) { fail reason }
  marker = Marker { position: ground.point, normal: ground.normal, facing, spot: none }
  landing_by(room, arc, [aim] + trail + [waist(marker.position, headroom)], marker)
}

// The route follows the arc, but goes by `ending` in place of the arc's last point. The legs that
// it shares with the arc have been traced already.
pub fn landing_by(room: Room, arc: Arc, ending: [Vec3], marker: Marker) -> Landing fails Refusal {
  claim if succeeds and is_open(room, arc.points[..arc.points.size - 1]) {
    is_open(room, result.route)
  }

  traced = arc.points[..arc.points.size - 1]
  route = traced + ending
  if not is_open(room, route[traced.size - 1..]) { fail :too_tight }
  Landing { marker, route, arc_end: traced.size }
}

pub fn gentle_ground(hit: Hit, settings: Settings) -> Ground fails Refusal {
  :ground(ground) = hit else fail :not_walkable
  is_underside = ground.normal.y < -skin
  if is_underside { fail :not_walkable }
  if not is_gentle(ground, settings) { fail :too_steep }
  ground
}

// Tries the spots that are in reach of `aim`, nearest first. A spot that can't be used is passed
// over, so that it doesn't spoil the ground around it.
fn marker_on_spot(
  room: Room,
  aim: Vec3,
  facing: F64?,
  headroom: F64,
  settings: Settings,
) -> Marker? {
  claim if result is some(marker) { marker.has_facing(facing, room) }
  claim if result is some(marker) { marker_refusal(room, marker, headroom, settings) is none }

  for (index, spot) in room.spots_reaching(aim) {
    ground = room.ground_near(spot.position, knee_height(settings)) else continue
    if hit_on_leg(room, aim, waist(ground.point, headroom)) is not none { continue }
    marker = Marker {
      position: ground.point,
      normal: ground.normal,
      facing: facing.map(chosen => spot.facing else chosen),
      spot: index,
    }

    if marker_refusal(room, marker, headroom, settings) is none { return marker }
  }

  none
}
