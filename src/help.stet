// Forgives an aim that would be refused. One that's too tight steps clear, and one that hits
// something that can't be stood on falls to its foot.

import vectors { vec3 }
import ./arc { Arc }
import ./clearing { step_clear }
import ./footing { is_covered, is_gentle, knee_height }
import ./geometry { Vec3, up }
import ./landing { Landing, gentle_ground, landing_by, unhelped_landing }
import ./ledges { is_near_ledge }
import ./marker { Marker, marker_refusal, waist }
import ./refusal { Refusal }
import ./room { Room }
import ./route { Walked, is_open }
import ./settings { Settings }
import ./walking { can_walk, first_footstep }

// `facing` is the heading that the person chose, or none if they're never to be turned.
pub fn find_landing(
  room: Room,
  arc: Arc,
  facing: F64?,
  headroom: F64,
  settings: Settings,
) -> Landing fails Refusal {
  claim if succeeds {
    marker_refusal(room, result.marker, headroom, settings) is none
  }

  claim if succeeds {
    identical(result.route[0], arc.points[0]) and result.ends_above_marker()
  }

  claim if succeeds { result.ends_within(headroom) }

  claim if succeeds { result.marker.has_facing(facing, room) }
  claim if succeeds and is_open(room, arc.points[..arc.points.size - 1]) {
    is_open(room, result.route)
  }

  // Help never changes a marker or a reason, and only three refusals get any.
  claim if unhelped_landing(room, arc, facing, headroom, settings) returns plain {
    succeeds and identical(result, plain)
  }

  claim if unhelped_landing(room, arc, facing, headroom, settings) fails refusal {
    fails refusal
      or (succeeds and match refusal {
        :too_tight =>
          settings.help_reach > 0.0 and has_stepped_from(result, arc, room, headroom, settings)
        :not_walkable | :too_steep => settings.help_fall > 0.0
          and arc.fallen(room, settings) is some(fallen)
          and is_at_end_of(result, fallen, room, facing, headroom, settings)
        else => false
      })
  }

  unhelped_landing(room, arc, facing, headroom, settings) catch reason {
    helped = match reason {
      :too_tight => landing_stepped_clear(room, arc, facing, headroom, settings)
      :not_walkable | :too_steep => landing_at_foot(room, arc, facing, headroom, settings)
      else => none
    }

    helped else fail reason
  }
}

fn landing_stepped_clear(
  room: Room,
  arc: Arc,
  facing: F64?,
  headroom: F64,
  settings: Settings,
) -> Landing? {
  claim if result is some(landing) {
    settings.help_reach > 0.0 and has_stepped_from(landing, arc, room, headroom, settings)
  }

  claim if result is some(landing) and arc.points.size >= 1 {
    if is_open(room, arc.points[..arc.points.size - 1]) { is_open(room, landing.route) }
  }

  aimed = gentle_ground(try arc.hit, settings) catch _ { return none }
  Walked { ground, trail } = try step_clear(room, aimed.point, headroom, settings)
  marker = Marker { position: ground.point, normal: ground.normal, facing, spot: none }
  (followed, approach) = try way_to_walk(room, arc, aimed.point, headroom, settings)
  ending = approach + trail + [waist(marker.position, headroom)]
  landing = landing_by(room, followed, ending, marker) catch _ { return none }
  Landing { ..landing, walk_from: aimed.point }
}

// Returns as much of the arc as the route follows, and the points that lead from its end to a walk
// that starts at `from`. If that's under something low, they come back in over it at knee height,
// where a wall or a fence that stands on it is in the way.
fn way_to_walk(
  room: Room,
  arc: Arc,
  from: Vec3,
  headroom: F64,
  settings: Settings,
) -> (Arc, List<Vec3>)? {
  if not is_covered(room, from, headroom) { return (arc, [arc.just_before_end()]) }

  start = try first_footstep(room, from, settings)
  knee = start.ground.point + up * knee_height(settings)
  outside = try arc.backed_out(room, knee.y)
  end = outside.points[outside.points.size - 1]
  (outside, [end, vec3(end.x, knee.y, end.z), knee])
}

fn landing_at_foot(
  room: Room,
  arc: Arc,
  facing: F64?,
  headroom: F64,
  settings: Settings,
) -> Landing? {
  fallen = try arc.fallen(room, settings)
  _ = gentle_ground(try fallen.hit, settings) catch _ { return none }
  unhelped_landing(room, fallen, facing, headroom, settings) catch reason {
    if reason is not :too_tight { return none }
    return landing_stepped_clear(room, fallen, facing, headroom, settings)
  }
}

// Whether the landing is at the end of a straight walk from where the arc came down, within the
// help reach.
spec fn has_stepped_from(
  landing: Landing,
  arc: Arc,
  room: Room,
  headroom: F64,
  settings: Settings,
) -> Bool {
  arc.hit is some(:ground(aimed))
    and identical(landing.walk_from, some(aimed.point))
    and can_walk(room, aimed.point, landing.marker.position, headroom, settings)
    and (landing.marker.position - aimed.point).xz().length() <= settings.help_reach
    and not is_near_ledge(room, landing.marker.ground(), settings)
    and landing.marker.spot is none
}

// Whether the landing is as if this arc had come down on gentle ground, with no fall after that.
spec fn is_at_end_of(
  landing: Landing,
  arc: Arc,
  room: Room,
  facing: F64?,
  headroom: F64,
  settings: Settings,
) -> Bool {
  arc.hit is some(:ground(aimed))
    and is_gentle(aimed, settings)
    and if unhelped_landing(room, arc, facing, headroom, settings) returns plain {
      identical(landing, plain)
    } else {
      has_stepped_from(landing, arc, room, headroom, settings)
    }
}
