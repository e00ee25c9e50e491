// The place that a jump goes to, and whether a person may land there.

import vectors { vec3 }
import ./footing { footing_refusal }
import ./geometry { Vec3 }
import ./ledges { is_near_ledge }
import ./refusal { Refusal }
import ./room { Ground, Room, skin }
import ./settings { Settings }

pub data Marker {
  // Where the feet will be.
  position: Vec3,
  // The ground's unit normal there, for laying a ring on it.
  normal: Vec3,
  // The heading that the person will have, or none if they won't be turned.
  facing: F64?,
  // The position of the preferred spot in the room's list, if the marker is on one.
  spot: Int?,
}

internal fn Marker.ground(self) -> Ground { Ground { point: @position, normal: @normal } }

// Whether the two differ at most in their height and their normal.
internal spec fn Marker.is_in_line_with(self, other: Marker) -> Bool {
  identical((@position.x, @position.z), (other.position.x, other.position.z))
    and identical((@facing, @spot), (other.facing, other.spot))
}

// Whether its facing is the chosen one, or else the one that its spot sets.
internal spec fn Marker.has_facing(self, chosen: F64?, room: Room) -> Bool {
  if chosen is not none and @spot is some(index) and room.spot_at(index)?.facing is some(fixed) {
    identical(@facing, some(fixed))
  } else {
    identical(@facing, chosen)
  }
}

// Returns why a marker that was placed earlier won't do now, as when a door has closed on it.
pub fn marker_refusal(room: Room, marker: Marker, headroom: F64, settings: Settings) -> Refusal? {
  if footing_refusal(room, marker.position, headroom, settings) is some(reason) { return reason }
  if has_spot_at(room, marker, settings) { return none }
  if is_near_ledge(room, marker.ground(), settings) { :too_narrow } else { none }
}

// This doesn't go by the marker's own spot, which may have been in an earlier room's list.
pub fn has_spot_at(room: Room, marker: Marker, settings: Settings) -> Bool {
  room.has_spot_near(marker.position, settings.step_height + 2.0 * skin)
}

// A route ends here, halfway up the body.
pub fn waist(feet: Vec3, headroom: F64) -> Vec3 {
  claim is_at_body_height(result.y, feet.y, headroom)

  vec3(feet.x, feet.y + headroom / 2.0, feet.z)
}

pub spec fn is_at_body_height(y: F64, feet: F64, headroom: F64) -> Bool {
  if feet.abs() <= 1e7 and 0.0 <= headroom <= 1e7 { feet <= y <= feet + headroom } else { true }
}
