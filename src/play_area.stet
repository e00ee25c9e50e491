// Where the person's real room lies in the virtual one.

import vectors { vec3 }
import ./geometry { Pose, Vec3, heading_of, is_within, max_coordinate, turned, wrapped }

// The origin of the play area, which is a point on the real floor. A tracked point is turned left
// by `yaw` radians, and then moved by `position`.
pub data Origin { position: Vec3 = vec3(0.0, 0.0, 0.0), yaw: F64 = 0.0 }

// The limit leaves room for any origin that a jump returns.
internal fn Origin.is_in_range(self) -> Bool {
  is_within(@position, 3.0 * max_coordinate) and @yaw.is_finite()
}

// Returns where a tracked point is in the virtual room. The yaw has to be finite.
pub fn Origin.to_world(self, tracked: Vec3) -> Vec3 { @position + turned(tracked, @yaw) }

// Returns the origin that puts the real floor at the height of `feet`, and the head straight above
// them, looking along `facing`. With no facing, the person isn't turned.
pub fn Origin.moved_to(self, feet: Vec3, facing: F64?, head: Pose) -> Origin {
  claim if is_within(feet, 2.0 * max_coordinate) and is_within(head.at, max_coordinate) {
    is_above(result.to_world(head.at), feet)
  }

  claim identical(result.position.y, feet.y)
  claim if facing is none { identical(result.yaw, @yaw) }
  claim if facing is some(heading) { result.turns_head_to(head, heading) }

  yaw = if facing is some(heading) { wrapped(heading - heading_of(head)) } else { @yaw }
  offset = turned(head.at, yaw)
  Origin { position: vec3(feet.x - offset.x, feet.y, feet.z - offset.z), yaw }
}

// Whether two points are on one vertical line, to a micrometer.
pub spec fn is_above(head: Vec3, feet: Vec3) -> Bool {
  (head.x - feet.x).abs() <= 1e-6 and (head.z - feet.z).abs() <= 1e-6
}

// Whether the yaw makes up the difference between the head's tracked heading and this one.
internal spec fn Origin.turns_head_to(self, head: Pose, heading: F64) -> Bool {
  identical(@yaw, wrapped(heading - heading_of(head)))
}
