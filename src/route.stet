// The way by which a marker is reached: a chain of straight legs, with no gaps between them.

import ./geometry { Vec3 }
import ./room { Ground, Hit, Room, skin }

// Where a walk ended, and the legs that it adds to a route. Those are in the air over the ground,
// at a height that each kind of walk chooses.
pub data Walked { ground: Ground, trail: List<Vec3> }

// A leg reaches a little past its end, or rounding could let a route slip through a surface where
// two legs meet.
pub fn hit_on_leg(room: Room, from: Vec3, to: Vec3) -> Hit? {
  room.first_hit(from, to + (to - from).normalize_or_zero() * skin)
}

// Whether nothing is on any leg between these points.
pub fn is_open(room: Room, route: [Vec3]) -> Bool {
  every at in 1..route.size { hit_on_leg(room, route[at - 1], route[at]) is none }
}
