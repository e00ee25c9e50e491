import vectors { vec3 }
import extra/space
import ./geometry { Pose, Vec3, wrapped }

// Generated tests draw these, since most floats are far larger than any room.
pub type Degrees = Int where -180 <= it <= 180
pub type Centimeters = Int where -500 <= it <= 500

pub fn radians(degrees: Int) -> F64 { F64(degrees).to_radians() }
pub fn meters(centimeters: Int) -> F64 { F64(centimeters) / 100.0 }

// The angles are in degrees. A positive pitch looks up.
pub fn pose(at: Vec3, heading: Int = 0, pitch: Int = 0, roll: Int = 0) -> Pose {
  Pose { at, turn: space.Quat.from_euler(:yxz, radians(heading), radians(pitch), radians(roll)) }
}

pub fn is_near(a: Vec3, b: Vec3, tolerance: F64 = 1e-9) -> Bool { (a - b).length() <= tolerance }

pub fn is_heading(heading: F64, degrees: Int) -> Bool {
  wrapped(heading - radians(degrees)).abs() <= 1e-9
}
