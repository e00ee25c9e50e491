// Points, poses and headings. Lengths are in meters and y is up, as in OpenXR and WebXR.
//
// A heading is an angle in radians about the vertical. It's 0 toward -z, and grows to the left.

import math { pi, tau }
import vectors { vec3 }
import extra/space

pub type Vec3 = vectors.Vec3<F64>

// Where a headset or a controller is. With no rotation it points along -z.
pub type Pose = space.Pose<F64>

// Up to here, rounding moves a point by far less than a micrometer.
pub const max_coordinate = 1e6

pub const up: Vec3 = vec3(0.0, 1.0, 0.0)

// Whether no coordinate is farther from 0 than the limit. A NaN is never within it.
pub fn is_within(point: Vec3, limit: F64) -> Bool {
  point.x.abs() <= limit and point.y.abs() <= limit and point.z.abs() <= limit
}

type Ratio = F64 where -1.0 <= it <= 1.0

// Turns a vector to the left about the vertical.
pub fn turned(v: Vec3, angle: F64) -> Vec3 {
  require angle.is_finite()

  cos: Ratio = angle.cos_full_range()
  sin: Ratio = angle.sin_full_range()
  vec3(v.x * cos + v.z * sin, v.y, v.z * cos - v.x * sin)
}

// Returns the level unit vector that has this heading.
pub fn toward(heading: F64) -> Vec3 { turned(vec3(0.0, 0.0, -1.0), heading) }

// Returns the same heading, from -pi to pi.
pub fn wrapped(heading: F64) -> F64 { (heading + pi).floor_mod(tau) - pi }

pub fn forward_of(pose: Pose) -> Vec3 { pose.turn.rotate(vec3(0.0, 0.0, -1.0)) }

// Returns the heading of a headset or a controller, however it's pitched or rolled.
pub fn heading_of(pose: Pose) -> F64 {
  forward = forward_of(pose)

  // Within about 10 degrees of the vertical, a tremor would swing `forward` right around. But
  // someone who looks at their feet still faces the way that the top of their head points.
  is_vertical = forward.y.abs() > 0.985
  ahead = if is_vertical { pose.turn.rotate(up) * -forward.y } else { forward }
  (-ahead.x).atan2(-ahead.z)
}
