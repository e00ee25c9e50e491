// Point-and-jump travel for virtual reality.

pub module

import ./src/geometry
import ./src/play_area

pub type Vec3 = geometry.Vec3
pub type Pose = geometry.Pose
pub type Origin = play_area.Origin
