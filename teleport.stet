// Point-and-jump travel for virtual reality.
//
// Build a Room, make a Teleporter, and call its `update` once a frame with the latest Readings. The
// Frame that comes back says what to draw, how far to fade, and where the play area now is.
//
// Lengths are in meters, y is up, and a pose with no rotation points along -z. A facing or a yaw is
// in radians, and grows to the left from -z.

pub module

import ./src/geometry
import ./src/marker
import ./src/play_area
import ./src/refusal
import ./src/room
import ./src/settings
import ./src/solids
import ./src/stick
import ./src/teleporter

pub type Teleporter = teleporter.Teleporter

// The virtual room.
pub type Room = room.Room
pub type Triangle = solids.Triangle
pub type Block = solids.Block
pub type Obstacle = solids.Obstacle
pub type Spot = room.Spot
pub type BadRoom = room.BadRoom

// Returns the two triangles of a flat, convex shape whose corners are given in order.
pub fn quad(a: Vec3, b: Vec3, c: Vec3, d: Vec3) -> List<Triangle> { solids.quad(a, b, c, d) }

// What goes in each frame.
pub type Readings = teleporter.Readings
pub type Origin = play_area.Origin
pub type Vec3 = geometry.Vec3
pub type Pose = geometry.Pose
pub type Tilt = stick.Tilt
pub type BadInput = teleporter.BadInput

// What comes out.
pub type Frame = teleporter.Frame
pub type Target = teleporter.Target
pub type Outcome = teleporter.Outcome
pub type Marker = marker.Marker
pub type Refusal = refusal.Refusal

// The settings, and their ranges.
pub type Settings = settings.Settings
pub type Distance = settings.Distance
pub type BodyLength = settings.BodyLength
pub type HelpReach = settings.HelpReach
pub type HelpFall = settings.HelpFall
pub type SlopeDegrees = settings.SlopeDegrees
pub type PushedTilt = settings.PushedTilt
pub type CenteredTilt = settings.CenteredTilt
pub type Span = settings.Span
