// Point-and-jump travel for virtual reality.

pub module

import ./src/geometry
import ./src/landing
import ./src/play_area
import ./src/refusal
import ./src/room
import ./src/settings
import ./src/solids

pub type Span = settings.Span

pub type CenteredTilt = settings.CenteredTilt

pub type PushedTilt = settings.PushedTilt

pub type BodyLength = settings.BodyLength

pub type SlopeDegrees = settings.SlopeDegrees

pub type Distance = settings.Distance

pub type Vec3 = geometry.Vec3
pub type Pose = geometry.Pose
pub type Origin = play_area.Origin
pub type Marker = landing.Marker
pub type Refusal = refusal.Refusal
pub type Settings = settings.Settings

pub type Room = room.Room
pub type BadRoom = room.BadRoom
pub type Spot = room.Spot
pub type Triangle = solids.Triangle
pub type Block = solids.Block
pub type Obstacle = solids.Obstacle

// Returns the two triangles of a flat, convex shape whose corners are given in order.
pub fn quad(a: Vec3, b: Vec3, c: Vec3, d: Vec3) -> List<Triangle> { solids.quad(a, b, c, d) }
