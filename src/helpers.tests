// Numbers, poses and shapes for the tests here and in tests/. None of this may call the package's
// own geometry, or a slip there could hide itself.

import random
import vectors { vec2, vec3 }
import extra/space
import ./geometry { Pose, Vec3 }
import ./room { Room, Spot }
import ./solids { Block, Obstacle, Triangle, quad }
import ./stick { Tilt }

pub const up: Vec3 = vec3(0.0, 1.0, 0.0)

// Generated tests draw these, since most floats are far larger than any room.
pub type Degrees = Int where -180 <= it <= 180
pub type Centimeters = Int where -500 <= it <= 500

pub fn radians(degrees: Int) -> F64 { F64(degrees).to_radians() }
pub fn meters(centimeters: Int) -> F64 { F64(centimeters) / 100.0 }

// A saved seed stands for one scene, so neither this nor the order of a test's draws may change.
pub fn between(edit rng: random.Rng, low: F64, high: F64) -> F64 {
  low + rng.float() * (high - low)
}

// The angles are in radians. A positive pitch looks up.
pub fn turn(yaw: F64, pitch: F64 = 0.0) -> space.Quat<F64> {
  space.Quat.from_euler(:yxz, yaw, pitch, 0.0)
}

// The angles are in degrees.
pub fn pose(at: Vec3, heading: Int = 0, pitch: Int = 0, roll: Int = 0) -> Pose {
  Pose { at, turn: space.Quat.from_euler(:yxz, radians(heading), radians(pitch), radians(roll)) }
}

pub fn is_near(a: Vec3, b: Vec3, tolerance: F64 = 1e-9) -> Bool { (a - b).length() <= tolerance }

// This doesn't use `wrapped`, so that a slip there can't hide itself.
pub fn is_heading(heading: F64, degrees: Int) -> Bool {
  expected = radians(degrees)
  (heading.sin() - expected.sin()).hypot(heading.cos() - expected.cos()) <= 1e-9
}

// A level rectangle, from x to x and from z to z.
pub fn floor(
  x: (F64, F64) = (-9.0, 9.0),
  z: (F64, F64) = (-20.0, 9.0),
  y: F64 = 0.0,
) -> List<Triangle> {
  block(x, (y, y), z).top()
}

pub fn wide_floor() -> List<Triangle> { floor((-50.0, 50.0), (-50.0, 50.0)) }

pub fn block(x: (F64, F64), y: (F64, F64), z: (F64, F64)) -> Block {
  Block.between(vec3(x.0, y.0, z.0), vec3(x.1, y.1, z.1))
}

pub fn solid(x: (F64, F64), y: (F64, F64), z: (F64, F64)) -> Obstacle { :block(block(x, y, z)) }

// These are right across the way toward -z.
pub fn across(y: (F64, F64), z: (F64, F64)) -> Block { block((-9.0, 9.0), y, z) }
pub fn wall(face: F64) -> Block { across((0.0, 3.0), (face, face - 0.1)) }

// A wall of two obstacle triangles, right across the way toward -z.
pub fn mesh_wall(z: F64, y: (F64, F64) = (0.0, 9.0)) -> List<Obstacle> {
  mesh(quad(vec3(-9.0, y.0, z), vec3(9.0, y.0, z), vec3(9.0, y.1, z), vec3(-9.0, y.1, z)))
}

pub fn mesh(triangles: [Triangle]) -> List<Obstacle> {
  triangles.map(each => Obstacle.triangle(each))
}

// A ramp through the world's origin that climbs toward -z.
pub fn ramp(degrees: Int) -> List<Triangle> {
  along = vec3(0.0, radians(degrees).sin(), -radians(degrees).cos()) * 20.0
  side = vec3(20.0, 0.0, 0.0)
  quad(along + side, along - side, -along - side, side - along)
}

// Ten steps that climb toward -z from z = 0, each 18 cm high and 28 cm deep.
pub fn stairs() -> List<Block> {
  List.filled_by(
    10,
    step => Block.between(
      vec3(-1.0, 0.0, -0.28 * F64(step)),
      vec3(1.0, 0.18 * F64(step + 1), -0.28 * F64(step + 1)),
    ),
  )
}

// A room whose blocks are only obstacles.
pub fn room_with(blocks: [Block], walkable: List<Triangle> = floor(), spots: [Spot] = []) -> Room {
  Room.new(walkable, blocks.map(each => Obstacle.block(each)), spots)
}

// A room whose blocks can be stood on.
pub fn room_of(ground: List<Triangle>, blocks: [Block]) -> Room {
  room_with(blocks, ground + blocks.flat_map(each => each.top()))
}

// A stick that's pushed this many degrees to the left of forward.
pub fn tilted(degrees: Int, amount: F64 = 1.0) -> Tilt {
  vec2(-radians(degrees).sin(), radians(degrees).cos()) * amount
}

pub const centered: Tilt = vec2(0.0, 0.0)
pub const forward: Tilt = vec2(0.0, 1.0)
