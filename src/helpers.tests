import vectors { vec2, vec3 }
import extra/space
import ./geometry { Pose, Vec3 }
import ./room { Room }
import ./solids { Block, Obstacle, Triangle, quad }
import ./stick { Tilt }

// Generated tests draw these, since most floats are far larger than any room.
pub type Degrees = Int where -180 <= it <= 180
pub type Centimeters = Int where -500 <= it <= 500

pub fn radians(degrees: Int) -> F64 { F64(degrees).to_radians() }
pub fn meters(centimeters: Int) -> F64 { F64(centimeters) / 100.0 }

// The angles are in degrees. A positive pitch looks up.
pub fn pose(at: Vec3, heading: Int = 0, pitch: Int = 0, roll: Int = 0) -> Pose {
  Pose { at, turn: space.Quat.from_euler(:yxz, radians(heading), radians(pitch), radians(roll)) }
}

pub fn is_near(a: Vec3, b: Vec3, tolerance: F64 = 1e-9) -> Bool { (a - b).length() <= tolerance }

// This doesn't use `wrapped`, so that a slip there can't hide itself.
pub fn is_heading(heading: F64, degrees: Int) -> Bool {
  expected = radians(degrees)
  (heading.sin() - expected.sin()).hypot(heading.cos() - expected.cos()) <= 1e-9
}

// A level rectangle, from x to x and from z to z.
pub fn floor(x: (F64, F64), z: (F64, F64), y: F64 = 0.0) -> List<Triangle> {
  Block.between(vec3(x.0, y, z.0), vec3(x.1, y, z.1)).top()
}

pub fn wide_floor() -> List<Triangle> { floor((-50.0, 50.0), (-50.0, 50.0)) }

pub fn block(x: (F64, F64), y: (F64, F64), z: (F64, F64)) -> Obstacle {
  :block(Block.between(vec3(x.0, y.0, z.0), vec3(x.1, y.1, z.1)))
}

// A wall of two obstacle triangles, right across the way toward -z.
pub fn mesh_wall(z: F64, y: (F64, F64) = (0.0, 9.0)) -> List<Obstacle> {
  mesh(quad(vec3(-9.0, y.0, z), vec3(9.0, y.0, z), vec3(9.0, y.1, z), vec3(-9.0, y.1, z)))
}

pub fn mesh(triangles: [Triangle]) -> List<Obstacle> {
  triangles.map(each => Obstacle.triangle(each))
}

// A ramp through the world's origin that climbs toward -z.
pub fn ramp(degrees: Int) -> List<Triangle> {
  along = vec3(0.0, radians(degrees).sin(), -radians(degrees).cos()) * 20.0
  across = vec3(20.0, 0.0, 0.0)
  quad(along + across, along - across, -along - across, across - along)
}

// Ten steps that climb toward -z from z = 0, each 18 cm high and 28 cm deep.
pub fn stairs() -> List<Block> {
  List.filled_by(
    10,
    step => Block.between(
      vec3(-1.0, 0.0, -0.28 * F64(step)),
      vec3(1.0, 0.18 * F64(step + 1), -0.28 * F64(step + 1)),
    ),
  )
}

// A room whose blocks can be stood on.
pub fn room_of(ground: List<Triangle>, blocks: [Block]) -> Room {
  Room.new(ground + blocks.flat_map(each => each.top()), blocks.map(each => Obstacle.block(each)))
}

// A stick that's pushed this many degrees to the left of forward.
pub fn tilted(degrees: Int, amount: F64 = 1.0) -> Tilt {
  vec2(-radians(degrees).sin(), radians(degrees).cos()) * amount
}

pub const centered: Tilt = vec2(0.0, 0.0)
