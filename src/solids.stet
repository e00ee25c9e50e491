// The shapes that a room is made of.

import vectors { vec3 }
import extra/space
import extra/space/shapes { Ray }
import ./geometry { Vec3, is_within, max_coordinate, turned }

pub type Bounds = space.Bounds<F64>

// A triangle has two sides, so its corners may come in either order.
pub data Triangle { a: Vec3, b: Vec3, c: Vec3 }

// An upright solid box, turned left about its center by `yaw` radians.
pub data Block { center: Vec3, size: Vec3, yaw: F64 = 0.0 }

// Triangles are only a skin, so use a block for anything whose inside has to count as well.
pub type Obstacle = block(Block) | triangle(Triangle)

// Returns the two triangles of a flat, convex shape whose corners are given in order.
pub fn quad(a: Vec3, b: Vec3, c: Vec3, d: Vec3) -> List<Triangle> {
  [Triangle { a, b, c }, Triangle { a, b: c, c: d }]
}

internal fn Triangle.is_in_range(self) -> Bool {
  [@a, @b, @c].all(corner => is_within(corner, max_coordinate))
}

// Rounding leaves cracks between shapes that were meant to meet, so a room makes each one larger by
// this share of its distance from 0. That's far more than a crack, and far too little to see.
const hair = 1e-11

internal fn Triangle.sealed(self) -> Triangle {
  growth = hair * max(@a.length(), max(@b.length(), @c.length()))
  middle = (@a + @b + @c) / 3.0
  Triangle {
    a: @a + (@a - middle).normalize_or_zero() * growth,
    b: @b + (@b - middle).normalize_or_zero() * growth,
    c: @c + (@c - middle).normalize_or_zero() * growth,
  }
}

internal fn Triangle.bounds(self) -> Bounds { space.Bounds.from_points([@a, @b, @c]) }

// Returns a unit normal, or none if the triangle has no area.
internal fn Triangle.normal(self) -> Vec3? { (@b - @a).cross(@c - @a).normalize() }

internal fn Triangle.distance_along(self, ray: Ray) -> F64? { ray.intersect_triangle(@a, @b, @c) }

// Returns the unturned block that has these opposite corners.
pub fn Block.between(a: Vec3, b: Vec3) -> Block {
  Block { center: (a + b) / 2.0, size: (b - a).abs() }
}

// Returns the block's top face, to list among the walkable surfaces.
pub fn Block.top(self) -> List<Triangle> {
  [a, b, c, d] = @corners_at(@size.y / 2.0)
  quad(a, b, c, d)
}

fn Block.corners_at(self, height: F64) -> [Vec3; 4] {
  // A bad yaw spoils the corners as any other bad number would, so that Room.new can report it.
  if not @yaw.is_finite() { return [@center * F64.nan(); 4] }

  x = turned(vec3(@size.x / 2.0, 0.0, 0.0), @yaw)
  z = turned(vec3(0.0, 0.0, @size.z / 2.0), @yaw)
  middle = @center + vec3(0.0, height, 0.0)
  [middle - x - z, middle + x - z, middle + x + z, middle - x + z]
}

fn Block.bounds(self) -> Bounds {
  top = space.Bounds.from_points(@corners_at(@size.y / 2.0))
  top.union(space.Bounds.from_points(@corners_at(-@size.y / 2.0)))
}

// This is 0 for a ray that starts inside.
fn Block.distance_along(self, ray: Ray) -> F64? {
  local = try Ray.new(turned(ray.origin - @center, -@yaw), turned(ray.direction, -@yaw))
  local.intersect_bounds(Bounds { low: @size / -2.0, high: @size / 2.0 })
}

internal fn Obstacle.is_in_range(self) -> Bool {
  match self {
    :block(block) => is_within(block.center, max_coordinate)
      and [block.size.x, block.size.y, block.size.z].all(side => 0.0 <= side <= max_coordinate)
      and block.yaw.is_finite()
    :triangle(triangle) => triangle.is_in_range()
  }
}

internal fn Obstacle.sealed(self) -> Obstacle {
  match self {
    :block(block) => {
      growth = hair * (block.center.length() + block.size.length())
      :block(Block { ..block, size: block.size + vec3(growth, growth, growth) })
    }
    :triangle(triangle) => :triangle(triangle.sealed())
  }
}

internal fn Obstacle.bounds(self) -> Bounds {
  match self {
    :block(block) => block.bounds()
    :triangle(triangle) => triangle.bounds()
  }
}

internal fn Obstacle.middle(self) -> Vec3 {
  match self {
    :block(block) => block.center
    :triangle(triangle) => (triangle.a + triangle.b + triangle.c) / 3.0
  }
}

internal fn Obstacle.distance_along(self, ray: Ray) -> F64? {
  match self {
    :block(block) => block.distance_along(ray)
    :triangle(triangle) => triangle.distance_along(ray)
  }
}
