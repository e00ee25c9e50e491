// An upright cylinder, which stands in for a person's body.

import vectors { vec2, vec3 }
import ./geometry { Vec3, turned }
import ./solids { Block, Bounds, Obstacle, Triangle }

type Vec2 = vectors.Vec2<F64>

// It fills the heights from `bottom` to `top` above `feet`.
pub data Column { feet: Vec3, radius: F64, bottom: F64, top: F64 }

pub fn Column.bounds(self) -> Bounds {
  Bounds {
    low: @feet + vec3(-@radius, @bottom, -@radius),
    high: @feet + vec3(@radius, @top, @radius),
  }
}

pub fn Column.meets_obstacle(self, obstacle: Obstacle) -> Bool {
  match obstacle {
    :block(block) => @meets_block(block)
    :triangle(triangle) => @meets_triangle(triangle)
  }
}

// Of the shapes that it meets, returns the one whose middle is nearest to its axis.
pub fn Column.deepest(self, items: [Int], shape_of: fn(Int) -> Obstacle) -> Obstacle? {
  var found: Obstacle? = none, least = F64.infinity()
  for item in items {
    shape = shape_of(item)
    distance = (shape.middle() - @feet).xz().length_squared()
    if distance < least and @meets_obstacle(shape) { (found, least) = (shape, distance) }
  }

  found
}

fn Column.meets_block(self, block: Block) -> Bool {
  center = turned(block.center - @feet, -block.yaw)
  half = block.size / 2.0
  gap = (center.xz().abs() - half.xz()).max(vec2(0.0, 0.0))
  center.y - half.y <= @top and center.y + half.y >= @bottom and gap.length() <= @radius
}

// Cuts the triangle down to the column's heights, and looks at what's left from above.
pub fn Column.meets_triangle(self, triangle: Triangle) -> Bool {
  corners = [triangle.a - @feet, triangle.b - @feet, triangle.c - @feet]
  if @is_beside(corners) { return false }
  if corners.any(corner => @holds(corner)) { return true }
  outline = clipped(clipped(corners, p => p.y - @bottom), p => @top - p.y).map(p => p.xz())

  var is_around_axis = false
  for at, from in outline {
    to = outline[(at + 1) % outline.size]
    if distance_to_axis(from, to) <= @radius { return true }
    if crosses_positive_x(from, to) { is_around_axis = not is_around_axis }
  }

  is_around_axis
}

// These two quickly settle most small triangles, and leave any that's in doubt to the exact test.
fn Column.holds(self, offset: Vec3) -> Bool {
  @bottom <= offset.y <= @top and offset.xz().length() < @radius - 1e-6
}

// Whether it's wholly beyond the side of the column that faces its first corner.
fn Column.is_beside(self, corners: [Vec3; 3]) -> Bool {
  outward = corners[0].xz()
  limit = (@radius + 1e-6) * outward.length()
  corners.all(corner => corner.xz().dot(outward) > limit)
}

// Returns the part of a convex polygon where `depth` isn't negative.
pub fn clipped(corners: [Vec3], depth: fn(Vec3) -> F64) -> List<Vec3> {
  var kept = List<Vec3>()
  for at, from in corners {
    to = corners[(at + 1) % corners.size]
    (start, end) = (depth(from), depth(to))
    if start >= 0.0 { kept.push(from) }
    if (start >= 0.0) != (end >= 0.0) { kept.push(from.mix(to, start / (start - end))) }
  }

  kept
}

fn distance_to_axis(from: Vec2, to: Vec2) -> F64 {
  edge = to - from
  if edge.length_squared() == 0.0 { return from.length() }
  from.mix(to, (-from.dot(edge) / edge.length_squared()).clamp(0.0, 1.0)).length()
}

fn crosses_positive_x(from: Vec2, to: Vec2) -> Bool {
  (from.y > 0.0) != (to.y > 0.0) and from.mix(to, from.y / (from.y - to.y)).x > 0.0
}
