// An upright strip with no thickness, which stands in for the space over a line that's walked.

import vectors { vec3 }
import ./column { clipped }
import ./geometry { Vec3, turned, up }
import ./solids { Block, Bounds, Obstacle, Triangle }

// A sheet reaches this far past its ends, or rounding could let a wall slip between two of them.
const overlap = 1e-6

// Its bottom edge runs from `from` to `to`, which differ as seen from above.
pub data Sheet { from: Vec3, to: Vec3, height: F64 }

pub fn Sheet.bounds(self) -> Bounds {
  Bounds { low: @from.min(@to), high: @from.max(@to) + up * @height }.expand(overlap)
}

pub fn Sheet.meets_obstacle(self, obstacle: Obstacle) -> Bool {
  match obstacle {
    :block(block) => @meets_block(block)
    :triangle(triangle) => @meets_triangle(triangle)
  }
}

// Finds the share of the sheet's length that's within the block along each of the block's axes.
fn Sheet.meets_block(self, block: Block) -> Bool {
  middle = turned(@from + up * (@height / 2.0) - block.center, -block.yaw)
  along = turned(@to - @from, -block.yaw)
  half = (block.size + up * @height) / 2.0
  extra = overlap / along.xz().length()

  var enter = -extra, leave = 1.0 + extra
  for axis in 0..3 {
    (start, rate, limit) = (middle.component(axis), along.component(axis), half.component(axis))
    if rate == 0.0 {
      if start.abs() > limit { return false }
      continue
    }

    enter = max(enter, -start / rate - limit / rate.abs())
    leave = min(leave, -start / rate + limit / rate.abs())
  }

  enter <= leave
}

// Cuts the triangle down to the sheet's length and height, and looks for what's left on both sides.
pub fn Sheet.meets_triangle(self, triangle: Triangle) -> Bool {
  corners = [@local(triangle.a), @local(triangle.b), @local(triangle.c)]
  if not straddles(corners) { return false }

  length = (@to - @from).xz().length()
  alongside = clipped(clipped(corners, p => p.x + overlap), p => length + overlap - p.x)
  straddles(clipped(clipped(alongside, p => p.y), p => @height - p.y))
}

// Returns how far a point is along the sheet, above its bottom edge, and to one side.
fn Sheet.local(self, point: Vec3) -> Vec3 {
  along = (@to - @from) / (@to - @from).xz().length()
  offset = point - @from
  distance = offset.xz().dot(along.xz())
  vec3(distance, offset.y - distance * along.y, offset.xz().cross(along.xz()))
}

fn straddles(corners: [Vec3]) -> Bool {
  corners.any(p => p.z <= 0.0) and corners.any(p => p.z >= 0.0)
}
