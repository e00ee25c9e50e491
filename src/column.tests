import random
import ./geometry { up }
import ./helpers { radians }

const body = Column { feet: vec3(0.0, 0.0, 0.0), radius: 0.25, bottom: 0.25, top: 2.0 }

test "a ceiling counts even if all its corners are far away" {
  for (y, meets) in [(1.9, true), (2.1, false), (0.2, false)] {
    ceiling = Triangle { a: vec3(-9.0, y, -9.0), b: vec3(9.0, y, -9.0), c: vec3(0.0, y, 9.0) }
    expect body.meets_triangle(ceiling) == meets
  }
}

test "a wall that's seen end on counts only if it's near" {
  for (gap, meets) in [(0.17, true), (0.18, false)] {
    near = vec3(gap, 0.0, gap)
    wall = Triangle { a: near, b: near + up * 3.0, c: vec3(4.0, 0.0, 4.0) }
    expect body.meets_triangle(wall) == meets
  }
}

test "a block's corner counts where it's turned to" {
  pillar = Block { center: vec3(0.9, 1.0, 0.0), size: vec3(1.0, 2.0, 1.0) }
  expect not body.meets_block(pillar)
  expect body.meets_block(Block { ..pillar, yaw: radians(45) })
}

fn scattered(edit rng: random.Rng) -> Vec3 {
  vec3(rng.float() * 2.0 - 1.0, rng.float() * 3.0 - 0.5, rng.float() * 2.0 - 1.0)
}

// The plain version: whether any of a grid of points on the triangle is in the body, grown by
// `slack`. Every point of a scattered triangle is within 0.05 of one of them.
fn has_sample_inside(triangle: Triangle, slack: F64) -> Bool {
  for i in 0..=60 {
    for j in 0..=60 - i {
      p = (triangle.a * F64(i) + triangle.b * F64(j) + triangle.c * F64(60 - i - j)) / 60.0
      if p.x.hypot(p.z) <= 0.25 + slack and 0.25 - slack <= p.y <= 2.0 + slack { return true }
    }
  }

  false
}

test "it agrees with sampling the triangle" (seed: Int) {
  var rng = random.new(seed)
  triangle = Triangle { a: scattered(edit rng), b: scattered(edit rng), c: scattered(edit rng) }
  if body.meets_triangle(triangle) {
    expect has_sample_inside(triangle, 0.05)
  } else {
    expect not has_sample_inside(triangle, 0.0)
  }
}
