import random
import ./helpers { mesh, mesh_wall, radians, solid }
import ./room { Room }
import ./solids { quad }

// It climbs half a meter on its way from z = 0 to -1.
const climbing = Sheet { from: vec3(0.0, 0.0, 0.0), to: vec3(0.0, 0.5, -1.0), height: 1.0 }

fn is_crossed_by(obstacles: [Obstacle]) -> Bool { Room.new([], obstacles).crosses(climbing) }

test "a wire counts however thin it is, but only between the sheet's edges" {
  (y, meets) = each((0.249, false), (0.251, true), (1.249, true), (1.251, false))
  expect is_crossed_by([solid((-1.0, 1.0), (y, y), (-0.5, -0.5))]) == meets
  expect is_crossed_by(mesh_wall(-0.5, (y, y))) == meets
}

test "a wall counts right at either end, and not beyond" {
  (z, meets) = each((0.001, false), (0.0, true), (-1.0, true), (-1.001, false))
  expect is_crossed_by([solid((-1.0, 1.0), (0.0, 3.0), (z, z))]) == meets
  expect is_crossed_by(mesh_wall(z)) == meets
}

test "an opening of any width will do" {
  posts = [(-1.0, -0.0001), (0.0001, 1.0)].map(x => solid(x, (0.0, 3.0), (-0.6, -0.4)))
  expect not is_crossed_by(posts)
}

test "a block counts where it's turned to, and so does its inside" {
  plank = Block { center: vec3(0.5, 1.0, -0.5), size: vec3(0.1, 0.1, 2.0) }
  expect not is_crossed_by([:block(plank)])
  expect is_crossed_by([:block(Block { ..plank, yaw: radians(70) })])
  expect is_crossed_by([solid((-5.0, 5.0), (-5.0, 5.0), (-5.0, 5.0))])
}

test "a walkable surface counts too" {
  shelf = Block.between(vec3(-9.0, 1.0, -9.0), vec3(9.0, 1.0, 9.0)).top()
  expect Room.new(shelf).crosses(climbing)
}

fn scattered(edit rng: random.Rng) -> Vec3 {
  vec3(rng.float() - 0.5, rng.float() - 0.5, rng.float() - 0.5) * 2.0
}

// The plain version: two triangles meet if an edge of one goes through the other.
fn has_edge_through(edges_of: [Triangle], faces: [Triangle]) -> Bool {
  room = Room.new([], mesh(faces))
  edges_of.any(
    each => room.is_blocked(each.a, each.b)
      or room.is_blocked(each.b, each.c)
      or room.is_blocked(each.c, each.a)
  )
}

test "it agrees with casting lines along the edges" (seed: Int) {
  var rng = random.new(seed)
  sheet = Sheet { from: scattered(edit rng), to: scattered(edit rng), height: rng.float() }
  lift = up * sheet.height
  halves = quad(sheet.from, sheet.to, sheet.to + lift, sheet.from + lift)
  triangle = Triangle { a: scattered(edit rng), b: scattered(edit rng), c: scattered(edit rng) }
  expect sheet.meets_triangle(triangle)
    == (has_edge_through(halves, [triangle]) or has_edge_through([triangle], halves))
}
