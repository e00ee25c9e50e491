import random
import vectors { vec3 }
import ./geometry { turned, up }
import ./helpers { Degrees, between, is_near, mesh, radians, solid, wide_floor }
import ./solids { Block }

test "a line stops at the nearest thing, and only if it reaches it" {
  room = Room.new(wide_floor(), [solid((2.0, 3.0), (0.0, 2.0), (-1.0, 1.0))])
  expect room.first_hit(up, vec3(1.9, 1.0, 0.0)) is none
  expect room.first_hit(up, vec3(8.0, -1.0, 0.0)) is some(:obstacle(point))
    and is_near(point, vec3(2.0, 0.5, 0.0))

  expect room.first_hit(up, vec3(2.0, -1.0, 0.0)) is some(:ground(ground))
    and is_near(ground.point, vec3(1.0, 0.0, 0.0))
    and ground.normal == up
}

test "a floor that's hit from below faces down" {
  expect Room.new(wide_floor()).first_hit(-up, up) is some(:ground(ground)) and ground.normal == -up
}

test "a block is solid" {
  room = Room.new([], [solid((-5.0, 5.0), (-5.0, 5.0), (-5.0, 5.0))])
  expect room.first_hit(up, -up) == :obstacle(up)
}

test "a turned block is hit where it lies" {
  plank = Block { center: up, size: vec3(4.0, 1.0, 0.2), yaw: radians(45) }
  room = Room.new([], [:block(plank)])
  expect room.first_hit(vec3(1.0, 3.0, -1.0), vec3(1.0, 0.0, -1.0)) is not none
  expect room.first_hit(vec3(1.0, 3.0, 1.0), vec3(1.0, 0.0, 1.0)) is none
}

test "a walkable top wins over the block beneath it" (yaw: Degrees) {
  crate = Block { center: vec3(0.1, 0.35, 0.3), size: vec3(1.3, 0.7, 1.1), yaw: radians(yaw) }
  room = Room.new(crate.top(), [:block(crate)])
  expect room.first_hit(vec3(3.0, 2.7, 1.0), vec3(-1.5, -0.3, -0.5)) is some(:ground(_))
}

test "an obstacle hides a floor that's over a millimeter behind it" {
  for (top, is_ground) in [(0.0009, true), (0.0011, false)] {
    room = Room.new(wide_floor(), [solid((-1.0, 1.0), (-1.0, top), (-1.0, 1.0))])
    expect (room.first_hit(up, -up) is some(:ground(_))) == is_ground
  }
}

test "no line gets between two shapes that meet" (seed: Int) {
  var rng = random.new(seed)
  yaw = if rng.chance(0.5) { 0.0 } else { between(edit rng, -3.2, 3.2) }
  middle = vec3(rng.float(), 0.0, rng.float()) * 10.0.powi(rng.below(6))

  // They're on either side of a seam that runs through `middle`, and are of different sizes.
  blocks = [-1.0, 1.0].map(side => {
    size = vec3(between(edit rng, 0.01, 9.0), 1.0, between(edit rng, 1.0, 9.0))
    Block { center: middle + turned(vec3(side * size.x / 2.0, 0.0, 0.0), yaw), size, yaw }
  })

  tops = blocks.flat_map(block => block.top())
  rooms = [
    Room.new(tops),
    Room.new([], mesh(tops)),
    Room.new([], blocks.map(block => Obstacle.block(block))),
  ]
  for _ in 0..10 {
    point = middle + turned(vec3(0.0, 0.0, between(edit rng, -0.5, 0.5)), yaw)
    for room in rooms { expect room.is_blocked(point + up, point - up) }
  }
}

test "a bad number is refused, with its item's position" {
  bad = vec3(0.0, each(F64.nan(), F64.infinity(), 2e6), 0.0)
  triangle = Triangle { a: up, b: -up, c: bad }
  expect Room.new(wide_floor() + [triangle]) fails :walkable(2)
  expect Room.new([], [:triangle(triangle)]) fails :obstacle(0)
  expect Room.new([], [:block(Block { center: bad, size: up })]) fails :obstacle(0)
  expect Room.new([], [:block(Block { center: up, size: each(bad, -up) })]) fails :obstacle(0)
  expect Room.new([], [], [Spot { position: up }, Spot { position: bad }]) fails :spot(1)
  expect Room.new([], [], [Spot { position: up, radius: bad.y }]) fails :spot(0)
  expect Room.new([], [], [Spot { position: up, facing: F64.nan() }]) fails :spot(0)
}

fn failure_of(walkable: [Triangle], obstacles: [Obstacle] = [], spots: [Spot] = []) -> Text? {
  _ = Room.new(walkable, obstacles, spots) catch problem { return "{problem}" }
  none
}

test "a failure says which item is out of range" {
  expect failure_of(wide_floor() + [Triangle { a: up, b: -up, c: up * 2e6 }])
    == "walkable triangle 2 has a number that's out of range"

  blocks = [0.0, 2e6].map(x => solid((x - 1.0, x + 1.0), (0.0, 1.0), (0.0, 1.0)))
  expect failure_of(wide_floor(), blocks) == "obstacle 1 has a number that's out of range"
  expect failure_of(wide_floor(), [], [Spot { position: up, radius: -1.0 }])
    == "spot 0 has a number that's out of range"
}

test "a triangle with no area is never hit" {
  room = Room.new([Triangle { a: up, b: up, c: up }])
  expect room.first_hit(up * 2.0, -up) is none
}

test "the top of a block with a bad yaw is refused" {
  crate = Block { center: up, size: vec3(1.0, 1.0, 1.0), yaw: each(F64.nan(), F64.infinity()) }
  expect Room.new(crate.top()) fails :walkable(0)
}

test "the ground near a point is exactly what a ray finds on its way down" (seed: Int) {
  var rng = random.new(seed)

  // Round numbers make for ties, and for points that are right on an edge.
  points =
    List.filled_by(61, _ => vec3(F64(rng.below(5)), F64(rng.below(3)), F64(rng.below(5))) * 0.1)
  room = Room.new(List.filled_by(20, at => Triangle {
    a: points[3 * at],
    b: points[3 * at + 1],
    c: points[3 * at + 2],
  }))

  (point, reach) = (points[60], 0.05 * F64(rng.below(5)))
  ray = Ray.new(point + up * reach, -up) else panic("it has a direction")
  expect room.ground_near(point, reach) == room.first_ground(ray, 2.0 * reach)
}
