// Times the aims that need help, in a furnished room of about a million triangles. In one version
// they're all in the floor, and in the others they're spread over everything, as in a scan.

import random
import teleport {
  Block, Obstacle, Origin, Pose, Readings, Room, Settings, Target, Teleporter, Triangle, Vec3,
}
import vectors { vec2, vec3 }
import extra/space

const frames = 10_000

fn box(x: (F64, F64), y: (F64, F64), z: (F64, F64)) -> Block {
  Block.between(vec3(x.0, y.0, z.0), vec3(x.1, y.1, z.1))
}

// The ground ends in a drop at x = 3, and the wall at z = 3 has a narrow ledge along its far end.
fn grounds() -> List<Block> {
  stairs = List.filled_by(9, at => {
    front = -0.28 * F64(at)
    box((-4.0, -3.1), (0.0, 0.18 * F64(at + 1)), (front, front - 0.28))
  })

  [box((-4.0, 3.0), (0.0, 0.0), (-3.0, 3.0)), box((3.0, 5.0), (0.0, 0.0), (2.5, 3.0))][..] + stairs
}

fn furniture() -> List<Block> {
  var blocks: List<Block> = [
    box((-4.0, 5.0), (0.0, 2.6), (3.0, 3.1)),
    box((-4.0, 3.0), (0.0, 2.6), (-3.1, -3.0)),
    box((-4.1, -4.0), (0.0, 2.6), (-3.0, 3.0)),
    box((2.9, 2.92), (1.0, 1.02), (-3.0, 0.0)),
    box((-2.7, -2.68), (1.0, 1.02), (-2.4, 0.0)),
    // A sofa, a coffee table, a cupboard and a dining table.
    box((-2.0, 0.2), (0.0, 0.45), (1.7, 2.6)),
    box((-2.0, 0.2), (0.45, 0.9), (2.4, 2.6)),
    box((-1.5, -0.3), (0.0, 0.4), (0.7, 1.3)),
    box((-2.7, -1.0), (0.0, 2.0), (-3.0, -2.5)),
    box((0.6, 2.0), (0.72, 0.75), (-2.2, -1.3)),
  ]

  for (x, z) in [(0.9, -2.5), (1.7, -2.5), (0.9, -1.0), (1.7, -1.0), (2.2, 1.0), (1.4, 1.7)] {
    blocks.push(box((x - 0.2, x + 0.2), (0.42, 0.45), (z - 0.2, z + 0.2)))
    for (dx, dz) in [(-0.2, -0.2), (-0.2, 0.17), (0.17, -0.2), (0.17, 0.17)] {
      blocks.push(box((x + dx, x + dx + 0.03), (0.0, 0.9), (z + dz, z + dz + 0.03)))
    }
  }

  blocks
}

fn turn(yaw: F64, pitch: F64 = 0.0) -> space.Quat<F64> {
  space.Quat.from_euler(:yxz, yaw, pitch, 0.0)
}

// Cuts the rectangle that has these two sides at this corner into cells.
fn tiled(corner: Vec3, across: Vec3, along: Vec3, cell: F64) -> List<Triangle> {
  columns = (across.length() / cell).ceil().to_int() else panic("a room is small")
  rows = (along.length() / cell).ceil().to_int() else panic("a room is small")
  (u, v) = (across / F64(columns), along / F64(rows))
  var triangles = List<Triangle>()
  for row in 0..rows {
    for column in 0..columns {
      at = corner + u * F64(column) + v * F64(row)
      triangles.append(teleport.quad(at, at + u, at + u + v, at + v))
    }
  }

  triangles
}

// Returns the top of a block that's swung about the origin, and then its four sides.
fn faces(block: Block, yaw: F64, cell: F64) -> (List<Triangle>, List<Triangle>) {
  low = turn(yaw).rotate(block.center - block.size / 2.0)
  x = turn(yaw).rotate(vec3(block.size.x, 0.0, 0.0))
  z = turn(yaw).rotate(vec3(0.0, 0.0, block.size.z))
  y = vec3(0.0, block.size.y, 0.0)
  sides = [(low, x), (low, z), (low + z, x), (low + x, z)]
  (tiled(low + y, x, z, cell), sides.flat_map(((corner, side)) => tiled(corner, side, y, cell)))
}

fn living_room(yaw: F64, floor_cell: F64, furniture_cell: F64) -> Room {
  var walkable = List<Triangle>(), solid = List<Triangle>()
  for block in grounds() {
    walkable.append(faces(block, yaw, floor_cell).0)
    solid.append(faces(block, yaw, furniture_cell).1)
  }

  for block in furniture() {
    (top, sides) = faces(block, yaw, furniture_cell)
    solid.append(top + sides)
  }

  Console.print("{walkable.size} walkable triangles and {solid.size} others, turned by {yaw}")
  Room.new(walkable, solid.map(each => Obstacle.triangle(each)))
}

// Returns the target of one aiming frame, and how long that frame took.
fn timed_aim(room: Room, origin: Origin, pitch: F64, settings: Settings) -> (Target, Duration) {
  head = Pose { at: vec3(0.0, 1.6, 0.0), turn: turn(0.0) }
  hand = Pose { at: vec3(0.0, 1.2, -0.2), turn: turn(0.0, pitch) }
  var teleporter = Teleporter.new(settings)
  for tilt in [0.0, 1.0] {
    _ = teleporter.update(room, origin, Readings { head, hand: none, stick: vec2(0.0, tilt) }, 1s)
  }

  before = Clock.monotonic()
  frame = teleporter.update(room, origin, Readings { head, hand, stick: vec2(0.0, 1.0) }, 1s)
  (frame.target else panic("the stick is pushed"), Clock.monotonic() - before)
}

fn report(title: Str, take times: List<Duration>) {
  times.sort()
  (median, high) = (times[times.size / 2], times[times.size * 99 / 100])
  Console.print(
    "  {times.size} {title}: median {median}, 99% {high}, worst {times[times.size - 1]}"
  )
}

fn time_aims(room: Room, yaw: F64) {
  var rng = random.new(1)
  var unhelped = List<Duration>(), found = List<Duration>(), missed = List<Duration>()
  for _ in 0..frames {
    standing = vec3(rng.float() * 5.0 - 2.5, 0.0, rng.float() * 4.0 - 2.0)
    origin = Origin { position: turn(yaw).rotate(standing), yaw: rng.float() * 6.3 }
    pitch = rng.float() * -0.785
    (target, time) = timed_aim(room, origin, pitch, Settings {})
    match timed_aim(room, origin, pitch, Settings { help_reach: 0.0, help_fall: 0.0 }).0 {
      :marker(_) => unhelped.push(time)
      :refused(:too_tight | :not_walkable | :too_steep) => {
        if target is :marker(_) { found.push(time) } else { missed.push(time) }
      }
      :refused(_) => {}
    }
  }

  report("needed no help", unhelped)
  report("needed help", found + missed)
  Console.print("  {found.size} of those got a marker")
}

fn main() {
  for (yaw, floor_cell, furniture_cell) in [
    (0.0, 0.0095, 9.0),
    (0.0, 0.02, 0.02),
    (0.7, 0.02, 0.02),
  ] {
    time_aims(living_room(yaw, floor_cell, furniture_cell), yaw)
  }
}
