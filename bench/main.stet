// Times aiming frames on rolling ground of up to a million triangles, with holes and rocks.

import random
import teleport {
  Block, Obstacle, Origin, Pose, Readings, Room, Settings, Spot, Teleporter, Triangle, Vec3,
}
import vectors { vec2, vec3 }
import extra/space

const width = 60.0
const frames = 20_000

fn on_ground(x: F64, z: F64) -> Vec3 { vec3(x, 0.5 * (x / 2.0).sin() * (z / 3.0).sin(), z) }

fn terrain(cells: Int) -> List<Triangle> {
  size = width / F64(cells)
  var triangles = List<Triangle>()
  for row in 0..cells {
    for column in 0..cells {
      (x, z) = (F64(column) * size - width / 2.0, F64(row) * size - width / 2.0)
      is_hole = x.floor_mod(3.0) > 1.7 and z.floor_mod(2.0) > 0.5
      if is_hole { continue }
      triangles.append(
        teleport.quad(
          on_ground(x, z),
          on_ground(x + size, z),
          on_ground(x + size, z + size),
          on_ground(x, z + size),
        )
      )
    }
  }

  triangles
}

fn anywhere(edit rng: random.Rng) -> Vec3 {
  on_ground((rng.float() - 0.5) * width, (rng.float() - 0.5) * width)
}

fn time_frames(cells: Int) {
  var rng = random.new(1)
  triangles = terrain(cells)
  rocks = List.filled_by(1000, _ => Obstacle.block(Block {
    center: anywhere(edit rng),
    size: vec3(0.4, 0.8, 0.3),
    yaw: rng.float(),
  }))

  spots = List.filled_by(1000, _ => Spot { position: anywhere(edit rng), radius: 0.4 })
  started = Clock.monotonic()
  room = Room.new(triangles, rocks, spots)
  Console.print("{triangles.size} triangles: built in {Clock.monotonic() - started}")

  var teleporter = Teleporter.new(), times = List<Duration>(), markers = 0
  var unhelped = Teleporter.new(Settings { help_reach: 0.0, help_fall: 0.0 })
  var help_times = List<Duration>()
  head = Pose { at: vec3(0.0, 1.6, 0.0), turn: space.Quat.identity() }
  for at in 0..frames {
    turn = space.Quat.from_euler(:yxz, rng.float() * 6.3, rng.float() * 2.0 - 0.7, 0.0)
    hand = Pose { at: vec3(0.2, 1.2, -0.3), turn }
    readings = Readings { head, hand, stick: vec2(0.0, if at == 0 { 0.0 } else { 1.0 }) }
    before = Clock.monotonic()
    frame = teleporter.update(room, Origin {}, readings, 11ms)
    time = Clock.monotonic() - before
    if frame.target is some(:marker(_)) { markers += 1 }

    plain = unhelped.update(room, Origin {}, readings, 11ms).target
    needs_help = plain is some(:refused(:too_tight | :not_walkable | :too_steep))
    if needs_help { help_times.push(time) } else { times.push(time) }
  }

  Console.print("  {markers} of {frames} frames had a marker")
  report("needed no help", times)
  report("needed help", help_times)
}

fn report(title: Str, take times: List<Duration>) {
  times.sort()
  (median, high) = (times[times.size / 2], times[times.size * 99 / 100])
  Console.print(
    "  {times.size} {title}: median {median}, 99% {high}, worst {times[times.size - 1]}"
  )
}

fn main() {
  for cells in [90, 870] { time_frames(cells) }
}
