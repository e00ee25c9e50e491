// Someone hops around a random room of crates, shelves and tall walls. Each jump is judged from the
// list of blocks alone, with none of the package's geometry.

import random
import teleport { Block, Marker, Pose, Spot, Vec3 }
import vectors { vec3 }
import /src/driver { App }
import /src/helpers { between, room_with, turn }
import ./tries { Try, try_with }

fn scattered(edit rng: random.Rng, y: F64) -> Vec3 {
  vec3(between(edit rng, -5.0, 5.0), y, between(edit rng, -5.0, 5.0))
}

fn random_blocks(edit rng: random.Rng) -> List<Block> {
  var blocks: List<Block> = [Block.between(vec3(-6.0, -1.0, -6.0), vec3(6.0, 0.0, 6.0))]
  for _ in 0..12 {
    size =
      vec3(between(edit rng, 0.1, 3.0), between(edit rng, 0.1, 1.0), between(edit rng, 0.1, 3.0))
    underside = if rng.chance(0.3) { between(edit rng, 1.0, 2.2) } else { 0.0 }
    center = scattered(edit rng, underside + size.y / 2.0)
    blocks.push(Block { center, size, yaw: between(edit rng, -3.0, 3.0) })
  }

  blocks
}

// Nobody should ever get past this, though the floor goes on behind it.
const wall = Block.between(vec3(3.0, -1.0, -100.0), vec3(3.01, 100.0, 100.0))

fn is_over(block: Block, point: Vec3) -> Bool {
  local = turn(-block.yaw).rotate(point - block.center)
  local.x.abs() <= block.size.x / 2.0 and local.z.abs() <= block.size.z / 2.0
}

fn has_ground(blocks: [Block], point: Vec3, below: F64, above: F64) -> Bool {
  blocks.any(
    block => is_over(block, point)
      and point.y - below <= block.center.y + block.size.y / 2.0 <= point.y + above
  )
}

fn is_free(blocks: [Block], point: Vec3, from: F64, to: F64) -> Bool {
  blocks.all(
    block => not is_over(block, point)
      or block.center.y + block.size.y / 2.0 < point.y + from
      or block.center.y - block.size.y / 2.0 > point.y + to
  )
}

fn expect_safe(blocks: [Block], marker: Marker) {
  feet = marker.position
  expect feet.x <= 2.75
  expect has_ground(blocks, feet, 1e-6, 1e-6) and is_free(blocks, feet, 0.003, 1.9)
  for at in 0..40 {
    outward = turn(F64(at * 9).to_radians()).rotate(vec3(1.0, 0.0, 0.0))
    expect is_free(blocks, feet + outward * 0.249, 0.252, 1.9)

    // Two steps may fit under the body, so only a drop that's deeper than that counts here.
    if marker.spot is none { expect has_ground(blocks, feet + outward * 0.2, 0.51, 0.252) }
  }
}

// Returns how many of the tries were jumps.
fn wander(seed: Int, tries: Int) -> Int {
  var rng = random.new(seed)
  blocks = random_blocks(edit rng)
  spots = List.filled_by(4, _ => Spot { position: scattered(edit rng, 0.0), radius: 1.5 })
  room = room_with(blocks + [wall], blocks.flat_map(block => block.top()), spots)

  var app = App { room }, jumps = 0
  head_at = vec3(between(edit rng, -2.0, 2.0), 1.6, between(edit rng, -2.0, 2.0))
  for _ in 0..tries {
    head = Pose { at: head_at, turn: turn(between(edit rng, -3.0, 3.0)) }
    pointing = turn(between(edit rng, -3.0, 3.0), between(edit rng, -1.0, 0.3))
    hand = Pose { at: head_at + pointing.rotate(vec3(0.0, -0.3, -0.5)), turn: pointing }
    (app.readings.head, app.readings.hand) = (head, hand)
    Try { outcome, origin, .. } = try_with(edit app)
    if outcome is :jumped(marker) {
      jumps += 1
      expect_safe(blocks, marker)
      eyes = origin.position + turn(origin.yaw).rotate(head_at)
      expect (eyes - marker.position - vec3(0.0, 1.6, 0.0)).length() <= 1e-9
    }
  }

  jumps
}

test "every jump ends somewhere safe" (seed: Int) { _ = wander(seed, 10) }

test "plenty of tries are jumps, and plenty aren't" {
  jumps = [1, 2, 3, 4, 5].sum(seed => wander(seed, 40))
  expect 40 <= jumps <= 160
}
