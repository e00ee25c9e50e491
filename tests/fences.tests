// Someone aims at the very foot of a fence or a wall.

import random
import teleport { Block, Obstacle, Pose, Room, Triangle }
import vectors { vec2, vec3 }
import /src/helpers { between, floor, mesh, mesh_wall, room_with, turn, up, wall }
import ./tries { pitched, try_in }

// It's two triangles, and has no thickness.
fn fenced(height: F64) -> Room { Room.new(floor(), mesh_wall(-3.0, (0.0, height))) }

test "an aim at the very foot of a fence or a wall lands before it" {
  room = each(fenced(0.5), fenced(1.0), room_with([wall(-3.0)]))
  for thousandths in 15_400..=15_600 {
    made = try_in(room, hand: pitched(F64(thousandths) / -1000.0))
    expect made.outcome is :jumped(marker)
      and marker == made.shown()
      and (marker.position - vec3(0.0, 0.0, -2.75)).length() <= 0.01
  }
}

// Random fences
//
// Someone aims within a few millimeters of the foot of a fence, from any angle and on any gentle
// slope. Each try is judged by which side of the fence it ends on.

// Any size from a nanometer up to this one is as likely as one that's ten times as large.
fn up_to(edit rng: random.Rng, most: F64) -> F64 { between(edit rng, 1e-9.ln(), most.ln()).exp() }

fn raised(triangles: [Triangle], height: F64) -> List<Triangle> {
  lift = up * height
  triangles.map(each => Triangle { a: each.a + lift, b: each.b + lift, c: each.c + lift })
}

fn aim_at_foot(seed: Int) {
  var rng = random.new(seed)
  gradient = vec2(rng.float() - 0.5, rng.float() - 0.5) * if rng.chance(0.5) { 0.0 } else { 0.4 }
  corners = [vec2(-30.0, -30.0), vec2(30.0, -30.0), vec2(30.0, 30.0), vec2(-30.0, 30.0)].map(
    at => vec3(at.x, gradient.dot(at), at.y)
  )

  // The ground may have an obstacle's skin, which is within a millimeter of it.
  ground = teleport.quad(corners[0], corners[1], corners[2], corners[3])
  skin: List<Obstacle> = if rng.chance(0.5) {
    mesh(raised(ground, up_to(edit rng, 9e-4)))
  } else {
    []
  }

  hand = Pose { at: up * 1.2, turn: turn(0.0, between(edit rng, -1.0, 0.8)) }
  end = try_in(Room.new(ground), hand: hand).arc_end()

  // `facing` points from the fence toward the side that the person is on.
  yaw = between(edit rng, -1.3, 1.3)
  (facing, level) = (turn(yaw).rotate(vec3(0.0, 0.0, 1.0)), turn(yaw).rotate(vec3(1.0, 0.0, 0.0)))
  aside = facing * (up_to(edit rng, 0.004) * F64(rng.below(3) - 1))
  foot = end + aside + up * gradient.dot(aside.xz())
  along = (level + up * gradient.dot(level.xz())) * 5.0

  // On a slope, stepping clear may rightly step over a fence that's no higher than a step.
  least = if gradient.length() == 0.0 { 0.02 } else { 0.26 }
  (height, thickness) = (least + between(edit rng, 0.0, 1.7).powi(2), up_to(edit rng, 0.2))

  // If it leaned any farther, the steepest arcs could clear its top and come down behind it.
  lean = if rng.chance(0.7) { 0.0 } else { between(edit rng, -0.1, 0.1) }
  top = (up + facing * lean) * height
  fence: List<Obstacle> = if lean == 0.0 and rng.chance(0.5) {
    center = foot - facing * (thickness / 2.0)
    [:block(Block { center, size: vec3(10.0, 2.0 * height, thickness), yaw })]
  } else {
    mesh(teleport.quad(foot - along, foot + along, foot + along + top, foot - along + top))
  }

  // An aim under a fence that leans over it may be refused, like any other that's under something.
  made = try_in(Room.new(ground, skin + fence), hand: hand)
  :marker(marker) = made.target() else {
    expect lean > 0.0
    return
  }

  offset = marker.position - foot
  expect offset.length() <= 0.5 and made.outcome == :jumped(marker)

  // One that leans over the aim, and can be stepped over, is stepped clear of to either side. On a
  // slope, its top may be up to 3 cm nearer to the ground where the aim comes down.
  is_low_cover = lean > 0.0 and height <= if gradient.length() == 0.0 { 0.251 } else { 0.28 }

  // The side is judged 2 mm up, since the toe of a fence that leans away may be stood on.
  expect is_low_cover or offset.dot(facing) > 0.002 * lean
}

test "an aim at the foot of a fence lands on my side of it, however thin it is" (seed: Int) {
  aim_at_foot(seed)
}

test "an aim under a low fence that leans over it steps clear" { aim_at_foot(each(2310, 59862)) }
