// The curved pointer, which is the path of a thrown ball.

import vectors { vec3 }
import ./footing { is_gentle }
import ./geometry { Vec3, up }
import ./room { Hit, Room, skin }
import ./route { hit_on_leg, is_open }
import ./settings { Settings }

// Time is in units of the ball's speed over gravity, so that the range alone sets the arc's size.
// With this step, a straight piece strays from the curve by at most 1/8192 of the range.
const time_step = 1.0 / 32.0

// The points run from the hand to the hit, or to where the arc gave up. At the very foot of a wall
// they end on the wall, and the hit is the ground just before it.
pub data Arc { points: List<Vec3>, hit: Hit? }

// Returns a point in the open air beside the hit, from which a line can be cast. It's far enough
// back that a leg which ends there doesn't reach the hit.
pub fn Arc.just_before_end(self) -> Vec3 {
  [.., previous, end] = @points else panic("an arc has at least one piece")

  // An obstacle may stand up to a skin above the ground that was hit.
  lift = if @hit is some(:ground(ground)) and ground.normal.y > 0.0 { skin } else { 0.0 }
  end + (previous - end).normalize_or_zero() * (2.0 * skin) + up * lift
}

// Ground wins over an obstacle that's within a skin of it, so at the very foot of a wall, the hit
// may be in the wall or behind it. This brings it back to the side that the arc came from.
fn Arc.keep_short_of_wall(edit self, room: Room, settings: Settings) {
  some(:ground(ground)) = @hit else return
  if not is_gentle(ground, settings) { return }

  // This looks a hair past the hit, since no walk can start from right against a wall.
  before = @just_before_end()
  onward = vec3(ground.point.x - before.x, 0.0, ground.point.z - before.z).normalize_or_zero()
  beyond = ground.point + onward * (skin / 10.0) + up * (2.0 * skin)
  wall = room.first_hit(before, beyond) else return

  // Even on the steepest gentle slope, `before` is less than 2 cm up.
  @hit = room.first_hit(before, before - up * 0.02) else Hit.obstacle(wall.point())
  @points[@points.size - 1] = wall.point()
}

// Returns the way that backs up from the hit by the body radius, seen from above, and then falls
// straight down. It's none if there's nothing within the help fall.
pub fn Arc.fallen(self, room: Room, settings: Settings) -> Arc? {
  claim if result is some(fallen) {
    settings.help_fall > 0.0
      and identical(fallen.points[0], @points[0])
      and if is_open(room, @points[..@points.size - 1]) {
        is_open(room, fallen.points[..fallen.points.size - 1])
      }
  }

  if settings.help_fall == 0.0 { return none }

  // At exactly its radius from a wall, the body would still touch it.
  (kept, top) = @backed_up(settings.body_radius + skin)
  if hit_on_leg(room, @points[kept - 1], top) is not none { return none }

  // The allowance keeps rounding from refusing a fall of exactly the limit.
  hit = try room.first_hit(top, top - up * (settings.help_fall + 1e-9))
  Arc { points: @points[..kept] + [top, hit.point()], hit }
}

// For an arc that has slipped in under something, returns the part of it that leads to a point
// outside, from which a line straight up to height `y` is open.
pub fn Arc.backed_out(self, room: Room, y: F64) -> Arc? {
  claim if result is some(outside) {
    outside.points.size >= 2
      and identical(outside.points[0], @points[0])
      and if is_open(room, @points[..@points.size - 1]) {
        is_open(room, outside.points[..outside.points.size - 1])
      }
  }

  // The last of these distances is longer than any arc.
  for doublings in 0..20 {
    (kept, point) = @backed_up(0.01 * 2.0.powi(doublings))
    if hit_on_leg(room, point, vec3(point.x, y, point.z)) is none {
      return Arc { points: @points[..kept] + [point], hit: none }
    }
  }

  none
}

// Returns the point that's this far back from the end, seen from above, or else the hand, and how
// many of the arc's points lead up to it.
fn Arc.backed_up(self, distance: F64) -> (Int, Vec3) {
  var left = distance
  for at in reverse 1..@points.size {
    (from, to) = (@points[at], @points[at - 1])
    run = (to - from).xz().length()
    if run > left { return (at, from.mix(to, left / run)) }
    left -= run
  }

  (1, @points[0])
}

// `direction` is a unit vector.
pub fn trace_arc(room: Room, hand: Vec3, direction: Vec3, settings: Settings) -> Arc {
  claim result.points.size >= 1 and identical(result.points[0], hand)
  claim is_open(room, result.points[..result.points.size - 1])

  rise = direction.y
  flight = rise + (rise * rise + 2.0 * settings.max_drop / settings.range).sqrt()
  pieces = (flight / time_step).ceil().to_int() else panic("the direction is a unit vector")

  var points: List<Vec3> = [hand], from = hand
  for piece in 1..=pieces {
    invariant identical(points[points.size - 1], from) and is_open(room, points)

    time = min(F64(piece) * time_step, flight)
    to = hand + (direction * time - up * (time * time / 2.0)) * settings.range
    if hit_on_leg(room, from, to) is some(hit) {
      points.push(hit.point())
      var arc = Arc { points, hit }
      arc.keep_short_of_wall(room, settings)
      return arc
    }

    points.push(to)
    from = to
  }

  Arc { points, hit: none }
}
