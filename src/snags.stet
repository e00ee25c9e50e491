// What a search has found in the body's way so far. Checking a place against the room is slow, but
// whatever spoils one place spoils those around it too, and that's quick to check.

import vectors { vec3 }
import extra/space/shapes { closest_point_on_segment }
import ./column { Column }
import ./footing { body_on, is_covered, is_gentle, knee_height }
import ./geometry { Vec3, up }
import ./ledges { brink_near }
import ./room { Ground, Room, skin }
import ./settings { Settings }
import ./solids { Obstacle }
import ./walking { height_over }

// A place is kept this much farther off than it has to be, so that rounding can't spoil it later.
const spare = skin

// A fine mesh may have thousands of triangles in the body, so it's checked from the bottom up, in
// slices that end at these shares of its height.
const slices = [0.01, 0.1, 0.4, 1.0]

// Ground that's this near to where a ledge was found, or to its plane, has the same view of it.
const same_place = 0.1
const same_level = 0.05

pub type Snags {
  shapes: List<Obstacle>,
  brinks: List<Brink>,
  // Whether any place has had something low over the feet, which few rooms are worth checking for.
  has_cover: Bool,
}

// Points in order along a ledge, and the ground from which they were found.
data Brink { points: List<Vec3>, seen_from: Ground }

pub fn Snags.new() -> Snags { Snags { shapes: [], brinks: [], has_cover: false } }

pub fn Snags.count(self) -> Int { @shapes.size + @brinks.size + Int(@has_cover) }

// Whether this is already known to be no place to stand.
pub fn Snags.rule_out(self, room: Room, ground: Ground, headroom: F64, settings: Settings) -> Bool {
  body = roomy_body_on(ground, headroom, settings) else return true
  @shapes.any(shape => body.meets_obstacle(shape))
    or @brinks.any(brink => brink.is_near(room, ground, settings))
    or (@has_cover and is_covered(room, ground.point, headroom))
}

// Checks against the room that the body fits here, and remembers what's in its way if it doesn't.
pub fn Snags.check_body(
  edit self,
  room: Room,
  ground: Ground,
  headroom: F64,
  settings: Settings,
) -> Bool {
  body = roomy_body_on(ground, headroom, settings) else return false
  var bottom = body.bottom
  for share in slices {
    top = body.bottom + share * (body.top - body.bottom)
    if room.shape_in(Column { ..body, bottom, top }) is some(shape) {
      @shapes.push(shape)
      return false
    }

    bottom = top
  }

  if not is_covered(room, ground.point, headroom) { return true }
  @has_cover = true
  false
}

// Checks against the room that no ledge is near, and remembers the ledge if one is.
pub fn Snags.check_ledges(edit self, room: Room, ground: Ground, settings: Settings) -> Bool {
  points = brink_near(room, ground, settings) else return true
  @brinks.push(Brink { points, seen_from: ground })
  false
}

fn roomy_body_on(ground: Ground, headroom: F64, settings: Settings) -> Column? {
  if not is_gentle(ground, settings) { return none }
  body = try body_on(ground, headroom, settings)
  Column { ..body, radius: body.radius + spare }
}

// A ledge may be a bank from another level, and doesn't count from behind a wall.
fn Brink.is_near(self, room: Room, ground: Ground, settings: Settings) -> Bool {
  feet = ground.point
  if height_over(@seen_from, feet, settings).abs() > same_level { return false }
  nearest = @nearest_to(feet, settings)
  distance = (nearest - feet).length()
  if distance >= settings.ledge_margin + spare { return false }

  // Where the body fits, there's no wall within its radius.
  knee = up * knee_height(settings)
  distance <= settings.body_radius
    or (feet - @seen_from.point).length() <= same_place
    or not room.is_blocked(
      feet + knee,
      nearest + knee - up * height_over(@seen_from, nearest, settings),
    )
}

// Returns the point of it that's nearest as seen from above, at the height of the feet.
fn Brink.nearest_to(self, feet: Vec3, settings: Settings) -> Vec3 {
  var last = vec3(@points[0].x, feet.y, @points[0].z), nearest = last
  for point in @points[1..] {
    next = vec3(point.x, feet.y, point.z)

    // Points that are far apart may have good ground between them.
    is_joined = (next - last).length() <= settings.ledge_margin / 2.0
    found = if is_joined { closest_point_on_segment(feet, last, next) } else { next }
    if (found - feet).length_squared() < (nearest - feet).length_squared() { nearest = found }
    last = next
  }

  nearest
}
