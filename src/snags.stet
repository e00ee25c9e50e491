// What a search has found in the body's way so far. Checking a place against the room is slow, but
// whatever spoils one place spoils those around it too, and that's quick to check.

import vectors { vec3 }
import ./column { Column }
import ./footing { body_on, is_covered, is_gentle }
import ./geometry { Vec3, up }
import ./ledges { Ledge, ledge_toward, ledges_near }
import ./room { Ground, Room, skin }
import ./settings { Settings }
import ./solids { Obstacle }

// A place is kept this much farther off than it has to be, so that rounding can't spoil it later.
const spare = skin

// Ground that's this near the plane from which a ledge was found counts as the same level.
const same_level = 0.05

pub type Snags {
  shapes: List<Obstacle>,
  ledges: List<Ledge>,
  // For each place that was near a ledge, the direction of the nearest.
  ledge_directions: List<Vec3>,
}

pub fn Snags.new() -> Snags { Snags { shapes: [], ledges: [], ledge_directions: [] } }

// Whether this is already known to be no place to stand.
pub fn Snags.rule_out(self, room: Room, ground: Ground, headroom: F64, settings: Settings) -> Bool {
  body = roomy_body_on(ground, headroom, settings) else return true
  @shapes.any(shape => body.meets_obstacle(shape))
    or @ledges.any(ledge => is_within_margin(room, ledge, ground, settings))
    or is_covered(room, ground.point, headroom)
}

// This is slower than `rule_out`, but goes right up to the margin of the ledges that are known.
pub fn Snags.has_ledge_near(self, room: Room, ground: Ground, settings: Settings) -> Bool {
  reach = settings.ledge_margin + spare
  @ledge_directions.any(toward => ledge_toward(room, ground, toward, reach, settings) is not none)
}

// Checks against the room that the body fits here, and remembers what's in its way if it doesn't.
pub fn Snags.check_body(
  edit self,
  room: Room,
  ground: Ground,
  headroom: F64,
  settings: Settings,
) -> Bool {
  body = roomy_body_on(ground, headroom, settings) else return false
  @shapes.push(room.shape_in(body) else return true)
  false
}

// Checks against the room that no ledge is near, and remembers any that are.
pub fn Snags.check_ledges(edit self, room: Room, ground: Ground, settings: Settings) -> Bool {
  found = ledges_near(room, ground, settings)
  nearest = found.min_by(ledge => ledge.distance) else return true
  @ledge_directions.push_unique(nearest.direction)
  @ledges.extend(found)
  false
}

fn roomy_body_on(ground: Ground, headroom: F64, settings: Settings) -> Column? {
  if not is_gentle(ground, settings) { return none }
  body = try body_on(ground, headroom, settings)
  Column { ..body, radius: body.radius + spare }
}

// A ledge is a bank from another level, and doesn't count from behind a wall.
fn is_within_margin(room: Room, ledge: Ledge, ground: Ground, settings: Settings) -> Bool {
  brink = ledge.from.point + ledge.direction * ledge.distance

  // Ledges are looked for in 24 directions, so a straight one may be 1% nearer than the margin.
  if (brink - ground.point).xz().length() >= 0.99 * settings.ledge_margin - skin { return false }

  knee = ground.point + up * (settings.step_height + skin)
  (ground.point - ledge.from.point).dot(ledge.from.normal).abs() <= same_level
    and not room.is_blocked(knee, vec3(brink.x, knee.y, brink.z))
}
