// Whether a person can stand at a point: there's ground, it's gentle, and their body fits.

import ./column { Column }
import ./geometry { Vec3, up }
import ./refusal { Refusal }
import ./room { Ground, Room, skin }
import ./settings { Settings }

// A headset is tracked at about eye level, and the head goes on above that.
const crown = 0.15

// `eye_height` is above the real floor. Crouching never lowers the result below the setting.
pub fn headroom_for(eye_height: F64, settings: Settings) -> F64 {
  claim if eye_height.is_finite() { result >= eye_height + 0.15 and result >= settings.headroom }

  max(settings.headroom, eye_height + crown)
}

// A step, and the skin that counts as touching it. What's no higher than this can be stepped over,
// and ground that's this far above or below the feet can be stepped to.
pub fn knee_height(settings: Settings) -> F64 { settings.step_height + skin }

pub fn is_gentle(ground: Ground, settings: Settings) -> Bool {
  // The allowance keeps rounding from refusing a ramp that was built at exactly the limit.
  ground.normal.y >= settings.max_slope_degrees.to_radians().cos() - 1e-9
}

// Returns why a person can't stand at `feet`, or none if they can.
pub fn footing_refusal(room: Room, feet: Vec3, headroom: F64, settings: Settings) -> Refusal? {
  ground = room.ground_near(feet, skin) else return :no_ground
  if not is_gentle(ground, settings) { return :too_steep }
  if is_covered(room, feet, headroom) {
    knee = knee_height(settings)
    is_overhead = knee < headroom and room.is_blocked(feet + up * knee, feet + up * headroom)
    return if is_overhead { :no_headroom } else { :too_tight }
  }

  body = body_on(Ground { ..ground, point: feet }, headroom, settings) else return :too_tight
  if room.meets(body) { :too_tight } else { none }
}

// Whether anything is straight over the feet, however low it is.
pub fn is_covered(room: Room, feet: Vec3, headroom: F64) -> Bool {
  room.is_blocked(feet + up * (2.0 * skin), feet + up * headroom)
}

// The body starts above what can be stepped on, and above the uphill side of its own slope. It's
// none if that leaves nothing of it.
pub fn body_on(ground: Ground, headroom: F64, settings: Settings) -> Column? {
  uphill = settings.body_radius * ground.normal.xz().length() / ground.normal.y
  bottom = max(settings.step_height, uphill) + skin
  if bottom >= headroom { return none }
  Column { feet: ground.point, radius: settings.body_radius, bottom, top: headroom }
}
