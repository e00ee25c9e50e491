// What an app can tune. The defaults suit an adult in a room at life size.

// The ranges below bound the work that one frame can take.
pub type Distance = F64 where 0.01 <= it <= 1000.0
pub type BodyLength = F64 where 0.0 <= it <= 10.0
pub type HelpReach = F64 where 0.0 <= it <= 2.0
pub type HelpFall = F64 where 0.0 <= it <= 10.0

// Toward the vertical, a person's own slope would lift their whole body out of the clearance check.
pub type SlopeDegrees = F64 where 0.0 <= it <= 80.0

// These don't overlap, so that a trembling thumb can't push and release by turns.
pub type PushedTilt = F64 where 0.5 <= it <= 1.0
pub type CenteredTilt = F64 where 0.0 <= it <= 0.4

pub type Span = Duration where it >= 0s

pub data Settings {
  // How far the arc carries before it's back at the hand's height, when it's aimed 45 degrees up.
  range: Distance = 10.0,
  // How far below the hand the arc gives up.
  max_drop: Distance = 6.0,
  max_slope_degrees: SlopeDegrees = 35.0,
  // The least free height above a landing. A person who is taller than this needs more.
  headroom: BodyLength = 1.9,
  // How far a landing has to be from anything between the step height and the headroom.
  body_radius: BodyLength = 0.25,
  // Anything this low beside the feet isn't in the way, and a drop this small isn't a ledge.
  step_height: BodyLength = 0.25,
  // How far a landing is kept from a ledge. 0 turns nudging off.
  ledge_margin: BodyLength = 0.3,
  // How far a landing that's too tight may move to step clear. 0 turns that off.
  help_reach: HelpReach = 0.6,
  // How far an aim may fall to the foot of what it hit, if that can't be stood on. 0 turns that
  // off.
  help_fall: HelpFall = 1.5,
  // The stick aims and chooses a facing when it's at least this far out.
  pushed_tilt: PushedTilt = 0.8,
  // The stick has been let go when it's at most this far out.
  centered_tilt: CenteredTilt = 0.3,
  // How long the stick has to stay pushed after a reading for that reading to count.
  settle_time: Span = 40ms,
  // If this is false, a jump never turns the person, even at a spot that has a facing.
  turns: Bool = true,
  fade_out: Span = 100ms,
  fade_in: Span = 150ms,
  // How long an aim carries on with the last pose of a headset or a controller that's missing. 0
  // turns that off.
  tracking_grace: Span = 150ms,
}
