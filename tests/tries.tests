// One try at a jump: someone pushes the stick, lets go, and waits for the fade.

import teleport {
  Frame, Marker, Origin, Outcome, Pose, Refusal, Room, Settings, Target, Teleporter, Vec3,
}
import vectors { vec3 }
import /src/driver { App, level_hand, level_head, marker_in, outcomes_in }
import /src/helpers { centered, forward, is_near, pose, turn, up }

// One frame of this length settles the stick, or fades the view right out.
const long_frame = 100ms

// `aimed` is the last frame before the release, and `origin` is the one that the try ended with.
pub data Try { aimed: Frame, outcome: Outcome, origin: Origin }

// From the frame after the release, the room is `later`, and the app has `carried` the play area up
// by this much.
pub fn try_with(edit app: App, later: Room? = none, carried: F64 = 0.0) -> Try {
  aiming = app.hold(centered, 1, long_frame) + app.hold(forward, 2, long_frame)
  aimed = aiming[aiming.size - 1]
  released = app.step_centered()

  if later is some(room) { app.room = room }
  app.origin.position.y += carried
  dark = app.step_centered()
  moved = app.step_centered()
  clearing = app.hold(centered, 2, long_frame)

  // A refused target gives its reason at once, and a marker is judged again at the move.
  answered = if aimed.target is some(:marker(_)) { moved } else { released }
  outcome = answered.outcome else panic("a release has an outcome")
  expect outcomes_in(aiming + [released, dark, moved] + clearing) == [outcome]
  Try { aimed, outcome, origin: moved.origin }
}

fn App.step_centered(edit self) -> Frame { @hold(centered, 1, long_frame)[0] }

// The same, with a new teleporter.
pub fn try_in(
  room: Room,
  settings: Settings = Settings {},
  later: Room? = none,
  carried: F64 = 0.0,
  origin: Origin = Origin {},
  head: Pose = level_head,
  hand: Pose = level_hand,
) -> Try {
  var app = App { room, teleporter: Teleporter.new(settings), origin }
  (app.readings.head, app.readings.hand) = (head, hand)
  try_with(edit app, later, carried)
}

// The level hand, pitched up by this many degrees.
pub fn pitched(degrees: F64) -> Pose {
  Pose { ..level_hand, turn: turn(0.0, degrees.to_radians()) }
}

// Stands on the point, and aims straight down at it.
pub fn try_down_at(
  room: Room,
  point: Vec3,
  settings: Settings,
  head_height: F64 = 1.6,
  hand_height: F64 = 1.2,
) -> Try {
  (head, hand) = (pose(up * head_height), pose(up * hand_height, pitch: -90))
  try_in(room, settings, origin: Origin { position: point }, head: head, hand: hand)
}

pub fn Try.target(self) -> Target { @aimed.target else panic("the stick was pushed") }
pub fn Try.shown(self) -> Marker { marker_in(@aimed) }
pub fn Try.arc_end(self) -> Vec3 { @aimed.arc.last() else panic("no arc was shown") }

// The marker was within 2 cm of this point, and the jump went to it.
pub fn Try.expect_landed(self, x: F64, y: F64, z: F64) {
  expect is_near(@shown().position, vec3(x, y, z), 0.02) and @outcome == :jumped(@shown())
}

// The aim was refused, and so was the release.
pub fn Try.expect_refused(self, reason: Refusal) {
  expect @target() == :refused(reason) and @outcome == :refused(reason)
}
