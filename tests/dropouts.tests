// The tracker loses the controller or the headset for a few frames, while someone aims.

import random
import teleport { Frame, Origin, Outcome, Pose, Readings, Room, Settings, Teleporter }
import vectors { vec2, vec3 }
import /src/driver { App, level_hand, level_head, marker_in, outcomes_in }
import /src/helpers { block, centered, floor, forward, is_near, room_with, turn }

const tracked = Readings { head: level_head, hand: level_hand, stick: forward }
const no_hand = Readings { ..tracked, hand: none }
const no_head = Readings { ..tracked, head: none }
const neither = Readings { ..no_hand, head: none }

// It's wide enough for an aim in any direction, and has a wall right across it at each z.
fn hall(walls: [F64] = []) -> Room {
  wide = (-20.0, 20.0)
  room_with(walls.map(z => block(wide, (0.0, 3.0), (z, z - 0.1))), floor(wide, wide))
}

fn App.let_go_with(edit self, readings: Readings) -> List<Outcome> {
  @readings = readings
  @let_go()
}

// Returns an app whose stick has been held forward for 10 frames, and the last of those.
fn aiming(settings: Settings = Settings {}) -> (App, Frame) {
  var app = App { room: hall(), teleporter: Teleporter.new(settings) }
  _ = app.step(Readings { ..tracked, stick: centered })
  shown = app.run(tracked, 10)[9]
  expect is_at(shown, 0.0, -5.1)
  (app, shown)
}

fn is_at(frame: Frame, x: F64, z: F64) -> Bool {
  is_near(marker_in(frame).position, vec3(x, 0.0, z), 0.01)
}

fn is_lost(frame: Frame) -> Bool {
  frame.arc.is_empty() and frame.target == :refused(:not_tracked)
}

test "the arc and the marker stay for exactly the grace, and come back with the tracking" {
  var (app, shown) = aiming()
  missing = each(no_hand, no_head, neither)
  expect app.run(missing, 15).all(frame => frame == shown)
  expect is_lost(app.step(missing))
  expect app.step(tracked) == shown
}

test "one tracked frame starts the count afresh" {
  var (app, shown) = aiming()
  missing = each(no_hand, no_head)
  frames = app.run(missing, 10) + app.run(tracked, 1) + app.run(missing, 10)
  expect frames.all(frame => frame == shown)
}

test "the controller and the headset each have their own count" {
  var (app, shown) = aiming()
  expect (app.run(no_hand, 10) + app.run(no_head, 10)).all(frame => frame == shown)
}

test "letting go as the tracking comes back makes the jump" {
  var (app, shown) = aiming()
  _ = app.run(each(no_hand, no_head), 5)
  expect app.let_go() == [:jumped(marker_in(shown))]
}

test "a kept pose goes with the play area, until the real one is back" {
  var (app, _) = aiming()
  _ = app.run(no_hand, 2)
  app.origin.position = vec3(2.0, 0.0, 0.0)
  expect app.run(no_hand, 3).all(frame => is_at(frame, 2.0, -5.1))
  moved = Pose { ..level_hand, at: vec3(1.0, 1.2, -0.2) }
  expect is_at(app.step(Readings { ..tracked, hand: moved }), 3.0, -5.1)
}

test "a facing can be chosen while the controller is missing" {
  var (app, _) = aiming()
  last = app.run(Readings { ..no_hand, stick: vec2(1.0, 0.0) }, 10)[9]
  expect is_at(last, 0.0, -5.1)
  expect marker_in(last).facing is some(facing) and facing.to_degrees().is_near(-90.0, 1e-9)
}

test "the arc is traced anew in this frame's room" {
  var (app, _) = aiming()
  _ = app.run(no_hand, 2)
  app.room = hall([-3.0])
  expect app.run(no_hand, 3).all(frame => is_at(frame, 0.0, -2.75))
}

test "one long frame is past the grace, and so is any frame with a grace of 0" {
  (tracking_grace, elapsed) = each((150ms, 200ms), (0s, 0s))
  var (app, _) = aiming(Settings { tracking_grace })
  expect is_lost(app.step(each(no_hand, no_head), elapsed))
}

test "a pose that has never been tracked can't aim" {
  var app = App { room: hall() }
  missing = each(no_head, no_hand)
  _ = app.step(Readings { ..missing, stick: centered })
  expect is_lost(app.run(missing, 10)[9])
}

test "a pose is kept, and its time is counted, from before the aim starts" {
  var (app, shown) = aiming()
  _ = app.step(Readings { ..tracked, stick: centered, cancel: true })
  _ = app.run(Readings { ..neither, stick: centered }, 5)
  expect app.run(neither, 10)[9] == shown
  expect is_lost(app.step(neither))
}

test "a frame that fails neither replaces a kept pose nor adds to its time" {
  var (app, shown) = aiming()
  _ = app.run(no_hand, 14)
  moved = Pose { ..level_hand, at: vec3(1.0, 1.2, -0.2) }
  bad = Readings { head: level_head, hand: each(some(moved), none), stick: vec2(F64.nan(), 0.0) }
  expect app.step(bad) fails :stick
  expect app.step(no_hand) == shown and is_lost(app.step(no_hand))
}

test "letting go at a refused target gives its reason within the grace, and not past it" {
  var (app, _) = aiming()
  app.room = hall([-0.05])
  (count, outcome): (Int, Outcome) =
    each((14, :refused(:reaching_through)), (15, :refused(:not_tracked)))
  expect app.run(no_hand, count).all(frame => frame.target == :refused(:reaching_through))
  expect app.let_go_with(no_hand) == [outcome]
}

// What the grace never does

test "a controller that drops out and reads as centered makes no jump, then or when it's back" {
  var (app, _) = aiming()
  _ = app.run(no_hand, each(0, 5))
  expect app.step(Readings { ..no_hand, stick: centered }).outcome == :refused(:not_tracked)
  expect app.let_go().is_empty() and app.origin == Origin {}
}

test "a headset that's missing in just the frame of the move stops the jump" {
  var (app, _) = aiming()
  expect app.run(Readings { ..tracked, stick: centered }, 12)[11].fade == 1.0
  expect app.step(Readings { ..no_head, stick: centered }).outcome == :refused(:not_tracked)
  expect app.let_go().is_empty() and app.origin == Origin {}
}

test "a jump that starts with a kept headset goes by where the head is at the move" {
  var (app, shown) = aiming()
  _ = app.run(no_head, 5) + app.run(Readings { ..no_head, stick: centered }, 5)
  stepped = Pose { ..level_head, at: vec3(0.3, 1.6, 0.4) }
  expect app.let_go_with(Readings { ..tracked, head: stepped }) == [:jumped(marker_in(shown))]
  expect is_near(app.origin.to_world(stepped.at), vec3(0.0, 1.6, -5.1), 0.01)
}

test "someone who steps behind a wall while the headset is missing doesn't jump through it" {
  var (app, shown) = aiming()
  app.room = hall([0.3])
  expect app.run(no_head, 5).all(frame => frame == shown)
  behind = Pose { ..level_head, at: vec3(0.0, 1.6, 0.4) }
  expect app.let_go_with(Readings { ..tracked, head: behind }) == [:refused(:way_blocked)]
}

// After a cancel

const nothing = Frame { arc: [], target: none, fade: 0.0, origin: Origin {}, outcome: none }

// Cancels an aim with the stick held, gives these frames, and then aims and lets go. Returns the
// frames from the cancel on.
fn App.cancel_and_retry(edit self, between: Readings, count: Int) -> List<Frame> {
  @run(Readings { ..tracked, cancel: true }, 1)
    + @run(tracked, 5)
    + @run(between, count)
    + @run(tracked, 10)
    + @run(Readings { ..tracked, stick: centered }, 40)
}

test "a controller that drops out and reads as centered doesn't undo a cancel" {
  var (app, _) = aiming(Settings { tracking_grace: each(150ms, 0s) })
  frames = app.cancel_and_retry(Readings { ..no_hand, stick: centered }, each(1, 20))
  expect frames.all(frame => frame == nothing)
}

test "one centered frame on a tracked controller is enough to aim again" {
  var (app, shown) = aiming()
  frames = app.cancel_and_retry(Readings { ..each(tracked, no_head), stick: centered }, 1)
  expect outcomes_in(frames) == [:jumped(marker_in(shown))]
}

test "a missing controller's centered stick counts at the start, unless that frame has a cancel" {
  (first, cancel, is_heeded) =
    each((no_hand, false, true), (no_hand, true, false), (tracked, true, true))
  var app = App { room: hall() }
  frames = app.run(Readings { ..first, stick: centered, cancel }, 1)
    + app.hold(forward, 10)
    + app.hold(centered, 40)
  if is_heeded {
    expect outcomes_in(frames) is [:jumped(marker)]
      and is_near(marker.position, vec3(0.0, 0.0, -5.1), 0.01)
  } else {
    expect frames.all(frame => frame == nothing)
  }
}

// Against a plain model

data Tick { readings: Readings, elapsed: Duration }

// Looks back from the latest frame for a pose, as far as the grace allows.
fn last_pose(ticks: [Tick], grace: Duration, pose_in: fn(Readings) -> Pose?) -> Pose? {
  var missing_for = 0s
  for tick in reverse ticks {
    if pose_in(tick.readings) is some(pose) { return pose }
    missing_for += tick.elapsed
    if grace == 0s or missing_for > grace { return none }
  }

  none
}

fn jogged(edit rng: random.Rng, pose: Pose) -> Pose {
  Pose {
    at: pose.at + vec3(rng.float() - 0.5, rng.float() - 0.5, rng.float() - 0.5) * 0.4,
    turn: turn(rng.float() * 4.0 - 2.0, rng.float() - 0.9),
  }
}

// The stick and each loss go on for several frames, and no two poses are alike.
fn random_ticks(edit rng: random.Rng) -> List<Tick> {
  var ticks = List<Tick>(), has_head = false, has_hand = false, stick = centered
  for _ in 0..200 {
    if rng.chance(0.2) { has_head = rng.chance(0.6) }
    if rng.chance(0.2) { has_hand = rng.chance(0.6) }
    if rng.chance(0.3) {
      stick = [centered, centered, forward, forward, vec2(1.0, 0.0), forward * 0.5][rng.below(6)]
    }

    var readings = Readings { head: none, hand: none, stick, cancel: rng.chance(0.01) }
    if has_head { readings.head = jogged(edit rng, level_head) }
    if has_hand { readings.hand = jogged(edit rng, level_hand) }
    ticks.push(Tick { readings, elapsed: 10ms * rng.below(6) })
  }

  ticks
}

// Plays the same frames to an app with no grace, which fills in the missing poses by itself. It
// leaves out those that would start or make a jump, or undo a cancel. Returns the frames.
fn compare_with_model(seed: Int, tracking_grace: Duration) -> List<Frame> {
  var rng = random.new(seed)
  ticks = random_ticks(edit rng)
  room = hall([-3.0, 0.25])
  var app = App { teleporter: Teleporter.new(Settings { tracking_grace }), room }
  var model = App { teleporter: Teleporter.new(Settings { tracking_grace: 0s }), room }
  var frames = List<Frame>(), is_jumping = false, is_canceled = false
  for at, Tick { readings, elapsed } in ticks {
    lets_go = readings.stick == centered and frames.last()?.target is some(:marker(_))
    is_canceled = (is_canceled or readings.cancel)
      and not (readings.stick == centered and readings.hand is not none)
    var filled = copy readings
    if not lets_go and not is_canceled {
      filled.hand = last_pose(ticks[..=at], tracking_grace, each => each.hand)
    }

    if not is_jumping {
      filled.head = last_pose(ticks[..=at], tracking_grace, each => each.head)
    }

    frame = app.step(readings, elapsed)
    expect frame == model.step(filled, elapsed)
    is_jumping = (is_jumping or lets_go) and frame.outcome is none and not readings.cancel
    frames.push(frame)
  }

  frames
}

test "every frame is as if the app had filled in the poses that are within the grace" (seed: Int) {
  _ = compare_with_model(seed, each(0s, 10ms, 150ms, 1h))
}

test "the random frames have plenty of jumps, and of losses both within the grace and past it" {
  with_grace = [1, 2, 3, 4, 5].flat_map(seed => compare_with_model(seed, 150ms))
  without = [1, 2, 3, 4, 5].flat_map(seed => compare_with_model(seed, 0s))
  expect with_grace.count(frame => frame.has_jumped()) >= 3
  expect 50 <= with_grace.count(is_lost) <= without.count(is_lost) - 50
}
