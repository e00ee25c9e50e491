// Laws about several frames, as an app sees them. This file is only here for its proofs.

import ./geometry { Pose }
import ./marker { Marker }
import ./play_area { Origin }
import ./room { Room }
import ./settings { Settings }
import ./teleporter { Frame, Readings, Teleporter }

// Anything may differ from one frame to the next.
pub data Input { room: Room, origin: Origin, readings: Readings, elapsed: Duration }

fn next_frame(edit teleporter: Teleporter, input: Input) -> Frame {
  teleporter.update(input.room, input.origin, input.readings, input.elapsed)
}

// If a frame moves the play area, then it's fully faded, and so are the frames before and after.
pub fn three_frames(
  edit teleporter: Teleporter,
  first: Input,
  second: Input,
  third: Input,
) -> (Frame, Frame, Frame) {
  claim if succeeds and not identical(result.1.origin, second.origin) {
    result.0.fade == 1.0 and result.1.fade == 1.0 and result.2.fade == 1.0
  }

  before = next_frame(edit teleporter, first)
  during = next_frame(edit teleporter, second)
  after = next_frame(edit teleporter, third)
  (before, during, after)
}

// There are never more jumps than releases. This counts a release from the raw readings alone, as a
// centered stick that has been pushed since it was last centered.
pub fn count_jumps(settings: Settings, inputs: [Input]) -> (Int, Int) {
  claim result.0 <= result.1

  var teleporter = Teleporter.new(settings), jumps = 0, releases = 0, was_pushed = false
  for input in inputs {
    invariant if teleporter.is_aiming() { was_pushed }
    invariant jumps + (if teleporter.pending() is none { 0 } else { 1 }) <= releases

    frame = next_frame(edit teleporter, input) catch _ { continue }
    if frame.has_jumped() { jumps += 1 }

    tilt = input.readings.stick.length()
    if tilt >= settings.pushed_tilt { was_pushed = true }
    if tilt <= settings.centered_tilt and was_pushed {
      releases += 1
      was_pushed = false
    }
  }

  (jumps, releases)
}

// A jump goes to the last target that was shown, which was a marker, and that target is then used
// up. So releases that made no jump can't be saved for later. A fully faded frame shows nothing.
// Only the marker's height and its normal may have changed.
pub fn jumps_where_shown(settings: Settings, inputs: [Input]) -> ProofOnly<Bool> {
  claim result

  var teleporter = Teleporter.new(settings), last_shown: Marker? = none
  spec var has_held = true
  for input in inputs {
    invariant if teleporter.pending() is some(jump) {
      identical(some(jump.landing.marker), last_shown)
    }

    invariant if teleporter.shown_jump() is some(jump) {
      identical(some(jump.landing.marker), last_shown)
    }

    frame = next_frame(edit teleporter, input) catch _ { continue }
    if frame.outcome is some(:jumped(marker)) {
      spec has_held = has_held and last_shown is some(seen) and marker.is_in_line_with(seen)
      last_shown = none
    }

    if frame.fade < 1.0 and frame.target is some(target) {
      last_shown = if target is :marker(marker) { marker } else { none }
    }
  }

  proof_only(has_held)
}

// What someone who has canceled still has to do before they can have an aim.
type Owed = center_and_push | push | nothing

// From a cancel on, there's no arc, target or outcome, and the play area stays put, until the stick
// has been centered on a tracked controller and then pushed. This goes by the raw readings alone.
pub fn cancel_holds(settings: Settings, inputs: [Input]) -> ProofOnly<Bool> {
  claim result

  var teleporter = Teleporter.new(settings), owed = Owed.nothing
  spec var has_held = true
  for input in inputs {
    invariant if owed is not :nothing {
      not teleporter.is_aiming() and teleporter.pending() is none
    }

    invariant if owed is :center_and_push { teleporter.is_canceled() }

    frame = next_frame(edit teleporter, input) catch _ { continue }
    Readings { hand, stick, cancel, .. } = input.readings
    if cancel { owed = :center_and_push }
    if owed is :center_and_push and hand is not none and stick.length() <= settings.centered_tilt {
      owed = :push
    } else if owed is :push and stick.length() >= settings.pushed_tilt {
      owed = :nothing
    }

    spec has_held = has_held
      and if owed is not :nothing {
        frame.arc.is_empty()
          and frame.target is none
          and frame.outcome is none
          and identical(frame.origin, input.origin)
      }
  }

  proof_only(has_held)
}

// Once the stick has been held at an angle, nothing that it does for less than the settle time
// changes the choice, short of a release or a cancel. A real thumb never holds one angle exactly,
// so the second claim asks nothing of what came before: an angle that's new in that time isn't
// chosen.
pub fn spring_back(edit teleporter: Teleporter, angle: F64, inputs: [Input]) {
  claim if (old teleporter).has_held(angle, 0s) { identical(teleporter.choice(), some(angle)) }
  claim if (old teleporter).is_new(angle, 0s) { not identical(teleporter.choice(), some(angle)) }

  settings = copy teleporter.settings
  var age = 0s
  for input in inputs {
    invariant identical(teleporter.settings, settings) and age >= 0s
    invariant if (old teleporter).has_held(angle, 0s) { teleporter.has_held(angle, age) }
    invariant if (old teleporter).is_new(angle, 0s) { teleporter.is_new(angle, age) }

    is_over = input.readings.cancel or input.readings.stick.length() <= settings.centered_tilt
    if is_over or age + input.elapsed >= settings.settle_time { return }
    _ = next_frame(edit teleporter, input) catch _ { continue }
    age += input.elapsed
  }
}

// A missing pose is the last tracked one for as long as the grace, and is none after that or if it
// was never tracked. This counts the time from the raw readings alone, for each pose by itself.
pub fn aims_with_last_poses(settings: Settings, inputs: [Input]) -> ProofOnly<Bool> {
  claim result

  var teleporter = Teleporter.new(settings), head_age = 0s, hand_age = 0s
  var head: Pose? = none, hand: Pose? = none
  spec var has_held = true
  for input in inputs {
    invariant teleporter.head_tracking().has_kept(head, head_age)
    invariant teleporter.hand_tracking().has_kept(hand, hand_age)

    _ = next_frame(edit teleporter, input) catch _ { continue }
    if input.readings.head is none {
      head_age += input.elapsed
      spec has_held = has_held and is_carried_on(teleporter.aiming_head(), head, head_age, settings)
    } else {
      (head, head_age) = (teleporter.aiming_head(), 0s)
    }

    if input.readings.hand is none {
      hand_age += input.elapsed
      spec has_held = has_held and is_carried_on(teleporter.aiming_hand(), hand, hand_age, settings)
    } else {
      (hand, hand_age) = (teleporter.aiming_hand(), 0s)
    }
  }

  proof_only(has_held)
}

spec fn is_carried_on(used: Pose?, last: Pose?, age: Duration, settings: Settings) -> Bool {
  if 0s < settings.tracking_grace and age <= settings.tracking_grace {
    identical(used, last)
  } else {
    used is none
  }
}

// Nothing blinks. After a tracked frame that shows an aim, either pose or both may come and go
// within the grace. While the stick stays out and nothing moves, every frame has the same arc and
// a target, which is the same one unless the stick has chosen another facing.
pub fn never_blinks(edit teleporter: Teleporter, first: Input, later: [Input]) -> ProofOnly<Bool> {
  claim if succeeds { result }

  settings = copy teleporter.settings
  shown = next_frame(edit teleporter, first)
  is_tracked = first.readings.head is not none and first.readings.hand is not none
  if not is_tracked or shown.target is none or settings.tracking_grace == 0s {
    return proof_only(true)
  }

  spec start = teleporter
  var head_age = 0s, hand_age = 0s
  spec var has_held = true
  for input in later {
    invariant has_held and identical(teleporter.settings, settings)
    invariant teleporter.shown_target() is not none
    invariant teleporter.head_tracking().has_kept(start.aiming_head(), head_age)
    invariant teleporter.hand_tracking().has_kept(start.aiming_hand(), hand_age)

    var readings = Readings { ..first.readings, stick: input.readings.stick, cancel: false }
    if input.readings.head is none { readings.head = none }
    if input.readings.hand is none { readings.hand = none }
    head_age = if readings.head is none { head_age + input.elapsed } else { 0s }
    hand_age = if readings.hand is none { hand_age + input.elapsed } else { 0s }
    is_let_go = readings.stick.length() <= settings.centered_tilt
    if is_let_go or max(head_age, hand_age) > settings.tracking_grace { break }

    frame = teleporter.update(first.room, shown.origin, readings, input.elapsed)
    prove frame.target is not none and identical(frame.origin, shown.origin)
    prove identical(teleporter.aiming_head(), start.aiming_head())
    prove identical(teleporter.aiming_hand(), start.aiming_hand())
    prove identical(frame.arc, shown.arc)
    spec has_held = has_held
      and identical(frame.arc, shown.arc)
      and frame.target is not none
      and if identical(teleporter.choice(), start.choice()) {
        identical(frame.target, shown.target)
      }
  }

  proof_only(has_held)
}
