// Ties the stick, the arc and the fade together, one frame at a time.

import ./arc { trace_arc }
import ./fade { Fade }
import ./footing { footing_refusal, headroom_for }
import ./geometry { Pose, Vec3, forward_of, heading_of, is_within, max_coordinate, turned, wrapped }
import ./help { find_landing }
import ./jump { Jump }
import ./ledges { is_near_ledge }
import ./marker { Marker, has_spot_at, marker_refusal }
import ./play_area { Origin, is_above }
import ./refusal { Refusal }
import ./room { Room }
import ./route { hit_on_leg, is_open }
import ./settings { Settings }
import ./stick { Stick, Tilt, is_centered, is_pushed }
import ./tracking { Tracking }

// The poses are as the tracker gives them: relative to the play area, with y = 0 on the real floor.
// A pose is none while it isn't tracked.
pub data Readings {
  head: Pose?,
  hand: Pose?,
  stick: Tilt,
  // Ends the aim, and any jump that hasn't been made yet. There's no new aim until the stick has
  // been centered in a frame in which the hand is tracked, which may be this one.
  cancel: Bool = false,
}

// What letting go of the stick would do.
pub type Target = marker(Marker) | refused(Refusal)

// How a release turned out. A jump has the marker that was shown, on the ground as it is now.
pub type Outcome = jumped(Marker) | refused(Refusal)

pub data Frame {
  // The points to draw, from the hand onward. There are none unless there's a target.
  arc: List<Vec3>,
  // This is none unless the person is aiming, and the view is less than fully faded.
  target: Target?,
  // From 0 for a clear view to 1 for a fully faded one.
  fade: F64,
  // The origin to draw this frame with, and to pass in for the next one.
  origin: Origin,
  outcome: Outcome?,
}

pub fn Frame.has_jumped(self) -> Bool { @outcome is some(:jumped(_)) }

internal spec fn Frame.is_refused(self, reason: Refusal) -> Bool {
  @outcome is some(:refused(given)) and given == reason
}

// Says which input isn't finite or is out of range.
pub type BadInput = origin | head | hand | stick | elapsed

BadInput is Shown {
  fn text(self) -> Text { "the {@name} given to the teleporter is out of range" }
}

// A target, with all that a jump to its marker needs.
type Aim = jump(Jump) | refused(Refusal)

fn Aim.target(self) -> Target {
  match self {
    :jump(jump) => :marker(jump.landing.marker)
    :refused(reason) => :refused(reason)
  }
}

// `shown` is the last frame's aim. A release acts on that and not on a new arc, since letting go
// of the stick jogs the hand.
pub type Teleporter {
  pub settings: Settings,
  head: Tracking,
  hand: Tracking,
  stick: Stick,
  fade: Fade,
  shown: Aim?,
}
  claim if @shown is not none { @fade.can_begin() and @stick.choice() is not none }
  claim if @shown is not none { @fade.level < 1.0 }
  claim if @shown is some(:jump(jump)) { jump.landing.ends_above_marker() }
  claim if @fade.pending() is some(jump) { jump.landing.ends_above_marker() }

pub fn Teleporter.new(settings: Settings = Settings {}) -> Teleporter {
  Teleporter {
    settings,
    head: Tracking.new(),
    hand: Tracking.new(),
    stick: Stick.new(),
    fade: Fade.new(),
    shown: none,
  }
}

// The poses to aim with, which are the latest frame's, or else kept from within the grace.
internal fn Teleporter.aiming_head(self) -> Pose? { @head.pose(@settings.tracking_grace) }
internal fn Teleporter.aiming_hand(self) -> Pose? { @hand.pose(@settings.tracking_grace) }

// Call this once for each frame that's drawn, with the time since the last one. The room may be a
// different one each time. A call that fails changes nothing.
pub fn Teleporter.update(
  edit self,
  room: Room,
  origin: Origin,
  readings: Readings,
  elapsed: Duration,
) -> Frame fails BadInput {
  // --- Bad input ---

  // A call that fails changes nothing.
  claim if fails { identical(self, old self) }

  // --- The poses to aim with ---

  // A headset that's tracked is the one to aim with.
  claim if succeeds and readings.head is some(head) {
    @aiming_head() is some(pose)
      and identical(checked_pose(head), some(pose))
      and identical(pose.at, head.at)
  }

  // So is a controller.
  claim if succeeds and readings.hand is some(hand) {
    @aiming_hand() is some(pose) and identical(checked_pose(hand), some(pose))
  }

  // With a grace of 0, there's no other.
  claim if succeeds and @settings.tracking_grace == 0s {
    (readings.head is none) == (@aiming_head() is none)
      and (readings.hand is none) == (@aiming_hand() is none)
  }

  // --- What's shown while aiming ---

  // With no aim and no jump on its way, nothing happens until the stick is pushed.
  claim if succeeds and not (old self).is_aiming() and (old self).pending() is none {
    result.outcome is none
      and @pending() is none
      and if @is_aiming() { is_pushed(readings.stick, @settings) }
  }

  // Nothing is shown without an aim.
  claim if succeeds and not @is_aiming() { result.arc.is_empty() and result.target is none }

  // An aim goes on until a release or a cancel, whatever is tracked.
  claim if succeeds and not readings.cancel and not is_centered(readings.stick, @settings) {
    if (old self).shown_target() is not none {
      result.target is not none and result.outcome is none
    }
  }

  // The arc and the target are traced anew from the aiming poses, in this frame's room and play
  // area.
  claim if succeeds and result.target is not none {
    @choice() is some(angle) and @shows_aim(result, room, angle)
  }

  // A marker is only shown if it passes the checks of a jump, for a person of this height.
  claim if succeeds and result.target is some(:marker(marker)) {
    @aiming_head() is some(head)
      and marker_refusal(room, marker, headroom_for(head.at.y, @settings), @settings) is none
  }

  // It also has an open route, from the head to the hand and on from there.
  claim if succeeds and result.target is some(:marker(marker)) and @aiming_head() is some(head) {
    @shown_jump() is some(jump)
      and identical(jump.landing.marker, marker)
      and identical(jump.eyes, result.origin.to_world(head.at))
      and hit_on_leg(room, jump.eyes, jump.landing.route[0]) is none
      and is_open(room, jump.landing.route)
      and jump.landing.ends_within(headroom_for(head.at.y, @settings))
  }

  // The ground under it is remembered, to tell at the move whether that has moved.
  claim if succeeds and @shown_jump() is some(jump) { jump.remembers(room, @settings) }

  // Its facing is the controller's heading plus the stick's choice, unless a spot sets it.
  claim if succeeds and result.target is some(:marker(marker)) {
    @aiming_hand() is some(pose)
      and @choice() is some(angle)
      and if @settings.turns {
        marker.has_facing(wrapped(result.origin.yaw + heading_of(pose) + angle), room)
      } else {
        marker.facing is none
      }
  }

  // What the teleporter remembers showing is what the last frame showed.
  claim identical(@shown_target(), if succeeds { result.target } else { (old self).shown_target() })

  // --- Letting go ---

  // Letting go at a marker starts a jump, if the controller is tracked.
  claim if succeeds and not readings.cancel and readings.hand is not none {
    if is_centered(readings.stick, @settings) and (old self).shown_jump() is some(jump) {
      identical(@pending(), some(jump))
    }
  }

  // Nothing else starts one.
  claim if succeeds
      and @pending() is some(jump)
      and not identical(@pending(), (old self).pending()) {
    readings.stick.length() <= @settings.centered_tilt
      and readings.hand is not none
      and identical((old self).shown_jump(), some(jump))
  }

  // Letting go at a refused target gives the reason that was shown, and starts no jump.
  claim if succeeds and not readings.cancel and is_centered(readings.stick, @settings) {
    if (old self).shown_target() is some(:refused(reason)) {
      result.is_refused(if @aiming_hand() is none { :not_tracked } else { reason })
        and @pending() is none
    }
  }

  // --- Canceling ---

  // After a cancel there's no jump, in this frame or on its way, and no aim.
  claim if succeeds and readings.cancel {
    result.outcome is none and @pending() is none and not @is_aiming()
  }

  // That holds until the stick is centered on a tracked controller.
  claim if succeeds and (readings.cancel or (old self).is_canceled()) {
    @is_canceled() == (readings.hand is none or not is_centered(readings.stick, @settings))
  }

  // --- The fade ---

  // Nothing is offered in the dark.
  claim if succeeds and result.fade == 1.0 { result.arc.is_empty() and result.target is none }

  // An aim has its target as soon as the view starts to clear, unless a jump is on its way.
  claim if succeeds and result.fade < 1.0 and @is_aiming() and @pending() is none {
    result.target is not none
  }

  // Straight after a fully faded frame, a release does nothing.
  claim if succeeds and (old self).fade_level() == 1.0 and (old self).pending() is none {
    result.outcome is none and @pending() is none
  }

  // A jump waits until the view has fully faded, and is then made or refused.
  claim if succeeds and not readings.cancel and (old self).pending() is not none {
    if (old self).fade_level() == 1.0 { result.outcome is not none } else { @pending() is not none }
  }

  // --- The checks at the move ---

  // A jump is made if its landing and its route still pass. If they don't, the outcome says why.
  claim if succeeds and not readings.cancel and (old self).fade_level() == 1.0 {
    if (old self).pending() is some(jump) and readings.head is some(head) {
      match jump.marker_in(room, @settings) {
        none => result.is_refused(:no_ground)
        some(marker) => match marker_refusal(
          room,
          marker,
          headroom_for(head.at.y, @settings),
          @settings,
        ) {
          some(reason) => result.is_refused(reason)
          none => if way_there(room, origin, head, jump, marker, @settings) is none {
            result.is_refused(:way_blocked)
          } else {
            result.has_jumped()
          }
        }
      }
    }
  }

  // The person can stand there, in the room as it is now.
  claim if succeeds and result.outcome is some(:jumped(marker)) and readings.head is some(head) {
    footing_refusal(room, marker.position, headroom_for(head.at.y, @settings), @settings) is none
  }

  // They aren't on the brink of a drop, unless that room has a spot there.
  claim if succeeds and result.outcome is some(:jumped(marker)) {
    has_spot_at(room, marker, @settings) or not is_near_ledge(room, marker.ground(), @settings)
  }

  // It's the marker that was let go at, on the ground as it is now, and an open way leads there.
  claim if succeeds and result.outcome is some(:jumped(marker)) and readings.head is some(head) {
    (old self).pending() is some(jump)
      and identical(jump.marker_in(room, @settings), some(marker))
      and marker.is_in_line_with(jump.landing.marker)
      and jump.landing.ends_above_marker()
      and way_there(room, origin, head, jump, marker, @settings) is not none
  }

  // If it stepped clear, that walk can still be made.
  claim if succeeds and result.outcome is some(:jumped(marker)) and readings.head is some(head) {
    (old self).pending() is some(jump)
      and jump.can_walk_to(room, marker, headroom_for(head.at.y, @settings), @settings)
  }

  // --- Where the person arrives ---

  // Only a jump moves the play area.
  claim if succeeds and not result.has_jumped() { identical(result.origin, origin) }

  // The head ends up above the marker, with the real floor at the marker's height.
  claim if succeeds and result.outcome is some(:jumped(marker)) {
    readings.head is some(head)
      and identical(result.origin.position.y, marker.position.y)
      and if is_within(marker.position, 2.0 * max_coordinate) {
        is_above(result.origin.to_world(head.at), marker.position)
      }
  }

  // The head is turned to the marker's facing, or isn't turned if the marker has none.
  claim if succeeds and result.outcome is some(:jumped(marker)) and readings.head is some(head) {
    match marker.facing {
      some(facing) => checked_pose(head) is some(pose) and result.origin.turns_head_to(pose, facing)
      none => identical(result.origin.yaw, origin.yaw)
    }
  }

  // --- The code ---

  Readings { head: tracked_head, hand: tracked_hand, .. } = checked_readings(readings)
  if not origin.is_in_range() { fail :origin }
  if elapsed < 0s { fail :elapsed }

  // An aiming pose may have been kept from an earlier frame. Only a tracked one starts or makes a
  // jump.
  @head.update(tracked_head, elapsed)
  @hand.update(tracked_hand, elapsed)
  (aiming_head, aiming_hand) = (@aiming_head(), @aiming_hand())

  last_aim = @shown.take()
  if readings.cancel {
    @stick.cancel()
    @fade.cancel()
  }

  var frame = Frame { arc: [], target: none, fade: 0.0, origin, outcome: none }
  if @fade.advance(elapsed, @settings) is some(jump) {
    // A kept pose won't do here, since the person may have stepped, turned or stood up since.
    (frame.origin, frame.outcome) = arrive(room, origin, jump, tracked_head, @settings)
  }

  // No jump is on its way after a cancel, or while an aim is shown.
  prove if readings.cancel { frame.outcome is none and @pending() is none }
  prove if last_aim is not none {
    frame.outcome is none and @fade.can_begin() and @fade.level < 1.0
  }

  frame.fade = @fade.level

  is_released = @stick.update(readings.stick, tracked_hand is not none, elapsed, @settings)
  if is_released and last_aim is some(released) {
    match released {
      // A controller that drops out reads as a centered stick, which nobody meant as a release.
      // So a kept pose never starts a jump.
      :jump(jump) if tracked_hand is not none => @fade.begin(jump)
      :refused(reason) if aiming_hand is not none => frame.outcome = :refused(reason)
      else => frame.outcome = :refused(:not_tracked)
    }
  }

  // Nobody can see a marker in the dark, so there's none to let go at.
  if @stick.choice() is some(angle) and @fade.can_begin() and @fade.level < 1.0 {
    (frame.arc, @shown) = aim(room, frame.origin, aiming_head, aiming_hand, angle, @settings)
    frame.target = @shown?.target()
  }

  frame
}

fn checked_readings(readings: Readings) -> Readings fails BadInput {
  var checked = copy readings
  if readings.head is some(head) { checked.head = checked_pose(head) else fail :head }
  if readings.hand is some(hand) { checked.hand = checked_pose(hand) else fail :hand }
  if not readings.stick.is_finite() { fail :stick }
  checked
}

fn checked_pose(pose: Pose) -> Pose? {
  if not is_within(pose.at, max_coordinate) { return none }
  Pose { at: pose.at, turn: try pose.turn.normalize() }
}

// `angle` is the stick's, which turns the person from the way that the controller points.
fn aim(
  room: Room,
  origin: Origin,
  aiming_head: Pose?,
  aiming_hand: Pose?,
  angle: F64,
  settings: Settings,
) -> (List<Vec3>, Aim) {
  (some(head), some(hand)) = (aiming_head, aiming_hand) else return ([], :refused(:not_tracked))
  (eyes, start) = (origin.to_world(head.at), origin.to_world(hand.at))
  if hit_on_leg(room, eyes, start) is not none { return ([], :refused(:reaching_through)) }

  arc = trace_arc(room, start, turned(forward_of(hand), origin.yaw), settings)
  facing: F64? = if settings.turns { wrapped(origin.yaw + heading_of(hand) + angle) } else { none }
  headroom = headroom_for(head.at.y, settings)
  landing = find_landing(room, arc, facing, headroom, settings) catch reason {
    return (arc.points, :refused(reason))
  }

  (arc.points, :jump(Jump.new(room, eyes, landing, settings)))
}

// The person may have moved and the room may have changed during the fade, so this goes by how both
// are now.
fn arrive(
  room: Room,
  origin: Origin,
  jump: Jump,
  tracked_head: Pose?,
  settings: Settings,
) -> (Origin, Outcome) {
  head = tracked_head else return (origin, :refused(:not_tracked))
  marker = jump.marker_in(room, settings) else return (origin, :refused(:no_ground))
  headroom = headroom_for(head.at.y, settings)
  if marker_refusal(room, marker, headroom, settings) is some(reason) {
    return (origin, :refused(reason))
  }

  if jump.open_way(room, origin.to_world(head.at), marker, headroom, settings) is none {
    return (origin, :refused(:way_blocked))
  }

  (origin.moved_to(marker.position, marker.facing, head), :jumped(marker))
}

// The claims here and in proved.stet look at a teleporter through these.

spec fn way_there(
  room: Room,
  origin: Origin,
  head: Pose,
  jump: Jump,
  marker: Marker,
  settings: Settings,
) -> List<Vec3>? {
  jump.open_way(room, origin.to_world(head.at), marker, headroom_for(head.at.y, settings), settings)
}

spec fn Teleporter.shows_aim(self, frame: Frame, room: Room, angle: F64) -> Bool {
  (arc, aimed) = aim(room, frame.origin, @aiming_head(), @aiming_hand(), angle, @settings)
  identical(frame.arc, arc) and identical(frame.target, some(aimed.target()))
}

internal spec fn Teleporter.head_tracking(self) -> Tracking { @head }
internal spec fn Teleporter.hand_tracking(self) -> Tracking { @hand }
internal spec fn Teleporter.pending(self) -> Jump? { @fade.pending() }
internal spec fn Teleporter.fade_level(self) -> F64 { @fade.level }
internal spec fn Teleporter.shown_target(self) -> Target? { @shown?.target() }
internal spec fn Teleporter.choice(self) -> F64? { @stick.choice() }
internal spec fn Teleporter.is_aiming(self) -> Bool { @stick.choice() is not none }
internal spec fn Teleporter.is_canceled(self) -> Bool { @stick.is_canceled() }

internal spec fn Teleporter.has_held(self, angle: F64, age: Duration) -> Bool {
  @stick.has_held(angle, age)
}

internal spec fn Teleporter.is_new(self, angle: F64, age: Duration) -> Bool {
  @stick.is_new(angle, age)
}

internal spec fn Teleporter.shown_jump(self) -> Jump? {
  if @shown is some(:jump(jump)) { jump } else { none }
}
