import vectors { vec2, vec3 }
import extra/space
import ./driver { App, marker_in, outcomes_in }
import ./geometry { up }
import ./helpers {
  Degrees, across, centered, floor, is_heading, is_near, mesh_wall, pose, radians, room_with, solid,
  tilted, wide_floor,
}
import ./room { Spot }
import ./solids { Obstacle, Triangle }

// Someone stands off center in this room, and aims a little downward along -z.
fn app_in(room: Room) -> App {
  (head, hand) = (pose(vec3(1.0, 1.6, 0.5), 20), pose(vec3(1.2, 1.2, 0.2), 0, -10))
  App { room, readings: Readings { head, hand, stick: centered } }
}

fn open_floor() -> App { app_in(Room.new(wide_floor())) }

// Aims with the stick rolled to this angle, and returns the last frame.
fn App.aim_with(edit self, degrees: Int = 0) -> Frame {
  _ = @hold(centered, 1) + @hold(tilted(0), 5)
  @hold(tilted(degrees), 5)[4]
}

test "nothing is shown until the stick is pushed" {
  var app = open_floor()
  expect app.hold(centered, 1)
    == [Frame { arc: [], target: none, fade: 0.0, origin: Origin {}, outcome: none }]
}

test "a jump from a turned play area puts the head above the marker, facing the chosen way" {
  var app = open_floor()
  app.origin = Origin { position: vec3(10.0, 0.0, 0.0), yaw: radians(90) }
  frame = app.aim_with(60)
  marker = marker_in(frame)
  expect is_near(frame.arc[0], vec3(10.2, 1.2, -1.2))
  expect is_near(marker.position, vec3(6.79, 0.0, -1.2), 0.01)
  expect marker.facing is some(facing) and is_heading(facing, 150)
  expect app.let_go() == [:jumped(marker)]
  expect is_near(app.origin.to_world(vec3(1.0, 1.6, 0.5)), marker.position + up * 1.6)
  expect is_heading(app.origin.yaw + radians(20), 150)
}

test "the jump goes to the marker that was shown, though the hand jerks and the person steps" {
  var app = open_floor()
  marker = marker_in(app.aim_with())
  app.readings.hand = pose(vec3(1.2, 1.2, 0.2), 70, 30)
  _ = app.hold(centered, 3)
  app.readings.head = pose(vec3(0.6, 1.5, 0.7))
  expect app.let_go() == [:jumped(marker)]
  expect is_near(app.origin.to_world(vec3(0.6, 1.5, 0.7)), marker.position + up * 1.5)
}

// Returns the heading of the camera, placed as README.md says.
fn App.camera_heading(self) -> F64 {
  head = @readings.head else panic("the head isn't tracked")
  forward = head.turn.rotate(vec3(0.0, 0.0, -1.0))
  seen = space.Quat.from_euler(:yxz, @origin.yaw, 0.0, 0.0).rotate(forward)
  (-seen.x).atan2(-seen.z)
}

test "the camera ends up facing as the marker showed, whatever turned in between" (
  yaw: Degrees,
  pointing: Degrees,
  chosen: Degrees,
  spring_back: Degrees,
  looking: Degrees,
) {
  var app = open_floor()
  app.origin.yaw = radians(yaw)
  app.readings.hand = pose(vec3(1.2, 1.2, 0.2), pointing, -10, 30)
  _ = app.aim_with(chosen)
  marker = marker_in(app.hold(tilted(spring_back), 4)[3])
  expect marker.facing is some(facing) and is_heading(facing, yaw + pointing + chosen)

  // During the fade, the app makes a snap turn and the person looks around.
  _ = app.hold(centered, 5)
  app.origin.yaw += 0.5
  app.readings.head = pose(vec3(1.0, 1.6, 0.5), looking, -40, 15)
  expect app.let_go() == [:jumped(marker)]
  expect is_heading(app.camera_heading(), yaw + pointing + chosen)
}

test "the camera ends up facing as a spot says" {
  spot = Spot { position: vec3(1.2, 0.0, -3.0), radius: 2.0, facing: radians(-100) }
  var app = app_in(Room.new(wide_floor(), [], [spot]))
  expect marker_in(app.aim_with(60)).facing == spot.facing
  expect app.let_go() is [:jumped(_)] and is_heading(app.camera_heading(), -100)
}

test "a rotation that isn't of unit length counts as the same rotation" {
  var app = open_floor(), scaled = open_floor()
  scaled.readings.head = app.readings.head.map(head => with_doubled_turn(head))
  scaled.readings.hand = app.readings.hand.map(hand => with_doubled_turn(hand))
  _ = app.aim_with(60)
  _ = scaled.aim_with(60)
  expect scaled.let_go() == app.let_go() and scaled.origin == app.origin
}

fn with_doubled_turn(tracked: Pose) -> Pose {
  var doubled = copy tracked
  for edit part in doubled.turn.parts { part *= 2.0 }
  doubled
}

test "with turning off, the play area keeps its yaw" {
  var app = open_floor()
  app.teleporter.settings.turns = false
  app.origin.yaw = 1.0
  expect marker_in(app.aim_with(120)).facing is none
  expect app.let_go() is [:jumped(_)] and app.origin.yaw == 1.0
}

test "a refused release gives its reason once, and doesn't fade" {
  var app = app_in(Room.new(wide_floor(), [solid((-5.0, 5.0), (1.5, 2.0), (-9.0, -2.0))]))
  frame = app.aim_with()
  expect frame.target == :refused(:no_headroom) and frame.arc.size > 2
  frames = app.hold(centered, 40)
  expect outcomes_in(frames) == [:refused(:no_headroom)]
  expect frames.all(each => each.fade == 0.0 and each.origin == Origin {})
}

fn under_two_meters(eye_height: F64) -> App {
  var app = app_in(Room.new(wide_floor(), [solid((-5.0, 5.0), (2.0, 2.1), (-9.0, -2.0))]))
  app.readings.head = pose(vec3(1.0, eye_height, 0.5))
  app
}

test "a tall person is refused while they aim, and not in the dark" {
  var tall = under_two_meters(1.86), shorter = under_two_meters(1.84)
  tall.origin.position.y = each(0.0, -0.5)
  expect tall.aim_with().target == :refused(:no_headroom)
  expect tall.hold(centered, 40).all(frame => frame.fade == 0.0)

  marker = marker_in(shorter.aim_with())
  expect shorter.let_go() == [:jumped(marker)]
}

test "a tall person who stands up during the fade isn't put under a low ceiling" {
  var app = under_two_meters(1.2)
  _ = marker_in(app.aim_with())
  _ = app.hold(centered, 5)
  app.readings.head = pose(vec3(1.0, 1.86, 0.5))
  expect app.let_go() == [:refused(:no_headroom)] and app.origin == Origin {}
}

test "a tall person who crouches can land where they can't stand up" {
  var app = App { room: room_with([across((1.92, 2.0), (-3.0, -9.0))]) }
  app.readings.head = pose(up * 1.85)
  _ = app.hold(centered, 1)

  is_crouching = each(true, false)
  if is_crouching { app.readings.head = pose(up * 1.5) }
  target = app.hold(tilted(0), 10)[9].target
  if is_crouching {
    expect app.let_go() is [:jumped(marker)]
      and is_near(marker.position, vec3(0.0, 0.0, -5.1), 0.01)
  } else {
    expect target == :refused(:no_headroom) and app.let_go() == [:refused(:no_headroom)]
  }
}

test "a hand that's put through a wall can't aim" {
  var app = app_in(Room.new(wide_floor(), [solid((-5.0, 5.0), (0.0, 3.0), (0.3, 0.35))]))
  expect app.aim_with().target == :refused(:reaching_through)
  expect app.let_go() == [:refused(:reaching_through)]
}

test "without help, a mesh wall stops the hand, the arc and the body" {
  var open = open_floor()
  landing = marker_in(open.aim_with()).position
  (z, reason) = each(
    (0.3, Refusal.reaching_through),
    (-2.0, Refusal.not_walkable),
    (landing.z - 0.2, Refusal.too_tight),
  )

  var app = app_in(Room.new(wide_floor(), mesh_wall(z)))
  app.teleporter.settings = Settings { help_reach: 0.0, help_fall: 0.0 }
  expect app.aim_with().target == :refused(reason)
  expect app.let_go() == [:refused(reason)] and app.origin == Origin {}
}

test "a door that closes during the fade stops the jump, and the view comes back" {
  var app = open_floor()
  position = marker_in(app.aim_with()).position
  _ = app.hold(centered, 5)
  app.room =
    Room.new(wide_floor(), [solid((-5.0, 5.0), (0.0, 2.0), (position.z + 0.1, position.z + 0.2))])
  expect app.let_go() == [:refused(:too_tight)]
  expect app.origin == Origin {} and app.hold(centered, 1)[0].fade == 0.0
}

// Aims level along -z, which puts the marker at z = -5.1.
fn aiming_level() -> App {
  var app = App { room: Room.new(wide_floor()) }
  expect marker_in(app.aim_with()).position.z.is_near(-5.1, 0.01)
  app
}

// The door may be between the head and the hand, or right on the hand or on a joint of the arc. It
// closes in the frame of the release, in the next one, or in the frame of the move.
test "a door that closes anywhere between the person and the marker stops the jump" {
  var app = aiming_level()
  z = each(-0.1, -0.2, -0.5125, -2.0, -4.8)
  door = each(mesh_wall(z), [solid((-5.0, 5.0), (0.0, 3.0), (z - 0.01, z))])
  expect app.hold(centered, each(0, 1, 11)).all(frame => frame.outcome is none)
  app.room = Room.new(wide_floor(), door)
  expect app.let_go() == [:refused(:way_blocked)]
  expect app.origin == Origin {} and app.hold(centered, 1)[0].fade == 0.0
}

test "a door that's behind the person, past the marker or under the arc doesn't stop the jump" {
  var app = aiming_level()
  _ = app.hold(centered, 1)
  door = each(mesh_wall(0.1), mesh_wall(-5.4), mesh_wall(-2.0, (0.0, 0.9)))
  app.room = Room.new(wide_floor(), door)
  expect app.let_go() is [:jumped(_)]
}

// README.md gives this limit. The arc is 1.04 m up as it gets to the wall.
test "any opening that the arc passes through will do, however small" {
  var app = aiming_level()
  app.room = Room.new(wide_floor(), mesh_wall(-2.0, (0.0, 0.95)) + mesh_wall(-2.0, (1.1, 9.0)))
  marker = marker_in(app.hold(tilted(0), 1)[0])
  expect marker.position.z < -5.0 and app.let_go() == [:jumped(marker)]
}

test "a door that closes between the arc's end and a spot stops the jump" {
  var app = aiming_level()
  spots = [Spot { position: vec3(0.0, 0.0, -7.0), radius: 3.0 }]
  app.room = Room.new(wide_floor(), [], spots)
  expect marker_in(app.hold(tilted(0), 1)[0]).spot == 0
  app.room = Room.new(wide_floor(), mesh_wall(-6.0), spots)
  expect app.let_go() == [:refused(:way_blocked)]
}

test "a door that closes across a nudge stops the jump" {
  var app = aiming_level()
  deck = floor((-5.0, 5.0), (-9.0, -5.09))
  app.room = Room.new(deck)
  expect marker_in(app.hold(tilted(0), 1)[0]).position.z <= -5.39
  app.room = Room.new(deck, mesh_wall(-5.12))
  expect app.let_go() == [:refused(:way_blocked)]
}

test "someone whom the app moves behind a wall during the fade doesn't jump back through it" {
  var app = aiming_level()
  app.room = Room.new(wide_floor(), mesh_wall(2.0))
  _ = app.hold(centered, 5)
  app.origin.position.z = 3.0
  expect app.let_go() == [:refused(:way_blocked)] and app.origin.position.z == 3.0
}

test "a jump to the brink is only made if the room still has a spot there" {
  var app = aiming_level()
  deck = floor((-5.0, 5.0), (-5.3, 5.0))
  lookout = Spot { position: vec3(0.0, each(-0.25, 0.0, 0.25), -5.25) }
  app.room = Room.new(deck, [], [lookout])
  marker = marker_in(app.hold(tilted(0), 1)[0])
  expect marker.spot == 0

  other = Spot {
    position: lookout.position + each(vec3(0.1, 0.0, 0.0), vec3(0.0, 0.0, 0.1), up * 0.6),
  }

  (spots, outcome): (List<Spot>, Outcome) = each(
    ([], :refused(:too_narrow)),
    ([other], :refused(:too_narrow)),
    ([other, lookout], :jumped(marker)),
  )

  app.room = Room.new(deck, [], spots)
  expect app.let_go() == [outcome]
}

test "losing the controller or the headset never makes a jump" {
  var app = open_floor()
  _ = app.aim_with()
  if each(true, false) { app.readings.hand = none } else { app.readings.head = none }
  _ = app.hold(tilted(0), each(0, 3))
  expect app.let_go() == [:refused(:not_tracked)] and app.origin == Origin {}
}

test "a cancel stops an aim or a fade" {
  var app = open_floor()
  _ = app.aim_with()
  _ = app.hold(centered, each(0, 1, 11))
  app.readings.cancel = true
  _ = app.hold(app.readings.stick, 1)
  app.readings.cancel = false
  expect app.hold(app.readings.stick, 20)
    .all(frame => frame.target is none and frame.outcome is none)
  expect app.let_go().is_empty() and app.origin == Origin {}
}

test "a release during the fade out is dropped, and one during the fade in hops again" {
  var slow = open_floor(), quick = open_floor()
  slow.teleporter.settings.fade_out = 300ms
  _ = slow.aim_with()
  expect slow.aim_with().target is none
  expect slow.let_go() is [:jumped(_)] and slow.let_go().is_empty()

  _ = quick.aim_with()
  expect quick.hold(centered, 13).any(frame => frame.outcome is some(:jumped(_)))
  frame = quick.aim_with()
  expect frame.fade > 0.0 and quick.let_go() == [:jumped(marker_in(frame))]
}

// Returns 30 frames of 25 ms. The stick is pushed in frames 1 to 3, and from 5 to `last_push`.
fn double_tap(last_push: Int) -> List<Frame> {
  var app = App { room: Room.new(wide_floor()) }
  first = app.hold(centered, 1, 25ms) + app.hold(tilted(0), 3, 25ms) + app.hold(centered, 1, 25ms)
  first + app.hold(tilted(0), last_push - 4, 25ms) + app.hold(centered, 29 - last_push, 25ms)
}

fn timed_outcomes(frames: [Frame]) -> List<Text> {
  var outcomes = List<Text>()
  for at, frame in frames {
    match frame.outcome {
      some(:jumped(marker)) => outcomes.push("{at}: z = {marker.position.z.to_fixed(1)}")
      some(:refused(reason)) => outcomes.push("{at}: {reason.name}")
      none => {}
    }
  }

  outcomes
}

test "a second tap that ends in the dark shows nothing and does nothing" {
  frames = double_tap(10)
  expect timed_outcomes(frames) == ["9: z = -5.1"]
  expect frames[10].fade == 1.0 and frames[10].arc.is_empty() and frames[10].target is none
}

test "a second tap that lasts until the view starts to clear hops again" {
  frames = double_tap(11)
  expect frames[11].fade.is_near(0.83, 0.01) and frames[11].target is some(:marker(_))
  expect timed_outcomes(frames) == ["9: z = -5.1", "15: z = -10.2"]
}

test "bad input is refused, and the aim goes on" {
  var app = open_floor()
  marker = marker_in(app.aim_with())
  bad = each(F64.nan(), F64.infinity())
  no_turn = Pose { at: up, turn: space.Quat { parts: [0.0; 4] } }
  bad_pose = each(pose(up * bad), pose(up * 2e6), no_turn)
  App { room, readings, origin, .. } = copy app
  edit teleporter = app.teleporter
  expect teleporter.update(room, origin, Readings { ..readings, head: bad_pose }, 10ms) fails :head
  expect teleporter.update(room, origin, Readings { ..readings, hand: bad_pose }, 10ms) fails :hand
  expect teleporter.update(
    room,
    origin,
    Readings { ..readings, stick: vec2(bad, 0.0) },
    10ms,
  ) fails :stick
  expect teleporter.update(room, Origin { yaw: bad }, readings, 10ms) fails :origin
  expect teleporter.update(room, Origin { position: up * bad }, readings, 10ms) fails :origin
  expect teleporter.update(room, origin, readings, -1ms) fails :elapsed
  expect app.let_go() == [:jumped(marker)]
}

test "a failure says which input is out of range" {
  var app = open_floor()
  far_out = Readings { ..app.readings, hand: pose(vec3(2e6, 1.2, -0.2)) }
  (readings, elapsed, input) = each((far_out, 10ms, "hand"), (copy app.readings, -1ms, "elapsed"))
  var message = ""
  _ = app.step(readings, elapsed) catch problem { message = "{problem}" }
  expect message == "the {input} given to the teleporter is out of range"
}

test "no numbers at all make it panic" (
  walkable: [Triangle],
  obstacles: [Obstacle],
  spots: [Spot],
  settings: Settings,
  origin: Origin,
  head: Pose,
  hand: Pose,
) {
  room = Room.new(wide_floor() + walkable, obstacles, spots) catch _ { Room.new(wide_floor()) }
  var teleporter = Teleporter.new(settings)
  for stick in [centered, tilted(0), tilted(0), centered, centered, centered] {
    frame = teleporter.update(room, origin, Readings { head, hand, stick }, 1h) catch _ { return }
    expect frame.origin.is_in_range() and frame.arc.all(point => point.is_finite())
  }
}
