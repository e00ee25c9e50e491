// A stand-in for an app, which the tests here and in tests/ drive a teleporter with.

import vectors { vec3 }
import ./geometry { Pose }
import ./helpers { centered, pose }
import ./marker { Marker }
import ./play_area { Origin }
import ./room { Room }
import ./stick { Tilt }
import ./teleporter { Frame, Outcome, Readings, Teleporter }

// With these, the arc comes down at z = -5.1 on a floor at y = 0.
pub const level_head: Pose = pose(vec3(0.0, 1.6, 0.0))
pub const level_hand: Pose = pose(vec3(0.0, 1.2, -0.2))

// A test may change any of these between frames.
pub data App {
  room: Room,
  teleporter: Teleporter = Teleporter.new(),
  origin: Origin = Origin {},
  // What `hold` and `let_go` pass in, apart from the stick.
  readings: Readings = Readings { head: level_head, hand: level_hand, stick: centered },
}

pub fn App.step(edit self, readings: Readings, elapsed: Duration = 10ms) -> Frame {
  frame = @teleporter.update(@room, @origin, readings, elapsed)
  @origin = frame.origin
  frame
}

pub fn App.run(edit self, readings: Readings, count: Int, elapsed: Duration = 10ms) -> List<Frame> {
  List.filled_by(count, _ => @step(readings, elapsed))
}

pub fn App.hold(edit self, tilt: Tilt, count: Int, elapsed: Duration = 10ms) -> List<Frame> {
  @readings.stick = tilt
  @run(@readings, count, elapsed)
}

// Centers the stick until any fade is over.
pub fn App.let_go(edit self) -> List<Outcome> { outcomes_in(@hold(centered, 40)) }

pub fn outcomes_in(frames: [Frame]) -> List<Outcome> { frames.filter_map(frame => frame.outcome) }

pub fn marker_in(frame: Frame) -> Marker {
  some(:marker(marker)) = frame.target else panic("no marker was shown")
  marker
}
