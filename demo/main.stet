// A scripted visitor tries several jumps in a courtyard. To start an app from this, take the
// readings from your headset, and draw each frame where this prints it.

import teleport {
  Block, Frame, Obstacle, Origin, Pose, Readings, Room, Spot, Teleporter, Tilt, Vec3,
}
import vectors { vec2, vec3 }
import extra/space

const frame_time = 11ms

// The visitor stands well away from the middle of their real room.
const head = Pose { at: vec3(0.8, 1.65, -0.4), turn: space.Quat.identity() }

fn courtyard() -> Room {
  lawn = Block.between(vec3(-10.0, -1.0, -10.0), vec3(10.0, 0.0, 10.0))
  terrace = Block.between(vec3(-2.0, 0.0, -10.0), vec3(3.0, 1.0, -5.0))
  awning = Block.between(vec3(-6.0, 1.5, -2.0), vec3(-2.0, 1.6, 2.0))
  bank = teleport.quad(
    vec3(4.0, 0.0, -3.0),
    vec3(4.0, 0.0, 3.0),
    vec3(6.0, 3.0, 3.0),
    vec3(6.0, 3.0, -3.0),
  )
  lookout = Spot { position: vec3(1.0, 1.0, -9.5), radius: 1.0, facing: 0.0 }
  obstacles: List<Obstacle> = [:block(terrace), :block(awning)]
  Room.new(lawn.top() + terrace.top() + bank, obstacles, [lookout])
}

data App { room: Room, teleporter: Teleporter, origin: Origin }

// This is all that an app has to do each frame.
fn App.run_frame(edit self, readings: Readings) -> Frame {
  frame = @teleporter.update(@room, @origin, readings, frame_time)
  @origin = frame.origin
  frame
}

// Points the controller, pushes the stick, rolls it to `facing`, and lets go. Angles are in
// degrees.
fn App.try_jump(edit self, title: Str, left: F64, upward: F64, facing: Tilt = vec2(0.0, 1.0)) {
  Console.print(title)
  turn = space.Quat.from_euler(:yxz, left.to_radians(), upward.to_radians(), 0.0)
  hand = Pose { at: head.at + vec3(0.2, -0.45, -0.3), turn }
  centered = vec2(0.0, 0.0)
  for (stick, frames) in [(centered, 1), (vec2(0.0, 1.0), 10), (facing, 10), (centered, 30)] {
    for _ in 0..frames { report(@run_frame(Readings { head, hand, stick })) }
  }
}

// An app would draw frame.arc and frame.target, and cover the view by frame.fade.
fn report(frame: Frame) {
  outcome = frame.outcome else return
  match outcome {
    :refused(reason) => Console.print("  refused: {reason.message}")
    :jumped(marker) => {
      yaw = frame.origin.yaw.to_degrees().to_fixed(0)
      Console.print("  jumped to {shown(marker.position)} with the fade at {frame.fade}")
      Console.print(
        "  head at {shown(frame.origin.to_world(head.at))}, play area turned {yaw} degrees"
      )
    }
  }
}

fn shown(point: Vec3) -> Text {
  "({point.x.to_fixed(1)}, {point.y.to_fixed(1)}, {point.z.to_fixed(1)})"
}

fn main() {
  var app = App { room: courtyard(), teleporter: Teleporter.new(), origin: Origin {} }
  app.try_jump("Under the awning", left: 90.0, upward: 0.0)
  app.try_jump("Up the bank", left: -90.0, upward: 10.0)
  app.try_jump("Onto the very edge of the terrace, which is at z = -5", left: 0.0, upward: 10.5)
  app.try_jump("Over the far side", left: 0.0, upward: 45.0)
  app.try_jump("Near the lookout", left: 5.0, upward: -10.0)
  app.try_jump("Back to the lawn, turning right", left: 180.0, upward: 20.0, facing: vec2(1.0, 0.0))
}
