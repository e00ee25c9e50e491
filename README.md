# teleport

Point-and-jump travel for virtual reality, as a Stet package. Each frame you give it a room and the
head, controller and stick readings. It gives back the arc to draw, a landing marker or the reason
why there's none, the fade level, and the origin of the play area. It draws nothing, and reads no
device or clock.

The person pushes the stick forward to aim, rolls it around the rim to choose a facing, and lets go
to jump.

## Using it
Add it with `stet add PATH vr/teleport`, where PATH is this folder.

```stet
import extra/space
import vectors { vec2, vec3 }
import vr/teleport { Block, Origin, Pose, Readings, Room, Teleporter }

fn main() {
  floor = Block.between(vec3(-9.0, -1.0, -9.0), vec3(9.0, 0.0, 9.0))
  pillar = Block.between(vec3(2.0, 0.0, -3.0), vec3(3.0, 3.0, -2.0))
  room = Room.new(floor.top(), [:block(pillar)])
  var teleporter = Teleporter.new(), origin = Origin {}

  // In an app, these come from the headset each frame.
  head = Pose { at: vec3(0.5, 1.6, 0.0), turn: space.Quat.identity() }
  hand = Pose { at: vec3(0.7, 1.25, -0.3), turn: space.Quat.identity() }

  for tick in 0..60 {
    stick = vec2(0.0, if 5 <= tick < 20 { 1.0 } else { 0.0 })
    frame = teleporter.update(room, origin, Readings { head, hand, stick }, 11ms)
    origin = frame.origin

    // Draw frame.arc and frame.target here, and cover the view by frame.fade.
    match frame.outcome {
      some(:jumped(marker)) => Console.print("jumped to z = {marker.position.z.to_fixed(1)}")
      some(:refused(reason)) => Console.print(reason.message)
      none => {}
    }
  }
}
```
This prints `jumped to z = -5.3`. demo/main.stet is a longer program to start from.

- **Space.** Lengths are in meters, y is up, and an unrotated pose points along -z, as in OpenXR.
  Facings and yaws are in radians, and grow to the left. Poses are relative to the play area, with
  y = 0 on the real floor, and are none while they aren't tracked.
- **The stick's** y is forward. WebXR's is backward, so negate that.
- **The origin** is yours to keep, so you can also change it for snap turns or lifts. To place the
  camera, turn the head's pose by `origin.yaw` about y, and then add `origin.position`.
- **A room** has walkable triangles, obstacles (solid blocks or triangles) and preferred spots.
  `quad` and `Block.top` make triangles. A room can't be edited, but you can pass a different one in
  any frame.
- **Openings.** The arc has no thickness, and the body only has to fit where it lands. So a person
  can jump through a slot 15 cm high, between bars, or over a wall that the arc clears. To keep them
  out, cover the gap with an obstacle that you don't draw.
- **Bad numbers,** such as a NaN or a point over 1,000 km out, make `Room.new` or `update` fail and
  name the input.
- **Settings** go to `Teleporter.new`, as in `Teleporter.new(Settings { range: 6.0, turns: false })`.
  src/settings.stet has each one, with its default and range.

| Refusal | When |
|-|-|
| `no_ground` | The arc hit nothing, or the ground went away during the fade. |
| `not_walkable` | It hit an obstacle, or the underside of a floor. |
| `too_steep` | The slope is over 35°. |
| `no_headroom` | Something is overhead, lower than 1.9 m or the top of the person's head. |
| `too_tight` | Something higher than a step is within 25 cm, or a wall stops the nudge. |
| `too_narrow` | No place nearby was found that's 30 cm from every ledge. |
| `reaching_through` | A wall or another surface is between the head and the controller. |
| `not_tracked` | The headset or the controller isn't tracked. |
| `way_blocked` | After the release, something came between the person and the marker. |

In bench/main.stet, an aiming frame on a million triangles takes about 0.07 ms, and 0.5 ms at worst.
That room takes half a second to build.

## What's proved
- After a jump, the head is straight above the marker to a micrometer, and the real floor is at the
  marker's height. That's for any head pose and any marker within 2,000 km, and goes by
  `Origin.to_world`. That this matches the camera's transform above is only tested.
- A jump goes to the last marker that was shown, and uses it up.
- Only a jump changes the origin. That frame is fully faded, and so are the frames before and after
  it, however long they take.
- There are never more jumps than releases of the stick.
- Letting go at a marker starts a jump, if the controller is tracked. Unless it's canceled, it's made
  or refused in the first frame after the view has fully faded.
- The stick's choice of facing doesn't change while the stick is between the rim and the center.
- An `update` that fails changes nothing.

## What's checked on every jump
Ground, slope and clearance are checked again in the frame of the move, and it's proved that no jump
is made unless they pass. The geometry of those checks is only tested.

## What's only tested
That good input and good landings are accepted, the arc's shape and what it hits, finding ledges and
nudging, preferred spots, not passing through walls, the facing on arrival, ignoring a stick that
bounces, canceling, and the fade's timing. One test hops around random rooms, and judges each landing
with separate geometry.

Ledges are found by sampling 24 directions every 5 cm. So a smaller hole can be missed, and the
corner of a pit can come to three quarters of the margin.
