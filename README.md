# teleport

This Stet package runs point-and-jump travel in virtual reality. The person pushes the stick forward
to aim a curved pointer, rolls the stick around its rim to choose a facing, and lets go to jump.

Each frame, you give the package a room and the readings of the headset, the controller and the
stick. It gives back the arc to draw, a landing marker or the reason why there's none, the fade
level, and the origin of the play area. It draws nothing, and it reads no device or clock.

## Making a jump
In your project, run `stet add PATH vr/teleport`, where PATH is this folder. Then put this program
in src/main.stet, and start it with `stet run`.

```stet
import extra/space
import vectors { vec2, vec3 }
import vr/teleport { Block, Origin, Pose, Readings, Room, Teleporter }

fn main() {
  floor = Block.between(vec3(-9.0, -1.0, -9.0), vec3(9.0, 0.0, 9.0))
  pillar = Block.between(vec3(2.0, 0.0, -3.0), vec3(3.0, 3.0, -2.0))
  room = Room.new(floor.top(), [:block(pillar)])
  var teleporter = Teleporter.new(), origin = Origin {}

  // In an app, these come from the headset each frame.
  head = Pose { at: vec3(0.5, 1.6, 0.0), turn: space.Quat.identity() }
  hand = Pose { at: vec3(0.7, 1.25, -0.3), turn: space.Quat.identity() }

  for tick in 0..60 {
    stick = vec2(0.0, if 5 <= tick < 20 { 1.0 } else { 0.0 })
    frame = teleporter.update(room, origin, Readings { head, hand, stick }, 11ms)
    origin = frame.origin

    // Draw frame.arc and frame.target here, and cover the view by frame.fade.
    match frame.outcome {
      some(:jumped(marker)) => Console.print("jumped to z = {marker.position.z.to_fixed(1)}")
      some(:refused(reason)) => Console.print(reason.message)
      none => {}
    }
  }
}
```
It prints `jumped to z = -5.3`. For a longer example, run `stet run demo/main.stet` in this folder.

## Using it in an app
- **Space.** Lengths are in meters, y is up, and an unrotated pose points along -z, as in OpenXR.
  Facings and yaws are in radians, and grow to the left.
- **Readings.** Poses are relative to the play area, with y = 0 on the real floor, and are none
  while they aren't tracked. The stick's y is forward, so negate WebXR's.
- **The origin** is yours to keep, so you can also change it for snap turns or lifts. To place the
  camera, turn the head's pose by `origin.yaw` about y, and then add `origin.position`.
- **A room** has walkable triangles, obstacles and preferred spots. You can't edit one, but you can
  pass a different one in any frame. At the move, the landing follows the ground up or down by at
  most a step (25 cm).
- **Help.** A landing that's too near an obstacle steps clear, by up to `help_reach` (0.6 m). An aim
  at a wall or a steep slope falls to its foot, by up to `help_fall` (1.5 m). The arc still ends at
  what it hit, so draw the marker apart from it. A setting of 0 turns that kind of help off.
- **Lost tracking.** For up to `tracking_grace` (150 ms), the aim carries on with the last tracked
  pose. If your stick reads as centered while the controller is missing, pass its last reading
  instead, or that will end the aim.
- **Bad numbers,** such as a NaN or a point over 1,000 km out (3,000 km for the origin), make
  `Room.new` or `update` fail and name the input.
- **Settings** go to `Teleporter.new`, as in
  `Teleporter.new(Settings { range: 6.0, turns: false })`. src/settings.stet gives each one's
  default and range.

With the default settings, these are the reasons for a refusal. NOTES.md has the finer rules.

| Refusal | When |
|-|-|
| `no_ground` | The arc hit nothing, or during the fade the ground went away, or rose or sank by more than a step. |
| `not_walkable` | The arc hit an obstacle or the underside of a floor, and there's no landing at its foot. |
| `too_steep` | The slope is over 35°, and there's no landing at its foot. |
| `no_headroom` | Something higher than a step is over the landing, and is lower than 1.9 m or the top of the head, which is 15 cm above the headset. |
| `too_tight` | Something higher than a step is within 25 cm, something lower covers the feet, or a wall or a bank stops the nudge, and there's nowhere to step clear to. |
| `too_narrow` | No place nearby was found that's 30 cm from every ledge. |
| `reaching_through` | A surface is between the head and the controller. |
| `not_tracked` | A pose was never tracked, or has been missing for longer than the grace. Or the controller is missing on letting go at a marker, or the headset at the move. |
| `way_blocked` | At the move, something is across the way to the marker, or hangs low over ground that has risen there. |

On a million triangles, a typical aiming frame takes up to 0.2 ms, or 0.6 ms if it needs help. Of
those that need help, 99 in 100 take under about 2.5 ms. The programs in bench/ measure this. Wider
settings cost more: with a help reach of 2 m and a ledge margin of 1.5 m, a frame can take 0.1 s.

## What's proved, and what's only tested
These are the main rules that `stet prove` proves, for any rooms and readings.
- A jump goes to the last marker that was shown, and only that marker's height and normal may have
  changed. The real floor ends up at its height, and the head straight above it, turned to its
  facing if it has one. The position is proved to a micrometer, for any marker within 2,000 km.
- Only a jump changes the origin. That frame is fully faded, and so are the frames on both sides of
  it.
- There are never more jumps than releases. Letting go at a marker starts a jump if the controller
  is tracked, and nothing else starts one.
- No marker is shown, and no jump is made, unless the package's checks pass. They ask for gentle
  ground, room for the body, no ledge within the margin unless a spot is there, an open way from the
  head, and a walk that can be made if the marker stepped clear.
- Unless it's canceled, a jump is made once the view has fully faded, if the headset is tracked and
  those checks pass. Otherwise it's refused with a reason.
- After a cancel, there's no arc, target or jump until the stick has been centered on a tracked
  controller, and then pushed again.
- An angle of the stick isn't chosen until `settle_time` after it was first read, so a spring back
  that's quicker than that can't choose a new one.
- A missing pose is replaced by the last tracked one for exactly the grace. While the stick is held
  and nothing moves, such a loss leaves the arc as it was.
- A nudge moves a landing by at most two ledge margins, and stepping clear moves it by at most the
  help reach, as seen from above. Help never changes a marker that the aim would get without it.
- An `update` that fails changes nothing.

The proofs take the package's geometry on trust. So it's only tested, by `stet test`, that the arc
goes where it should, that each check finds what it looks for, that the open way and the walk are
the ones that led to the marker, and that positions and headings match your camera's. It's also only
tested that a good aim gets the right marker, that a refusal names the true cause, that the stick
starts an aim and chooses the angle that it's held at, that the fade runs on time, and that no input
causes a panic.

## Limits
- The arc has no thickness, so a person can jump through any slot that it fits, or over a wall that
  it clears. To keep them out, cover the gap with an obstacle that you don't draw.
- Someone who walks through a virtual wall in their real room can aim from its other side.
- A marker that was nudged or stepped clear has only a millimeter or so to spare at the move. If a
  wall or a deck drifts by more during the fade, the jump may be refused.
- A nudge can go under a hanging wall, or up narrow terraces.
- A boat's own fittings can block a jump along it as it rises.
- A tall person who crouches can land where they can't stand up. If you know that your user is tall,
  raise the `headroom` setting.
- A pose that's lost at the release or the move costs the jump, even within the grace. The
  controller has to be tracked as the stick is let go, and the headset in the frame of the move.
- An aim under a low, leaning fence may step clear to either side, since anything that's no higher
  than a step counts as a curb.
- Ledges are found by sampling. A hole can be missed if it's narrower than 10 cm, or than a third of
  the margin, and the corner of a pit can come to three quarters of the margin.
