# teleport

Point-and-jump travel for virtual reality, as a Stet package. Each frame you give it a room and the
head, controller and stick readings. It gives back the arc to draw, a landing marker or the reason
why there's none, the fade level, and the origin of the play area. It draws nothing, and reads no
device or clock.

The person pushes the stick forward to aim, rolls it around the rim to choose a facing, and lets go
to jump.

## Using it
Add it with `stet add PATH vr/teleport`, where PATH is this folder.

```stet
import extra/space
import vectors { vec2, vec3 }
import vr/teleport { Block, Origin, Pose, Readings, Room, Teleporter }

fn main() {
  floor = Block.between(vec3(-9.0, -1.0, -9.0), vec3(9.0, 0.0, 9.0))
  pillar = Block.between(vec3(2.0, 0.0, -3.0), vec3(3.0, 3.0, -2.0))
  room = Room.new(floor.top(), [:block(pillar)])
  var teleporter = Teleporter.new(), origin = Origin {}

  // In an app, these come from the headset each frame.
  head = Pose { at: vec3(0.5, 1.6, 0.0), turn: space.Quat.identity() }
  hand = Pose { at: vec3(0.7, 1.25, -0.3), turn: space.Quat.identity() }

  for tick in 0..60 {
    stick = vec2(0.0, if 5 <= tick < 20 { 1.0 } else { 0.0 })
    frame = teleporter.update(room, origin, Readings { head, hand, stick }, 11ms)
    origin = frame.origin

    // Draw frame.arc and frame.target here, and cover the view by frame.fade.
    match frame.outcome {
      some(:jumped(marker)) => Console.print("jumped to z = {marker.position.z.to_fixed(1)}")
      some(:refused(reason)) => Console.print(reason.message)
      none => {}
    }
  }
}
```
This prints `jumped to z = -5.3`. demo/main.stet is a longer program to start from.

- **Space.** Lengths are in meters, y is up, and an unrotated pose points along -z, as in OpenXR.
  Facings and yaws are in radians, and grow to the left. Poses are relative to the play area, with
  y = 0 on the real floor, and are none while they aren't tracked.
- **The stick's** y is forward. WebXR's is backward, so negate that.
- **The origin** is yours to keep, so you can also change it for snap turns or lifts. To place the
  camera, turn the head's pose by `origin.yaw` about y, and then add `origin.position`.
- **A room** has walkable triangles, obstacles (solid blocks or triangles) and preferred spots.
  `quad` and `Block.top` make triangles. A room can't be edited, but you can pass a different one in
  any frame.
- **Lifts and boats.** At the move, the landing follows the ground straight up or down, by at most
  the step height. The outcome has the marker at its new height. Carrying the person along after
  that is up to you.
- **Forgiving aim.** A landing that's too near a wall or furniture, or under something low such as a
  stair's nosing, steps clear. It goes to the nearest place within `help_reach` (0.6 m) that the person
  could walk to in a straight line. An aim that hits a wall, a riser or a steep slope backs up by the
  body radius, and falls by up to `help_fall` (1.5 m) to the ground at its foot. The arc still ends at
  what it hit, so draw the marker apart from it. A setting of 0 turns that help off.
- **Short losses of tracking.** While a pose is missing for no longer than `tracking_grace` (150 ms),
  the aim carries on with the last one that was tracked. A grace of 0 turns that off. A kept pose only
  aims: a jump needs the controller to be tracked as the stick is let go, and the headset in the frame
  of the move. The stick is always this frame's, so if yours reads as centered while the controller is
  missing, that ends the aim. Pass its last reading instead. Such a frame never undoes a cancel.
- **Openings.** The arc has no thickness, and the body only has to fit where it lands. So a person
  can jump through a slot 15 cm high, between bars, or over a wall that the arc clears. To keep them
  out, cover the gap with an obstacle that you don't draw.
- **Bad numbers,** such as a NaN or a point over 1,000 km out (3,000 km for the origin), make
  `Room.new` or `update` fail and name the input.
- **Settings** go to `Teleporter.new`, as in `Teleporter.new(Settings { range: 6.0, turns: false })`.
  src/settings.stet has each one, with its default and range.

| Refusal | When |
|-|-|
| `no_ground` | The arc hit nothing, or during the fade the ground went away, or rose or sank by more than a step. |
| `not_walkable` | It hit an obstacle, or the underside of a floor, and found no landing at its foot. |
| `too_steep` | The slope is over 35°, and there's no landing at its foot. |
| `no_headroom` | Something is over the landing, higher than a step and lower than 1.9 m or the top of the person's head. |
| `too_tight` | Something higher than a step is within 25 cm, something lower covers the feet, or a wall or a bank stops the nudge, and there's nowhere to step clear to. |
| `too_narrow` | No place nearby was found that's 30 cm from every ledge. |
| `reaching_through` | A wall or another surface is between the head and the controller. |
| `not_tracked` | The headset or the controller has been missing for longer than the grace, or was never tracked. Or the controller is missing on letting go at a marker, or the headset at the move. |
| `way_blocked` | At the move, something had come between the person and the marker, on the way that the arc took, or it hung less than a step over ground that had risen over that way, or the walk that stepped clear could no longer be made. |

In bench/main.stet, an aiming frame on a million triangles takes about 0.07 ms, and 99 in 100 take
under 1.3 ms. The slow ones are in sharp corners, or on ground that's too narrow. That room takes
under a second to build. A move onto ground that has risen takes about 0.3 ms. A frame that needs help
takes about 0.2 ms there, and 99 in 100 take under 2.3 ms. In the furnished rooms of
bench/indoors.stet, that's 1.6 to 2.5 ms, and up to twice that on a busy machine.

Wider settings cost more. In those rooms, with a help reach of 2 m, it's about 5 ms. With a ledge
margin of 1.5 m as well, a frame beside the stairs can take 0.1 s, and with one of 10 m, 2 s.

## What's proved
These rules take the package's own geometry on trust. Where the arc goes, what it hits, and where the
ground, walls and ledges are found are all only tested. So are the parts that are named after each
group of rules.

**Where you arrive**
- A jump goes to the last marker that was returned while the view was less than fully faded, and no
  marker is used twice. Its x and z, its facing and its spot are as they were shown.
- Its height and its normal follow the ground that's found there at the move. If that ground has
  gone, the refusal is `no_ground`.
- The head ends up straight above the marker, to a micrometer, and the real floor is at the marker's
  height. That's for any head pose, and any marker within 2,000 km.
- A marker's facing is the controller's heading plus the angle chosen with the stick, unless its spot
  has a facing or `turns` is off.
- The jump sets the origin's yaw so that the head's heading, in the frame of the move, is that facing.
  With no facing, it leaves the yaw alone.

Only tested: that the ground at the move is the highest within a step, working out headings from
poses, and that `Origin.to_world`, which these rules go by, matches the camera's transform above.

**Letting go, and the fade**
- Only a jump changes the origin. That frame is fully faded, and so are the frames before and after
  it, however long they take.
- There are never more jumps than releases of the stick.
- Letting go at a marker starts a jump if the controller is tracked, and nothing else starts one.
- Unless it's canceled, that jump is made or refused in the first frame after the view has fully
  faded. It's made if the headset is tracked in that frame and the checks below pass, and not
  otherwise. A check that fails gives its reason.
- Letting go at a refused target starts no jump. Unless it's canceled, it gives the reason that was
  shown, or `not_tracked` if the controller has been missing for longer than the grace.
- From a cancel on, there's no arc, target, outcome or jump until the stick has been centered on a
  tracked controller, and then pushed again.
- A fully faded frame has no arc and no target, and a release straight after one does nothing. In
  any other frame an aim has a target, unless a jump is on its way.
- An `update` that fails changes nothing.

Only tested: that the view does fade out and clear again, how long that takes, and that you can aim
again after a cancel.

**The stick**
- An aim that's shown goes on until a release or a cancel.
- The chosen angle doesn't change while the stick is between the rim and the center.
- An angle is never chosen until `settle_time` after it was first read. A stick that was held at
  exactly one angle keeps that choice for that long, so springing back doesn't change it.

Only tested: what starts an aim, and that the angle at which the stick is held does get chosen.

**Losses of tracking**
- Each frame's arc and target are worked out afresh, from that frame's room, origin and tracked poses.
- A missing pose is replaced by the last tracked one for exactly the grace, and never with a grace
  of 0. The headset and the controller each have their own count.
- While the stick is held and nothing moves, a loss within the grace leaves the arc exactly as it
  was. It leaves the target too, unless the stick has chosen another facing.

Only tested: that the marker stays in place as that facing changes, that having no pose gives
`not_tracked`, and that the grace changes nothing else.

**Nudges and help**
- A nudge moves a landing by at most two ledge margins, seen from above, and only if a ledge was
  found within the margin.
- Only an aim that would be `too_tight`, `not_walkable` or `too_steep` gets help, so help never
  changes a marker. If it finds no landing, the reason stays the same. A setting of 0 turns that kind
  of help off.
- Stepping clear ends within the help reach of where the arc came down or fell, seen from above, and
  not near a ledge.
- An aim falls at most once, onto gentle walkable ground.

Only tested: which way a nudge goes, that it gets out of a corner, that stepping clear finds the nearest
place, where a fall starts and how far it goes, and that the two help settings change nothing else.

## What's checked on every jump
These checks are made while aiming, when the head may be a kept pose. They're made again in the frame
of the move, with the room, the head and the marker's height as they are then. It's proved that no
marker is shown and no jump is made unless they pass, with help or without. That each check finds
what it looks for is only tested.
- **You can stand there.** There's ground at the marker, its slope is gentle, and the body fits. The
  headroom is at least the setting, and at least 15 cm more than the headset's height in that frame.
  So a tall person who crouches can land where they can't stand up. If you know that your user is
  tall, raise the setting.
- **It's not on a brink.** No ledge is within the margin, unless the room has a preferred spot there.
- **There's an open way to it.** A chain of straight lines, with nothing on them, leads from the head
  to where the body will be. At the move it has to be the same chain, unless the ground has moved at
  the marker or at the arc's end. If it has risen there, nothing may hang low over it (see Limits).
- **You could walk there,** if the marker stepped clear. The straight line to it follows walkable
  ground, by at most a step at once, with nothing over it between the step height and the headroom.

The proof accepts any open chain, even one over a fence that the arc didn't clear. It's only tested
that the chain follows the arc and any fall, nudge or walk, and only leaves them to go over ground
that has risen, or over something low that the arc went under. It's also only tested that the walk which is checked at the move is the same one.

## What's only tested
Besides the parts above: that good input is accepted and good landings get a marker, that each refusal
names the true cause, that the arc starts at the controller and goes the way that it points, choosing
a preferred spot, and that no numbers cause a panic. REVIEWS.md has the known gaps.

Two tests jump around random rooms, and judge each landing with separate geometry. One has level
ground, blocks and spots. The other has a slope, loose triangles, random settings and heights, and
doors that close during the fade. Four more aim near a cliff, over random slopes, steps, grooves and
terraces, and judge each marker by its distance from the brink. One aims near the corners of random
triangular decks, and knows when a good place is within 50 cm. Another jumps to random boats that
heave and rock, with doors that close just over or under the way, and another hangs doors and bars
over a rising deck.

One test steps clear among random walls, rails, curbs and ledges, and compares the marker with a
plain search of a grid. Another aims across the slope with help and without, and judges each marker,
fall and walk that the help adds. A third aims within 4 mm of the foot of random fences, and checks
which side the jump ends on. A fourth aims in under random mats and low shelves.

One loses the poses at random, and compares every frame with an app that has no grace and fills them
in by itself.

## Limits
- Any opening that the arc fits through counts as a way in (see Openings, above).
- Someone who walks through a virtual wall in their real room can aim from its other side.
- Ledges are found by sampling 24 directions every 5 cm. So a hole can be missed if it's narrower
  than 10 cm, or than a third of the margin, and the corner of a pit can come to three quarters of
  the margin.
- A nudge out of a corner may miss a place with under 2 mm to spare from its ledges. Like any nudge, it
  only looks for ledges, so if the body doesn't fit where it ends, that's `too_tight`.
- Stepping clear finds the nearest place to within 2 cm, but may miss one with under 5 cm to spare on
  every side. That includes the thin end of a space, and the strip that can be reached through a
  narrow slit. Where two places are within 2 cm of being equally near it may take either, and the
  same aim always takes the same one.
- Stepping clear treats anything that's no higher than a step as a curb. So an aim under a low fence
  that leans over it may end on either side.
- It may miss the small holes above too. Its walk looks at the ground every 3 cm, so it can step over
  a gap or a low bump that's narrower than that. What's over the walk is found however thin it is.
  A ledge that only some of the 24 directions find, such as the corner of a pit, may keep the marker
  the whole margin away or not, so it glides less smoothly there.
- Steps of up to 45° are stairs. Terraces of 70° or more are a cliff, with a step height of up to
  30 cm. Any others may count as either.
- The slope is that of the one triangle that the arc hits, so an aim right at a bevel is too steep,
  and lands at its foot if it can.
- A room doesn't say which shapes make up a lift, so that's judged from where they are at the move,
  to a centimeter or two. NOTES.md has the rule.
- Nor does it say what was there before. Where risen ground has covered the route, anything that hangs
  less than a step above that ground gives `way_blocked`, even a fixed wall that the arc was seen to
  pass under. That's to a centimeter or two as well. Where the arc is still above the ground, any gap
  that it fits through will do, as on a still floor.
- On a slope, the body starts above the uphill side of its own ground, if that's higher than a step.
  Anything lower beside the feet isn't in the way. That changes nothing at 35°, but on a 60° slope a
  40 cm post beside the feet is allowed.
