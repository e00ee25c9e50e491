# Notes

## Open questions about the spec
None.

## Rules that must always hold
1. After a jump, my head is straight above a marker that I saw while the view was less than fully
   faded, wherever I stood in my real room. My feet are on the ground as it is then, at most a step
   above or below that marker.
2. I never see the world move: the play area only moves while the view is fully faded.
3. Letting go of the stick once makes at most one jump, and nothing else makes any.
4. I arrive facing the way that I chose, whatever the stick did as it sprang back.
5. I never land where I don't fit or can't stand, or on the brink of a drop that has no preferred
   spot. That holds with help too, and on ground that moves.
6. I'm told why a landing is refused, and it's `no_headroom` only when something higher than a step
   is over the place where I'd land.
7. I can't jump through a wall. Neither moving ground nor an aim at its foot ever takes me through a
   wall, a closed door or a fence.
8. Stepping clear never carries me through a wall, under or over a rail, across a gap or down a
   drop.
9. An aim that gets a marker without help gets exactly that marker with it.
10. While I hold the stick, a loss of tracking within the grace never makes my arc or my marker
    blink.
11. After a cancel, I never jump until I've centered the stick on a tracked controller and aimed
    again.

## Other rules

### The stick and the fade
- An aim starts with a push within 45° of forward, and goes on until a release or a cancel. A stick
  that's already pushed at the start has to be centered first.
- The centered stick that ends a cancel may be in the frame of the cancel. A kept pose doesn't
  count.
- A stick reading counts only once the stick has stayed pushed for 40 ms after it, so a shorter
  flick does nothing. The choice doesn't change between the rim and the center.
- The facing is the controller's heading plus the stick's angle. A spot's facing overrides that, and
  with `turns: false` nobody is turned at all.
- A headset or a controller that's within 10° of straight down or up takes its heading from its top,
  so rolling it there turns it.
- Letting go at a refused target gives the reason that was shown, or `not_tracked` if the controller
  has been missing for longer than the grace.
- A fully faded frame has no arc and no target. A release straight after one, or during a fade out,
  is dropped and gives no outcome. A stick that stays pushed gets its arc and target as soon as the
  view starts to clear.
- A jump that's canceled or refused during the fade out fades back in without moving. It doesn't
  wait in the dark for a missing headset.

### Lost tracking
- A kept pose is relative to the play area, and the room, the origin and the stick are this frame's.
  A grace of 0 keeps no pose, even in a frame that takes no time.
- The time missing is the sum of the elapsed times of the frames in a row without that pose, this
  one included. The headset and the controller each have their own count, which runs whether or not
  I'm aiming.

### Where I can stand
- The slope is that of the one triangle that the arc hits, so an aim right at a bevel is too steep.
- On a slope, the body starts above the uphill side of its own ground, if that's higher than a step.
  So on a 60° slope, a 40 cm post beside the feet is allowed.
- A walkable surface wins over an obstacle that's within a millimeter above it. At the very foot of
  a wall or a fence, the arc ends on the wall, and it's as if it had come down just before it.
- The nearest usable spot in reach of the arc's end wins, before any help, and the first in the list
  wins a tie. A spot that's blocked, or can't be seen from the arc's end, is passed over. A spot
  isn't nudged from a ledge, but it still needs ground, a gentle slope and clearance.

### Ledges and nudges
- A ledge is where gentle walkable ground ends or drops by more than a step, unless a wall or a bank
  rises higher than a step there. A gap between walkable triangles can count as one, so they should
  meet. A crack that's only from rounding an F64 doesn't count, in a floor or a wall.
- Steps of up to 45° are stairs. Terraces of 70° or more are a cliff, with a step height of up to
  30 cm. Any others may count as either.
- A groove, a bevel or a slanted riser isn't a ledge, if there's gentle ground within a step below
  it and 40 cm beyond it. A nudge that would end on one goes on past it.
- Where going straight away from the ledges finds no place, the nudge goes to the nearest one within
  two margins that I could walk to in a straight line. In a corner of 30° or wider, with the default
  margin, that finds any good place within 50 cm that has 2 mm to spare and nothing in the way.
- A nudge isn't help, so the help settings don't affect it. It only looks for ledges, so if the body
  doesn't fit where it ends, that's `too_tight`.

### Help
- Only an aim that would be `too_tight`, `not_walkable` or `too_steep` gets help. If that finds no
  landing, the refusal stays the same.
- Stepping clear goes to the nearest place that passes every check, seen from above. The reach
  counts from where the arc came down or fell, and not from where a nudge ended. No spot takes the
  landing from there, or excuses a ledge.
- It finds that place to within 2 cm, and the same aim always takes the same one. It may miss one
  with under 5 cm to spare on every side, such as the thin end of a space or the strip beyond a
  narrow slit. Near the corner of a pit, the marker glides less smoothly.
- I have to be able to walk there in a straight line of no width, on walkable ground, by at most a
  step at once, with nothing over the line between the step height and the headroom. A face that's
  too steep counts as one step, and the line never goes over a ledge. The walk may miss a gap or a
  low bump that's under 3 cm across, but it finds what's over the line however thin that is.
- If the feet are under something walkable that's no higher than a step, stepping clear starts on
  top of it. From under any such low thing, the route backs out along the arc and comes in again a
  step above where the walk starts. So a wall or a fence on it stops the route, as does a hand
  that's under it.
- An aim that falls first backs up along the arc by the body radius and a millimeter, seen from
  above, or to the hand. It falls straight down, once. The first thing that it meets has to be
  gentle walkable ground, and it's then as if the arc had come down there.

### At the move
- The landing follows the ground straight up or down, to the highest walkable surface within a step
  of the marker. Ground that slides sideways doesn't carry it along. The outcome has the new height
  and normal, and the app has to carry me along after that.
- Every check is made again there, with the room and the head as they are then, and there's no new
  nudge or help. So a jump to a spot at the brink is refused if the room no longer has a spot there.
- The route runs from where my head is to where it was, then to the hand, along the arc, down any
  fall, and on along any nudge or walk, or to the spot. It leaves out the part of the arc that a
  fall backed up over. If anything but rising ground is on it, or the walk can't be made, that's
  `way_blocked`.
- Ground that has risen over the last part of the route doesn't block it, and nor does what's wholly
  under that ground. That part of the route runs along the top of the ground instead. Anything that
  stands on it there, or hangs less than a step above it, does block it, even a fixed wall that the
  arc passed under. Where the arc is still above the ground, any gap that it fits through will do.
- Over risen ground that's flush with the landing, a nudge or the way to a spot also needs the
  height that it had above the ground before, up to a step.
- Risen ground is any top that's flush with the landing's, and any walkable surface that covers the
  arc without a break back from its end, no deeper than the ground has risen. A railing, or a
  separate step farther back, doesn't count. All of this is judged to a centimeter or two.
