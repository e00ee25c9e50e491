# Notes

## Open questions about the spec
None.

## Rules that must always hold
1. After a jump my head is straight above the marker that I saw, wherever I stood in my real room,
   and my feet are on the ground as it is then, at most a step above or below that marker.
2. I never see the world move: the play area only moves while the view is fully faded.
3. Letting go of the stick once makes at most one jump, and nothing else makes any.
4. I never land where I don't fit or can't stand, and I'm told why a landing is refused.
5. I arrive facing the way that I chose, whatever the stick did as it sprang back.
6. I never land on the brink of a drop, unless the room has a preferred spot there.
7. I can't jump through a wall.
8. I only ever jump to a marker that was returned while the view was less than fully faded.
9. Ground that moves never lets me land where I don't fit, on a brink with no spot, or through a wall.
10. Stepping clear never carries me through a wall, under or over a rail, across a gap or down a drop.
11. An aim that gets a marker without help gets exactly that marker with it.
12. A helped landing is as safe as any other.
13. While I hold the stick, a loss of tracking within the grace never makes my arc or my marker blink.
14. With a grace of 0, or while nothing has been missing, the grace changes no answer.
15. Neither rising ground nor an aim at its foot ever takes me through a closed door, a wall or a fence.
16. After a cancel, I never jump until I've centered the stick on a tracked controller and aimed again.
17. I'm told `no_headroom` only when something higher than a step is over the place where I'd land.

## Other rules
- An aim starts with a push within 45° of forward. A stick that's already pushed at the start, or
  after a cancel, has to be centered first.
- After a cancel, a centered stick only counts in a frame in which the controller is really tracked,
  whatever the grace. That may be the frame of the cancel. Until then there's no arc, target or outcome.
- A stick reading counts only once the stick has stayed pushed for 40 ms after it, so a shorter
  flick does nothing.
- The facing is the controller's heading plus the stick's angle, and the head is turned to it. A
  spot's facing overrides that, and with `turns: false` nobody is turned at all.
- A headset or a controller that's within 10° of straight down or up takes its heading from its top,
  so rolling it there turns it.
- A controller or a headset that's missing for no longer than the tracking grace aims with its last
  tracked pose, if it has had one. That's relative to the play area, and the room, the origin and the
  stick are this frame's. A grace of 0 turns this off, even in a frame that takes no time.
- The time missing is the sum of the elapsed times of the frames in a row without that pose, this one
  included. Each has its own count, which runs whether or not I'm aiming, and which one tracked frame
  starts afresh.
- Letting go at a marker while the controller is missing gives `not_tracked` and ends the aim, even
  within the grace.
- A headset that's missing in the frame of the move gives `not_tracked`, however short the loss. The
  jump doesn't wait in the dark.
- Letting go at a refused target within the grace gives the reason that was shown.
- A fully faded frame has no arc and no target. A release straight after one, or during a fade out,
  is dropped and gives no outcome. A stick that stays pushed gets its arc and target in the first
  frame of the fade in that's less than fully faded.
- A jump that's canceled or refused during the fade out fades back in without moving.
- A jump's route runs from the head to the hand, along the arc, down any fall, and on along any nudge
  or walk, or to the spot. It leaves out the part of the arc that a fall backed up over. It has to be
  open in the frame of the move too, and so does the line from where the head is by then to where it
  was. Anything but rising ground (below) that has moved onto it stops the jump, and a door that
  closes below the arc doesn't.
- At the move, the landing follows the ground straight up or down, to the highest walkable surface
  within the step height of the marker that was shown. With none, the refusal is `no_ground`. Ground
  that slides sideways doesn't carry it along, and its facing and its spot stay as they were shown.
- The outcome has the marker at its new height, with the ground's normal as it is then. Slope,
  headroom, room for the body and ledges are checked there, and there's no new nudge or help.
- Ground that has risen over the last part of the route doesn't block it, and nor does the solid
  under that ground. That part of the route runs along the top of the ground instead, and anything
  that stands on it there, or hangs less than a step above it, does block it, whether or not it was
  there before. What's wholly under it doesn't.
- Over risen ground that's flush with the landing, a nudge or the way to a spot also needs the height
  that it had above the ground before, up to a step. Otherwise the ground could bring the gap under a
  closed door up to it, against rule 15.
- That ground is any top that's flush with the landing's, and any walkable surface that covers the
  arc without a break back from its end, no deeper than the ground has risen. A railing, or a separate
  step farther back, that rises into the arc blocks it, even if it's on the same boat.
- The headroom is the greater of the setting and 15 cm over this frame's headset height. So a tall
  person who crouches can land where they can't stand up, and an app that knows that its user is tall
  should raise the setting.
- A landing that's inside or under something no higher than a step, with nothing higher over it, is
  `too_tight`, at the move too. If that thing is walkable, stepping clear starts on top of it.
- The route to such a landing backs out along the arc, and comes in again a step above where the walk
  starts. So a wall or a fence on the low thing stops it, and so does a hand that's under it too.
- A landing on gentle ground that would be `too_tight` steps clear, to the nearest place that passes
  every check, seen from above. That's within the help reach of where the arc came down, and not of
  where a nudge ended. No spot takes it from there, or excuses a ledge.
- I have to be able to walk there in a straight line of no width, on walkable ground, by at most a
  step up or down at once, with nothing over the line between the step height and the headroom. A
  face that's too steep counts as one step, and the line never goes over a ledge.
- The whole walk has to be possible in the frame of the move too, or the refusal is `way_blocked`.
- An aim that would be `not_walkable` or `too_steep` backs up along the arc by the body radius, seen
  from above, or to the hand, and falls straight down, once. The first thing that it meets has to be
  gentle walkable ground within the help fall, and it's then as if the arc had come down there. It
  backs up a millimeter extra, so that the body fits at the foot of a wall that it faces.
- A usable spot in reach of the arc's own end wins before any help. If help finds no landing, the
  refusal is the one without help. The arc to draw still ends at what it hit.
- A preferred spot isn't nudged from a ledge. It still needs ground, a gentle slope and clearance.
- The nearest usable spot in reach wins, and the first in the list wins a tie. A spot that's blocked,
  or can't be seen from the arc's end, is passed over.
- A jump to a spot at the brink is refused if the room no longer has a spot there at the move.
- A ledge is where gentle walkable ground ends or drops by more than a step, unless a wall or a bank
  rises higher than a step there. A gap between walkable triangles can count as one, so they
  should meet. A crack that's only from rounding an F64 doesn't count, in a floor or a wall.
- Where going straight away from the ledges finds no place, as in a sharp corner, the nudge goes to
  the nearest one within two margins that I could walk to in a straight line. In a corner of 30° or
  wider, with the default margin, that finds any good place within 50 cm with nothing in the way. It
  isn't help, so the help settings don't affect it.
- A groove, a bevel or a slanted riser isn't a ledge, if there's gentle ground within a step below
  it and 40 cm beyond it. A nudge that would end on one goes on past it.
- A walkable surface wins over an obstacle that's within a millimeter above it. At the very foot of a
  wall or a fence, the arc ends on the wall, and it's as if it had come down just before it.
