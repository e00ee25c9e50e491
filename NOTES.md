# Notes

## Open questions about the spec
- **Does a preferred spot get nudged from a ledge?** Here it doesn't, so that a designer can offer
  a stepping stone or a viewpoint. It still needs ground, a gentle slope and clearance.
- **Does a landing near a wall get nudged?** Here it's refused. The spec nudges only from ledges.
- **Whose height is the headroom for?** Here it's the greater of a setting and the person's own
  head, so crouching doesn't open up a place where they couldn't stand.
- **What counts as an opening in a wall?** Here it's anywhere that the arc gets through, even a slot
  that no body would fit. The spec asks for clearance only at the landing.
- **May someone who has walked through a wall in their real room aim from its other side?** Here
  they may. The alternative is to remember the last place where the head was in the open.
- **Can a moving lift be jumped to?** Here it's refused as `no_ground` if it has moved up or down by
  over a millimeter since the marker was shown. The alternative is to follow it by up to a step.
- **How small a hole is a ledge?** Here one that's under 10 cm, or a third of the margin, may be
  missed. Finding them all would take more time in each frame.
- **What's in the way on a steep slope?** Here the body starts above its uphill side, all the way
  around. That changes nothing at 35°, but on a 60° slope a 40 cm post beside the feet is allowed.

## Rules that must always hold
1. After a jump my head is above the marker that I saw, wherever I stood in my real room.
2. I never see the world move: the play area only moves while the view is fully faded.
3. Letting go of the stick once makes at most one jump, and nothing else makes any.
4. I never land where I don't fit or can't stand, and I'm told why a landing is refused.
5. I arrive facing the way that I chose, whatever the stick did as it sprang back.
6. I never land on the brink of a drop, unless the room has a preferred spot there.
7. I can't jump through a wall.
8. I only ever jump to a marker that was returned while the view was less than fully faded.

## Other rules
- An aim starts with a push within 45° of forward. A stick that's already pushed at the start, or
  after a cancel, has to be centered first.
- A stick reading counts only once the stick has stayed pushed for 40 ms after it, so a shorter
  flick does nothing.
- The facing is the controller's heading plus the stick's angle, and the head is turned to it. A
  spot's facing overrides that, and with `turns: false` nobody is turned at all.
- A headset or a controller that's within 10° of straight down or up takes its heading from its top,
  so rolling it there turns it.
- A fully faded frame has no arc and no target. A release straight after one, or during a fade out,
  is dropped and gives no outcome. A stick that stays pushed gets its arc and target in the first
  frame of the fade in that's less than fully faded.
- A jump that's canceled or refused during the fade out fades back in without moving.
- A jump's route runs from the head to the hand, along the arc, and on along any nudge or to the
  spot. It has to be open in the frame of the move too, and so does the line from where the head is
  by then to where it was. Anything that has moved onto it stops the jump, and a door that closes
  below the arc doesn't.
- The nearest usable spot in reach wins, and the first in the list wins a tie. A spot that's blocked,
  or can't be seen from the arc's end, is passed over.
- A jump to a spot at the brink is refused if the room no longer has a spot there at the move.
- A ledge is where gentle walkable ground ends or drops by more than a step, unless a wall or a bank
  rises higher than a step there. A gap between walkable triangles can count as one, so they
  should meet. A crack that's only from rounding an F64 doesn't count, in a floor or a wall.
- A groove, a bevel or a slanted riser isn't a ledge, if there's gentle ground within a step below
  it and 40 cm beyond it. A nudge that would end on one goes on past it.
- A walkable surface wins over an obstacle that's within a millimeter above it.
