# Notes

## Open questions about the spec
- **Does a preferred spot get nudged from a ledge?** Here it doesn't, so that a designer can offer
  a stepping stone or a viewpoint. It still needs ground, a gentle slope and clearance.
- **Does a landing near a wall get nudged?** Here it's refused. The spec nudges only from ledges.
- **Whose height is the headroom for?** Here it's the greater of a setting and the person's own
  head, so crouching doesn't open up a place where they couldn't stand.
- **What counts as an opening in a wall?** Here it's anywhere that the arc gets through, even a slot
  that no body would fit. The spec asks for clearance only at the landing.

## Rules that must always hold
1. After a jump my head is above the marker that I saw, wherever I stood in my real room.
2. I never see the world move: the play area only moves while the view is fully faded.
3. Letting go of the stick once makes at most one jump, and nothing else makes any.
4. I never land where I don't fit or can't stand, and I'm told why a landing is refused.
5. I arrive facing the way that I chose, whatever the stick did as it sprang back.
6. I never land on the brink of a drop, unless the room has a preferred spot there.
7. I can't jump through a wall.

## Other rules
- An aim starts with a push within 45° of forward. A stick that's already pushed at the start, or
  after a cancel, has to be centered first.
- A stick reading counts only once the stick has stayed pushed for 40 ms after it, so a shorter
  flick does nothing.
- The facing is the controller's heading plus the stick's angle, and the head is turned to it. A
  spot's facing overrides that, and with `turns: false` nobody is turned at all.
- A release during a fade out is dropped. A new aim can start during the fade in.
- A jump that's canceled or refused during the fade out fades back in without moving.
- A jump's route runs from the head to the hand, along the arc, and on along any nudge or to the
  spot. It has to be open in the frame of the move too, and so does the line from where the head is
  by then to where it was. Anything that has moved onto it stops the jump, and a door that closes
  below the arc doesn't.
- The nearest usable spot in reach wins, and the first in the list wins a tie. A spot that's blocked,
  or can't be seen from the arc's end, is passed over.
- A jump to a spot at the brink is refused if the room no longer has a spot there at the move.
- A ledge is where gentle walkable ground ends or drops by more than a step, unless a wall or a bank
  rises higher than a step there. A gap between walkable triangles can count as one, so they
  should meet.
- A nudge moves a landing by at most twice the ledge margin.
- A walkable surface wins over an obstacle that's within a millimeter of it.
- Rule 7 is about the jump. Nothing stops someone from walking through a wall in their real room,
  and then aiming from the other side.
