# Notes

## Open questions about the spec
- **Does a preferred spot get nudged from a ledge?** Here it doesn't, so that a designer can offer
  a stepping stone or a viewpoint. It still needs ground, a gentle slope and clearance.
- **Does a landing near a wall get nudged?** Here it's refused. The spec nudges only from ledges.
- **Whose height is the headroom for?** Here it's the greater of a setting and the person's own
  head, so crouching doesn't open up a place where they couldn't stand.

## Rules that must always hold
1. After a jump my head is above the marker that I saw, wherever I stood in my real room.
2. I never see the world move: the play area only moves while the view is fully faded.
3. Letting go of the stick once makes at most one jump, and nothing else makes any.
4. I never land where I don't fit or can't stand, and I'm told why a landing is refused.
5. I arrive facing the way that I chose, whatever the stick did as it sprang back.
6. I never land on the brink of a drop, unless the room has a preferred spot there.
7. I can't jump through a wall.
