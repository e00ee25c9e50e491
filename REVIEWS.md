# Reviews

Each review is as it was written. The bugs in both have since been fixed, apart from the tall person
who crouches, which the owner made a rule. Of the gaps, the nosings and the undone cancel are fixed,
and the jumps that a lost frame costs are now rules in NOTES.md. The other gaps are still there.

## 2027-01-09, at 1291b72
I read all the code, and tried it from callers that aren't committed:
- 360,000 aims in 12,000 random rooms with walls, rails, stairs, ramps and drops. Each was repeated
  1,100 km out, and with the room rising or sinking during the fade. Stepping clear was compared with
  a plain search.
- Fine sweeps of the aim up ten staircases and across the foot of a wall, and platforms that are
  barely wide enough.
- Bumpy floors of up to 720,000 triangles, 100,000 coincident triangles, 100,000 spots, settings at
  their ends, the longest frame times, and poses lost at the release and at the move.

Nothing panicked or hung. There are four bugs, and the first and third are on the same aims.

Unless a case says otherwise, the settings are the defaults, the origin is at 0, and the floor is at
y = 0, from x = -9 to 9 and z = 9 to -20. The head is at (0, 1.6, 0) and the controller at
(0, 1.2, -0.2), both unrotated. Frames take 10 ms. The stick is centered for one, forward for ten, and
then let go.

### Bugs
1. **An aim at the foot of a thin fence puts me on its far side.**
   - Input: a fence of two obstacle triangles at z = -3, from x = -9 to 9 and y = 0 to 0.5. The
     controller is pitched 15.5° down. Or the fence is 1 m high, and the pitch is 15.505° down.
   - Right answer: a jump to (0, 0, -2.75), as at 15.48° and 15.51°. The arc doesn't clear the fence.
     Rules 7 and 10 say that I never go through a wall, and that stepping clear never takes me over a
     rail.
   - What it did: the arc ended at floor level, under a millimeter behind the fence. The marker was at
     (0, 0, -3.251), and the jump was made. Only about 0.01° of pitch does this, but an aim that's
     raised from the floor to the fence passes through it. A fence of 1.1 m wasn't crossed.
2. **A tall person who crouches lands where they can't stand.**
   - Input: a ceiling block from y = 1.92 to 2, x = -9 to 9 and z = -3 to -9. The head is at y = 1.85
     in the first frame, and at 1.5 after that.
   - Right answer: `no_headroom`, which is what they get if the head stays at 1.85. They need 2 m, and
     NOTES.md says that "crouching doesn't open up a place where they couldn't stand" (and see rule 4).
   - What it did: it jumped to (0, 0, -5.097). If the owner wants that, NOTES.md's line is wrong for
     anyone whose headset is above 1.75 m when they stand.
3. **An aim at the very foot of a wall is refused, and for a false reason.**
   - Input: a wall block from x = -9 to 9, y = 0 to 3 and z = -3 to -3.1. The controller is pitched
     15.5° down.
   - Right answer: a jump to (0, 0, -2.75), as at 15.48° and 15.51°. By NOTES.md, an aim beside a wall
     steps clear, and one that hits it lands at its foot.
   - What it did: `no_headroom`, with open sky over the floor. A wall of triangles gives `too_tight`.
     That's so from 15.505° to 15.489°, where the arc meets the wall's lowest millimeter, so the marker
     can blink as an aim sweeps up a wall. The foot of a stair's riser does it too.
4. **A nudge onto something low says that there's not enough headroom.**
   - Input: the floor ends at z = -5.2. A book lies on it, a block from x = -0.1 to 0.1, y = 0 to 0.02
     and z = -4.8 to -4.95. The arc comes down on bare floor, at z = -5.097.
   - Right answer: a marker beside the book, or a reason that's true. README.md gives `no_headroom`
     for when something is overhead, and rule 4 says that I'm told why.
   - What it did: `no_headroom`, in a room with nothing higher than 2 cm.

### Gaps for the owner to decide
These are as README.md or NOTES.md says, but could hurt a user. I saw each of them.
- **One lost frame can still cost a jump, within the grace.** A controller that's missing in the frame
  of the release gives `not_tracked`. So does a headset that's missing for just the frame of the move,
  after the view has gone dark. A controller that reads as centered while it's missing ends the aim.
  These are the open questions in NOTES.md.
- **Stairs with a nosing make the marker blink.** With steps of 18 by 28 cm that overhang by 2.5 cm,
  34 of 1,001 aims in a sweep were `no_headroom`, which gets no help. Without the nosing, none were.
- **A boat's own fittings can block a jump along it.** When a whole furnished room and the person rose
  by 3 cm together during the fade, about 1 jump in 90 was `way_blocked`.
- **Accepted in an earlier ticket:** a jump went through a slot 4 cm high in a wall. Someone who had
  walked through a wall jumped on from its other side. A marker was 20 cm from a narrow, bottomless
  crack.

## 2027-01-09, again, at b605760
The code is as it was for the review above, and I didn't retry its bugs. I read the code, added the
package to a new project as README.md says, ran its example, and tried these from callers that aren't
committed:
- 180,000 aims on rough ground with holes, spots and upper floors, 80,000 of them with other body
  sizes, steps, margins and slopes. Each room was also mirrored, and rebuilt from triangles in another
  order, both while aiming and during the fade.
- 55,000 jumps onto level or sloping ground that rose or sank, with ranges from 1 to 1,000 m and steps
  of up to 1 m. All were made.
- Stepping clear on rough ground, against a plain search. With nudging off, it missed nothing in
  200,000 tries. With the defaults it missed the nearest place 10 times in 51,000, which I put down to
  the limit on ledges in README.md.
- Pointed decks, narrow open stairs, terraces, mats, sloping roofs and doors with a gap under them.
- Times on grass, planks, posts and floors of long, thin triangles. With the defaults, the worst frame
  took 0.2 s, among posts on a round floor cut into 20,000 slices. With a help reach of 2 m, it took 2 s.

Nothing panicked or hung. There are three more bugs. The cases start from the same settings, floor,
poses and frames as those above.

### Bugs
1. **On ground that rises, I jump through a door that has just closed.**
   - Input: from the frame after the release, the floor and the origin are at y = 0.2, and there's a
     door with a gap of 5 mm under it. It's a block from x = -9 to 9, y = 0.205 to 3 and z = -4.78
     to -4.82.
   - Right answer: `way_blocked`. That's the answer with no gap, and with the same gap if the floor
     stays put or rises by 0.1. Rules 7 and 9 say that moving ground never lets me through a wall, and
     the arc that I saw never went through that gap.
   - What it did: it jumped to (0, 0.2, -5.097), behind the door.
   - With a flatter arc, 4 cm is enough. Add a walkable deck at y = 1.1, from z = -1 to -9, and let
     only that rise, to 1.14. The door is from y = 1.15 to 4 and z = -1.29 to -1.33. It jumped to
     (0, 1.14, -1.606).
   - A test in tests/lifts.tests does allow a 1 cm gap, but under a wall that was there all along, and
     that the arc was seen to pass under.
2. **Near a sharp corner, an aim isn't nudged to a good place that's 13 cm away.**
   - Input: the only ground is a deck with a 44° point, like a boat's bow. It's one triangle at y = 0,
     whose corners' x and z are (0.05, -5.8), (-3.95, 4.2) and (4.05, 4.2). The arc comes down at
     (0, 0, -5.097).
   - Right answer: a marker near (0.05, 0, -4.98), which is over 30 cm from every edge, and gets a
     marker if it's aimed at. SPEC.md says that landings are nudged away from ledges, and README.md
     lets a nudge go 60 cm.
   - What it did: `too_narrow`. With the deck's middle exactly on x = 0, it jumped to (0, 0, -4.995),
     but 1 cm to the side it was refused again, so the marker blinks as the aim crosses the middle.
   - Of the aims within 20 cm of the last good place, 1 in 4 were refused in a 45° corner, and 1 in 3
     in a 30° one. In the 30° one, so were 1 in 7 of those within 5 cm. In a 60° one, none of these were.
3. **An aim at the edge of a mat is refused for lack of headroom.**
   - Input: a walkable mat with no sides lies just over the floor, at y = 0.01, from x = -2 to 2 and
     z = -3 to -6. There are no obstacles. The controller is pitched 15.4° down.
   - Right answer: a marker on the mat or before it, as at 15.3° and 15.6°, and as when the mat is a
     solid block too. There's nothing in the room over 1 cm high, and rule 4 says that I'm told why.
   - What it did: the arc ended on the floor under the mat, and the refusal was `no_headroom`. That's
     so for 0.18° of pitch, and 0.9° if the mat is 5 cm up. It's like bug 4 above, but needs no ledge
     and no obstacle.

### Gaps for the owner to decide
README.md or NOTES.md allows each of these, but they could hurt a user. I saw each of them.
- **A marker that was moved has only a millimeter or so to spare at the move.** With the head at
  y = 1.8, an aim under a 45° roof stepped clear. The head then rose by 2 mm during the fade, and the
  jump was refused in the dark, as `too_tight`. So was one beside a wall that drifted by 2 mm, and a
  nudged one was `too_narrow` when its deck drifted by 5 mm.
- **A nudge goes under a wall, though the arc didn't.** A wall from y = 0.3 to 3 stood 3 cm in from the
  near edge of a balcony. The arc came down on that strip, and the jump went to the wall's far side.
  Rule 10 only forbids this for stepping clear.
- **A nudge climbs a cliff.** On terraces 20 cm high and 5 cm deep, which README.md calls a cliff, the
  arc ended at y = 2.8, and the jump went to the top, at y = 4.
- **One lost frame can undo a cancel.** I held the stick through a cancel, and the controller then
  dropped out for one frame and read as centered. The aim came back, and letting go made a jump.
