# Reviews

## 2027-01-09, at 1291b72
I read all the code, and tried it from callers that aren't committed:
- 360,000 aims in 12,000 random rooms with walls, rails, stairs, ramps and drops. Each was repeated
  1,100 km out, and with the room rising or sinking during the fade. Stepping clear was compared with
  a plain search.
- Fine sweeps of the aim up ten staircases and across the foot of a wall, and platforms that are
  barely wide enough.
- Bumpy floors of up to 720,000 triangles, 100,000 coincident triangles, 100,000 spots, settings at
  their ends, the longest frame times, and poses lost at the release and at the move.

Nothing panicked or hung. There are four bugs, and the first and third are on the same aims.

Unless a case says otherwise, the settings are the defaults, the origin is at 0, and the floor is at
y = 0, from x = -9 to 9 and z = 9 to -20. The head is at (0, 1.6, 0) and the controller at
(0, 1.2, -0.2), both unrotated. Frames take 10 ms. The stick is centered for one, forward for ten, and
then let go.

### Bugs
1. **An aim at the foot of a thin fence puts me on its far side.**
   - Input: a fence of two obstacle triangles at z = -3, from x = -9 to 9 and y = 0 to 0.5. The
     controller is pitched 15.5° down. Or the fence is 1 m high, and the pitch is 15.505° down.
   - Right answer: a jump to (0, 0, -2.75), as at 15.48° and 15.51°. The arc doesn't clear the fence.
     Rules 7 and 10 say that I never go through a wall, and that stepping clear never takes me over a
     rail.
   - What it did: the arc ended at floor level, under a millimeter behind the fence. The marker was at
     (0, 0, -3.251), and the jump was made. Only about 0.01° of pitch does this, but an aim that's
     raised from the floor to the fence passes through it. A fence of 1.1 m wasn't crossed.
2. **A tall person who crouches lands where they can't stand.**
   - Input: a ceiling block from y = 1.92 to 2, x = -9 to 9 and z = -3 to -9. The head is at y = 1.85
     in the first frame, and at 1.5 after that.
   - Right answer: `no_headroom`, which is what they get if the head stays at 1.85. They need 2 m, and
     NOTES.md says that "crouching doesn't open up a place where they couldn't stand" (and see rule 4).
   - What it did: it jumped to (0, 0, -5.097). If the owner wants that, NOTES.md's line is wrong for
     anyone whose headset is above 1.75 m when they stand.
3. **An aim at the very foot of a wall is refused, and for a false reason.**
   - Input: a wall block from x = -9 to 9, y = 0 to 3 and z = -3 to -3.1. The controller is pitched
     15.5° down.
   - Right answer: a jump to (0, 0, -2.75), as at 15.48° and 15.51°. By NOTES.md, an aim beside a wall
     steps clear, and one that hits it lands at its foot.
   - What it did: `no_headroom`, with open sky over the floor. A wall of triangles gives `too_tight`.
     That's so from 15.505° to 15.489°, where the arc meets the wall's lowest millimeter, so the marker
     can blink as an aim sweeps up a wall. The foot of a stair's riser does it too.
4. **A nudge onto something low says that there's not enough headroom.**
   - Input: the floor ends at z = -5.2. A book lies on it, a block from x = -0.1 to 0.1, y = 0 to 0.02
     and z = -4.8 to -4.95. The arc comes down on bare floor, at z = -5.097.
   - Right answer: a marker beside the book, or a reason that's true. README.md gives `no_headroom`
     for when something is overhead, and rule 4 says that I'm told why.
   - What it did: `no_headroom`, in a room with nothing higher than 2 cm.

### Gaps for the owner to decide
These are as README.md or NOTES.md says, but could hurt a user. I saw each of them.
- **One lost frame can still cost a jump, within the grace.** A controller that's missing in the frame
  of the release gives `not_tracked`. So does a headset that's missing for just the frame of the move,
  after the view has gone dark. A controller that reads as centered while it's missing ends the aim.
  These are the open questions in NOTES.md.
- **Stairs with a nosing make the marker blink.** With steps of 18 by 28 cm that overhang by 2.5 cm,
  34 of 1,001 aims in a sweep were `no_headroom`, which gets no help. Without the nosing, none were.
- **A boat's own fittings can block a jump along it.** When a whole furnished room and the person rose
  by 3 cm together during the fade, about 1 jump in 90 was `way_blocked`.
- **Accepted in an earlier ticket:** a jump went through a slot 4 cm high in a wall. Someone who had
  walked through a wall jumped on from its other side. A marker was 20 cm from a narrow, bottomless
  crack.
