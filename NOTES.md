# Notes

## Open questions
None.

## Rules that must always hold
1. When one winch faults, every winch holding the same piece stops with it, and stays stopped until the fault is reset.
2. No cue runs that would overload a rope or let it go slack, with turning allowed for by README.md's formula, which can fall short of the real load.
3. No piece or rope touches another piece, its ropes or a fixed thing, and no piece touches an idle winch. Nor does any of those pairs come inside its clearance. That holds whichever cues run together and wherever any of them stops, except as a platform allows.
4. Nothing moves without a fresh hold signal from the operator who started it. After a STOP, that operator has to quote a stamp that was given after the STOP.
5. Nothing resumes by itself. After any stop, or once HALT has answered, a piece doesn't move until a new GO names it.
6. No rope passes its obstacle. Meeting one is a snag or a slack fault. When a cue stops at an obstacle, every rope that was running into one has its fault, and no other rope gets one.
7. A cue that passes its checks starts, and runs to its end while it's held, unless a fault or a STOP ends it, or it can't go on after a HALT of one of its own pieces. HALT never changes the path or timing of a piece that keeps moving.
8. GAPS never overstates a pair's least distance by more than 2 mm, and leaves out no pair that comes within 0.998 m. It answers whenever CHECK would pass.
9. No single GAPS, GO or HALT makes a hold late, even on the largest stage, except that a long GAPS may delay its own connection's. The hardest GO or HALT holds up other requests for about a tenth of a second, so many at once may make a hold late. That stops its cues, as any delay would.
10. Moving a whole rig changes nothing about what's a row or a twist.
11. Playing a file, the desk starts no cue once one of its own has failed to finish.

## Other rules
### Requests
- A name is 1 to 32 letters, digits, `-`, `_` or `.`. Any other word in a name's place is an `ERR syntax`, even in a HALT.
- Case matters in every word of a request but the first.
- STOP and RELEASE are obeyed whatever words follow them.
- Positions are within 500 m of the origin, sizes and heights at most 200 m, weights at most 100,000 kg, and speeds at most 5 m/s. A move takes from 2 s to an hour, and waits at most an hour.

### Rigging
- Ropes within 5 mm of their middle, both along their least-squares line and across it, count as one. If no one line fits best, the stage's axes are used.
- A winch may be up to 5 mm beyond its piece's edge, and a center of gravity up to 5 mm from below its single rope or row.
- Resting on the floor doesn't slacken a piece's ropes.
- FIXED is refused for a taken name first, then for a full stage, and then for a clash.

### Cues
- Loading a cue checks only where it ends. The rest depends on where it starts, so CHECK and GO do that.
- CHECK answers as GO would, apart from the hold. Its later cues start once everything before them has finished. Neither knows about obstacles.
- At one position, `lean` comes after `tilt`, `floor`, `grid`, `slack` and `overload`. It names the first of the piece's ropes that leans too far, which may not be the steepest.
- A move whose time would leave a rope slack is refused as `too-fast` or `overload` if it's one of those too.
- GAPS rounds a distance to the nearest millimetre. It sorts names by their bytes, as the line gives them, and if a winch has the same name as another thing, its line comes second.

### Stopping
- A GO after a stop takes the cue's waits and times in full again.
- A rope has one obstacle at most. It's overhead if it's at or above the rope's height when it's placed, and placing it again at the same height changes nothing. It outlasts a reset, and goes when the piece is removed.
- A slack rope carries nothing until its winch is reset, or its obstacle is cleared or moved.
- A FAULT for a winch that has a fault, or a RESET for one that hasn't, changes nothing and makes no event.
- After a HALT, a piece that's already at its target has no further to go, even if its move has time left. One that's waiting to move has.
- When a HALT ends a cue, its other pieces' last `EVENT piece` lines come between `halted` and `stopped`.

### Connections and the desk
- A request doesn't wait for its client to read events or replies, until 1 MiB of replies is unsent. Then it does, and a client that reads nothing for a minute is cut off. A watcher's replies go ahead of events that it has no room for.
- Any connection but a watcher's is closed after an hour of silence.
- The example desk knows its cue only by name, so it also gives up for a halt in another running cue of that name. It counts its cue as unfinished if a fault or a lapsed hold ends another of that name just as its own ends, or if it misses events then.
