# Notes

## Open questions
None.

## Rules that must always hold
1. When one winch faults, every winch holding the same piece stops with it, and stays stopped until the fault is reset.
2. No cue runs that would overload a rope or let it go slack, with turning allowed for by README.md's formula, which can fall short of the real load.
3. No two pieces touch, nor do their ropes, and no piece touches an idle winch, whichever cues run together and wherever any of them stops.
4. Nothing moves without a fresh hold signal from the operator who started it.
5. Nothing resumes by itself. After any stop, it takes a new GO. After a STOP, nothing moves until its operator has quoted a stamp that was given after that STOP.
6. No rope passes its obstacle. Meeting one is a snag or a slack fault. When a cue stops at an obstacle, every rope that was running into one has its fault, and no other rope gets one.
7. A cue that passes its checks starts, and runs to its end while it's held, unless a fault or a STOP ends it, or it can't go on after a HALT.
8. No piece or rope touches a fixed thing or comes inside a clearance, whichever cues run and wherever they stop, except as a platform allows.
9. GAPS never overstates a pair's least distance by more than 2 mm, and leaves out no pair that comes within 0.998 m. It answers whenever CHECK would pass.
10. No single GAPS, GO or HALT makes a hold late, even on the largest stage, except that a long GAPS may delay its own connection's. Many hard GOs at once may make a hold late, which stops its cues.
11. Once HALT has answered, that piece doesn't move until a new GO names it.
12. HALT never changes the path or timing of a piece that keeps moving, and leaves every other cue running.
13. Moving a whole rig changes nothing about what's a row or a twist.
14. Playing a file, the desk starts no cue once one of its own has failed to finish.

## Other rules
- A stage has at most 256 winches, 256 fixed things and 1,000 cues. A CHECK or a GAPS takes at most 100 cues, and a line at most 32 KiB.
- A name is 1 to 32 letters, digits, `-`, `_` or `.`, and its case matters. That of a request's first word doesn't.
- Positions are within 500 m of the origin, sizes and heights at most 200 m, weights at most 100,000 kg, and speeds at most 5 m/s. A move takes from 2 s to an hour, and waits at most an hour.
- Loading a cue checks only where it ends. The rest depends on where it starts, so CHECK and GO do that.
- A GO after a stop takes the cue's waits and times in full again.
- CHECK answers as GO would, apart from the hold. Its later cues start once everything before them has finished. Neither knows about obstacles.
- At one position, `lean` comes after `tilt`, `floor`, `grid`, `slack` and `overload`. It names the first of the piece's ropes that leans too far, which may not be the steepest.
- A move whose time would leave a rope slack is refused as `too-fast` or `overload` if it's one of those too.
- Level things side by side may be exactly their clearance apart, unless they touch. Otherwise up to 2 mm more may be refused as a clash.
- If it's an idle winch that a piece stays too close to, the refusal is `ERR too-close piece=p winch=w`. WINCH can get that too, and FIXED can get `ERR too-close piece=p with=f`. No `too-close` gives a clearance.
- FIXED is refused for a taken name first, then for a full stage, and then for a clash. `platform` is `yes` or `no`, and `no` by default.
- GAPS rounds a distance to the nearest millimetre. It sorts names by their bytes, as the line gives them, and if a winch has the same name as another thing, its line comes second.
- Ropes within 5 mm of their middle, both along their least-squares line and across it, count as one. If no one line fits best, the stage's axes are used.
- A winch may be up to 5 mm beyond its piece's edge, and a center of gravity up to 5 mm from below its single rope or row.
- Resting on the floor doesn't slacken a piece's ropes.
- A rope has one obstacle at most. It's overhead if it's at or above the rope's height when it's placed, and placing it again at the same height changes nothing. It outlasts a reset, and goes when the piece is removed.
- A slack rope carries nothing until its winch is reset, or its obstacle is cleared or moved.
- A winch that has a fault can't be removed or given a piece.
- STOP and RELEASE are obeyed whatever words follow them.
- After a HALT, a piece that's already at its target has no further to go, even if its move has time left. One that's waiting to move has.
- A HALT of a word that can't be a name is an `ERR syntax`, as in any other request.
- A HALT that leaves its piece in another's way ends the whole cue, even for pieces that are nowhere near. When a HALT ends a cue, its other pieces' last `EVENT piece` lines come between `halted` and `stopped`.
- The example desk knows its cue only by name, so it also gives up for a halt in another running cue of that name. It counts its cue as unfinished if a fault or a lapsed hold ends another of that name just as its own ends, or if it misses events then.
- Checking the hardest cue for a GO or a HALT holds up other requests for about a tenth of a second. If that, or any other delay, makes a hold late, its cues stop.
- A watcher that's over 10,000 lines behind gets `EVENT missed lines=n` in place of the oldest. Its replies go ahead of events that it has no room for. Any other connection is closed after an hour of silence.
- A request doesn't wait for its client to read events or replies, until 1 MiB of replies is unsent. Then it does, and a client that reads nothing for a minute is cut off.
