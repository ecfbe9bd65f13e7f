# Notes

## Open questions
- **Is a third more enough for steep tilts?** The allowance for turning can fall a little short when a huge piece that's already steep turns about another axis. By Newton's laws, a 60 m by 34 m piece on five ropes within 5 m of each other, starting at 29 degrees, takes a rope 1.3% over its capacity. A rope can just go slack in the same way. The allowance is as the owner gave it.
- **Should the example desk give up after a STOP?** When it plays a file, it goes on to the next GO with a new stamp, so scenery can move again at once.

## Rules that must always hold
1. When one winch faults, every winch holding the same piece stops with it, and stays stopped until the fault is reset.
2. No cue runs that would overload a rope or let it go slack, with turning allowed for.
3. No two pieces touch, nor do their ropes, and no piece touches an idle winch, whichever cues run together and wherever any of them stops.
4. Nothing moves without a fresh hold signal from the operator who started it.
5. Nothing resumes by itself. After any stop, it takes a new GO. After a STOP, nothing moves until its operator has quoted a stamp that was given after that STOP.
6. No rope passes its obstacle. Meeting one is a snag or a slack fault.
7. A cue that passes its checks starts, and runs to its end while it's held, unless a fault or a STOP ends it.

## Other rules
- A stage has at most 256 winches and 1,000 cues. A CHECK takes at most 100 cues, and a line at most 32 KiB.
- A name is 1 to 32 letters, digits, `-`, `_` or `.`, and its case matters. That of a request's first word doesn't.
- Positions are within 500 m of the origin, sizes and heights at most 200 m, weights at most 100,000 kg, and speeds at most 5 m/s. A move takes from 2 s to an hour, and waits at most an hour.
- Loading a cue checks only where it ends. The rest depends on where it starts, so CHECK and GO do that.
- A GO after a stop takes the cue's waits and times in full again.
- CHECK answers as GO would, apart from the hold. Its later cues start once everything before them has finished. Neither knows about obstacles.
- At one position, `lean` comes after `tilt`, `floor`, `grid`, `slack` and `overload`. It names the first of the piece's ropes that leans too far, which may not be the steepest.
- A move whose time would leave a rope slack is refused as `too-fast` or `overload` if it's one of those too.
- Moving parts that pass within about a millimetre may be refused as a clash.
- If it's an idle winch that a piece stays too close to, the refusal is `ERR too-close piece=p winch=w`. WINCH can get that too.
- Ropes within 5 mm of their least-squares line are a row, and heights within 5 mm of their least-squares plane are accepted and evened out.
- Resting on the floor doesn't slacken a piece's ropes.
- A rope has one obstacle at most. It's overhead if it's at or above the rope's height when it's placed, and placing it again at the same height changes nothing. It outlasts a reset, and goes when the piece is removed. Ropes that meet theirs in the same microsecond each have a fault.
- A slack rope carries nothing until its winch is reset, or its obstacle is cleared or moved.
- A winch that has a fault can't be removed or given a piece.
- STOP and RELEASE are obeyed whatever words follow them.
- Checking the hardest cue for a GO holds up other requests for about a tenth of a second. If that, or any other delay, makes a hold late, its cues stop.
- A watcher that's over 10,000 lines behind gets `EVENT missed lines=n` in place of the oldest. Its replies go ahead of events that it has no room for. Any other connection is closed after an hour of silence.
- A request doesn't wait for its client to read events or replies, until 1 MiB of replies is unsent. Then it does, and a client that reads nothing for a minute is cut off.
