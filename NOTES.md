# Notes

## Open questions
SPEC.md is a short brief. These are the choices that its owner is likeliest to want changed.
- **How much physics?** Pieces are rigid boxes. Loads are those of vertical, equally stretchy ropes, plus an allowance for acceleration. A stop is instant. Swing, a rope's lean, a piece's resistance to turning and the shock of braking aren't modeled, and so tilt is limited to 30 degrees.
- **Is a near miss a clash?** No. Only contact is refused, so a designer who wants a margin adds it to the piece's size.
- **How fresh is a fresh hold?** It lasts half a second, and has to quote a stamp that's less than half a second old.
- **Should the rig survive a restart?** It doesn't. A rig is a text file of commands, which is sent again.
- **Who may operate?** Anyone on the same machine. There's no sign-in, so the server listens on the loopback address only.

## Rules that must always hold
1. When one winch faults, every winch holding the same piece stops with it, and stays stopped until the fault is reset.
2. A cue that would overload a rope is refused.
3. Pieces never touch, whichever cues run together and wherever any of them stops.
4. Nothing moves without a fresh hold signal from the operator who started it.
5. Nothing resumes by itself. After any stop, it takes a new GO.
