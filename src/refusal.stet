// Why a request was refused. A refused request changes nothing.

pub type Refusal =
  | syntax(problem: Text)
  | exists(kind: Text, name: Text)
  | full(kind: Text, limit: Int)
  | unknown(kind: Text, name: Text)
  | in_use(piece: Text, winch: Text)
  | out_of_reach(piece: Text, winch: Text)  // The winch isn't above the piece.
  | unbalanced(piece: Text)  // The center of gravity isn't below the one rope, or row of ropes.
  | grid(piece: Text)  // The piece would rise above one of its winches.
  | slack(piece: Text, winch: Text)
  | overload(piece: Text, winch: Text, load: F64, capacity: F64)
  | not_on(piece: Text, winch: Text)  // The piece doesn't hang from that winch.
  | twist(piece: Text)                // The ropes' heights don't fit a flat piece.
  | tilt(piece: Text)
  | floor(piece: Text)
  | lean(piece: Text, winch: Text)  // That rope would be too far from the vertical.
  | too_fast(piece: Text, winch: Text, speed: F64, limit: F64)
  | clash(piece: Text, other: Text, rope: Text?, clearance: F64, time: Duration)
  | too_close(piece: Text, other: Text)  // It would take too long to tell whether they clash.
  // The winch holds nothing.
  | winch_clash(piece: Text, winch: Text, clearance: F64, time: Duration)
  | winch_too_close(piece: Text, winch: Text)
  | no_hold
  | busy(piece: Text, cue: Text)  // The piece is in a cue that's running.
  | faulted(winch: Text)
  | no_piece(winch: Text)
  | in_cue(cue: Text, reason: Refusal)  // Says which of several cues was refused.
