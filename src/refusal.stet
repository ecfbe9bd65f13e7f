// Why a request was refused. A refused request changes nothing.
import ./label { Label }

// `rope` is the winch of a rope that's in it, and `time` is how far into the piece's cue it is.
pub data Clash { piece: Text, other: Label, rope: Text?, clearance: F64, time: Duration }

pub type Refusal =
  | syntax(problem: Text)
  | exists(kind: Text, name: Text)
  | full(kind: Text, limit: Int)
  | unknown(kind: Text, name: Text)
  | in_use(piece: Text, winch: Text)
  | out_of_reach(piece: Text, winch: Text)  // The winch isn't above the piece.
  | unbalanced(piece: Text)  // The center of gravity isn't below the one rope, or row of ropes.
  | grid(piece: Text)  // The piece would rise above one of its winches.
  | slack(piece: Text, winch: Text)
  | overload(piece: Text, winch: Text, load: F64, capacity: F64)
  | not_on(piece: Text, winch: Text)  // The piece doesn't hang from that winch.
  | twist(piece: Text)                // The ropes' heights don't fit a flat piece.
  | tilt(piece: Text)
  | floor(piece: Text)
  | lean(piece: Text, winch: Text)  // That rope would be too far from the vertical.
  | too_fast(piece: Text, winch: Text, speed: F64, limit: F64)
  | clash(Clash)
  | too_close(piece: Text, other: Label)  // It would take too long to tell whether they clash.
  | no_hold
  | busy(piece: Text, cue: Text)  // The piece is in a cue that's running.
  | faulted(winch: Text)
  | no_piece(winch: Text)
  | in_cue(cue: Text, reason: Refusal)  // Says which of several cues was refused.
