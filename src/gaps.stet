// The tight spots in a series of cues: each pair that comes close, and how close it comes.
import ./approach { Approach, Pairing, tolerance }
import ./clash { Pace, Track }
import ./fixed { Fixed }
import ./limits { rounding }
import ./plan { Plan }
import ./sweep { Part, Sweep }
import ./winch { Winch }

// A pair has a gap to report if it comes within a metre.
const reach = 1.0 + rounding

// A search that starts from this looks at everything within reach.
const out_of_reach = Approach { distance: reach + tolerance, time: 0s }

// `piece` comes first in the cue. `other` is a piece or a fixed thing, unless it's an idle winch.
pub data Gap { piece: Text, other: Text, is_winch: Bool, cue: Text, closest: Approach }

// A pair is the same whichever of its pieces comes first. A winch may have another thing's name.
type Pair = things(Text, Text) | with_winch(piece: Text, winch: Text)

// Something that a piece may come close to. If it stays put, any track will do.
data Neighbor {
  name: Str,
  is_winch: Bool = false,
  track: read Track,
  parts: [(Part, Sweep)],
  pace: Pace,
}

fn Neighbor.of_piece(track: Track, pace: Pace) -> Neighbor {
  Neighbor { name: track.name(), track, parts: track.parts, pace }
}

fn Neighbor.pair_with(self, piece: Str) -> Pair {
  if @is_winch { return :with_winch(piece, @name) }
  if piece < @name { :things(piece, @name) } else { :things(@name, piece) }
}

pub type Survey { gaps: Map<Pair, Gap> = Map() }

pub fn Survey.new() -> Survey { Survey {} }

pub fn Survey.list(self) -> List<Gap> { @gaps.values() }

// Measures all that `Plan.new` checked for a clash, given the same things.
pub fn Survey.add_cue(
  edit self,
  plan: Plan,
  tracks: [Track],
  idle: [Winch],
  fixed: Map<Text, Fixed>,
) {
  own = plan.moves.map(move => Track(move, 0s))
  for i, track in own {
    @measure(plan.cue, own[..i], Neighbor.of_piece(track, :in_step))
  }

  for track in tracks {
    if not plan.moves_piece(track.name()) {
      @measure(plan.cue, own, Neighbor.of_piece(track, :independent))
    }
  }

  for winch in idle {
    parts = [(Part.point(winch.at), Sweep.of_point(winch.at))]
    @measure(plan.cue, own, Neighbor {
      name: winch.name,
      is_winch: true,
      track: own[0],
      parts,
      pace: :independent,
    })
  }

  for name, thing in fixed {
    parts = [(Part.fixed(thing), Sweep.of_fixed(thing))]
    @measure(plan.cue, own, Neighbor { name, track: own[0], parts, pace: :independent })
  }
}

fn Survey.measure(edit self, cue: Str, tracks: [Track], neighbor: Neighbor) {
  for track in tracks {
    if neighbor.is_far_from(track) { continue }

    pair = neighbor.pair_with(track.name())
    known = @gaps.get(pair)?.closest else out_of_reach
    closest = neighbor.closest_to(track, known)
    if closest.distance < known.distance and closest.distance <= reach {
      Neighbor { name, is_winch, .. } = neighbor
      @gaps[pair] = Gap { piece: track.name(), other: name, is_winch, cue, closest }
    }
  }
}

// The track's parts that have to keep clear of it. Ropes aren't checked against idle winches.
fn Neighbor.facing(self, track: Track) -> [(Part, Sweep)] {
  if @is_winch { track.parts[..1] } else { track.parts[..] }
}

// A quick test, which settles most pairs.
fn Neighbor.is_far_from(self, track: Track) -> Bool {
  @facing(track).all(own => @parts.all(other => out_of_reach.settles(own.1.box_distance(other.1))))
}

// Returns `known`, unless some part of the track's piece comes closer.
fn Neighbor.closest_to(self, track: Track, known: Approach) -> Approach {
  var closest = known
  for (a_part, a_sweep) in @facing(track) {
    for (b_part, b_sweep) in @parts {
      if closest.settles(a_sweep.box_distance(b_sweep)) { continue }
      closest.narrow(Pairing { a: track, a_part, b: @track, b_part, pace: @pace })
    }
  }

  closest
}
