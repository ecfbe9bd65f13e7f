// The tight spots in a series of cues: each pair that comes close, and how close it comes.
import ./approach { Approach, Pairing, max_overstatement }
import ./clash { Counterpart, Pace, Track }
import ./fixed { Fixed }
import ./fixture { Fixture }
import ./label { Label }
import ./limits { rounding }
import ./sweep { Sweep }
import ./winch { Winch }

// A pair has a gap to report if it comes within a metre.
const widest_gap = 1.0 + rounding

// A search that starts from this looks at every pair that could be listed.
const too_wide_to_list = Approach { distance: widest_gap + max_overstatement, time: 0s }

// `piece` comes first in the cue.
pub data Gap { piece: Text, other: Label, cue: Text, closest: Approach }

data Pair { first: Text, second: Label }

// A pair is the same whichever of its pieces comes first.
fn Pair.new(piece: Str, other: Label) -> Pair {
  if other.kind is :winch or piece < other.name { return Pair { first: piece, second: other } }
  Pair { first: other.name, second: Label { name: piece } }
}

// Something that a piece may come close to, and all that each of its parts will sweep.
data Neighbor { label: Label, parts: List<(Counterpart, Sweep)> }

fn Neighbor.of_piece(track: Track, pace: Pace) -> Neighbor {
  parts = track.parts.map(((part, sweep)) => (Counterpart.part(track, part, pace), sweep))
  Neighbor { label: track.label(), parts }
}

fn Neighbor.of_fixture(name: Str, fixture: Fixture) -> Neighbor {
  parts: List<(Counterpart, Sweep)> = [(:fixture(name, fixture), Sweep.of_fixture(fixture))]
  Neighbor { label: Label { name, kind: fixture.kind() }, parts }
}

pub type Survey { gaps: Map<Pair, Gap> = Map() }

pub fn Survey.new() -> Survey { Survey {} }

pub fn Survey.list(self) -> List<Gap> {
  claim every _, gap in @gaps {
    if gap.closest.distance <= 1.0 {
      any listed in result { identical(listed, gap) }
    }
  }

  @gaps.values().filter(gap => gap.closest.distance <= widest_gap)
}

fn Survey.closest(self, pair: Pair) -> Approach { @gaps.get(pair)?.closest else too_wide_to_list }

// No pair's distance has grown, and none has been dropped.
spec fn Survey.keeps(self, earlier: Survey) -> Bool {
  every pair: Pair { @closest(pair).is_as_close_as(earlier.closest(pair)) }
}

spec fn Survey.has_measured(self, track: Track, neighbor: Neighbor) -> Bool {
  neighbor.is_far_from(track) or any found: Approach {
    @closest(Pair(track.name(), neighbor.label)).is_as_close_as(found)
      and neighbor.is_covered(track, found)
  }
}

spec fn Survey.has_measured_all(self, tracks: [Track], neighbor: Neighbor) -> Bool {
  opaque

  every track in tracks { @has_measured(track, neighbor) }
}

// Measures every pair that `clash.check` checks, given the same things.
pub fn Survey.add_cue(
  edit self,
  name: Str,
  cue: [Track],
  others: [Track],
  idle: [Winch],
  fixed: Map<Text, Fixed>,
) {
  claim @keeps(old self)
  claim every i, track in cue {
    @has_measured_all(cue[..i], Neighbor.of_piece(track, :in_step))
  }

  claim every other in others {
    @has_measured_all(cue, Neighbor.of_piece(other, :independent))
  }

  claim every winch in idle {
    @has_measured_all(cue, Neighbor.of_fixture(winch.name, :idle_winch(winch.at)))
  }

  claim every key, thing in fixed {
    @has_measured_all(cue, Neighbor.of_fixture(key, :fixed(thing)))
  }

  for i, track in cue { @measure(name, cue[..i], Neighbor.of_piece(track, :in_step)) }
  for other in others { @measure(name, cue, Neighbor.of_piece(other, :independent)) }
  for winch in idle {
    @measure(name, cue, Neighbor.of_fixture(winch.name, :idle_winch(winch.at)))
  }

  for key, thing in fixed { @measure(name, cue, Neighbor.of_fixture(key, :fixed(thing))) }
}

fn Survey.measure(edit self, cue: Str, tracks: [Track], neighbor: Neighbor) {
  claim @keeps(old self)
  claim @has_measured_all(tracks, neighbor)
  claim every earlier: List<Track>, other: Neighbor {
    if (old self).has_measured_all(earlier, other) { @has_measured_all(earlier, other) }
  }

  for i, track in tracks {
    invariant @keeps(old self)
    invariant every k in 0..i { @has_measured(tracks[k], neighbor) }

    if neighbor.is_far_from(track) { continue }

    pair = Pair(track.name(), neighbor.label)
    known = @closest(pair)
    closest = neighbor.closest_to(track, known)
    if closest.distance < known.distance {
      @gaps[pair] = Gap { piece: track.name(), other: neighbor.label, cue, closest }
    }
  }
}

// A quick test, which settles most pairs.
fn Neighbor.is_far_from(self, track: Track) -> Bool {
  track.facing(@label.kind)
    .all(own => @parts.all(other => too_wide_to_list.settles(own.1.box_distance(other.1))))
}

// Two parts' boxes are too far apart to matter, or every moment of theirs has been searched.
spec fn Neighbor.is_part_covered(self, track: Track, i: Int, j: Int, found: Approach) -> Bool {
  opaque

  (some((a_part, a_sweep)), some((b, b_sweep))) =
    (track.facing(@label.kind).get(i), @parts.get(j)) else return false
  found.settles(a_sweep.box_distance(b_sweep)) or found.covers(Pairing { a: track, a_part, b })
}

spec fn Neighbor.has_covered(self, track: Track, i: Int, j: Int, found: Approach) -> Bool {
  any earlier: Approach {
    found.is_as_close_as(earlier) and @is_part_covered(track, i, j, earlier)
  }
}

spec fn Neighbor.is_covered(self, track: Track, found: Approach) -> Bool {
  opaque

  every i in 0..track.facing(@label.kind).size, j in 0..@parts.size {
    @has_covered(track, i, j, found)
  }
}

// Returns `known`, unless some part of the track's piece comes closer.
fn Neighbor.closest_to(self, track: Track, known: Approach) -> Approach {
  claim result.is_as_close_as(known) and @is_covered(track, result)

  var closest = known
  for i, (a_part, a_sweep) in track.facing(@label.kind) {
    for j, (b, b_sweep) in @parts {
      invariant every k in 0..i, m in 0..@parts.size { @has_covered(track, k, m, closest) }
      invariant every m in 0..j { @has_covered(track, i, m, closest) }

      if not closest.settles(a_sweep.box_distance(b_sweep)) {
        closest.narrow(Pairing { a: track, a_part, b })
      }

      prove @is_part_covered(track, i, j, closest)
    }
  }

  closest
}
