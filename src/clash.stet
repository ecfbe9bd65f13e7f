// Predicts contact between two pieces, by their bodies or their ropes, and between a piece and a
// fixture, which is an idle winch or a fixed thing. Coming inside a clearance counts as contact.
//
// It looks for a plane between the spaces that two parts sweep. If there's none, it halves the time
// and tries each half, until the parts hardly move. So it can't step over a brief contact.
part proofs/clash

import ./fixed { Fixed }
import ./fixture { Fixture }
import ./label { Kind, Label }
import ./move { Move, Path }
import ./piece { Hung }
import ./refusal { Clash, Refusal }
import ./shape { Shape }
import ./sweep { Part, Sweep }
import ./timing { Timing, max_time }
import ./winch { Winch }

// Parts that can't be told apart over this many metres of travel are taken to touch.
const resolution = 0.001

// The most pairs of sweeps to compare for one cue. GO is checked while other cues wait for their
// next hold, so it has to be quick.
const max_comparisons = 100_000

// A stretch of a cue's own time.
pub data Window { start: Duration, end: Duration }

pub fn Window.halves(self) -> (Window, Window) {
  middle = @start + (@end - @start) / 2
  (Window { start: @start, end: middle }, Window { start: middle, end: @end })
}

pub spec fn Window.has(self, elapsed: Duration) -> Bool { @start <= elapsed <= @end }

// A moment of a move, and a window around it.
spec data Passage { move: Move, window: Window, elapsed: Duration }

// Each part is somewhere in a sweep, and the geometry finds room between those two sweeps for the
// larger of the pieces' clearances.
spec fn is_parted(a: Hung, a_part: Part, b: Hung, b_part: Part) -> Bool {
  opaque

  any first: Passage, second: Passage {
    first.window.has(first.elapsed)
      and second.window.has(second.elapsed)
      and identical(first.move.at(first.elapsed), a)
      and identical(second.move.at(second.elapsed), b)
      and sweep_in(first.move, a_part, first.window).is_clear_of(
        sweep_in(second.move, b_part, second.window),
        max(a.piece.clearance, b.piece.clearance),
      )
  }
}

spec fn is_wholly_parted(a: Hung, b: Hung) -> Bool {
  opaque

  is_parted(a, :body, b, :body)
    and (every index in 0..b.piece.ropes.size { is_parted(a, :body, b, :rope(index)) })
    and (every index in 0..a.piece.ropes.size { is_parted(a, :rope(index), b, :body) })
    and every i in 0..a.piece.ropes.size, j in 0..b.piece.ropes.size {
      is_parted(a, :rope(i), b, :rope(j))
    }
}

// What the claims mean by two pieces not touching. That a sweep holds its part, and that a plane
// really is between two sweeps, is floating-point geometry, and only tested.
pub spec fn are_apart(a: Hung, b: Hung) -> Bool { is_wholly_parted(a, b) or is_wholly_parted(b, a) }

// The geometry finds such room between a sweep of the part and the fixture. Or else the fixture is
// a platform, and the piece stays over it.
spec fn is_parted_from(hung: Hung, part: Part, fixture: Fixture) -> Bool {
  opaque

  any passage: Passage {
    passage.window.has(passage.elapsed)
      and identical(passage.move.at(passage.elapsed), hung)
      and (sweep_in(passage.move, part, passage.window)
          .is_clear_of(Sweep.of_fixture(fixture), max(hung.piece.clearance, fixture.clearance()))
        or (fixture is :fixed(thing)
          and thing.is_platform_under(lowest_in(passage.move, passage.window))))
  }
}

// What the claims mean by a piece not touching a winch. A rope's sweep holds its winch, so it's
// enough to be apart from a piece that hung there.
pub spec fn misses(hung: Hung, winch: Winch) -> Bool {
  opaque

  is_parted_from(hung, :body, :idle_winch(winch.at)) or any other: Hung {
    are_apart(hung, other) and any rope in other.piece.ropes { identical(rope.winch, winch) }
  }
}

// What they mean by a piece and its ropes keeping clear of a fixed thing.
pub spec fn avoids(hung: Hung, thing: Fixed) -> Bool {
  opaque

  is_parted_from(hung, :body, :fixed(thing)) and every index in 0..hung.piece.ropes.size {
    is_parted_from(hung, :rope(index), :fixed(thing))
  }
}

// All that a piece has yet to do, and what each of its parts will sweep.
pub type Track {
  pub readonly move: Move,
  pub readonly window: Window,
  pub readonly parts: List<(Part, Sweep)>,
  lowest: F64,
}
  claim lowest_in(@move, @window) returns _ and identical(@lowest, lowest_in(@move, @window))
  claim @window.end == max(@window.start, @move.timing.end())
  claim @parts.size == @move.path.piece.ropes.size + 1
  claim every i, (part, _) in @parts {
    part == if i == 0 { Part.body } else { Part.rope(i - 1) }
  }
  claim every (part, sweep) in @parts {
    sweep_in(@move, part, @window) returns _ and identical(sweep, sweep_in(@move, part, @window))
  }

// What's left of a move, once its cue has run for `elapsed`.
pub fn Track.new(move: Move, elapsed: Duration) -> Track {
  claim identical(result.move, move) and result.window.start == elapsed

  window = Window { start: elapsed, end: max(elapsed, move.timing.end()) }
  var parts: List<Part> = [:body]
  for index in 0..move.path.piece.ropes.size { parts.push(:rope(index)) }
  Track {
    move,
    window,
    parts: parts.map(part => (part, sweep_in(move, part, window))),
    lowest: lowest_in(move, window),
  }
}

pub spec fn Track.reaches(self, place: Hung) -> Bool {
  any elapsed: Duration {
    elapsed >= @window.start and identical(@move.at(elapsed), place)
  }
}

pub fn Track.still(hung: Hung) -> Track {
  claim result.window.start == 0s and identical(result.move.at(0s), hung)

  path = Path { piece: hung.piece, from: hung.pose, to: hung.pose }
  Track(Move { path, timing: Timing { wait: 0s, time: max_time } }, 0s)
}

pub fn sweep_in(move: Move, part: Part, window: Window) -> Sweep {
  Sweep(move.path.piece, part, move.pose_at(window.start), move.pose_at(window.end))
}

fn lowest_in(move: Move, window: Window) -> F64 {
  move.path.piece.lowest_between(move.pose_at(window.start), move.pose_at(window.end))
}

pub fn Track.name(self) -> Str { @move.path.piece.name }

pub fn Track.label(self) -> Label { Label { name: @name() } }

fn Track.winch_of(self, part: Part) -> Text? {
  :rope(index) = part else return none
  @move.path.piece.ropes[index].winch.name
}

fn Track.clearance(self) -> F64 { @move.path.piece.clearance }

// The parts that have to keep clear of that kind of thing. Ropes aren't checked against idle
// winches.
pub fn Track.facing(self, kind: Kind) -> [(Part, Sweep)] {
  match kind {
    :piece_or_fixed => @parts[..]
    :winch => @parts[..1]
  }
}

// Pieces in one cue keep in step, because they only ever stop together. Any other two could be at
// any two points on their tracks.
pub type Pace = in_step | independent

pub spec fn Pace.allows(self, a_time: Duration, b_time: Duration) -> Bool {
  self is :independent or a_time == b_time
}

// What a part of a piece is compared with: a part of another piece, or a fixture.
pub type Counterpart =
  | part(track: read Track, part: Part, pace: Pace)
  | fixture(name: Str, fixture: Fixture)

pub fn Counterpart.pace(self) -> Pace {
  match self {
    :part(_, _, pace) => pace
    :fixture(_, _) => :independent
  }
}

// All of the time to search, on the piece's own track and on the counterpart's. A fixture never
// moves, so one instant will do.
pub fn Counterpart.windows(self, own: Track) -> (Window, Window) {
  match self {
    :part(track, _, :in_step) => {
      whole = Window { start: own.window.start, end: max(own.window.end, track.window.end) }
      (whole, whole)
    }
    :part(track, _, :independent) => (own.window, track.window)
    :fixture(_, _) => (own.window, Window { start: 0s, end: 0s })
  }
}

pub fn Counterpart.sweep_in(self, window: Window) -> Sweep {
  match self {
    :part(track, part, _) => sweep_in(track.move, part, window)
    :fixture(_, fixture) => Sweep.of_fixture(fixture)
  }
}

pub fn Counterpart.shape_at(self, time: Duration) -> Shape {
  match self {
    :part(track, part, _) => part.shape(track.move.path.piece, track.move.pose_at(time))
    :fixture(_, fixture) => fixture.shape()
  }
}

// It's a platform, and the moving piece stays over it all through the window.
pub fn Counterpart.is_platform_under(self, move: Move, window: Window) -> Bool {
  self is :fixture(_, :fixed(thing)) and thing.is_platform_under(lowest_in(move, window))
}

fn Counterpart.clearance(self) -> F64 {
  match self {
    :part(track, _, _) => track.clearance()
    :fixture(_, fixture) => fixture.clearance()
  }
}

fn Counterpart.label(self) -> Label {
  match self {
    :part(track, _, _) => track.label()
    :fixture(name, fixture) => Label { name, kind: fixture.kind() }
  }
}

// The winch that it hangs from, if it's a rope.
fn Counterpart.rope(self) -> Text? {
  :part(track, part, _) = self else return none
  track.winch_of(part)
}

pub spec fn stay_apart(a: Track, b: Track, pace: Pace) -> Bool {
  every a_time: Duration, b_time: Duration {
    if a_time >= a.window.start and b_time >= b.window.start and pace.allows(a_time, b_time) {
      are_apart(a.move.at(a_time), b.move.at(b_time))
    }
  }
}

// The upright boxes around all that the two pieces' parts will sweep keep their clearance.
spec fn are_far(a: Track, b: Track) -> Bool {
  every (_, a_sweep) in a.parts, (_, b_sweep) in b.parts {
    a_sweep.is_far_from(b_sweep, max(a.clearance(), b.clearance()))
  }
}

pub spec fn Track.misses(self, winch: Winch) -> Bool {
  every elapsed: Duration {
    if elapsed >= @window.start { misses(@move.at(elapsed), winch) }
  }
}

pub spec fn Track.avoids(self, thing: Fixed) -> Bool {
  every elapsed: Duration {
    if elapsed >= @window.start { avoids(@move.at(elapsed), thing) }
  }
}

pub spec fn Track.stays_clear_of(self, fixture: Fixture) -> Bool {
  match fixture {
    :idle_winch(_) => every elapsed: Duration {
      if elapsed >= @window.start { is_parted_from(@move.at(elapsed), :body, fixture) }
    }
    :fixed(thing) => @avoids(thing)
  }
}

spec fn Track.is_plainly_clear_of(self, fixture: Fixture) -> Bool {
  (space, clearance) = (Sweep.of_fixture(fixture), max(@clearance(), fixture.clearance()))
  match fixture {
    :idle_winch(_) => @parts[0].1.is_far_from(space, clearance)
    :fixed(thing) => thing.is_platform_under(@lowest)
      or every (_, sweep) in @parts { sweep.is_far_from(space, clearance) }
  }
}

// Refuses unless the tracks of one cue keep clear of each other, of all the others, of the idle
// winches and of the fixed things.
pub fn check(cue: [Track], others: [Track], idle: [Winch], fixed: Map<Text, Fixed>) {
  claim if succeeds {
    every j in 0..cue.size, i in 0..j { stay_apart(cue[i], cue[j], :in_step) }
  }

  claim if succeeds {
    every track in cue, other in others { stay_apart(track, other, :independent) }
  }

  claim if succeeds {
    every winch in idle, track in cue { track.misses(winch) }
  }

  claim if succeeds {
    every _, thing in fixed, track in cue { track.avoids(thing) }
  }

  claim succeeds
    or (any winch in idle, track in cue { not track.is_plainly_clear_of(:idle_winch(winch.at)) })
    or (any _, thing in fixed, track in cue { not track.is_plainly_clear_of(:fixed(thing)) })
    or (any j in 0..cue.size, i in 0..j { not are_far(cue[i], cue[j]) })
    or any track in cue, other in others { not are_far(track, other) }

  var search = Search { is_for_cue: true }
  for i, track in cue {
    invariant every j in 0..cue.size, k in 0..min(i, j) { stay_apart(cue[k], cue[j], :in_step) }
    invariant every k in 0..i, other in others { stay_apart(cue[k], other, :independent) }

    for other in cue[i + 1..] { search.check_pair(track, other, :in_step) }
    for other in others { search.check_pair(track, other, :independent) }
  }

  for winch in idle {
    search.check_fixture(cue, winch.name, :idle_winch(winch.at))
    proof winch_is_missed(cue, winch)  // Without this, the proof takes a much longer search.
  }

  for name, thing in fixed { search.check_fixture(cue, name, :fixed(thing)) }
}

// Refuses a fixture that's in the way of any of the tracks.
pub fn check_new_fixture(tracks: [Track], name: Str, fixture: Fixture) {
  claim if succeeds {
    every track in tracks { track.stays_clear_of(fixture) }
  }

  claim succeeds or any track in tracks { not track.is_plainly_clear_of(fixture) }

  var search = Search { is_for_cue: false }
  search.check_fixture(tracks, name, fixture)
}

type Search {
  is_for_cue: Bool,  // A new fixture is in no cue, so its clash is at time 0.
  comparisons: Int = 0,
}

fn Search.check_fixture(edit self, tracks: [Track], name: Str, fixture: Fixture) {
  claim if succeeds {
    every track in tracks { track.stays_clear_of(fixture) }
  }

  claim succeeds or any track in tracks { not track.is_plainly_clear_of(fixture) }

  (space, kind) = (Sweep.of_fixture(fixture), fixture.kind())
  for track in tracks {
    if fixture.is_platform_under(track.lowest) {
      proof platform_is_avoided(track, fixture)
      continue
    }

    clearance = max(track.clearance(), fixture.clearance())
    for (part, sweep) in track.facing(kind) {
      if sweep.is_far_from(space, clearance) {
        proof whole_track_suffices(track, part, fixture)
      } else {
        @check_closely(track, part, :fixture(name, fixture))
      }
    }

    proof facing_parts_suffice(track, fixture)
  }
}

fn Search.check_pair(edit self, a: Track, b: Track, pace: Pace) {
  claim if succeeds { stay_apart(a, b, pace) } else { not are_far(a, b) }

  for i in 0..a.parts.size {
    for j in 0..b.parts.size { @check_parts(a, i, b, j, pace) }
  }

  proof parts_suffice(a, b, pace)
}

fn Search.check_parts(edit self, a: Track, i: Int, b: Track, j: Int, pace: Pace) {
  require 0 <= i < a.parts.size and 0 <= j < b.parts.size

  claim if succeeds { stay_parted(a, a.parts[i].0, :part(b, b.parts[j].0, pace)) }
  claim if a.parts[i].1.is_far_from(b.parts[j].1, max(a.clearance(), b.clearance())) { succeeds }

  (a_part, a_sweep) = a.parts[i]
  (b_part, b_sweep) = b.parts[j]
  if a_sweep.is_far_from(b_sweep, max(a.clearance(), b.clearance())) {
    proof clear_sweeps_part(a, a_part, a.window, :part(b, b_part, :independent), b.window)
    proof windows_suffice(a, a_part, :part(b, b_part, :independent))
    return
  }

  @check_closely(a, a_part, :part(b, b_part, pace))
}

// Refuses unless the part keeps clear of its counterpart at every moment.
fn Search.check_closely(edit self, a: Track, a_part: Part, b: Counterpart) {
  claim if succeeds { stay_parted(a, a_part, b) }

  (clearance, pace) = (max(a.clearance(), b.clearance()), b.pace())
  var pending: List<(Window, Window)> = [b.windows(a)]

  spec (a_whole, b_whole) = pending[0]
  while pending.pop() is some((a_window, b_window)) {
    invariant pace is :independent or every pair in pending { pair.0 == pair.1 }

    // Every two times are either settled, or still to be looked at.
    invariant every a_time: Duration, b_time: Duration {
      if a_whole.has(a_time) and b_whole.has(b_time) and pace.allows(a_time, b_time) {
        are_parted_at(a, a_part, a_time, b, b_time)
          or any pair in pending { pair.0.has(a_time) and pair.1.has(b_time) }
      }
    }

    @comparisons += 1
    if @comparisons > max_comparisons { fail Refusal.too_close(a.name(), b.label()) }

    a_sweep = sweep_in(a.move, a_part, a_window)
    b_sweep = b.sweep_in(b_window)
    if a_sweep.is_clear_of(b_sweep, clearance) or b.is_platform_under(a.move, a_window) {
      proof clear_sweeps_part(a, a_part, a_window, b, b_window)
      continue
    }

    // Travel alone wouldn't do, since a hook can swing out and come back to where it started.
    (a_doubt, b_doubt) = (a_sweep.motion(), b_sweep.motion())
    if a_doubt + b_doubt < resolution {
      rope = a.winch_of(a_part) else b.rope()
      time = if @is_for_cue { first_moment_exposed(a.move, a_window, b) } else { 0s }
      fail Refusal.clash(Clash { piece: a.name(), other: b.label(), rope, clearance, time })
    }

    (a_early, a_late) = a_window.halves()
    (b_early, b_late) = b_window.halves()
    pending.extend(match pace {
      :in_step => [(a_late, b_late), (a_early, b_early)]
      :independent if a_doubt >= b_doubt => [(a_late, b_window), (a_early, b_window)]
      :independent => [(a_window, b_late), (a_window, b_early)]
    })
  }

  proof windows_suffice(a, a_part, b)
}

// The window's first moment, leaving out any for which the piece stays over a platform. It may rest
// there for long, and then go only a little way down.
fn first_moment_exposed(move: Move, window: Window, other: Counterpart) -> Duration {
  var early = window.start, late = window.end
  while early < late {
    so_far = Window { start: window.start, end: early + (late - early) / 2 }
    if other.is_platform_under(move, so_far) { early = so_far.end + 1us } else { late = so_far.end }
  }

  early
}
