// Predicts contact between pieces, or between a piece and another's rope.
//
// It looks for a plane between the spaces that two parts sweep. If there's none, it halves the time
// and tries each half, until the parts hardly move. So it can't step over a brief contact.
import ./move { Move, Path }
import ./piece { Hung }
import ./refusal { Refusal }
import ./sweep { Part, Sweep }
import ./timing { Timing, max_time }

// Parts that can't be told apart over this many metres of travel are taken to touch.
const resolution = 0.001

// The most pairs of sweeps to compare for one cue. GO is checked while other cues wait for their
// next hold, so it has to be quick.
const max_comparisons = 100_000

// A stretch of a cue's own time.
data Window { start: Duration, end: Duration }

fn Window.halves(self) -> (Window, Window) {
  middle = @start + (@end - @start) / 2
  (Window { start: @start, end: middle }, Window { start: middle, end: @end })
}

// All that a piece has yet to do, and what each of its parts will sweep.
pub type Track { move: Move, window: Window, parts: List<(Part, Sweep)> }

// What's left of a move, once its cue has run for `elapsed`.
pub fn Track.new(move: Move, elapsed: Duration) -> Track {
  window = Window { start: elapsed, end: max(elapsed, move.timing.end()) }
  var parts: List<Part> = [:body]
  for index in 0..move.path.piece.ropes.size { parts.push(:rope(index)) }
  Track { move, window, parts: parts.map(part => (part, sweep_in(move, part, window))) }
}

pub fn Track.still(hung: Hung) -> Track {
  path = Path { piece: hung.piece, from: hung.pose, to: hung.pose }
  Track(Move { path, timing: Timing { wait: 0s, time: max_time } }, 0s)
}

fn sweep_in(move: Move, part: Part, window: Window) -> Sweep {
  Sweep(move.path.piece, part, move.pose_at(window.start), move.pose_at(window.end))
}

pub fn Track.name(self) -> Str { @move.path.piece.name }

fn Track.winch_of(self, part: Part) -> Text? {
  :rope(index) = part else return none
  @move.path.piece.ropes[index].winch.name
}

// Pieces in one cue keep in step, because they only ever stop together. Any other two could be at
// any two points on their tracks.
type Pace = in_step | independent

// Refuses unless the tracks of one cue keep clear of each other, and of all the others.
pub fn check(cue: [Track], others: [Track]) {
  var search = Search {}
  for i, track in cue {
    for other in cue[i + 1..] { search.check_pair(track, other, :in_step) }
    for other in others { search.check_pair(track, other, :independent) }
  }
}

type Search { comparisons: Int = 0 }

fn Search.check_pair(edit self, a: Track, b: Track, pace: Pace) {
  for (a_part, a_sweep) in a.parts {
    // The body comes first. Ropes aren't checked against each other.
    for (b_part, b_sweep) in if a_part is :body { b.parts[..] } else { b.parts[..1] } {
      if a_sweep.is_far_from(b_sweep) { continue }
      time = @first_contact(a, a_part, b, b_part, pace) else continue
      fail Refusal.clash(a.name(), b.name(), a.winch_of(a_part) else b.winch_of(b_part), time)
    }
  }
}

// Returns a time in a's cue at which the two parts could touch.
fn Search.first_contact(
  edit self,
  a: Track,
  a_part: Part,
  b: Track,
  b_part: Part,
  pace: Pace,
) -> Duration? {
  whole = Window { start: a.window.start, end: max(a.window.end, b.window.end) }
  var pending: List<(Window, Window)> = match pace {
    :in_step => [(whole, whole)]
    :independent => [(a.window, b.window)]
  }

  while pending.pop() is some((a_window, b_window)) {
    @comparisons += 1
    if @comparisons > max_comparisons { fail Refusal.too_close(a.name(), b.name()) }

    a_sweep = sweep_in(a.move, a_part, a_window)
    b_sweep = sweep_in(b.move, b_part, b_window)
    if a_sweep.is_clear_of(b_sweep) { continue }
    if a_sweep.travel + b_sweep.travel < resolution { return a_window.start }

    (a_early, a_late) = a_window.halves()
    (b_early, b_late) = b_window.halves()
    pending.extend(match pace {
      :in_step => [(a_late, b_late), (a_early, b_early)]
      :independent if a_sweep.travel >= b_sweep.travel => [(a_late, b_window), (a_early, b_window)]
      :independent => [(a_window, b_late), (a_window, b_early)]
    })
  }

  none
}
