// Finds how close two parts come. It measures them at the ends of a stretch of time, works out how
// much closer they could be in between, and halves the stretch unless that hardly matters.
//
// Unlike the search for a clash, it may never give up. So what it allows for the time in between
// shrinks with the square of the stretch, and is nothing for pieces that keep their distance.
import vectors { Vec3 }
import ./clash { Counterpart, Pace, Track, Window, sweep_in }
import ./sweep { Part, Sweep }

// The most by which a distance is overstated, in metres, before it's rounded for printing.
pub const max_overstatement = 0.0002

// The closest that two things have been seen, and when that is in the first one's cue.
pub data Approach { distance: F64, time: Duration }

// Whatever stays at least `least` apart isn't worth measuring.
pub fn Approach.settles(self, least: F64) -> Bool { @distance <= least + max_overstatement }

// A part of a piece on its track, and what it's measured against.
pub data Pairing { a: read Track, a_part: Part, b: Counterpart }

// A window of time for each of those two.
data Stretch { a: Window, b: Window }

// The shortest line between the parts, at a time in the first one's cue.
data Sample { time: Duration, offset: Vec3<F64> }

spec fn Stretch.has(self, a_time: Duration, b_time: Duration) -> Bool {
  @a.has(a_time) and @b.has(b_time)
}

pub spec fn Approach.is_as_close_as(self, other: Approach) -> Bool {
  identical(self, other) or @distance < other.distance
}

// By the geometry, which is only tested, the parts come no closer in this stretch by more than
// `max_overstatement`. Or else the second is a platform, and the first stays over it.
spec fn Approach.bounds(self, pairing: Pairing, stretch: Stretch) -> Bool {
  opaque

  if pairing.b.is_platform_under(pairing.a.move, stretch.a) { return true }

  a_sweep = sweep_in(pairing.a.move, pairing.a_part, stretch.a)
  b_sweep = pairing.b.sweep_in(stretch.b)
  if @settles(a_sweep.box_distance(b_sweep)) { return true }

  samples = pairing.samples(stretch, a_sweep.motion() > 0.0 and b_sweep.motion() > 0.0)
  @settles(pairing.least_between(stretch, samples, a_sweep, b_sweep))
}

spec fn Approach.covers_moment(self, pairing: Pairing, a_time: Duration, b_time: Duration) -> Bool {
  any earlier: Approach, stretch: Stretch {
    @is_as_close_as(earlier) and stretch.has(a_time, b_time) and earlier.bounds(pairing, stretch)
  }
}

// No moment of the pairing has been left out.
pub spec fn Approach.covers(self, pairing: Pairing) -> Bool {
  opaque

  (a_whole, b_whole) = pairing.b.windows(pairing.a)
  every a_time: Duration, b_time: Duration {
    if a_whole.has(a_time) and b_whole.has(b_time) and pairing.b.pace().allows(a_time, b_time) {
      @covers_moment(pairing, a_time, b_time)
    }
  }
}

pub fn Approach.narrow(edit self, pairing: Pairing) {
  claim @is_as_close_as(old self)
  claim @covers(pairing)

  spec pace = pairing.b.pace()
  (a_whole, b_whole) = pairing.b.windows(pairing.a)
  var pending: List<Stretch> = [Stretch { a: a_whole, b: b_whole }]
  while pending.pop() is some(stretch) {
    invariant pace is :independent or every each in pending { each.a == each.b }
    invariant every a_time: Duration, b_time: Duration {
      if a_whole.has(a_time) and b_whole.has(b_time) and pace.allows(a_time, b_time) {
        @covers_moment(pairing, a_time, b_time) or any each in pending { each.has(a_time, b_time) }
      }
    }

    if @examine(pairing, stretch) is some(halves) { pending.extend(halves) }
  }
}

// Measures the ends of the stretch, and returns its halves unless that settles it.
fn Approach.examine(edit self, pairing: Pairing, stretch: Stretch) -> [Stretch; 2]? {
  claim @is_as_close_as(old self)
  claim match result {
    some(halves) => any is_a_faster: Bool {
      halves == stretch.halves(pairing.b.pace(), is_a_faster)
    }
    none => @bounds(pairing, stretch)
  }

  Pairing { a, a_part, b } = pairing
  if b.is_platform_under(a.move, stretch.a) { return none }

  a_sweep = sweep_in(a.move, a_part, stretch.a)
  b_sweep = b.sweep_in(stretch.b)
  if @settles(a_sweep.box_distance(b_sweep)) { return none }

  samples = pairing.samples(stretch, a_sweep.motion() > 0.0 and b_sweep.motion() > 0.0)
  for sample in samples { @note(pairing, sample) }

  if @settles(pairing.least_between(stretch, samples, a_sweep, b_sweep)) { return none }
  stretch.halves(b.pace(), a_sweep.motion() >= b_sweep.motion())
}

fn Approach.note(edit self, pairing: Pairing, sample: Sample) {
  claim @is_as_close_as(old self)

  instant = Window { start: sample.time, end: sample.time }
  distance = sample.offset.length()
  if distance < @distance and not pairing.b.is_platform_under(pairing.a.move, instant) {
    self = Approach { distance, time: sample.time }
  }
}

// The later half comes first. They share no instant, so halving ends at single ones.
fn Stretch.halves(self, pace: Pace, is_a_faster: Bool) -> [Stretch; 2] {
  (a_early, b_early) = (@a.halves().0, @b.halves().0)
  a_late = Window { start: a_early.end + 1us, end: @a.end }
  b_late = Window { start: b_early.end + 1us, end: @b.end }
  match pace {
    :in_step => [Stretch { a: a_late, b: b_late }, Stretch { a: a_early, b: b_early }]
    :independent if is_a_faster => [Stretch { a: a_late, b: @b }, Stretch { a: a_early, b: @b }]
    :independent => [Stretch { a: @a, b: b_late }, Stretch { a: @a, b: b_early }]
  }
}

fn Pairing.sample(self, a_time: Duration, b_time: Duration) -> Sample {
  own = @a_part.shape(@a.move.path.piece, @a.move.pose_at(a_time))
  Sample { time: a_time, offset: own.offset_from(@b.shape_at(b_time)) }
}

// Measures every way in which both parts can be at an end of the stretch.
fn Pairing.samples(self, stretch: Stretch, do_both_move: Bool) -> List<Sample> {
  Stretch { a, b } = stretch
  var samples: List<Sample> = [@sample(a.start, b.start), @sample(a.end, b.end)]
  if @b.pace() is :independent and do_both_move {
    samples.extend([@sample(a.start, b.end), @sample(a.end, b.start)])
  }

  samples
}

// The parts are at least this far apart all through the stretch.
//
// Along a sample's own direction, every point of one part is its distance or more beyond every
// point of the other. In between, look along a blend of those directions. While the points keep to
// their chords, that loses at most a quarter of the change in direction times their travel.
fn Pairing.least_between(
  self,
  stretch: Stretch,
  samples: [Sample],
  a_sweep: Sweep,
  b_sweep: Sweep,
) -> F64 {
  var least = F64.infinity(), swing = 0.0
  for i, sample in samples {
    least = min(least, sample.offset.length())
    direction = sample.offset.normalize_or_zero()
    for earlier in samples[..i] {
      swing = max(swing, (direction - earlier.offset.normalize_or_zero()).length())
    }
  }

  // Pieces in step are measured only at equal parts of their travel, but one may get ahead.
  lead = match @b {
    :part(other, _, :in_step) =>
      @a.move.timing.greatest_lead(other.move.timing, stretch.a.start, stretch.a.end)
    :part(_, _, :independent) | :fixture(_, _) => 0.0
  }

  least
    - swing * (a_sweep.travel + b_sweep.travel) / 4.0
    - (a_sweep.bulge + b_sweep.bulge)
    - lead * min(a_sweep.travel, b_sweep.travel)
}
