// When a move happens within its cue. Every move speeds up evenly for a second, cruises, and slows
// down evenly for a second.

pub const ramp = 1s
pub const max_time = 1h

pub data Timing { wait: Duration, time: Duration }
  where 0s <= wait <= max_time and ramp * 2 <= time <= max_time

pub fn Timing.end(self) -> Duration { @wait + @time }

// How long the move would take if it were all at its cruising speed.
pub fn Timing.cruising_time(self) -> Duration { @time - ramp }

// The part of the move that's done, from 0 to 1, when the cue has run for `elapsed`.
pub fn Timing.progress(self, elapsed: Duration) -> F64 {
  F64(@distance(elapsed)) / F64(@distance(@end()))
}

// The distance covered, in a unit that makes it a whole number.
fn Timing.distance(self, elapsed: Duration) -> Int {
  moving = (elapsed - @wait).clamp(0s, @time).micros()
  left = @time.micros() - moving
  ramp_time = ramp.micros()
  if moving < ramp_time { return moving * moving }
  if left < ramp_time {
    return 2 * ramp_time * @cruising_time().micros() - left * left
  }

  ramp_time * (2 * moving - ramp_time)
}

// How much `distance` grows in a microsecond.
fn Timing.speed(self, elapsed: Duration) -> Int {
  2 * min(elapsed - @wait, @end() - elapsed).clamp(0s, ramp).micros()
}

// Between two times, neither of two moves gets further ahead than this, where each is measured from
// 0 at the first time to 1 at the second. It's 0 if either stays still.
pub fn Timing.greatest_lead(self, other: Timing, start: Duration, end: Duration) -> F64 {
  own_way = F64(@distance(end) - @distance(start))
  other_way = F64(other.distance(end) - other.distance(start))
  if own_way == 0.0 or other_way == 0.0 { return 0.0 }

  // Their speeds differ most at an end of a ramp, or else at one of the two times.
  var gain = 0.0
  for timing in [self, other] {
    for corner in [timing.wait, timing.wait + ramp, timing.end() - ramp, timing.end()] {
      time = corner.clamp(start, end)
      gain = max(gain, (F64(@speed(time)) / own_way - F64(other.speed(time)) / other_way).abs())
    }
  }

  // Any lead is lost again by the end.
  gain * F64((end - start).micros()) / 2.0
}

// Looking for clashes and obstacles depends on this.
pub proof fn never_turns_back(timing: Timing, earlier: Duration, later: Duration) {
  require earlier <= later

  claim 0 <= timing.distance(earlier) <= timing.distance(later) <= timing.distance(timing.end())

  first = (earlier - timing.wait).clamp(0s, timing.time).micros()
  second = (later - timing.wait).clamp(0s, timing.time).micros()
  whole = timing.time.micros()
  squares_grow(first, second)
  squares_grow(whole - second, whole - first)
  ramp_time = ramp.micros()
  squares_grow(min(whole - second, ramp_time), ramp_time)
}

proof fn squares_grow(small: Int, large: Int) {
  require 0 <= small <= large

  claim 0 <= small * small <= large * large
}
