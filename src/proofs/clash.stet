// Why the search for a clash leaves out no part, and no moment.
part of clash

spec fn stay_parted(a: Track, a_part: Part, b: Track, b_part: Part, pace: Pace) -> Bool {
  every a_time: Duration, b_time: Duration {
    if a_time >= a.window.start and b_time >= b.window.start and pace.allows(a_time, b_time) {
      is_parted(a.move.at(a_time), a_part, b.move.at(b_time), b_part)
    }
  }
}

proof fn clear_sweeps_part(
  a: Move,
  a_part: Part,
  a_window: Window,
  b: Move,
  b_part: Part,
  b_window: Window,
) {
  require sweep_in(a, a_part, a_window).is_clear_of(
    sweep_in(b, b_part, b_window),
    max(a_part.clearance(a.path.piece), b_part.clearance(b.path.piece)),
  ) or stays_over_platform(a, a_window, b_part)

  claim every a_time: Duration, b_time: Duration {
    if a_window.has(a_time) and b_window.has(b_time) {
      is_parted(a.at(a_time), a_part, b.at(b_time), b_part)
    }
  } by {
    passages_part(
      Passage { move: a, window: a_window, elapsed: a_time },
      a_part,
      Passage { move: b, window: b_window, elapsed: b_time },
      b_part,
    )
  }
}

proof fn passages_part(a: Passage, a_part: Part, b: Passage, b_part: Part) {
  require a.window.has(a.elapsed) and b.window.has(b.elapsed)
  require sweep_in(a.move, a_part, a.window).is_clear_of(
    sweep_in(b.move, b_part, b.window),
    max(a_part.clearance(a.move.path.piece), b_part.clearance(b.move.path.piece)),
  ) or stays_over_platform(a.move, a.window, b_part)

  claim is_parted(a.move.at(a.elapsed), a_part, b.move.at(b.elapsed), b_part)
}

// A piece stays where its move ends, so later times add nothing.
proof fn windows_suffice(
  a: Track,
  a_part: Part,
  a_window: Window,
  b: Track,
  b_part: Part,
  b_window: Window,
  pace: Pace,
) {
  require a_window.start == a.window.start
    and a_window.end >= a.window.end
    and b_window.end >= b.window.end
  require if pace is :in_step { a_window == b_window } else { b_window.start == b.window.start }
  require every a_time: Duration, b_time: Duration {
    if a_window.has(a_time) and b_window.has(b_time) and pace.allows(a_time, b_time) {
      is_parted(a.move.at(a_time), a_part, b.move.at(b_time), b_part)
    }
  }

  claim stay_parted(a, a_part, b, b_part, pace)

  prove every a_time: Duration, b_time: Duration {
    if a_time >= a.window.start and b_time >= b.window.start and pace.allows(a_time, b_time) {
      is_parted(a.move.at(a_time), a_part, b.move.at(b_time), b_part)
    }
  } by {
    prove is_parted(
      a.move.at(min(a_time, a_window.end)),
      a_part,
      b.move.at(min(b_time, b_window.end)),
      b_part,
    )
  }
}

proof fn parts_suffice(a: Track, b: Track, pace: Pace) {
  require every (a_part, _) in a.parts, (b_part, _) in b.parts {
    stay_parted(a, a_part, b, b_part, pace)
  }

  claim stay_apart(a, b, pace)

  prove stay_parted(a, a.parts[0].0, b, b.parts[0].0, pace)
  prove every index in 0..a.move.path.piece.ropes.size {
    stay_parted(a, :rope(index), b, :body, pace)
  } by {
    prove a.parts[index + 1].0 == :rope(index)
  }

  prove every index in 0..b.move.path.piece.ropes.size {
    stay_parted(a, :body, b, :rope(index), pace)
  } by {
    prove b.parts[index + 1].0 == :rope(index)
  }

  prove every i in 0..a.move.path.piece.ropes.size, j in 0..b.move.path.piece.ropes.size {
    stay_parted(a, :rope(i), b, :rope(j), pace)
  } by {
    prove a.parts[i + 1].0 == :rope(i) and b.parts[j + 1].0 == :rope(j)
  }
}

proof fn far_winch_is_missed(track: Track, winch: Winch) {
  require track.is_far_from(winch)

  claim track.misses(winch)

  clear_sweeps_part(track.move, :body, track.window, track.move, :point(winch.at), track.window)
}

proof fn whole_track_suffices(track: Track, part: Part, thing: Fixed) {
  require sweep_in(track.move, part, track.window).is_clear_of(
    sweep_in(track.move, :fixed(thing), track.window),
    clearance_of(track, part, track, :fixed(thing)),
  ) or thing.is_platform_under(track.lowest)

  claim stay_parted(track, part, track, :fixed(thing), :in_step)

  clear_sweeps_part(track.move, part, track.window, track.move, :fixed(thing), track.window)
}

proof fn parts_avoid(track: Track, thing: Fixed) {
  require every (part, _) in track.parts {
    stay_parted(track, part, track, :fixed(thing), :in_step)
  }

  claim track.avoids(thing)

  prove stay_parted(track, track.parts[0].0, track, :fixed(thing), :in_step)
  prove every index in 0..track.move.path.piece.ropes.size {
    stay_parted(track, :rope(index), track, :fixed(thing), :in_step)
  } by {
    prove track.parts[index + 1].0 == :rope(index)
  }
}

proof fn platform_is_avoided(track: Track, thing: Fixed) {
  require thing.is_platform_under(track.lowest)

  claim track.avoids(thing)

  prove every (part, _) in track.parts {
    stay_parted(track, part, track, :fixed(thing), :in_step)
  } by {
    whole_track_suffices(track, part, thing)
  }

  parts_avoid(track, thing)
}
