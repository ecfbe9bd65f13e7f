// Why the search for a clash leaves out no part, and no moment.
part of clash

spec fn are_parted_at(
  a: Track,
  a_part: Part,
  a_time: Duration,
  b: Counterpart,
  b_time: Duration,
) -> Bool {
  match b {
    :part(track, part, _) => is_parted(a.move.at(a_time), a_part, track.move.at(b_time), part)
    :fixture(_, fixture) => is_parted_from(a.move.at(a_time), a_part, fixture)
  }
}

spec fn stay_parted(a: Track, a_part: Part, b: Counterpart) -> Bool {
  match b {
    :part(track, part, pace) => parts_stay_parted(a, a_part, track, part, pace)
    :fixture(_, fixture) => stays_parted_from(a, a_part, fixture)
  }
}

spec fn parts_stay_parted(a: Track, a_part: Part, b: Track, b_part: Part, pace: Pace) -> Bool {
  every a_time: Duration, b_time: Duration {
    if a_time >= a.window.start and b_time >= b.window.start and pace.allows(a_time, b_time) {
      is_parted(a.move.at(a_time), a_part, b.move.at(b_time), b_part)
    }
  }
}

spec fn stays_parted_from(track: Track, part: Part, fixture: Fixture) -> Bool {
  every elapsed: Duration {
    if elapsed >= track.window.start { is_parted_from(track.move.at(elapsed), part, fixture) }
  }
}

proof fn clear_sweeps_part(
  a: Track,
  a_part: Part,
  a_window: Window,
  b: Counterpart,
  b_window: Window,
) {
  require sweep_in(a.move, a_part, a_window)
      .is_clear_of(b.sweep_in(b_window), max(a.clearance(), b.clearance()))
    or b.is_platform_under(a.move, a_window)

  claim every a_time: Duration, b_time: Duration {
    if a_window.has(a_time) and b_window.has(b_time) { are_parted_at(a, a_part, a_time, b, b_time) }
  } by {
    passage = Passage { move: a.move, window: a_window, elapsed: a_time }
    if b is :part(track, part, _) {
      passages_part(
        passage,
        a_part,
        Passage { move: track.move, window: b_window, elapsed: b_time },
        part,
      )
    }

    if b is :fixture(_, fixture) { passage_parts_from(passage, a_part, fixture) }
  }
}

proof fn passages_part(a: Passage, a_part: Part, b: Passage, b_part: Part) {
  require a.window.has(a.elapsed) and b.window.has(b.elapsed)
  require sweep_in(a.move, a_part, a.window).is_clear_of(
    sweep_in(b.move, b_part, b.window),
    max(a.move.path.piece.clearance, b.move.path.piece.clearance),
  )

  claim is_parted(a.move.at(a.elapsed), a_part, b.move.at(b.elapsed), b_part)
}

proof fn passage_parts_from(passage: Passage, part: Part, fixture: Fixture) {
  require passage.window.has(passage.elapsed)
  require sweep_in(passage.move, part, passage.window).is_clear_of(
    Sweep.of_fixture(fixture),
    max(passage.move.path.piece.clearance, fixture.clearance()),
  ) or fixture.is_platform_under(lowest_in(passage.move, passage.window))

  claim is_parted_from(passage.move.at(passage.elapsed), part, fixture)
}

// A piece stays where its move ends, so later times add nothing.
proof fn windows_suffice(a: Track, a_part: Part, b: Counterpart) {
  (a_window, b_window) = (b.windows(a).0, b.windows(a).1)

  require every a_time: Duration, b_time: Duration {
    if a_window.has(a_time) and b_window.has(b_time) and b.pace().allows(a_time, b_time) {
      are_parted_at(a, a_part, a_time, b, b_time)
    }
  }

  claim stay_parted(a, a_part, b)

  if b is :part(track, part, pace) {
    prove every a_time: Duration, b_time: Duration {
      if a_time >= a.window.start and b_time >= track.window.start and pace.allows(a_time, b_time) {
        is_parted(a.move.at(a_time), a_part, track.move.at(b_time), part)
      }
    } by {
      prove are_parted_at(a, a_part, min(a_time, a_window.end), b, min(b_time, b_window.end))
    }
  }
}

proof fn parts_suffice(a: Track, b: Track, pace: Pace) {
  require every (a_part, _) in a.parts, (b_part, _) in b.parts {
    parts_stay_parted(a, a_part, b, b_part, pace)
  }

  claim stay_apart(a, b, pace)

  prove parts_stay_parted(a, a.parts[0].0, b, b.parts[0].0, pace)
  prove every index in 0..a.move.path.piece.ropes.size {
    parts_stay_parted(a, :rope(index), b, :body, pace)
  } by {
    prove a.parts[index + 1].0 == :rope(index)
  }

  prove every index in 0..b.move.path.piece.ropes.size {
    parts_stay_parted(a, :body, b, :rope(index), pace)
  } by {
    prove b.parts[index + 1].0 == :rope(index)
  }

  prove every i in 0..a.move.path.piece.ropes.size, j in 0..b.move.path.piece.ropes.size {
    parts_stay_parted(a, :rope(i), b, :rope(j), pace)
  } by {
    prove a.parts[i + 1].0 == :rope(i) and b.parts[j + 1].0 == :rope(j)
  }
}

proof fn whole_track_suffices(track: Track, part: Part, fixture: Fixture) {
  require sweep_in(track.move, part, track.window)
      .is_clear_of(Sweep.of_fixture(fixture), max(track.clearance(), fixture.clearance()))
    or fixture.is_platform_under(track.lowest)

  claim stays_parted_from(track, part, fixture)

  prove every elapsed: Duration {
    if elapsed >= track.window.start { is_parted_from(track.move.at(elapsed), part, fixture) }
  } by {
    Track { move, window, .. } = track
    passage_parts_from(Passage { move, window, elapsed: min(elapsed, window.end) }, part, fixture)
  }
}

proof fn facing_parts_suffice(track: Track, fixture: Fixture) {
  require every (part, _) in track.facing(fixture.kind()) {
    stays_parted_from(track, part, fixture)
  }

  claim track.stays_clear_of(fixture)

  prove stays_parted_from(track, track.facing(fixture.kind())[0].0, fixture)

  if fixture is :fixed(_) {
    prove every index in 0..track.move.path.piece.ropes.size {
      stays_parted_from(track, :rope(index), fixture)
    } by {
      prove track.facing(fixture.kind())[index + 1].0 == :rope(index)
    }
  }
}

proof fn platform_is_avoided(track: Track, fixture: Fixture) {
  require fixture.is_platform_under(track.lowest)

  claim track.stays_clear_of(fixture)

  prove every (part, _) in track.facing(fixture.kind()) {
    stays_parted_from(track, part, fixture)
  } by {
    whole_track_suffices(track, part, fixture)
  }

  facing_parts_suffice(track, fixture)
}

proof fn winch_is_missed(tracks: [Track], winch: Winch) {
  require every track in tracks { track.stays_clear_of(:idle_winch(winch.at)) }

  claim every track in tracks { track.misses(winch) }
}
