// A cue, worked out from where its pieces are now.
import ./clash { Track, are_apart, avoids, misses }
import ./cue { Cue }
import ./fixed { Fixed }
import ./limits
import ./move { Move, Path }
import ./piece { Hung }
import ./timing { Timing }
import ./winch { Winch }

// A plan's moves have passed all of the checks in `Plan.new`. `Plan.without` only leaves one out,
// so its caller has to check that the rest keep clear of that piece.
pub type Plan { pub readonly cue: Text, pub readonly moves: List<Move> }
  // **Loads.** No rope is overloaded or slack, on the way or where the cue leaves it.
  claim every move in @moves { move.suits_every_winch() and move.keeps_ropes_taut() }
  claim every move in @moves { limits.is_carried(move.path.piece, move.path.to) }

  // **Lean.** No rope leans too far where the cue leaves it, and the way there has been checked.
  claim every move in @moves { limits.hangs_plumb(move.path.piece, move.path.to) }
  claim every move in @moves {
    limits.stays_plumb(move.path.piece, move.path.from, move.path.to)
  }

  // **Contact.** Its own pieces are apart at every moment.
  claim every a in @moves, b in @moves, elapsed: Duration {
    if a.path.piece.name != b.path.piece.name and elapsed >= 0s {
      are_apart(a.at(elapsed), b.at(elapsed))
    }
  }

// `tracks` has what each of the pieces would do without this cue, and `idle` has the winches that
// hold nothing.
pub fn Plan.new(
  cue: Cue,
  pieces: [Hung],
  tracks: [Track],
  idle: [Winch],
  fixed: Map<Text, Fixed>,
) -> Plan {
  claim if succeeds { carry_out(result.moves, cue, pieces) }
  claim if moves_for(cue, pieces) returns moves and pass_checks(moves, tracks, idle, fixed) {
    succeeds
  }

  claim if succeeds {
    every move in result.moves, track in tracks, elapsed: Duration, place: Hung {
      if elapsed >= 0s and track.reaches(place) and not result.moves_piece(place.piece.name) {
        are_apart(move.at(elapsed), place)
      }
    }
  }

  claim if succeeds {
    miss_all(result.moves, idle) and avoid_all(result.moves, fixed)
  }

  moves = moves_for(cue, pieces)
  for move in moves { move.check() }
  check_clashes(moves, tracks, idle, fixed)
  Plan { cue: cue.name, moves }
}

pub spec fn miss_all(moves: [Move], winches: [Winch]) -> Bool {
  every winch in winches, move in moves, elapsed: Duration {
    if elapsed >= 0s { misses(move.at(elapsed), winch) }
  }
}

pub spec fn avoid_all(moves: [Move], fixed: Map<Text, Fixed>) -> Bool {
  every _, thing in fixed, move in moves, elapsed: Duration {
    if elapsed >= 0s { avoids(move.at(elapsed), thing) }
  }
}

pub spec fn pass_checks(
  moves: [Move],
  tracks: [Track],
  idle: [Winch],
  fixed: Map<Text, Fixed>,
) -> Bool {
  (every move in moves { move.check() succeeds })
    and check_clashes(moves, tracks, idle, fixed) succeeds
}

fn check_clashes(moves: [Move], tracks: [Track], idle: [Winch], fixed: Map<Text, Fixed>) {
  claim if succeeds {
    every a in moves, b in moves, elapsed: Duration {
      if a.path.piece.name != b.path.piece.name and elapsed >= 0s {
        are_apart(a.at(elapsed), b.at(elapsed))
      }
    }
  }

  claim if succeeds {
    every move in moves, track in tracks, elapsed: Duration, place: Hung {
      if elapsed >= 0s
          and track.reaches(place)
          and moves.all(own => own.path.piece.name != place.piece.name) {
        are_apart(move.at(elapsed), place)
      }
    }
  }

  claim if succeeds { miss_all(moves, idle) and avoid_all(moves, fixed) }

  others = tracks.filter(track => moves.all(move => move.path.piece.name != track.name()))
  clash.check(moves.map(move => Track(move, 0s)), others, idle, fixed)
}

// There's a move for each order, which takes its piece from where it is to the order's target
// in the time that it asks for.
pub spec fn carry_out(moves: [Move], cue: Cue, pieces: [Hung]) -> Bool {
  moves.size == cue.orders.size and every i, move in moves {
    Path { piece, from, to } = move.path
    order = cue.orders[i]
    piece.name == order.piece
      and move.timing.wait == order.wait
      and (order.time is none or move.timing.time == order.time)
      and (any hung in pieces { identical(hung.piece, piece) and identical(hung.pose, from) })
      and order.target.pose_for(piece) returns target
      and identical(target, to)
  }
}

// What a cue asks for. Only where it ends has been checked.
pub fn moves_for(cue: Cue, pieces: [Hung]) -> List<Move> {
  claim if succeeds { carry_out(result, cue, pieces) }
  claim if piece.have_own_names(pieces) and every order in cue.orders {
    any hung in pieces {
      hung.piece.name == order.piece and order.target.pose_for(hung.piece) succeeds
    }
  } {
    succeeds
  }

  claim if succeeds {
    every move in result { limits.is_carried(move.path.piece, move.path.to) }
  }

  claim if succeeds {
    every move in result { limits.hangs_plumb(move.path.piece, move.path.to) }
  }

  paths = cue.orders.map(order => {
    hung = piece.find(pieces, order.piece)
    Path { piece: hung.piece, from: hung.pose, to: order.target.pose_for(hung.piece) }
  })

  // The moves that weren't given a time all take as long as the slowest of them needs.
  var shared_time = 0s
  for i, order in cue.orders {
    if order.time is none { shared_time = max(shared_time, paths[i].quickest_time()) }
  }

  var moves = List<Move>()
  for i, order in cue.orders {
    timing = Timing { wait: order.wait, time: order.time else shared_time }
    moves.push(Move { path: paths[i], timing })
  }

  moves
}

pub spec fn Plan.is_finished(self, elapsed: Duration) -> Bool {
  every move in @moves { elapsed >= move.timing.wait + move.timing.time }
}

pub fn Plan.length(self) -> Duration {
  claim every elapsed: Duration { @is_finished(elapsed) == (elapsed >= result) }

  @moves.map(move => move.timing.end()).max() else panic("a cue moves a piece")
}

pub fn Plan.move_of(self, piece_name: Str) -> read Move? {
  @moves.first_where(move => move.path.piece.name == piece_name)
}

pub fn Plan.moves_piece(self, name: Str) -> Bool {
  claim result == any move in @moves { move.path.piece.name == name }

  @move_of(name) is not none
}

// It lacks that piece, and has every other one's move just as it was planned.
pub spec fn Plan.is_rest_of(self, whole: Plan, piece_name: Str) -> Bool {
  @cue == whole.cue and not @moves_piece(piece_name) and every other: Text {
    other == piece_name or identical(@move_of(other), whole.move_of(other))
  }
}

pub fn Plan.without(self, piece_name: Str) -> Plan {
  claim result.is_rest_of(self, piece_name)
  claim every move in result.moves {
    any planned in @moves { identical(move, planned) }
  }

  Plan { cue: @cue, moves: @moves.filter(move => move.path.piece.name != piece_name) }
}

// The cue's pieces are where they are once it has run for `elapsed`.
pub spec fn Plan.has_placed(self, pieces: [Hung], elapsed: Duration) -> Bool {
  every hung in pieces {
    if @move_of(hung.piece.name) is some(move) { identical(hung.pose, move.pose_at(elapsed)) }
  }
}

pub fn Plan.place(self, edit pieces: List<Hung>, elapsed: Duration) {
  claim @has_placed(pieces, elapsed)
  claim pieces.size == (old pieces).size
  claim every i, hung in old pieces {
    identical(pieces[i].piece, hung.piece)
      and (@moves_piece(hung.piece.name) or identical(pieces[i], hung))
  }

  for edit hung in pieces {
    if @move_of(hung.piece.name) is some(move) { hung.pose = move.pose_at(elapsed) }
  }
}
