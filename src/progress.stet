// What becomes of each running cue as time passes.
import ./event { Ending, Event }
import ./fault { Fault, Obstacle, fault_due, first_catch, passes_any }
import ./hold { Button }
import ./piece { Hung }
import ./run { Run, has_run, have_own_pieces }

// How far a run has got. It has an ending unless it's still going.
pub data Progress { run: Run, elapsed: Duration, ending: Ending?, faults: Map<Text, Fault> = Map() }

// How far into its cue a run may be at `now`, given when its operator's hold runs out.
pub spec fn time_allowed(run: Run, button: Button, now: Duration) -> Duration {
  min(now, button.held_until) - run.started
}

pub fn Progress.new(
  run: Run,
  button: Button,
  obstacles: Map<Text, Obstacle>,
  since: Duration,
  now: Duration,
) -> Progress {
  proved require since <= min(now, button.held_until)
  proved require not passes_any(run.plan, obstacles, since - run.started)

  spec limit = time_allowed(run, button, now)
  claim identical(result.run, run) and since - run.started <= result.elapsed <= limit
  claim not passes_any(run.plan, obstacles, result.elapsed)
  claim every winch, fault in result.faults {
    result.ending is some(:fault)
      and obstacles.get(winch) is some(obstacle)
      and run.plan.moves_piece(obstacle.piece)
      and fault == if obstacle.is_overhead { Fault.snag } else { Fault.slack }
  }

  claim if passes_any(run.plan, obstacles, limit) {
    result.ending is some(:fault)
      and passes_any(run.plan, obstacles, result.elapsed + 1us)
      and every winch: Text {
        result.faults.get(winch) == fault_due(winch, run.plan, obstacles, result.elapsed + 1us)
      }
  } else {
    result.elapsed == limit
      and result.faults.is_empty()
      and result.ending is not some(:fault)
      and (result.ending is none) == (now < button.held_until and not run.plan.is_finished(limit))
  }

  allowed = min(now, button.held_until) - run.started
  if first_catch(run.plan, obstacles, since - run.started, allowed) is some(caught) {
    return Progress { run, elapsed: caught.elapsed, ending: :fault, faults: caught.faults }
  }

  ending: Ending? = if allowed >= run.plan.length() {
    :done
  } else if not button.is_held(now) {
    :hold_lapsed
  } else {
    none
  }

  Progress { run, elapsed: allowed, ending }
}

pub spec fn share_no_piece(all: [Progress]) -> Bool {
  every i, a in all, j, b in all, name: Text {
    if a.run.plan.moves_piece(name) and b.run.plan.moves_piece(name) { i == j }
  }
}

pub fn place_pieces(all: [Progress], edit pieces: List<Hung>) {
  proved require share_no_piece(all)

  claim every progress in all { progress.run.plan.has_placed(pieces, progress.elapsed) }
  claim pieces.size == (old pieces).size
  claim every i, hung in old pieces {
    identical(pieces[i].piece, hung.piece)
      and (identical(pieces[i], hung)
        or any progress in all { progress.run.plan.moves_piece(hung.piece.name) })
  }

  for progress in all { progress.run.plan.place(edit pieces, progress.elapsed) }
}

pub fn add_faults(all: [Progress], edit faults: Map<Text, Fault>) {
  proved require every a in all, b in all, winch, fault in a.faults {
    if b.faults.get(winch) is some(other) { other == fault }
  }

  claim every winch, _ in old faults { faults.has(winch) }
  claim every progress in all, winch, fault in progress.faults { faults.get(winch) == fault }
  claim every winch, fault in faults {
    (old faults).get(winch) == fault or any progress in all { progress.faults.get(winch) == fault }
  }

  for progress in all {
    for winch, fault in progress.faults { faults[winch] = fault }
  }
}

pub fn continuing(all: [Progress]) -> List<Run> {
  claim if share_no_piece(all) { have_own_pieces(result) }
  claim every run in result {
    any progress in all { progress.ending is none and identical(progress.run, run) }
  }

  claim every progress in all {
    if progress.ending is none { has_run(result, progress.run) }
  }

  all.filter(progress => progress.ending is none).map(progress => progress.run)
}

pub fn events(all: [Progress]) -> List<Event> {
  faults =
    all.flat_map(progress => progress.faults.map((winch, fault) => Event.faulted(winch, fault)))
  faults + all.filter_map(progress => Event.ended(progress.run.plan, try progress.ending))
}
