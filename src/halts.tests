// Halts the pieces of random cues, and has the model judge whether the rest should go on.
import random { Rng }
import ./cue { Cue }
import ./helpers { hold_for, press_and_go }
import ./pose { Pose }
import ./rigs { Rig, between, random_rig }
import ./ways { Way, ways }

// Every piece goes about as far as the others, so some follow where others have been.
fn convoy(rig: Rig, edit rng: Rng) -> Cue {
  rise = between(edit rng, -6.0, 6.0)
  orders = List.filled_by(rig.scenery.size, i => {
    target = rig.scenery[i].random_target(edit rng, (rig.poses()[i].height + rise).clamp(1.0, 13.0))
    timing = ["", "", "wait=1.5", "time=12"][rng.below(4)]
    "{rig.scenery[i].design.name} to={target} {timing}"
  })

  helpers.cue("c {orders.join("; ")}")
}

type AfterHalt = goes_on | in_the_way | all_arrived

// Halts a cue's pieces one by one, beside a copy of the stage on which it runs untouched.
fn halt_until_it_ends(take rig: Rig, cue: Cue, edit rng: Rng) -> List<AfterHalt> {
  var untouched = copy rig, halted_at = List<Pose>(), verdicts = List<AfterHalt>()
  loop {
    time = 100ms * rng.below(50)
    hold_for(edit rig.stage, time)
    hold_for(edit untouched.stage, time)
    next = halted_at.size
    expect rig.poses() == halted_at + untouched.poses()[next..]
    if rig.stage.runs.is_empty() { return verdicts }

    all = ways(rig, cue)
    still = Way { ..all[next], to: all[next].from }
    rest = all[next + 1..].filter(way => way.from != way.to)
    rig.stage.halt(still.scenery.design.name)
    if rig.stage.runs.is_empty() {
      expect rest.is_empty() or rest.any(way => way.nearly_meets(still))
      verdicts.push(if rest.is_empty() { :all_arrived } else { :in_the_way })
      halted_at = all.map(way => way.from)
    } else {
      expect not rest.is_empty() and not rest.any(way => way.meets(still))
      verdicts.push(:goes_on)
      halted_at.push(still.from)
    }
  }
}

test "after a halt, the rest of a cue moves just as it would have, unless it would meet that piece" {
  set_time_limit(120s)
  var rng = random.new(9), verdicts = List<AfterHalt>()
  for _ in 0..1000 {
    var rig = random_rig(edit rng)
    cue = convoy(rig, edit rng)
    press_and_go(edit rig.stage, cue) catch _ { continue }
    verdicts.append(halt_until_it_ends(rig, cue, edit rng))
  }

  for kind in AfterHalt.all { expect verdicts.count(verdict => verdict == kind) > 20 }
}
