// Puts an idle winch among random pieces, and has the model judge whether one would touch it.
import random { Rng }
import vectors { vec3 }
import ./helpers { press_and_go }
import ./pose { Pose }
import ./rigs { Rig, between, random_scenery }
import ./ways { Way, rig_in_motion, ways }
import ./winch { Winch }

// Down among the pieces.
fn random_low_winch(edit rng: Rng) -> Winch {
  at = vec3(
    between(edit rng, -4.0, 4.0),
    between(edit rng, -3.0, 3.0),
    between(edit rng, 2.0, 13.0),
  )
  Winch { name: "low", at, capacity: 1.0, speed: 1.0 }
}

test "a winch can be rigged only where no piece is, or has yet to go" {
  set_time_limit(120s)
  var rng = random.new(7), accepted = 0, clashes = 0, clashes_with_running = 0
  for _ in 0..1500 {
    (rig, running) = rig_in_motion(edit rng)
    winch = random_low_winch(edit rng)
    var stage = copy rig.stage
    reply = helpers.outcome(() => stage.add_winch(winch))
    if reply == "OK" {
      expect not running.any(way => way.meets_winch(winch))
      accepted += 1
      continue
    }

    way = running.first_where(
      each => reply == "ERR clash piece={each.scenery.design.name} winch=low time=0.0"
    ) else panic("unexpected {reply}")
    expect way.nearly_meets_winch(winch) and not stage.winches.has("low")
    if way.from == way.to { clashes += 1 } else { clashes_with_running += 1 }
  }

  expect accepted > 50 and clashes > 20 and clashes_with_running > 20
}

test "no piece is hung on an idle winch or flown through one, and only a near miss is refused" {
  set_time_limit(120s)
  is_flown = each(false, true)
  var rng = random.new(8), accepted = 0, clashes = 0
  for _ in 0..3000 {
    winch = random_low_winch(edit rng)
    var rig = Rig { scenery: [random_scenery(edit rng, "p")] }
    rig.stage.add_winch(winch)
    pose = Pose { height: between(edit rng, 0.0, 13.0) }
    var way = Way { scenery: rig.scenery[0], from: pose, to: pose }
    var reply = helpers.outcome(() => way.scenery.hang_on(edit rig.stage, pose.height))
    if is_flown {
      if reply != "OK" { continue }
      cue = rig.random_cue(edit rng)
      way = ways(rig, cue)[0] catch _ { continue }
      reply = helpers.outcome(() => press_and_go(edit rig.stage, cue))
    }

    expect not reply.starts_with("ERR too-close")
    if reply == "OK" {
      expect not way.meets_winch(winch)
      accepted += 1
    } else if reply.starts_with("ERR clash") {
      expect reply.starts_with("ERR clash piece=p winch=low time=")
        and way.nearly_meets_winch(winch)
      clashes += 1
    }
  }

  expect accepted > 50 and clashes > 20
}
