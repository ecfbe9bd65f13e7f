// Separate cues may each stop anywhere. So these tests have the model try every place that one has
// yet to reach against every place of the other, and not just those that some timing would pair up.
import random
import ./helpers { ann }
import ./pose { Pose }
import ./rigs { between, random_scenery }
import ./ways { Way, rig_in_motion, ways }

fn way_of(all: [Way], name: Str) -> Way {
  all.first_where(way => way.scenery.design.name == name) else panic("no such piece: {name}")
}

test "a second cue is refused if the two could stop in contact, and otherwise only for a near miss" {
  set_time_limit(120s)
  var rng = random.new(3), accepted = 0, clashes_with_running = 0
  for _ in 0..1000 {
    (rig, running) = rig_in_motion(edit rng)
    cue = rig.random_cue(edit rng)
    var stage = copy rig.stage
    stage.go(ann, cue) catch refusal {
      // sessions.tests covers a clash within one cue.
      if refusal is :clash(found) and cue.orders.all(order => order.piece != found.other.name) {
        other_way = way_of(running, found.other.name)
        expect way_of(ways(rig, cue), found.piece).nearly_meets(other_way)
        if other_way.from != other_way.to { clashes_with_running += 1 }
      }

      continue
    }

    others = running.filter(way => cue.orders.all(order => order.piece != way.scenery.design.name))
    for order in cue.orders {
      expect not others.any(other => way_of(ways(rig, cue), order.piece).meets(other))
    }

    accepted += 1
  }

  expect accepted > 50 and clashes_with_running > 20
}

test "a piece can be hung only where no running cue could stop in contact with it" {
  set_time_limit(120s)
  var rng = random.new(4), accepted = 0, clashes_with_running = 0
  for _ in 0..400 {
    (rig, running) = rig_in_motion(edit rng)
    pose = Pose { height: between(edit rng, 0.0, 13.0) }
    way = Way { scenery: random_scenery(edit rng, "new"), from: pose, to: pose }
    var stage = copy rig.stage
    way.scenery.hang_on(edit stage, pose.height) catch :clash(found) {
      other_way = way_of(running, found.other.name)
      expect way.nearly_meets(other_way)
      if other_way.from != other_way.to { clashes_with_running += 1 }
      continue
    }

    expect not running.any(other => way.meets(other))
    accepted += 1
  }

  expect accepted > 50 and clashes_with_running > 20
}
