// Tilts two beams whose ropes hang close together, and has the model watch for them changing sides.
import random { Rng }
import vectors { Vec2, vec2, vec3 }
import ./cue { Cue }
import ./helpers { ann, hold_to_the_end, press_and_go }
import ./model { have_ropes_crossed }
import ./piece { Design }
import ./rigs { Rig, Scenery, between }
import ./ways { ways }
import ./winch { Winch }

// A thin piece with a rope at each end.
fn beam(name: Str, ends: [Vec2<F64>; 2]) -> Scenery {
  winches = List.filled_by(2, i => {
    Winch {
      name: "{name}{i + 1}",
      at: vec3(ends[i].x, ends[i].y, 18.0),
      capacity: 99.0,
      speed: 1.0,
    }
  })

  reach = (ends[1] - ends[0]).abs()
  size = vec3(reach.x + 0.01, reach.y + 0.01, 0.01)
  Scenery { design: Design { name, size, weight: 9.0, winches: ["{name}1", "{name}2"] }, winches }
}

// An order that tilts a beam steeply, one way or the other.
fn rake(edit rng: Rng, name: Str, height: F64, side: F64) -> Text {
  rise = side * between(edit rng, 1.4, 1.95)
  "{name} to={name}1:{(height + rise).to_fixed(3)},{name}2:{(height - rise).to_fixed(3)}"
}

// Tilting a has drawn its end in, so a2 leans. b1 hangs close beside that rope.
fn rig_with_close_ropes(edit rng: Rng) -> Rig {
  end = vec2(between(edit rng, 3.8, 4.05), between(edit rng, -0.2, -0.02))
  angle = between(edit rng, 0.6, 2.2)
  var rig = Rig {
    scenery: [
      beam("a", [vec2(-4.0, 0.0), vec2(4.0, 0.0)]),
      beam("b", [end, end + vec2(angle.cos(), angle.sin()) * 8.0]),
    ],
  }

  rig.scenery[0].hang_on(edit rig.stage, 8.0)
  rig.scenery[1].hang_on(edit rig.stage, 2.0)
  press_and_go(edit rig.stage, helpers.cue("preset {rake(edit rng, "a", 8.0, 1.0)}"))
  hold_to_the_end(edit rig.stage)
  rig
}

test "in one cue or two, ropes never cross, and are refused only for a near miss" {
  set_time_limit(120s)
  is_one_cue = each(false, true)
  var rng = random.new(6), accepted = 0, clashes = 0
  for _ in 0..300 {
    rig = rig_with_close_ropes(edit rng)
    orders = [rake(edit rng, "a", 8.0, 1.0), rake(edit rng, "b", 2.0, -1.0)]
    both = helpers.cue("c {orders.join("; ")}")
    cues: List<Cue> = if is_one_cue {
      [both]
    } else {
      orders.map(order => helpers.cue("c {order}"))
    }

    courses = ways(rig, both).map(way => way.scenery.course(way.from, way.to, 100, 0.003))
    (a, b) = (courses[0], courses[1])

    var stage = copy rig.stage
    reply = helpers.outcome(() => {
      for cue in cues { stage.go(ann, cue) }
    })

    if reply != "OK" {
      expect reply.starts_with("ERR clash")
      expect any i in 0..=100, j in 0..=100 { (i == j or not is_one_cue) and a[i].touches(b[j]) }
      clashes += 1
      continue
    }

    expect not any i in 0..100, j in 0..100 {
      (i == j or not is_one_cue) and have_ropes_crossed((a[i], b[j]), (a[i + 1], b[j + 1]))
    }

    accepted += 1
  }

  expect accepted > 30 and clashes > 30
}
