// Compares the limit on a rope's lean with the model, on random pieces near the grid.
import random { Rng }
import vectors { vec2 }
import ./cue { Cue, Order, RopeHeight }
import ./report
import ./rigs { Scenery, between, random_scenery }
import ./stage { Stage }

// A long, flat piece on strong winches, high above the floor.
fn random_span(edit rng: Rng) -> Scenery {
  var scenery = random_scenery(edit rng, "p")
  stretch = between(edit rng, 1.0, 20.0)
  edit design = scenery.design
  design.size.x *= stretch
  design.size.z = 0.1
  design.at = design.at.map(at => vec2(at.x * stretch, at.y))
  design.balance.x *= stretch
  design.balance.z = 0.0
  for edit winch in scenery.winches {
    winch.at.x *= stretch
    winch.at.z += 100.0
    winch.capacity = 1000.0
  }

  scenery
}

// Any tilt, at a height where the steepest rope leans by about 5 degrees.
fn pose_near_the_limit(edit rng: Rng, scenery: Scenery, piece: Piece) -> Pose {
  slope = piece.spread.along(vec2(between(edit rng, -0.3, 0.3), between(edit rng, -0.4, 0.4)))
  lean = between(edit rng, 4.8, 5.02).to_radians()
  solid = scenery.solid(Pose { height: 0.0, slope })
  heights = List.filled_by(scenery.winches.size, i => {
    line = solid.rope_ends(i)[1] - solid.rope_ends(i)[0]
    line.z - line.xy().length() / lean.tan()
  })

  Pose { height: heights.min() else panic("a piece has ropes"), slope }
}

fn slow_cue(scenery: Scenery, pose: Pose) -> Cue {
  heights = scenery.rope_heights(pose)
  ropes = List.filled_by(heights.size, i => RopeHeight { winch: "p{i + 1}", height: heights[i] })
  Cue { name: "c", orders: [Order { piece: "p", target: :by_ropes(ropes), time: 1h }] }
}

test "a cue is refused exactly if the model has a rope over 5 degrees somewhere on the way" {
  set_time_limit(120s)
  var rng = random.new(5), accepted = 0, at_the_end = 0, only_partway = 0
  for _ in 0..6000 {
    scenery = random_span(edit rng)
    if scenery.winches.size == 1 { continue }  // It can't be tilted.
    var stage = Stage()
    scenery.hang_on(edit stage, 50.0)
    from = pose_near_the_limit(edit rng, scenery, stage.pieces[0].piece)
    to = pose_near_the_limit(edit rng, scenery, stage.pieces[0].piece)
    cues = [from, to].map(pose => slow_cue(scenery, pose))
    _ = stage.rehearse(cues[..1]) catch _ { continue }

    leans = scenery.course(from, to, 200).map(solid => solid.leans())
    _ = stage.rehearse(cues) catch refusal {
      if refusal is :in_cue(_, :grid(_)) { continue }
      index = scenery.winches.find_where(winch => {
        report.refused(refusal) == "ERR lean piece=p winch={winch.name} cue=c"
      }) else fail refusal

      expect leans.any(all => all[index] > 5.0)
      if leans[200][index] > 5.0 { at_the_end += 1 } else { only_partway += 1 }
      continue
    }

    for all in leans { expect all.all(lean => lean <= 5.0) }
    accepted += 1
  }

  expect accepted > 500 and at_the_end > 50 and only_partway > 10
}
