import vectors { vec2 }
import ./helpers { hung, stage_with }

type Step = Int where -10 <= it <= 10

fn pose_of(steps: [Step; 3]) -> Pose {
  slope = vec2(F64(steps[1]), F64(steps[2])) * 0.05
  Pose { height: F64(steps[0]), slope: slope * min(1.0, 0.5 / slope.length()) }
}

test "a sweep holds every corner all the way" (start: [Step; 3], end: [Step; 3]) {
  piece = hung(stage_with("-1,-1 1,-1 0,2", "size=9,7,5 weight=9 height=0"), "p").piece
  (from, to) = (pose_of(start), pose_of(end))
  sweep = Sweep(piece, :body, from, to)
  for corner in piece.corners {
    for tenths in 0..=10 {
      fraction = F64(tenths) / 10.0
      on_chord = piece.locate(corner, from).mix(piece.locate(corner, to), fraction)
      expect (piece.locate(corner, from.mix(to, fraction)) - on_chord).length()
        <= sweep.bulge + 1e-9
    }
  }
}
