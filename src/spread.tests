// What counts as a row of ropes, or as a twist, at exactly 5 mm and just beyond.
import random { Rng }
import ./helpers { cue, hung, outcome, stage_with }

test "a row whose ropes are exactly 5 mm out of line can be hung anywhere" {
  y = each(1..=9)
  (upstage, expected) = each(("01", "OK"), ("011", "ERR slack piece=p winch=p2"))
  places = "-3,{y} -1,{y}.{upstage} 1,{y}.{upstage} 3,{y}"
  wall = "size=8,0.2,5 weight=300 height=8 at=0,{y}"
  expect outcome(() => { _ = stage_with(places, wall, "capacity=500 speed=1") }) == expected
}

test "heights that are exactly 5 mm out of a plane are accepted at any height" {
  height = each(5..=11)
  (above, expected) = each(("02", "OK"), ("021", "ERR twist piece=p"))
  stage =
    stage_with("-2,-1 2,-1 -2,1 2,1", "size=6,4,0.2 weight=400 height=8", "capacity=500 speed=1")
  target = cue("t p to=p1:{height},p2:{height},p3:{height},p4:{height}.{above}").orders[0].target
  expect outcome(() => { _ = target.pose_for(hung(stage, "p").piece) }) == expected
}

// A piece and a cue in whole millimetres, as a client could give them. Each rope has an x, a y and
// the height that the cue gives it.
data Sketch { ropes: List<[Int; 3]>, size: [Int; 2] = [8000, 8000], at: [Int; 2] = [0, 0] }

fn metres(millimetres: Int) -> Text { (F64(millimetres) / 1000.0).to_fixed(3) }

// Moves it all by `shift`, and returns "OK", or the refusal of the piece or of its cue.
fn Sketch.verdict(self, shift: [Int; 3]) -> Text {
  places = @ropes.map(rope => "{metres(rope[0] + shift[0])},{metres(rope[1] + shift[1])}")
  heights = List.filled_by(@ropes.size, i => "p{i + 1}:{metres(6000 + @ropes[i][2] + shift[2])}")
  size = "size={metres(@size[0])},{metres(@size[1])},0.001"
  at = "at={metres(@at[0] + shift[0])},{metres(@at[1] + shift[1])}"
  outcome(() => {
    stage = stage_with(places.join(" "), "{size} {at} weight=9 height=0")
    _ = cue("c p to={heights.join(",")}").orders[0].target.pose_for(hung(stage, "p").piece)
  })
}

fn within(edit rng: Rng, most: Int) -> Int { rng.below(2 * most + 1) - most }

fn random_shift(edit rng: Rng) -> [Int; 3] {
  most = [10_000, 490_000][rng.below(2)]
  [within(edit rng, most), within(edit rng, most), rng.below(5000)]
}

type Rule = row | diagonal_row | twist | reach | balance

// Something that's `out` millimetres out, and its refusal if that's too far.
fn out_by(rule: Rule, out: Int) -> (Sketch, Text) {
  match rule {
    :row => (
      Sketch { ropes: [[-3000, 0, 0], [-1000, 2 * out, 0], [1000, 2 * out, 0], [3000, 0, 0]] },
      "ERR slack piece=p winch=p2",
    )
    :diagonal_row => {
      (x, y) = (4 - 2 * out, 8)  // At 5 mm, this is 10 mm square to the row.
      ropes: List<[Int; 3]> = [
        [-4000, -3000, 0],
        [x - 800, y - 600, 0],
        [x + 800, y + 600, 0],
        [4000, 3000, 0],
      ]
      (Sketch { ropes }, "ERR slack piece=p winch=p2")
    }
    :twist => (
      Sketch { ropes: [[-900, -700, 0], [900, -700, 0], [-900, 700, 0], [900, 700, 4 * out]] },
      "ERR twist piece=p",
    )
    :reach => (
      Sketch { ropes: [[-1000 - out, 0, 0], [1000, 0, 0]], size: [2000, 100] },
      "ERR out-of-reach piece=p winch=p1",
    )
    :balance => (Sketch { ropes: [[0, 0, 0]], at: [0, out] }, "ERR unbalanced piece=p")
  }
}

test "exactly 5 mm is within 5 mm, and 6 mm isn't, wherever the rig is" {
  rule = each(Rule.all)
  (near, (far, refusal)) = (out_by(rule, 5).0, out_by(rule, 6))
  var rng = random.new(1)
  for _ in 0..200 {
    shift = random_shift(edit rng)
    expect (near.verdict(shift), far.verdict(shift)) == ("OK", refusal)
  }
}

// Everything is a multiple of 5 mm, so much of it is exactly at a limit. Some ropes are in a long
// row, and some are in a bunch that may have no one least-squares line.
fn random_sketch(edit rng: Rng) -> Sketch {
  (count, spacing) = (1 + rng.below(4), [0, 1000][rng.below(2)])
  ropes = List.filled_by(count, i => [
    spacing * (2 * i + 1 - count) + 5 * within(edit rng, 1),
    5 * within(edit rng, 1),
    5 * within(edit rng, 1),
  ])

  Sketch { ropes, at: [5 * within(edit rng, 1), 5 * within(edit rng, 1)] }
}

test "moving a whole rig changes nothing about what's a row or a twist" {
  set_time_limit(120s)
  var rng = random.new(2), verdicts = List<Text>()
  for _ in 0..5000 {
    sketch = random_sketch(edit rng)
    verdict = sketch.verdict([0, 0, 0])
    expect sketch.verdict(random_shift(edit rng)) == verdict
    verdicts.push(verdict)
  }

  for kind in ["OK", "ERR twist", "ERR slack", "ERR unbalanced"] {
    expect verdicts.count(verdict => verdict.starts_with(kind)) > 100
  }
}

test "a bunch of ropes with no one least-squares line is judged the same anywhere" {
  square = Sketch { ropes: [[-5, -5, 0], [5, -5, 0], [-5, 5, 0], [5, 5, 0]], at: [8, 0] }
  var rng = random.new(3)
  for _ in 0..200 {
    expect square.verdict(random_shift(edit rng)) == square.verdict([0, 0, 0])
  }
}
