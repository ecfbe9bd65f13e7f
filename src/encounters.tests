// A random piece on the move, and one other thing. The model finds how close they come, so a test
// can try the clearances just either side of that, and judge what GAPS says.
import random { Rng }
import vectors { Vec3, vec3 }
import ./cue { Cue, Order, RopeHeight }
import ./fixed { Fixed }
import ./helpers { hold_to_the_end, press_and_go }
import ./model { Solid }
import ./pose { Pose }
import ./rigs { Scenery, between, random_scenery, toward }
import ./stage { Stage }
import ./winch { Winch }

// A piece's move, with its times in seconds.
data Flight { scenery: Scenery, from: Pose, to: Pose, wait: Int, time: Int }

fn random_pose(edit rng: Rng, height: F64) -> Pose {
  steepness = if rng.below(4) == 0 { 0.0 } else { between(edit rng, 0.0, 0.4) }
  Pose { height, slope: toward(between(edit rng, 0.0, 6.3)) * steepness }
}

// Its ropes are in a ring, so it can tilt any way.
fn random_flight(edit rng: Rng, name: Str) -> Flight {
  var scenery = random_scenery(edit rng, name)
  while scenery.winches.size < 4 { scenery = random_scenery(edit rng, name) }
  for edit winch in scenery.winches { winch.capacity = 9000.0 }
  from = random_pose(edit rng, between(edit rng, 3.0, 10.0))
  to = random_pose(edit rng, from.height + between(edit rng, -2.0, 2.0))
  Flight { scenery, from, to, wait: rng.below(3), time: 6 + rng.below(3) }
}

const longest_flight = 10.0

fn Flight.solid(self, elapsed: F64) -> Solid {
  moving = (elapsed - F64(@wait)).clamp(0.0, F64(@time))
  (speeding_up, slowing_down) = (min(moving, 1.0), max(moving - F64(@time - 1), 0.0))
  covered = moving - speeding_up + (speeding_up.powi(2) - slowing_down.powi(2)) / 2.0
  done = covered / F64(@time - 1)
  height = @from.height * (1.0 - done) + @to.height * done
  @scenery.solid(Pose { height, slope: @from.slope * (1.0 - done) + @to.slope * done })
}

fn Flight.order(self, pose: Pose) -> Order {
  heights = @scenery.rope_heights(pose)
  ropes = List.filled_by(heights.size, i => {
    RopeHeight { winch: @scenery.winches[i].name, height: heights[i] }
  })

  Order {
    piece: @scenery.design.name,
    target: :by_ropes(ropes),
    wait: 1s * @wait,
    time: 1s * @time,
  }
}

fn go(edit stage: Stage, take orders: List<Order>) {
  press_and_go(edit stage, Cue { name: "c", orders })
}

// What the other thing is. A `late_fixed` is placed once the piece's cue is running.
type Kind = winch | fixed | late_fixed | platform | still_piece | same_cue | running_cue

// The piece is named a, and the other thing b. If that isn't a piece, it has a center and a size.
type Encounter { kind: Kind, a: Flight, b: Flight, center: Vec3<F64>, size: Vec3<F64> }

fn Encounter.has_two_pieces(self) -> Bool { @kind is :still_piece | :same_cue | :running_cue }

fn random_encounter(edit rng: Rng, kind: Kind) -> Encounter {
  var encounter = Encounter {
    kind,
    a: random_flight(edit rng, "a"),
    b: random_flight(edit rng, "b"),
    center: vec3(
      between(edit rng, -4.0, 4.0),
      between(edit rng, -3.0, 3.0),
      between(edit rng, 3.0, 12.0),
    ),
    size: vec3(
      between(edit rng, 0.1, 5.0),
      between(edit rng, 0.1, 5.0),
      between(edit rng, 0.1, 5.0),
    ),
  }

  // They start as they're hung, since one could meet the other on its way to a tilt.
  if encounter.has_two_pieces() {
    encounter.a.from = Pose { height: encounter.a.from.height }
    encounter.b.from = Pose { height: encounter.b.from.height }
  }

  if kind is :platform {
    top = encounter.a.solid(4.0).lowest() + between(edit rng, -0.5, 0.5)
    encounter.center.z = top - encounter.size.z / 2.0
  }

  encounter
}

// The least of a measure during a flight, by ever closer samples around the least so far.
fn least_sample(measure: fn(F64) -> F64) -> F64 {
  var best = (0.0, measure(0.0)), low = 0.0, high = longest_flight
  for count in [40, 8, 8, 8, 8, 8] {
    step = (high - low) / F64(count)
    for i in 0..=count {
      time = low + step * F64(i)
      value = measure(time)
      if value < best.1 { best = (time, value) }
    }

    low = max(best.0 - step, 0.0)
    high = min(best.0 + step, longest_flight)
  }

  best.1
}

// How close the two can be, when a's cue has run for `elapsed`.
fn Encounter.distance(self, elapsed: F64) -> F64 {
  own = @a.solid(elapsed)
  match @kind {
    :winch => own.without_ropes().distance(Solid.upright(@center, Vec3.zero()))
    :platform if own.lowest() >= @center.z + @size.z / 2.0 => F64.infinity()
    :fixed | :late_fixed | :platform => own.distance(Solid.upright(@center, @size))
    :still_piece => own.distance(@b.solid(0.0))
    :same_cue => own.distance(@b.solid(elapsed))
    :running_cue => least_sample(time => own.distance(@b.solid(time)))
  }
}

fn Encounter.least_distance(self) -> F64 { least_sample(elapsed => @distance(elapsed)) }

fn Flight.hang_on(self, edit stage: Stage, clearance: F64) {
  var scenery = copy @scenery
  scenery.design.clearance = clearance
  scenery.hang_on(edit stage, @from.height)
  if @from.slope.length() == 0.0 { return }

  go(edit stage, [@order(@from)])
  hold_to_the_end(edit stage)
}

fn Encounter.fixed(self, clearance: F64) -> Fixed {
  Fixed {
    low: @center - @size / 2.0,
    high: @center + @size / 2.0,
    clearance,
    is_platform: @kind is :platform,
  }
}

// The stage just before a's cue.
fn Encounter.stage(self, clearances: [F64; 2] = [0.0, 0.0]) -> Stage {
  var stage = Stage()
  @a.hang_on(edit stage, clearances[0])
  match @kind {
    :winch => stage.add_winch(Winch { name: "b", at: @center, capacity: 1.0, speed: 1.0 })
    :fixed | :platform => stage.add_fixed("b", @fixed(clearances[1]))
    :late_fixed => {}
    :still_piece | :same_cue | :running_cue => @b.hang_on(edit stage, clearances[1])
  }

  if @kind is :running_cue { go(edit stage, [@b.order(@b.to)]) }
  stage
}

fn Encounter.cue(self) -> Cue {
  var orders: List<Order> = [@a.order(@a.to)]
  if @kind is :same_cue { orders.push(@b.order(@b.to)) }
  Cue { name: "c", orders }
}

// Either of the two may be the one that has this clearance.
fn Encounter.verdict(self, edit rng: Rng, clearance: F64) -> Text {
  var clearances = [clearance, clearance * rng.float()]
  if @kind is not :winch { rng.shuffle(edit clearances) }
  helpers.outcome(() => {
    var stage = @stage(clearances)
    go(edit stage, @cue().orders)
    if @kind is :late_fixed { stage.add_fixed("b", @fixed(clearances[1])) }
  })
}

test "a pair that comes inside its clearance is refused, and one with over 2 mm to spare isn't" {
  set_time_limit(120s)
  kind = each(Kind.all)
  var rng = random.new(Int(kind)), apart = 0, touching = 0
  while apart < (if kind is :running_cue { 30 } else { 200 }) {
    encounter = random_encounter(edit rng, kind)
    verdict = encounter.verdict(edit rng, 0.0)
    if verdict.words().get(1) is some("slack" | "floor" | "too-fast" | "lean") { continue }

    least = encounter.least_distance()
    if least == F64.infinity() {
      expect encounter.verdict(edit rng, 5.0) == "OK"  // It stays over a platform.
      continue
    }

    expect encounter.verdict(edit rng, least + 1e-6).starts_with("ERR clash")
    if least == 0.0 {
      expect verdict.starts_with("ERR clash")
      touching += 1
    } else if least > 0.002 {
      expect verdict == "OK" and encounter.verdict(edit rng, least - 0.002) == "OK"
      apart += 1
    }
  }

  expect touching > 5
}

test "GAPS gives the model's least distance, and a moment when the two are that far apart" {
  set_time_limit(120s)
  kind = each(Kind.winch, :fixed, :platform, :still_piece, :same_cue, :running_cue)
  var rng = random.new(10 + Int(kind)), listed = 0, left_out = 0
  while listed < (if kind is :running_cue { 20 } else { 150 }) {
    encounter = random_encounter(edit rng, kind)
    found = encounter.stage().find_gaps([encounter.cue()]) catch _ { continue }
    least = encounter.least_distance()
    [gap] = found else {
      expect found.is_empty() and least > 0.9995
      left_out += 1
      continue
    }

    // Printing may add half a millimetre.
    (distance, time) = (gap.closest.distance, gap.closest.time.float_seconds())
    expect (gap.piece, gap.other.name, gap.other.kind is :winch) == ("a", "b", kind is :winch)
    expect distance <= min(least + 0.0005, 1.0)
    expect encounter.distance(time).is_near(distance, 0.0005)
    listed += 1
  }

  expect left_out > 5
}

test "a cue's refusal gives a time at which the two clash" {
  set_time_limit(120s)
  kind = each(Kind.winch, :fixed, :platform, :still_piece, :same_cue, :running_cue)
  var rng = random.new(20 + Int(kind)), clashes = 0
  while clashes < (if kind is :running_cue { 30 } else { 200 }) {
    var encounter = random_encounter(edit rng, kind)
    if kind is :platform {
      // The piece begins on it, or just over it, or well clear.
      top = encounter.a.solid(0.0).lowest() - [1e-12, 0.0004, 0.3][rng.below(3)]
      encounter.center.z = top - encounter.size.z / 2.0
    }

    clearance = [0.0, rng.float()][rng.below(2)]
    stage = encounter.stage([clearance, 0.0]) catch _ { continue }
    encounter.a.wait = rng.below(60)
    encounter.a.time = [6, 30, 3600][rng.below(3)]
    _ = stage.rehearse([encounter.cue()]) catch refusal {
      if refusal is :in_cue(_, :clash(found)) {
        expect encounter.distance(found.time.float_seconds()) <= clearance + 0.002
        clashes += 1
      }

      continue
    }
  }
}
