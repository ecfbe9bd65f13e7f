// Separate cues may each stop anywhere. So these tests have the model try every place that one has
// yet to reach against every place of the other, and not just those that some timing would pair up.
import random { Rng }
import vectors { Vec2, vec2, vec3 }
import ./cue { Cue }
import ./helpers { ann, hold_for, hold_to_the_end, press_and_go }
import ./model { Solid, have_ropes_crossed }
import ./piece { Design }
import ./pose { Pose }
import ./rigs { Rig, Scenery, between, random_rig, random_scenery }
import ./winch { Winch }

// Where a piece has yet to go.
data Way { scenery: Scenery, from: Pose, to: Pose }

// Places on the way, so close together that no rope goes over `spacing` from one to the next.
fn Way.stops(self, spacing: F64, margin: F64 = 0.0) -> List<Solid> {
  (start, end) = (@scenery.rope_heights(@from), @scenery.rope_heights(@to))
  travel = List.filled_by(start.size, i => (end[i] - start[i]).abs()).max() else panic("no ropes")
  if travel == 0.0 { return [@scenery.solid(@from, margin)] }
  @scenery.course(@from, @to, (travel / spacing).ceil().to_int() else panic("too far"), margin)
}

fn could_touch(stops: [Solid], other_stops: [Solid]) -> Bool {
  stops.any(solid => other_stops.any(other => solid.touches(other)))
}

fn Way.meets(self, other: Way) -> Bool { could_touch(@stops(0.1), other.stops(0.1)) }

// The margin makes up for the gaps between the stops.
fn Way.nearly_meets(self, other: Way) -> Bool {
  could_touch(@stops(0.04, 0.03), other.stops(0.04, 0.03))
}

// Every piece's way under a cue. Those that it doesn't name stay where they are.
fn ways(rig: Rig, cue: Cue) -> List<Way> {
  List.filled_by(rig.scenery.size, i => {
    Hung { piece, pose } = rig.stage.pieces[i]
    order = cue.orders.first_where(each => each.piece == piece.name)
    to = if order is some(given) { given.target.pose_for(piece) } else { pose }
    Way { scenery: rig.scenery[i], from: pose, to }
  })
}

fn way_of(all: [Way], name: Str) -> Way {
  all.first_where(way => way.scenery.design.name == name) else panic("no such piece: {name}")
}

// A rig with a cue that has run for part of its time, and what's left of each piece's way.
fn rig_in_motion(edit rng: Rng) -> (Rig, List<Way>) {
  loop {
    var rig = random_rig(edit rng)
    cue = rig.random_cue(edit rng)
    press_and_go(edit rig.stage, cue) catch _ { continue }
    hold_for(edit rig.stage, 100ms * rng.below(rig.stage.runs[0].plan.length() / 100ms))
    return (rig, ways(rig, cue))
  }
}

test "a second cue is refused if the two could stop in contact, and otherwise only for a near miss" {
  set_time_limit(120s)
  var rng = random.new(3), accepted = 0, clashes_with_running = 0
  for _ in 0..1000 {
    (rig, running) = rig_in_motion(edit rng)
    cue = rig.random_cue(edit rng)
    var stage = copy rig.stage
    stage.go(ann, cue) catch refusal {
      // sessions.tests covers a clash within one cue.
      if refusal is :clash(found) and cue.orders.all(order => order.piece != found.other.name) {
        other_way = way_of(running, found.other.name)
        expect way_of(ways(rig, cue), found.piece).nearly_meets(other_way)
        if other_way.from != other_way.to { clashes_with_running += 1 }
      }

      continue
    }

    others = running.filter(way => cue.orders.all(order => order.piece != way.scenery.design.name))
    for order in cue.orders {
      expect not others.any(other => way_of(ways(rig, cue), order.piece).meets(other))
    }

    accepted += 1
  }

  expect accepted > 50 and clashes_with_running > 20
}

test "a piece can be hung only where no running cue could stop in contact with it" {
  set_time_limit(120s)
  var rng = random.new(4), accepted = 0, clashes_with_running = 0
  for _ in 0..400 {
    (rig, running) = rig_in_motion(edit rng)
    pose = Pose { height: between(edit rng, 0.0, 13.0) }
    way = Way { scenery: random_scenery(edit rng, "new"), from: pose, to: pose }
    var stage = copy rig.stage
    way.scenery.hang_on(edit stage, pose.height) catch :clash(found) {
      other_way = way_of(running, found.other.name)
      expect way.nearly_meets(other_way)
      if other_way.from != other_way.to { clashes_with_running += 1 }
      continue
    }

    expect not running.any(other => way.meets(other))
    accepted += 1
  }

  expect accepted > 50 and clashes_with_running > 20
}

// Every piece goes about as far as the others, so some follow where others have been.
fn convoy(rig: Rig, edit rng: Rng) -> Cue {
  rise = between(edit rng, -6.0, 6.0)
  orders = List.filled_by(rig.scenery.size, i => {
    target = rig.scenery[i].random_target(edit rng, (rig.poses()[i].height + rise).clamp(1.0, 13.0))
    timing = ["", "", "wait=1.5", "time=12"][rng.below(4)]
    "{rig.scenery[i].design.name} to={target} {timing}"
  })

  helpers.cue("c {orders.join("; ")}")
}

type AfterHalt = goes_on | in_the_way | all_arrived

// Halts a cue's pieces one by one, beside a copy of the stage on which it runs untouched.
fn halt_until_it_ends(take rig: Rig, cue: Cue, edit rng: Rng) -> List<AfterHalt> {
  var untouched = copy rig, halted_at = List<Pose>(), verdicts = List<AfterHalt>()
  loop {
    time = 100ms * rng.below(50)
    hold_for(edit rig.stage, time)
    hold_for(edit untouched.stage, time)
    next = halted_at.size
    expect rig.poses() == halted_at + untouched.poses()[next..]
    if rig.stage.runs.is_empty() { return verdicts }

    all = ways(rig, cue)
    still = Way { ..all[next], to: all[next].from }
    rest = all[next + 1..].filter(way => way.from != way.to)
    rig.stage.halt(still.scenery.design.name)
    if rig.stage.runs.is_empty() {
      expect rest.is_empty() or rest.any(way => way.nearly_meets(still))
      verdicts.push(if rest.is_empty() { :all_arrived } else { :in_the_way })
      halted_at = all.map(way => way.from)
    } else {
      expect not rest.is_empty() and not rest.any(way => way.meets(still))
      verdicts.push(:goes_on)
      halted_at.push(still.from)
    }
  }
}

test "after a halt, the rest of a cue moves just as it would have, unless it would meet that piece" {
  set_time_limit(120s)
  var rng = random.new(9), verdicts = List<AfterHalt>()
  for _ in 0..1000 {
    var rig = random_rig(edit rng)
    cue = convoy(rig, edit rng)
    press_and_go(edit rig.stage, cue) catch _ { continue }
    verdicts.append(halt_until_it_ends(rig, cue, edit rng))
  }

  for kind in AfterHalt.all { expect verdicts.count(verdict => verdict == kind) > 20 }
}

fn Way.meets_winch(self, winch: Winch) -> Bool { @stops(0.02).any(solid => solid.holds(winch.at)) }

fn Way.nearly_meets_winch(self, winch: Winch) -> Bool {
  @stops(0.01, 0.01).any(solid => solid.holds(winch.at))
}

// Down among the pieces.
fn random_low_winch(edit rng: Rng) -> Winch {
  at = vec3(
    between(edit rng, -4.0, 4.0),
    between(edit rng, -3.0, 3.0),
    between(edit rng, 2.0, 13.0),
  )
  Winch { name: "low", at, capacity: 1.0, speed: 1.0 }
}

test "a winch can be rigged only where no piece is, or has yet to go" {
  set_time_limit(120s)
  var rng = random.new(7), accepted = 0, clashes = 0, clashes_with_running = 0
  for _ in 0..1500 {
    (rig, running) = rig_in_motion(edit rng)
    winch = random_low_winch(edit rng)
    var stage = copy rig.stage
    reply = helpers.outcome(() => stage.add_winch(winch))
    if reply == "OK" {
      expect not running.any(way => way.meets_winch(winch))
      accepted += 1
      continue
    }

    way = running.first_where(
      each => reply == "ERR clash piece={each.scenery.design.name} winch=low time=0.0"
    ) else panic("unexpected {reply}")
    expect way.nearly_meets_winch(winch) and not stage.winches.has("low")
    if way.from == way.to { clashes += 1 } else { clashes_with_running += 1 }
  }

  expect accepted > 50 and clashes > 20 and clashes_with_running > 20
}

test "no piece is hung on an idle winch or flown through one, and only a near miss is refused" {
  set_time_limit(120s)
  is_flown = each(false, true)
  var rng = random.new(8), accepted = 0, clashes = 0
  for _ in 0..3000 {
    winch = random_low_winch(edit rng)
    var rig = Rig { scenery: [random_scenery(edit rng, "p")] }
    rig.stage.add_winch(winch)
    pose = Pose { height: between(edit rng, 0.0, 13.0) }
    var way = Way { scenery: rig.scenery[0], from: pose, to: pose }
    var reply = helpers.outcome(() => way.scenery.hang_on(edit rig.stage, pose.height))
    if is_flown {
      if reply != "OK" { continue }
      cue = rig.random_cue(edit rng)
      way = ways(rig, cue)[0] catch _ { continue }
      reply = helpers.outcome(() => press_and_go(edit rig.stage, cue))
    }

    expect not reply.starts_with("ERR too-close")
    if reply == "OK" {
      expect not way.meets_winch(winch)
      accepted += 1
    } else if reply.starts_with("ERR clash") {
      expect reply.starts_with("ERR clash piece=p winch=low time=")
        and way.nearly_meets_winch(winch)
      clashes += 1
    }
  }

  expect accepted > 50 and clashes > 20
}

// A thin piece with a rope at each end.
fn beam(name: Str, ends: [Vec2<F64>; 2]) -> Scenery {
  winches = List.filled_by(2, i => {
    Winch {
      name: "{name}{i + 1}",
      at: vec3(ends[i].x, ends[i].y, 18.0),
      capacity: 99.0,
      speed: 1.0,
    }
  })

  reach = (ends[1] - ends[0]).abs()
  size = vec3(reach.x + 0.01, reach.y + 0.01, 0.01)
  Scenery { design: Design { name, size, weight: 9.0, winches: ["{name}1", "{name}2"] }, winches }
}

// An order that tilts a beam steeply, one way or the other.
fn rake(edit rng: Rng, name: Str, height: F64, side: F64) -> Text {
  rise = side * between(edit rng, 1.4, 1.95)
  "{name} to={name}1:{(height + rise).to_fixed(3)},{name}2:{(height - rise).to_fixed(3)}"
}

// Tilting a has drawn its end in, so a2 leans. b1 hangs close beside that rope.
fn rig_with_close_ropes(edit rng: Rng) -> Rig {
  end = vec2(between(edit rng, 3.8, 4.05), between(edit rng, -0.2, -0.02))
  angle = between(edit rng, 0.6, 2.2)
  var rig = Rig {
    scenery: [
      beam("a", [vec2(-4.0, 0.0), vec2(4.0, 0.0)]),
      beam("b", [end, end + vec2(angle.cos(), angle.sin()) * 8.0]),
    ],
  }

  rig.scenery[0].hang_on(edit rig.stage, 8.0)
  rig.scenery[1].hang_on(edit rig.stage, 2.0)
  press_and_go(edit rig.stage, helpers.cue("preset {rake(edit rng, "a", 8.0, 1.0)}"))
  hold_to_the_end(edit rig.stage)
  rig
}

test "in one cue or two, ropes never cross, and are refused only for a near miss" {
  set_time_limit(120s)
  is_one_cue = each(false, true)
  var rng = random.new(6), accepted = 0, clashes = 0
  for _ in 0..300 {
    rig = rig_with_close_ropes(edit rng)
    orders = [rake(edit rng, "a", 8.0, 1.0), rake(edit rng, "b", 2.0, -1.0)]
    both = helpers.cue("c {orders.join("; ")}")
    cues: List<Cue> = if is_one_cue {
      [both]
    } else {
      orders.map(order => helpers.cue("c {order}"))
    }

    courses = ways(rig, both).map(way => way.scenery.course(way.from, way.to, 100, 0.003))
    (a, b) = (courses[0], courses[1])

    var stage = copy rig.stage
    reply = helpers.outcome(() => {
      for cue in cues { stage.go(ann, cue) }
    })

    if reply != "OK" {
      expect reply.starts_with("ERR clash")
      expect any i in 0..=100, j in 0..=100 { (i == j or not is_one_cue) and a[i].touches(b[j]) }
      clashes += 1
      continue
    }

    expect not any i in 0..100, j in 0..100 {
      (i == j or not is_one_cue) and have_ropes_crossed((a[i], b[j]), (a[i + 1], b[j + 1]))
    }

    accepted += 1
  }

  expect accepted > 30 and clashes > 30
}
