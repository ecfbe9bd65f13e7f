// Runs cues into obstacles, and judges which ropes get faults.
import random { Rng }
import ./helpers { cue, hang, hold_to_the_end, hung, press_and_go, stage_with }
import ./report
import ./stage { Stage }

// One rope's part in a cue, from a height of 8 m. Its times are in seconds.
data Trip { winch: Text, target: F64, wait: F64, time: F64, obstacle: F64 = 0.0 }

fn Trip.height(self, elapsed: F64) -> F64 {
  moving = (elapsed - @wait).clamp(0.0, @time)
  (speeding_up, slowing_down) = (min(moving, 1.0), max(moving - (@time - 1.0), 0.0))
  covered = moving - speeding_up + (speeding_up.powi(2) - slowing_down.powi(2)) / 2.0
  8.0 + (@target - 8.0) * covered / (@time - 1.0)
}

// How far a rope at this height is from its obstacle. It's negative once it's past.
fn Trip.room(self, height: F64) -> F64 {
  if @obstacle >= 8.0 { @obstacle - height } else { height - @obstacle }
}

// The first microsecond at which a rope would be past its obstacle.
fn moment_of_stop(trips: [Trip]) -> F64? {
  var early = 0, late = 60_000_000
  while late - early > 1 {
    middle = (early + late) / 2
    is_past = trips.any(trip => trip.room(trip.height(F64(middle) / 1e6)) < -1e-9)
    if is_past { late = middle } else { early = middle }
  }

  if late < 60_000_000 { F64(late) / 1e6 } else { none }
}

// Each obstacle is about where its rope will be at one moment, which may be before or after a move.
fn random_trips(edit rng: Rng, name: Str, moment: F64) -> List<Trip> {
  (wait, time) = (F64(rng.below(3)), F64(3 + rng.below(5)))
  List.filled_by(2, i => {
    travel = F64(rng.below(2001) - 1000) / 1000.0 * [0.0, 0.003, 1.0, 1.0][rng.below(4)]
    trip = Trip { winch: "{name}{i + 1}", target: (8.0 + travel).round_to(3), wait, time }
    error = [0.0, 0.0, 0.0, 0.001, -0.001][rng.below(5)]
    Trip { ..trip, obstacle: (trip.height(moment) + error).round_to(3) }
  })
}

fn order(name: Str, trips: [Trip]) -> Text {
  heights = trips.map(trip => "{trip.winch}:{trip.target.to_fixed(3)}")
  "{name} to={heights.join(",")} wait={trips[0].wait} time={trips[0].time}"
}

test "when a cue stops at an obstacle, just the ropes that were running into one have faults" {
  set_time_limit(120s)
  var rng = random.new(1), snags = 0, slack = 0, ties = 0
  for _ in 0..3000 {
    moment = F64(rng.below(50)) / 10.0
    var stage = Stage(), cues: List<List<Trip>> = [[], []], orders = List<Text>()
    for i, name in ["a", "b", "c"] {
      hang(edit stage, name, "-4,{i} 4,{i}", "size=8,0.2,1 weight=100 height=8")
      trips = random_trips(edit rng, name, moment)
      for trip in trips { stage.obstruct(trip.winch, trip.obstacle) }
      orders.push(order(name, trips))
      cues[i / 2].append(trips)
    }

    press_and_go(edit stage, cue("one {orders[0]}; {orders[1]}"))
    press_and_go(edit stage, cue("two {orders[2]}"))
    hold_to_the_end(edit stage)

    var expected = Map<Text, Fault>()
    for trips in cues {
      stop = moment_of_stop(trips) else continue
      caught = trips.filter(trip => {
        trip.wait < stop and trip.room(trip.target) < 0.0 and trip.room(trip.height(stop)) <= 0.0005
      })

      for trip in caught {
        expected[trip.winch] = if trip.obstacle >= 8.0 { :snag } else { :slack }
      }

      if caught.size > 1 { ties += 1 }
    }

    expect stage.faults == expected
    slack_ropes = expected.count((_, fault) => fault is :slack)
    expect report.status(stage).count("load=0.0") == slack_ropes
    slack += slack_ropes
    snags += expected.size - slack_ropes
  }

  expect snags > 500 and slack > 500 and ties > 500
}

test "a rope that's exactly half a millimetre from its obstacle lands on it, at any speed" {
  var stage = stage_with("-4,0 4,0", "size=8,0.2,1 weight=100 height=12")
  stage.obstruct("p1", 11.001)
  stage.obstruct("p2", 11.5)
  press_and_go(edit stage, cue("c p to=p1:9,p2:10.5 time={F64(each(40..70)) / 10.0}"))
  hold_to_the_end(edit stage)
  expect report.status(stage).count("load=0.0 fault=slack") == 2

  // It takes the weight again if its obstacle is moved at all.
  stage.obstruct("p2", each(11.499, 11.501))
  expect not stage.is_slack("p2", hung(stage, "p").pose)
}
