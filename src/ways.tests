// Has the model try every place that a piece has yet to reach, since its cue may stop at any of
// them.
import random { Rng }
import ./cue { Cue }
import ./helpers { hold_for, press_and_go }
import ./model { Solid }
import ./piece { Hung }
import ./pose { Pose }
import ./rigs { Rig, Scenery, random_rig }
import ./winch { Winch }

// Where a piece has yet to go.
pub data Way { scenery: Scenery, from: Pose, to: Pose }

// Places on the way, so close together that no rope goes over `spacing` from one to the next.
fn Way.stops(self, spacing: F64, margin: F64 = 0.0) -> List<Solid> {
  (start, end) = (@scenery.rope_heights(@from), @scenery.rope_heights(@to))
  travel = List.filled_by(start.size, i => (end[i] - start[i]).abs()).max() else panic("no ropes")
  if travel == 0.0 { return [@scenery.solid(@from, margin)] }
  @scenery.course(@from, @to, (travel / spacing).ceil().to_int() else panic("too far"), margin)
}

fn could_touch(stops: [Solid], other_stops: [Solid]) -> Bool {
  stops.any(solid => other_stops.any(other => solid.touches(other)))
}

pub fn Way.meets(self, other: Way) -> Bool { could_touch(@stops(0.1), other.stops(0.1)) }

// The margin makes up for the gaps between the stops.
pub fn Way.nearly_meets(self, other: Way) -> Bool {
  could_touch(@stops(0.04, 0.03), other.stops(0.04, 0.03))
}

pub fn Way.meets_winch(self, winch: Winch) -> Bool {
  @stops(0.02).any(solid => solid.holds(winch.at))
}

pub fn Way.nearly_meets_winch(self, winch: Winch) -> Bool {
  @stops(0.01, 0.01).any(solid => solid.holds(winch.at))
}

// Every piece's way under a cue. Those that it doesn't name stay where they are.
pub fn ways(rig: Rig, cue: Cue) -> List<Way> {
  List.filled_by(rig.scenery.size, i => {
    Hung { piece, pose } = rig.stage.pieces[i]
    order = cue.orders.first_where(each => each.piece == piece.name)
    to = if order is some(given) { given.target.pose_for(piece) } else { pose }
    Way { scenery: rig.scenery[i], from: pose, to }
  })
}

// A rig with a cue that has run for part of its time, and what's left of each piece's way.
pub fn rig_in_motion(edit rng: Rng) -> (Rig, List<Way>) {
  loop {
    var rig = random_rig(edit rng)
    cue = rig.random_cue(edit rng)
    press_and_go(edit rig.stage, cue) catch _ { continue }
    hold_for(edit rig.stage, 100ms * rng.below(rig.stage.runs[0].plan.length() / 100ms))
    return (rig, ways(rig, cue))
  }
}
