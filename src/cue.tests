import ./helpers { cue, hung, stage_with }
import ./report

// Returns every rope's height at the target, or the refusal.
fn heights_at(places: Str, fields: Str, target: Str) -> Text {
  piece = hung(stage_with(places, "{fields} height=0"), "p").piece
  pose = cue("c p to={target}").orders[0].target.pose_for(piece) catch refusal {
    return report.refused(refusal)
  }

  piece.ropes.map(rope => pose.height_at(rope.offset).to_fixed(3)).join(" ")
}

fn truss(target: Str) -> Text {
  heights_at("-4,0 0,0 4,0", "size=10,0.4,0.4 weight=90", target)
}

fn ceiling(target: Str) -> Text {
  heights_at("-2,-1 2,-1 -2,1 2,1", "size=4,2,0.1 weight=90", target)
}

test "the ropes that aren't named follow those that are" {
  expect truss("6") == "6.000 6.000 6.000"
  expect truss("p3:6") == "6.000 6.000 6.000"
  expect truss("p1:6,p2:7") == "6.000 7.000 8.000"
  expect ceiling("p1:6,p2:7") == "6.000 7.000 6.000 7.000"
  expect ceiling("p1:6,p2:7,p3:5.5") == "6.000 7.000 5.500 6.500"
  expect ceiling("p1:6,p2:7,p3:5.5,p4:6.5") == "6.000 7.000 5.500 6.500"
}

test "heights that would bend the piece are refused" {
  expect truss("p1:6,p2:7,p3:6") == "ERR twist piece=p"
  expect ceiling("p1:6,p2:6,p3:6,p4:6.1") == "ERR twist piece=p"
  expect heights_at("0,0 0,0", "size=1,1,1 weight=9", "p1:6,p2:7") == "ERR twist piece=p"
  expect truss("other:6") == "ERR not-on piece=p winch=other"
}

test "a target has to be within the piece's limits" {
  expect truss("p1:6,p3:10") == "6.000 8.000 10.000"
  expect truss("p1:6,p3:10.001") == "ERR tilt piece=p"
  expect truss("p1:0,p3:200") == "ERR tilt piece=p"

  // The ends stick out past the ropes, so they get there first.
  expect truss("p1:0,p3:1") == "ERR floor piece=p"
  expect truss("p1:16,p3:17.5") == "ERR grid piece=p"
}

test "a tilt that would overload a rope, or leave one slack, is refused" {
  expect heights_at("-4,0 4,0", "size=10,0.2,5 weight=400", "p1:3,p2:7")
    == "ERR overload piece=p winch=p2 load=272.2 capacity=250.0"
  expect heights_at("-1,0 1,0", "size=2,0.2,6 weight=100", "p1:3,p2:3.8")
    == "ERR slack piece=p winch=p1"
}

test "tilt, floor and grid come before lean" {
  expect truss("p1:13,p3:17") == "ERR lean piece=p winch=p1"
  expect truss("p1:12.9,p3:17") == "ERR tilt piece=p"
  expect truss("p1:13.5,p3:17.5") == "ERR grid piece=p"
  expect heights_at("-16,0 16,0", "size=32,1,1 weight=9", "p1:0,p2:16")
    == "ERR lean piece=p winch=p1"
  expect heights_at("-16,0 16,0", "size=33,1,1 weight=9", "p1:0,p2:16") == "ERR floor piece=p"
}

test "a level piece may go right up to the grid, where its ropes have no length" {
  expect truss("17.6") == "17.600 17.600 17.600"
  expect truss("p1:17.6,p2:17.6,p3:17.6") == "17.600 17.600 17.600"
}
