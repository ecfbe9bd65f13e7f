// What counts as a row of ropes, or as a twist, at exactly 5 mm and just beyond.
import ./helpers { cue, hung, outcome, stage_with }

test "a row whose ropes are exactly 5 mm out of line can be hung anywhere" {
  y = each(1..=9)
  (upstage, expected) = each(("01", "OK"), ("011", "ERR slack piece=p winch=p2"))
  places = "-3,{y} -1,{y}.{upstage} 1,{y}.{upstage} 3,{y}"
  wall = "size=8,0.2,5 weight=300 height=8 at=0,{y}"
  expect outcome(() => { _ = stage_with(places, wall, "capacity=500 speed=1") }) == expected
}

test "heights that are exactly 5 mm out of a plane are accepted at any height" {
  height = each(5..=11)
  (above, expected) = each(("02", "OK"), ("021", "ERR twist piece=p"))
  stage =
    stage_with("-2,-1 2,-1 -2,1 2,1", "size=6,4,0.2 weight=400 height=8", "capacity=500 speed=1")
  target = cue("t p to=p1:{height},p2:{height},p3:{height},p4:{height}.{above}").orders[0].target
  expect outcome(() => { _ = target.pose_for(hung(stage, "p").piece) }) == expected
}
