// Keeping pieces clear of each other, of idle winches and of fixed things.
import tasks
import server/scenarios
import ./client { ask, hold_for, with_server }
import ./stages {
  hang_lid_on_a_and_b, hang_wall_on_l_and_r, hang_wall_on_l_r_and_moon_on_s,
  hang_wall_on_left_and_right,
}

test "a piece that tips about one rope doesn't clash with what that rope misses" with scenarios {
  with_server(() => {
    hang_wall_on_l_r_and_moon_on_s()
    requests = """
      WINCH a at=-4,12,18 capacity=500 speed=1
      WINCH b at=4,12,18 capacity=500 speed=1
      WINCH c at=-4.3,12,18 capacity=500 speed=1
      PIECE bar on=a,b size=10,0.2,1 weight=300 height=6
      PIECE star on=c size=0.5,0.2,0.5 weight=5 height=12
      CUE dip bar to=a:6,b:4
      CUE tip bar to=a:6,b:8
      """
    expect ask("a", requests).count("OK") == 7
    expect ask("a", "CHECK dip tip").starts_with("OK 8\n")
    expect ask("a", "GAPS dip tip") == "OK 1\ngap bar with=star distance=0.050 cue=dip time=0.0"
  })
}

test "of two operators whose cues would meet, only one gets to go" with scenarios {
  with_server(() => {
    hang_wall_on_left_and_right()
    expect ask("a", "WINCH top at=0,2,18 capacity=99 speed=1") == "OK"
    expect ask("a", "PIECE moon on=top size=1,1,1 weight=9 height=12") == "OK"
    expect ask("a", "CUE c0 wall to=4\nCUE c1 moon to=8") == "OK\nOK"
    replies = simulate(only: [], () => tasks.map_index(2, i => {
      _ = hold_for("op{i}", 100ms)
      copy ask("op{i}", "GO c{i}").first_bytes(9)
    }))

    expect replies.sorted() == ["ERR clash", "OK"]
  })
}

test "a piece and an idle winch are kept apart, whichever comes to the other" with scenarios {
  with_server(() => {
    rating = "capacity=500 speed=1"
    expect ask("op", "WINCH l at=-4,5,18 {rating}\nWINCH r at=4,5,18 {rating}") == "OK\nOK"
    expect ask("op", "PIECE wall on=l,r size=10,0.2,5 weight=300 height=0") == "OK"
    expect ask("op", "WINCH in at=0,5,3 {rating}") == "ERR clash piece=wall winch=in time=0.0"
    expect ask("op", "WINCH low at=0,5,9 {rating}\nCUE out wall to=12") == "OK\nOK"
    expect ask("op", "CHECK out") == "ERR clash piece=wall winch=low time=4.5 cue=out"
    expect ask("op", "REMOVE winch low") == "OK"
    _ = hold_for("op", 100ms)
    expect ask("op", "GO out") == "OK"
    expect ask("rigger", "WINCH low at=0,5,9 {rating}") == "ERR clash piece=wall winch=low time=0.0"
    expect hold_for("op", 1s) == "held=yes running=1"
  })
}

test "a winch that's too close to a running cue to judge isn't rigged, and the cue goes on"
    with scenarios {
  with_server(() => {
    hang_lid_on_a_and_b()
    _ = hold_for("op", 100ms)
    expect ask("op", "GO tip") == "OK"
    expect ask("rigger", "WINCH w at=0,0,101.001 capacity=500 speed=1")
      == "ERR too-close piece=lid winch=w"
    expect hold_for("op", 1s) == "held=yes running=1"
    status = ask("op", "STATUS")
    expect status.starts_with("OK 4\nrunning tip ") and not status.contains("winch w ")
  })
}

test "a fixed thing can't be placed where a running cue has yet to go" with scenarios {
  with_server(() => {
    hang_wall_on_l_and_r()
    request = "FIXED table at=0,5 size=2,1,0.8 height=0"
    _ = hold_for("op", 100ms)
    expect ask("op", "GO in") == "OK"
    expect ask("rigger", request) == "ERR clash piece=wall with=table clear=0.100 time=0.0"
    expect hold_for("op", 1s) == "held=yes running=1"
    expect ask("op", "RELEASE") == "OK" and ask("rigger", request) == "OK"
    _ = hold_for("op", 100ms)
    expect ask("op", "GO in").starts_with("ERR clash piece=wall with=table ")
  })
}

test "of a GO and a FIXED in its way that come at once, only one succeeds" with scenarios {
  with_server(() => {
    hang_wall_on_l_and_r()
    _ = hold_for("op", 100ms)
    requests = [("op", "GO in"), ("rigger", "FIXED table at=0,5 size=2,1,0.8 height=0")]
    replies = simulate(only: [], () => tasks.map(requests, ((who, line)) => {
      copy ask(who, line).first_bytes(9)
    }))

    expect replies.sorted() == ["ERR clash", "OK"]
  })
}

test "a piece that waits on a platform clashes with it only once it starts down" with scenarios {
  with_server(() => {
    hang_wall_on_l_r_and_moon_on_s()
    expect ask("op", "FIXED deck at=0,8 size=4,4,1 height=11 platform=yes") == "OK"
    expect ask("op", "CUE d moon to=11.8 wait=30 time=31") == "OK"
    clash = "ERR clash piece=moon with=deck time=30.0"
    expect ask("op", "CHECK d") == "{clash} cue=d" and ask("op", "GAPS d") == "{clash} cue=d"
    _ = hold_for("op", 100ms)
    expect ask("op", "GO d") == clash
    expect ask("op", "CUE d moon to=12.5 wait=30 time=31") == "OK"
    expect ask("op", "CHECK d").starts_with("OK 3\n")
  })
}

test "every fixed thing that a cue stays close to counts toward too-close" with scenarios {
  with_server(() => {
    hang_lid_on_a_and_b()
    rod = "size=0.001,0.001,1 height=101.002"
    expect ask("op", "FIXED p at=0,0 {rod}") == "OK"
      and ask("op", "CHECK tip").starts_with("OK 4\n")
    expect ask("op", "FIXED q at=1,0 {rod}") == "OK"
    for verb in ["CHECK", "GAPS"] {
      expect ask("op", "{verb} tip") == "ERR too-close piece=lid with=q cue=tip"
    }
  })
}
