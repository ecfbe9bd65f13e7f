// These tests run the real main on a simulated network and clock, so a wait takes no time and a
// race can be repeated.
import tasks
import server/scenarios { checkpoint, close, send_sigterm, wait, write_bytes }
import ./scenes/client {
  ask, bad_name, expect_end_at, heights, hold_for, hold_until, is_wall_moving, news, stamp_in,
  wall_status, watch_cue_for, with_server,
}
import ./scenes/stages {
  hang_lid_on_a_and_b, hang_wall_on_l_and_r, hang_wall_on_l_r_and_moon_on_s,
  hang_wall_on_left_and_right, start_wall_on_left_and_right,
}

test "a piece is hung, reported and taken down" with scenarios {
  with_server(() => {
    hang_wall_on_left_and_right()
    expect ask("a", "STATUS") == """
      OK 3
      piece wall height=0.000 lowest=0.000 tilt=0.0,0.0
      winch left capacity=250.0 piece=wall height=0.000 load=150.0
      winch right capacity=250.0 piece=wall height=0.000 load=150.0
      """

    box = "size=1,1,1 weight=1 height=9"
    expect ask("a", "PIECE wall on=left {box}") == "ERR exists piece=wall"
    expect ask("a", "PIECE box on=left {box}") == "ERR in-use piece=wall winch=left"
    expect ask("a", "PIECE box on=spare {box}") == "ERR unknown winch=spare"
    expect ask("a", "PIECE box on=left,left {box}") == "ERR syntax left is named twice"
    expect ask("a", "PIECE box on=left {box} balance=0,0,1")
      == "ERR syntax balance has to be inside the piece"
    expect ask("a", "REMOVE winch left") == "ERR in-use piece=wall winch=left"
    expect ask("a", "REMOVE piece wall") == "OK"
    expect ask("a", "REMOVE piece wall") == "ERR unknown piece=wall"
    expect ask("a", "REMOVE winch left") == "OK"
    expect ask("a", "STATUS") == "OK 1\nwinch right capacity=250.0"
  })
}

test "a cue is loaded only if its pieces can hang where it puts them" with scenarios {
  with_server(() => {
    hang_wall_on_left_and_right()
    expect ask("a", "CUE out wall to=9 time=12 wait=0.5") == "OK"
    expect ask("a", "CUE high wall to=14") == "ERR grid piece=wall"
    expect ask("a", "CUE lost wall to=9; moon to=3") == "ERR unknown piece=moon"
    expect ask("a", "CUE torn wall to=9; wall to=3") == "ERR syntax wall is named twice"
    expect ask("a", "CUE torn wall to=left:9,left:3") == "ERR syntax left is named twice"
    expect ask("a", "CUE odd wall to=9;") == "ERR syntax a piece is missing beside a ';'"
    expect ask("a", "CUE odd wall to=left:9,3").starts_with("ERR syntax write each rope's height")
    expect ask("a", "CUE snap wall to=1 time=1").starts_with("ERR syntax time takes numbers from 2")
    expect ask("a", "REMOVE cue high") == "ERR unknown cue=high"
    expect ask("a", "REMOVE cue out") == "OK"
    expect ask("a", "REMOVE cue out") == "ERR unknown cue=out"
  })
}

test "a cue isn't loaded if a rope would lean too far where it ends" with scenarios {
  with_server(() => {
    expect ask("a", "WINCH a at=-8,0,18 capacity=500 speed=1") == "OK"
    expect ask("a", "WINCH b at=8,0,18 capacity=500 speed=1") == "OK"
    expect ask("a", "PIECE span on=a,b size=16,0.3,0.3 weight=300 height=12") == "OK"
    expect ask("a", "CUE rake span to=a:10,b:16") == "ERR lean piece=span winch=b"
    expect ask("a", "CUE rake span to=a:2,b:8") == "OK"
    expect ask("a", "CHECK rake").starts_with("OK 4\n")
  })
}

test "CHECK reports a cue's speeds and loads, and moves nothing" with scenarios {
  with_server(() => {
    hang_wall_on_left_and_right()
    before = ask("a", "STATUS")
    expect ask("a", "CUE out wall to=9") == "OK"
    expect ask("a", "CHECK out") == """
      OK 4
      cue out time=10.000
      move wall height=9.000 lowest=9.000 tilt=0.0,0.0 wait=0.000 time=10.000
      rope left speed=1.000 load=165.3 capacity=250.0
      rope right speed=1.000 load=165.3 capacity=250.0
      """
    expect ask("a", "STATUS") == before

    expect ask("a", "CHECK out in") == "ERR unknown cue=in"
    expect ask("a", "CHECK" + " out".repeat(101)) == "ERR full cues=100"
    expect ask("a", "REMOVE piece wall") == "OK"
    expect ask("a", "CHECK out") == "ERR unknown piece=wall cue=out"
  })
}

test "an operator holds a cue to its end" with scenarios {
  with_server(() => {
    start_wall_on_left_and_right()
    expect ask("op", "STATUS").starts_with("OK 4\nrunning out elapsed=2.")
    expect hold_for("op", 8s) == "held=yes running=0"
    expect wall_status() == "piece wall height=9.000 lowest=9.000 tilt=0.0,0.0"
  })
}

test "a piece and an idle winch are kept apart, whichever comes to the other" with scenarios {
  with_server(() => {
    rating = "capacity=500 speed=1"
    expect ask("op", "WINCH l at=-4,5,18 {rating}\nWINCH r at=4,5,18 {rating}") == "OK\nOK"
    expect ask("op", "PIECE wall on=l,r size=10,0.2,5 weight=300 height=0") == "OK"
    expect ask("op", "WINCH in at=0,5,3 {rating}") == "ERR clash piece=wall winch=in time=0.0"
    expect ask("op", "WINCH low at=0,5,9 {rating}\nCUE out wall to=12") == "OK\nOK"
    expect ask("op", "CHECK out") == "ERR clash piece=wall winch=low time=4.5 cue=out"
    expect ask("op", "REMOVE winch low") == "OK"
    _ = hold_for("op", 100ms)
    expect ask("op", "GO out") == "OK"
    expect ask("rigger", "WINCH low at=0,5,9 {rating}") == "ERR clash piece=wall winch=low time=0.0"
    expect hold_for("op", 1s) == "held=yes running=1"
  })
}

test "fixed things are placed, listed in order and taken away" with scenarios {
  with_server(() => {
    hang_wall_on_l_and_r()
    box = "at=20,20 size=1,1,2 height=9"
    expect ask("a", "FIXED c {box}\nFIXED l {box}\nFIXED b {box}") == "OK\nOK\nOK"
    expect ask("a", "WINCH b at=20,20,10 capacity=9 speed=1") == "OK"
    expect ask("a", "FIXED wall at=20,20 size=1,1,1 height=0") == "ERR exists piece=wall"
    expect ask("a", "FIXED c {box}") == "ERR exists fixed=c"
    expect ask("a", "PIECE c on=b size=1,1,1 weight=1 height=0") == "ERR exists fixed=c"
    expect ask("a", "PIECE d on=b size=1,1,1 weight=1 height=0")
      == "ERR clash piece=d with=c rope=b time=0.0"
    expect ask("a", "FIXED d size=1,1,1 height=0") == "ERR syntax at is missing"
    expect ask("a", "FIXED d {box} clear=5.001")
      .starts_with("ERR syntax clear takes numbers from 0 to 5,")
    expect ask("a", "FIXED d {box} platform=1") == "ERR syntax platform takes yes or no"
    expect ask("a", "REMOVE piece c") == "ERR unknown piece=c"
    expect ask("a", "REMOVE fixed wall") == "ERR unknown fixed=wall"
    expect ask("a", "REMOVE fixed c") == "OK"
    expect ask("a", "STATUS").lines()[4..] == [
      "winch b capacity=9.0",
      "fixed l height=9.000 top=11.000",
      "fixed b height=9.000 top=11.000",
    ]

    replies = ask("a", List.filled_by(255, i => "FIXED {i} {box}").join("\n"))
    expect replies == "OK\n".repeat(254) + "ERR full fixed=256"
  })
}

test "a fixed thing can't be placed where a running cue has yet to go" with scenarios {
  with_server(() => {
    hang_wall_on_l_and_r()
    request = "FIXED table at=0,5 size=2,1,0.8 height=0"
    _ = hold_for("op", 100ms)
    expect ask("op", "GO in") == "OK"
    expect ask("rigger", request) == "ERR clash piece=wall with=table clear=0.100 time=0.0"
    expect hold_for("op", 1s) == "held=yes running=1"
    expect ask("op", "RELEASE") == "OK" and ask("rigger", request) == "OK"
    _ = hold_for("op", 100ms)
    expect ask("op", "GO in").starts_with("ERR clash piece=wall with=table ")
  })
}

test "GAPS reports a cue's tight spots, and moves nothing" with scenarios {
  with_server(() => {
    hang_wall_on_l_and_r()
    expect ask("a", "FIXED bridge at=0,5.65 size=16,1,2 height=9") == "OK"
    before = ask("a", "STATUS")
    expect before.ends_with("\nfixed bridge height=9.000 top=11.000")
    for cues in ["in", "in out", "in ".repeat(101)] {
      refusal = ask("a", "CHECK {cues}")
      expect refusal.starts_with("ERR") and ask("a", "GAPS {cues}") == refusal
    }

    expect ask("a", "REMOVE fixed bridge\nFIXED bridge at=0,5.7 size=16,1,2 height=9") == "OK\nOK"
    expect ask("a", "GAPS in").starts_with("OK 1\ngap wall with=bridge distance=0.100 cue=in time=")
    expect ask("a", "STATUS") == before
  })
}

test "of a GO and a FIXED in its way that come at once, only one succeeds" with scenarios {
  with_server(() => {
    hang_wall_on_l_and_r()
    _ = hold_for("op", 100ms)
    requests = [("op", "GO in"), ("rigger", "FIXED table at=0,5 size=2,1,0.8 height=0")]
    replies = simulate(only: [], () => tasks.map(requests, ((who, line)) => {
      copy ask(who, line).first_bytes(9)
    }))

    expect replies.sorted() == ["ERR clash", "OK"]
  })
}

test "a piece that tips about one rope doesn't clash with what that rope misses" with scenarios {
  with_server(() => {
    hang_wall_on_l_r_and_moon_on_s()
    requests = """
      WINCH a at=-4,12,18 capacity=500 speed=1
      WINCH b at=4,12,18 capacity=500 speed=1
      WINCH c at=-4.3,12,18 capacity=500 speed=1
      PIECE bar on=a,b size=10,0.2,1 weight=300 height=6
      PIECE star on=c size=0.5,0.2,0.5 weight=5 height=12
      CUE dip bar to=a:6,b:4
      CUE tip bar to=a:6,b:8
      """
    expect ask("a", requests).count("OK") == 7
    expect ask("a", "CHECK dip tip").starts_with("OK 8\n")
    expect ask("a", "GAPS dip tip") == "OK 1\ngap bar with=star distance=0.050 cue=dip time=0.0"
  })
}

test "a piece that waits on a platform clashes with it only once it starts down" with scenarios {
  with_server(() => {
    hang_wall_on_l_r_and_moon_on_s()
    expect ask("op", "FIXED deck at=0,8 size=4,4,1 height=11 platform=yes") == "OK"
    expect ask("op", "CUE d moon to=11.8 wait=30 time=31") == "OK"
    clash = "ERR clash piece=moon with=deck time=30.0"
    expect ask("op", "CHECK d") == "{clash} cue=d" and ask("op", "GAPS d") == "{clash} cue=d"
    _ = hold_for("op", 100ms)
    expect ask("op", "GO d") == clash
    expect ask("op", "CUE d moon to=12.5 wait=30 time=31") == "OK"
    expect ask("op", "CHECK d").starts_with("OK 3\n")
  })
}

test "a winch that's too close to a running cue to judge isn't rigged, and the cue goes on"
    with scenarios {
  with_server(() => {
    hang_lid_on_a_and_b()
    _ = hold_for("op", 100ms)
    expect ask("op", "GO tip") == "OK"
    expect ask("rigger", "WINCH w at=0,0,101.001 capacity=500 speed=1")
      == "ERR too-close piece=lid winch=w"
    expect hold_for("op", 1s) == "held=yes running=1"
    status = ask("op", "STATUS")
    expect status.starts_with("OK 4\nrunning tip ") and not status.contains("winch w ")
  })
}

test "every fixed thing that a cue stays close to counts toward too-close" with scenarios {
  with_server(() => {
    hang_lid_on_a_and_b()
    rod = "size=0.001,0.001,1 height=101.002"
    expect ask("op", "FIXED p at=0,0 {rod}") == "OK"
      and ask("op", "CHECK tip").starts_with("OK 4\n")
    expect ask("op", "FIXED q at=1,0 {rod}") == "OK"
    for verb in ["CHECK", "GAPS"] {
      expect ask("op", "{verb} tip") == "ERR too-close piece=lid with=q cue=tip"
    }
  })
}

test "FIXED is refused for a taken name, then for a full stage, and then for a clash"
    with scenarios {
  with_server(() => {
    hang_wall_on_l_r_and_moon_on_s()
    requests = List.filled_by(256, i => "FIXED f{i} at=20,20 size=1,1,1 height=0")
    expect ask("a", requests.join("\n")).count("OK") == 256

    in_wall = "at=0,5 size=1,1,1 height=13"
    expect ask("a", "FIXED wall {in_wall}") == "ERR exists piece=wall"
    expect ask("a", "FIXED f0 {in_wall}") == "ERR exists fixed=f0"
    expect ask("a", "FIXED box {in_wall}") == "ERR full fixed=256"
    expect ask("a", "REMOVE fixed f0") == "OK"
    expect ask("a", "FIXED box {in_wall}") == "ERR clash piece=wall with=box time=0.0"
  })
}

type Interruption = silence | release | stop | hang_up | nonsense | fault | halt

test "whatever stops a cue, it takes a new GO to move again" with scenarios {
  with_server(() => {
    start_wall_on_left_and_right()
    match each(Interruption.all) {
      :silence => wait(400ms)
      :release => expect ask("op", "RELEASE") == "OK"
      :stop => expect ask("other", "STOP now") == "OK"
      :fault => expect ask("other", "FAULT left\nRESET left") == "OK\nOK"
      :halt => expect ask("other", "HALT wall") == "OK"
      :hang_up => close("op")
      :nonsense => {
        expect ask("op", "DANCE") == "ERR unknown-command"
        close("op")
      }
    }

    expect not is_wall_moving()
    stopped_at = wall_status()
    expect ask("op", "GO out") == "ERR no-hold"
    expect hold_for("op", 1s) == "held=yes running=0"
    expect wall_status() == stopped_at
    expect ask("op", "GO out") == "OK" and is_wall_moving()
  })
}

test "a STOP ends everyone's hold, and no earlier stamp counts" with scenarios {
  with_server(() => {
    hang_wall_on_left_and_right()
    expect ask("op", "CUE out wall to=9") == "OK"
    held = ask("op", "HOLD {stamp_in(ask("op", "HOLD"))}")
    expect held.contains("held=yes") and ask("other", "STOP") == "OK"
    expect ask("op", "GO out") == "ERR no-hold"

    stale = ask("op", "HOLD {stamp_in(held)}")
    expect stale.contains("held=no") and ask("op", "GO out") == "ERR no-hold"
    expect ask("op", "HOLD {stamp_in(stale)}").contains("held=yes")
    expect ask("op", "GO out") == "OK" and is_wall_moving()
  })
}

test "a piece that lands on something leaves that rope slack" with scenarios {
  with_server(() => {
    start_wall_on_left_and_right()
    _ = hold_for("op", 8s)
    expect ask("op", "OBSTRUCT right 7.5\nCUE in wall to=0\nGO in") == "OK\nOK\nOK"
    expect hold_for("op", 3s) == "held=yes running=0"
    expect ask("op", "STATUS") == """
      OK 3
      piece wall height=7.500 lowest=7.500 tilt=0.0,0.0
      winch left capacity=250.0 piece=wall height=7.500 load=150.0
      winch right capacity=250.0 piece=wall height=7.500 load=0.0 fault=slack
      """

    expect ask("op", "GO in") == "ERR faulted winch=right"
    expect ask("op", "CLEAR right") == "OK"
    expect ask("op", "STATUS").ends_with("height=7.500 load=150.0 fault=slack")
    _ = hold_for("op", 100ms)
    expect ask("op", "RESET right\nGO in") == "OK\nOK"
    expect is_wall_moving()
  })
}

// Runs a cue for the wall until it ends. Returns the winches' lines of STATUS, from their heights
// on, and the faults that the watcher is told of.
fn send_wall_to(target: Str) -> (List<Text>, List<Text>) {
  _ = news()
  _ = hold_for("op", 100ms)
  expect ask("op", "CUE c wall to={target}\nGO c") == "OK\nOK"
  expect hold_for("op", 4s) == "held=yes running=0"
  winches = ask("op", "STATUS").lines().filter_map(line => copy try line.cut_text("=wall ").1)
  (winches, news().filter_map(line => copy try line.strip_prefix("EVENT fault ")))
}

test "a wall that rests on two obstacles has a fault at each end that starts down" with scenarios {
  (height, target, has_right_fault) = each(
    ("11.000", "l:9,r:10", true),
    ("11.900", "l:9,r:10", true),
    ("11.000", "l:10,r:11.5", false),
  )
  with_server(() => {
    hang_wall_on_l_r_and_moon_on_s()
    expect ask("watcher", "WATCH") == "OK"
    expect ask("op", "OBSTRUCT l {height}\nOBSTRUCT r {height}") == "OK\nOK"
    _ = send_wall_to("9")
    expect ask("op", "RESET l\nRESET r") == "OK\nOK"

    slack = "height={height} load=0.0 fault=slack"
    (winches, faults) = send_wall_to(target)
    if has_right_fault {
      expect winches == [slack, slack] and faults == ["l kind=slack", "r kind=slack"]
    } else {
      expect winches == [slack, "height={height} load=150.0"] and faults == ["l kind=slack"]
    }
  })
}

test "ropes that meet their obstacles together at different speeds each have a fault"
    with scenarios {
  (left, right, target, expected) = each(
    ("11.000", "11.500", "l:9,r:10.5", "l kind=slack; r kind=slack"),
    ("11.000", "11.498", "l:9,r:10.5", "l kind=slack"),
    ("12.400", "12.200", "l:12.8,r:12.4", "l kind=snag; r kind=snag"),
  )
  with_server(() => {
    hang_wall_on_l_r_and_moon_on_s()
    expect ask("watcher", "WATCH") == "OK"
    expect ask("op", "OBSTRUCT l {left}\nOBSTRUCT r {right}") == "OK\nOK"
    (winches, faults) = send_wall_to(target)
    expect faults.join("; ") == expected and winches[0].starts_with("height={left}")
    expect winches[1].starts_with("height={right}") == (faults.size == 2)
  })
}

test "a second FAULT or RESET of a winch changes nothing, and makes no event" with scenarios {
  with_server(() => {
    hang_wall_on_l_r_and_moon_on_s()
    expect ask("watcher", "WATCH") == "OK"
    expect ask("op", "FAULT l\nFAULT l\nRESET l\nRESET l") == "OK\nOK\nOK\nOK"
    expect news() == ["EVENT fault l kind=tripped", "EVENT reset l"]

    _ = hold_for("op", 100ms)
    expect ask("op", "OBSTRUCT s 11\nGO both") == "OK\nOK"
    expect hold_for("op", 2s) == "held=yes running=0"
    expect news().last() == "EVENT stopped both reason=fault"
    expect ask("op", "FAULT s") == "OK" and news().is_empty()
    expect ask("op", "STATUS").ends_with("piece=moon height=11.000 load=0.0 fault=slack")
  })
}

test "an obstacle goes when its piece is taken down" with scenarios {
  with_server(() => {
    hang_wall_on_l_r_and_moon_on_s()
    expect ask("op", "OBSTRUCT s 11\nREMOVE piece moon") == "OK\nOK"
    expect ask("op", "PIECE moon on=s size=2,0.2,2 weight=25 height=12") == "OK"
    expect_end_at(watch_cue_for("both", 1s), 7s)
    expect news().last() == "EVENT done both" and heights() == [11.0, 6.0]
    expect not ask("op", "STATUS").contains("fault")
  })
}

test "a watcher follows a cue from its start to its end" with scenarios {
  with_server(() => {
    expect ask("watcher", "WATCH") == "OK"
    start_wall_on_left_and_right()
    _ = hold_for("op", 9s)
    lines = news()
    expect lines[0] == "EVENT started out" and 95 <= lines.size <= 102
    expect lines[1..lines.size - 1].all(line => line.starts_with("EVENT piece wall height="))
    expect lines[1..lines.size - 1].is_sorted()
    expect lines.last_items(2) == [
      "EVENT piece wall height=9.000 lowest=9.000 tilt=0.0,0.0 loads=left:150.0,right:150.0",
      "EVENT done out",
    ]

    wait(2h)
    expect ask("watcher", "FAULT left") == "OK\nEVENT fault left kind=tripped"
    expect ask("watcher", "RESET left") == "OK\nEVENT reset left"
  })
}

test "a watcher is told why a cue stopped" with scenarios {
  (request, expected) = each(
    ("STATUS", "EVENT stopped out reason=hold-lapsed"),
    ("RELEASE", "EVENT stopped out reason=released"),
    ("STOP", "EVENT stopped out reason=stop"),
    ("HALT wall", "EVENT halted wall cue=out; EVENT stopped out reason=halt"),
    ("FAULT left", "EVENT fault left kind=tripped; EVENT stopped out reason=fault"),
    ("OBSTRUCT left 2", "EVENT fault left kind=snag; EVENT stopped out reason=fault"),
  )
  with_server(() => {
    expect ask("watcher", "WATCH") == "OK"
    start_wall_on_left_and_right()
    _ = ask("op", request)
    wait(1s)
    expect news()[1..].filter(line => not line.starts_with("EVENT piece")).join("; ") == expected
  })
}

test "a halted piece stays where it is, and its cue is done when the rest is" with scenarios {
  with_server(() => {
    hang_wall_on_l_r_and_moon_on_s()
    started = watch_cue_for("in", 2s)
    expect ask("other", "HALT moon") == "OK"
    hold_until(started, 3s)
    status = ask("other", "STATUS")
    expect status.lines()[1].words().list() is ["running", "in", _, "time=4.000"]
    expect not status.contains("fault")
    expect_end_at(started, 4s)
    [wall, moon] = heights() else panic("there are two pieces")
    expect wall == 9.0 and moon.is_near(10.714, 0.002)
    expect ask("other", "CHECK in").count("\nmove ") == 2

    lines = news()
    last = lines.find_last_where(line => line.starts_with("EVENT piece moon")) else panic("no moon")
    expect lines[last..last + 2] == [
      "EVENT piece moon height={moon} lowest={moon} tilt=0.0,0.0 loads=s:25.0",
      "EVENT halted moon cue=in",
    ]
    expect lines.last() == "EVENT done in"
  })
}

test "a halted piece is free for another cue, and the rest keep their time" with scenarios {
  with_server(() => {
    hang_wall_on_l_r_and_moon_on_s()
    started = watch_cue_for("both", 1s)
    expect ask("other", "HALT moon") == "OK"
    expect ask("op", "GO both\nCUE up moon to=13\nGO up")
      == "ERR busy piece=wall running=both\nOK\nOK"
    expect_end_at(started, 7s)
    expect heights() == [11.0, 13.0]
  })
}

test "a piece that's halted while it waits never leaves" with scenarios {
  with_server(() => {
    hang_wall_on_l_r_and_moon_on_s()
    expect ask("op", "CUE late wall to=9; moon to=10 wait=3") == "OK"
    started = watch_cue_for("late", 1s)
    expect ask("other", "HALT moon now") == "OK"
    expect_end_at(started, 4s)
    expect news().last() == "EVENT done late"
    _ = hold_for("op", 3s)
    expect heights() == [9.0, 12.0]
  })
}

test "the rest of a cue ignores a halted piece's fault, and still needs its hold" with scenarios {
  with_server(() => {
    hang_wall_on_l_r_and_moon_on_s()
    started = watch_cue_for("both", 1s)
    expect ask("other", "HALT moon\nFAULT s") == "OK\nOK"
    hold_until(started, 2s)
    expect ask("op", "RELEASE") == "OK"
    expect heights() is [wall, moon] and wall == 11.75 and moon.is_near(11.5, 0.002)
    expect news().last() == "EVENT stopped both reason=released"
  })
}

test "halting the last piece that's on its way ends the cue, and not the hold" with scenarios {
  with_server(() => {
    hang_wall_on_l_r_and_moon_on_s()
    _ = watch_cue_for("in", 5s)
    expect ask("other", "HALT moon") == "OK"
    expect hold_for("op", 0s) == "held=yes running=0"
    expect news().last_items(3) == [
      "EVENT halted moon cue=in",
      "EVENT piece wall height=9.000 lowest=9.000 tilt=0.0,0.0 loads=l:150.0,r:150.0",
      "EVENT stopped in reason=halt",
    ]
  })
}

test "HALT takes any hung piece, and changes nothing if that's still" with scenarios {
  with_server(() => {
    hang_wall_on_l_r_and_moon_on_s()
    expect ask("watcher", "FIXED deck at=0,0 size=1,1,1 height=0\nWATCH") == "OK\nOK"
    before = ask("a", "STATUS")
    expect ask("a", "HALT moon") == "OK"
    for name in ["sun", "s", "deck", "in"] {
      expect ask("a", "HALT {name}") == "ERR unknown piece={name}"
    }

    expect ask("a", "HALT") == "ERR syntax write HALT piece"
    expect news().is_empty() and ask("a", "STATUS") == before
  })
}

test "HALT takes just the word after it, which has to be a name" with scenarios {
  with_server(() => {
    hang_wall_on_l_r_and_moon_on_s()
    started = watch_cue_for("in", 1s)
    expect ask("other", "HALT moon, now") == bad_name
    hold_until(started, 2s)
    expect ask("other", "HALT moon wall") == "OK"
    expect_end_at(started, 4s)
    expect heights() is [wall, moon] and wall == 9.0 and moon.is_near(10.714, 0.002)
    expect news().filter(line => not line.starts_with("EVENT piece"))
      == ["EVENT started in", "EVENT halted moon cue=in", "EVENT done in"]
  })
}

test "RELEASE is obeyed whatever words follow it" with scenarios {
  with_server(() => {
    hang_wall_on_l_r_and_moon_on_s()
    _ = watch_cue_for("in", 1s)
    expect ask("op", "RELEASE now please") == "OK"
    expect news().last() == "EVENT stopped in reason=released"
  })
}

test "two HALTs and a GO that come at once leave moving only what was halted first" with scenarios {
  with_server(() => {
    hang_wall_on_l_r_and_moon_on_s()
    expect ask("watcher", "WATCH") == "OK"
    _ = hold_for("op", 100ms)
    requests = [("op", "GO in"), ("a", "HALT wall"), ("b", "HALT moon")]
    replies = simulate(only: [], () => tasks.map(requests, ((who, line)) => ask(who, line)))
    expect replies == ["OK", "OK", "OK"]

    before = heights()
    _ = hold_for("op", 1s)
    (after, lines) = (heights(), news())
    for i, name in ["wall", "moon"] {
      expect (after[i] == before[i]) == lines.has("EVENT halted {name} cue=in")
    }

    expect (after == before) == (lines.last() == "EVENT stopped in reason=halt")
  })
}

// Each start makes 4 KB of news, which "watcher" doesn't read. Its connection holds 64 KB.
fn leave_watcher_behind(starts: Int) {
  winches = List.filled_by(100, i => "{i}".pad_start(32, 'w'))
  _ = ask("rigger", winches.map(name => "WINCH {name} at=0,9,18 capacity=9 speed=1").join("\n"))
  expect ask("rigger", "PIECE lid on={winches.join(",")} size=1,1,1 weight=9 height=0") == "OK"
  expect ask("rigger", "CUE lift lid to=9") == "OK" and ask("watcher", "WATCH") == "OK"
  _ = hold_for("rigger", 100ms)
  start_and_stop = "GO lift\nFAULT {winches[0]}\nRESET {winches[0]}\n"
  expect ask("rigger", start_and_stop.repeat(starts)).count("OK") == 3 * starts
}

// It reads no more than has already arrived.
fn send_and_leave(connection: Str, line: Str) -> Text {
  scenarios.write_bytes_until(connection, "{line}\n", 0s, _ => true).bytes().utf8_lossy()
}

test "a watcher who isn't reading can still STOP" with scenarios {
  with_server(() => {
    leave_watcher_behind(150)
    start_wall_on_left_and_right()
    _ = send_and_leave("watcher", "STOP")
    expect hold_for("op", 100ms) == "held=yes running=0"
  })
}

test "however far behind a watcher is, its requests act at once, and it's sent everything whole"
    with scenarios {
  set_time_limit(120s)
  (starts, absence) = each((1, 0s), (20, 0s), (150, 0s), (150, 2h))
  request = each("STOP", "FAULT left")
  (last, last_reply) = each(
    ("GO out", "ERR no-hold"),
    ("DANCE", "ERR unknown-command"),
    ("x".repeat(40_000), "ERR line-too-long"),
  )
  with_server(() => {
    leave_watcher_behind(starts)
    close("rigger")  // An hour of silence would close it anyway.
    wait(absence)
    start_wall_on_left_and_right()
    listing = ask("rigger", "CHECK lift")
    var received = send_and_leave("watcher", "CHECK lift\n{request}\n{last}")
    expect hold_for("op", 100ms) == "held=yes running=0"

    received.add(write_bytes("watcher", "", 1s).bytes().utf8_lossy())
    replies = received.lines().filter(line => not line.starts_with("EVENT "))
    expect replies.join("\n") == "{listing}\nOK\n{last_reply}" and received.contains(listing)
    if last == "GO out" {
      expect received.count("EVENT stopped lift reason=fault\n") == starts
    }
  })
}

test "signals that were held up on the way, or sent blind, don't count" with scenarios {
  with_server(() => {
    start_wall_on_left_and_right()
    stamp = stamp_in(ask("op", "HOLD"))
    wait(1s)
    expect ask("op", "HOLD {stamp}\nGO out").ends_with("held=no running=0\nERR no-hold")

    expect hold_for("op", 100ms) == "held=yes running=0"
    expect ask("op", "GO out") == "OK"
    for _ in 0..5 { _ = ask("op", "HOLD {stamp}") }
    expect not is_wall_moving()
  })
}

test "another connection can't let go of a cue, or hold it with its operator's stamp"
    with scenarios {
  with_server(() => {
    start_wall_on_left_and_right()
    expect ask("other", "RELEASE") == "OK"
    close("other")
    expect hold_for("op", 100ms) == "held=yes running=1"

    stamp = stamp_in(ask("op", "HOLD"))
    expect ask("other", "HOLD {stamp}").ends_with("held=no running=0")
    expect hold_for("other", 300ms) == "held=yes running=0"
    expect not is_wall_moving()
  })
}

test "a fault and a GO that come at once leave the piece still" with scenarios {
  with_server(() => {
    hang_wall_on_left_and_right()
    expect ask("op", "CUE out wall to=9") == "OK"
    _ = hold_for("op", 100ms)
    requests = [("op", "GO out"), ("rigger", "FAULT left")]
    replies = simulate(only: [], () => tasks.map(requests, ((who, line)) => ask(who, line)))
    expect replies[0] is "OK" | "ERR faulted winch=left" and replies[1] == "OK"
    expect hold_for("op", 1s) == "held=yes running=0"
    expect wall_status() == "piece wall height=0.000 lowest=0.000 tilt=0.0,0.0"
  })
}

test "a STOP, a HOLD and a GO that come at once leave the piece still" with scenarios {
  with_server(() => {
    hang_wall_on_left_and_right()
    expect ask("op", "CUE out wall to=9") == "OK"
    stamp = stamp_in(ask("op", "HOLD {stamp_in(ask("op", "HOLD"))}"))
    requests = [("op", "HOLD {stamp}\nGO out"), ("rigger", "STOP")]
    replies = simulate(only: [], () => tasks.map(requests, ((who, line)) => ask(who, line)))
    expect replies[1] == "OK" and hold_for("op", 100ms) == "held=yes running=0"
    expect not is_wall_moving()
  })
}

test "of two operators whose cues would meet, only one gets to go" with scenarios {
  with_server(() => {
    hang_wall_on_left_and_right()
    expect ask("a", "WINCH top at=0,2,18 capacity=99 speed=1") == "OK"
    expect ask("a", "PIECE moon on=top size=1,1,1 weight=9 height=12") == "OK"
    expect ask("a", "CUE c0 wall to=4\nCUE c1 moon to=8") == "OK\nOK"
    replies = simulate(only: [], () => tasks.map_index(2, i => {
      _ = hold_for("op{i}", 100ms)
      copy ask("op{i}", "GO c{i}").first_bytes(9)
    }))

    expect replies.sorted() == ["ERR clash", "OK"]
  })
}

test "clients share the winches" with scenarios {
  with_server(() => {
    expect ask("a", "# the rig\n\nWINCH left at=-4,2,18 capacity=250 speed=1.2 # new") == "OK"
    expect ask("b", "winch left at=0,0,18 capacity=1 speed=1") == "ERR exists winch=left"
    expect ask("b", "STATUS") == "OK 1\nwinch left capacity=250.0"
  })
}

test "a malformed request is explained" with scenarios {
  with_server(() => {
    expect ask("a", "WINCH") == "ERR syntax write WINCH name at=x,y,z capacity=kg speed=m/s"
    expect ask("a", "WINCH w at=0,0 capacity=1 speed=1") == "ERR syntax at takes 3 numbers"
    expect ask("a", "WINCH w at=0,0,9 speed=1") == "ERR syntax capacity is missing"
    expect ask("a", "WINCH w speed=1 speed=2") == "ERR syntax speed is given twice"
    expect ask("a", "WINCH w speed") == "ERR syntax speed needs a value"
    expect ask("a", "WINCH w sped=1") == "ERR syntax the fields are at, capacity, speed"
    expect ask("a", "WINCH w=1 at=0,0,9 capacity=1 speed=1").starts_with("ERR syntax a name is")
    for speed in ["0", "-1", "5.001", "0.0015", "NaN", "", "99999999999999999999"] {
      expect ask("a", "WINCH w at=0,0,9 capacity=1 speed={speed}")
        == "ERR syntax speed takes numbers from 0.001 to 5, with at most 3 decimals"
    }

    expect ask("a", "STATUS") == "OK 0"
  })
}

test "a name has at most 32 letters, and case matters in every word but the first" with scenarios {
  with_server(() => {
    hang_wall_on_l_r_and_moon_on_s()
    expect ask("a", "WINCH {"w".repeat(33)} at=9,9,18 capacity=500 speed=1") == bad_name
    expect ask("a", "HALT Moon") == "ERR unknown piece=Moon"
    expect ask("a", "REMOVE PIECE moon") == "ERR syntax write REMOVE winch|piece|fixed|cue name"
    expect ask("a", "remove piece moon") == "OK"
  })
}

test "a line that isn't a request closes the connection" with scenarios {
  with_server(() => {
    reply = write_bytes("a", "DANCE\nSTATUS\n", 1s)
    expect reply.bytes() == "ERR unknown-command\n" and reply.is_closed()
    expect ask("b", "x".repeat(40_000)) == "ERR line-too-long"
  })
}

test "of clients that add the same winch at once, only one succeeds" with scenarios {
  with_server(() => {
    request = "WINCH w at=0,0,9 capacity=1 speed=1"
    replies = simulate(only: [], () => tasks.map_index(3, i => ask("client-{i}", request)))
    expect replies.sorted() == ["ERR exists winch=w", "ERR exists winch=w", "OK"]
  })
}

test "a shutdown doesn't wait for an idle client, a watcher or a cue" with scenarios {
  with_server(() => {
    expect ask("a", "STATUS") == "OK 0" and ask("watcher", "WATCH") == "OK"
    if each(false, true) { leave_watcher_behind(150) }
    start_wall_on_left_and_right()
    since = checkpoint()
    send_sigterm()
    expect since.exit_codes() == [0]
    expect checkpoint().at - since.at < 1000
  })
}
