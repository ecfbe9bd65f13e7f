// Winches that fail, and ropes that meet obstacles.
import tasks
import server/scenarios
import ./client {
  ask, expect_end_at, heights, hold_for, is_wall_moving, news, wall_status, watch_cue_for,
  with_server,
}
import ./stages {
  hang_wall_on_l_r_and_moon_on_s, hang_wall_on_left_and_right, start_wall_on_left_and_right,
}

// Runs a cue for the wall until it ends. Returns the winches' lines of STATUS, from their heights
// on, and the faults that the watcher is told of.
fn send_wall_to(target: Str) -> (List<Text>, List<Text>) {
  _ = news()
  _ = hold_for("op", 100ms)
  expect ask("op", "CUE c wall to={target}\nGO c") == "OK\nOK"
  expect hold_for("op", 4s) == "held=yes running=0"
  winches = ask("op", "STATUS").lines().filter_map(line => copy try line.cut_text("=wall ").1)
  (winches, news().filter_map(line => copy try line.strip_prefix("EVENT fault ")))
}

test "a second FAULT or RESET of a winch changes nothing, and makes no event" with scenarios {
  with_server(() => {
    hang_wall_on_l_r_and_moon_on_s()
    expect ask("watcher", "WATCH") == "OK"
    expect ask("op", "FAULT l\nFAULT l\nRESET l\nRESET l") == "OK\nOK\nOK\nOK"
    expect news() == ["EVENT fault l kind=tripped", "EVENT reset l"]

    _ = hold_for("op", 100ms)
    expect ask("op", "OBSTRUCT s 11\nGO both") == "OK\nOK"
    expect hold_for("op", 2s) == "held=yes running=0"
    expect news().last() == "EVENT stopped both reason=fault"
    expect ask("op", "FAULT s") == "OK" and news().is_empty()
    expect ask("op", "STATUS").ends_with("piece=moon height=11.000 load=0.0 fault=slack")
  })
}

test "a fault and a GO that come at once leave the piece still" with scenarios {
  with_server(() => {
    hang_wall_on_left_and_right()
    expect ask("op", "CUE out wall to=9") == "OK"
    _ = hold_for("op", 100ms)
    requests = [("op", "GO out"), ("rigger", "FAULT left")]
    replies = simulate(only: [], () => tasks.map(requests, ((who, line)) => ask(who, line)))
    expect replies[0] is "OK" | "ERR faulted winch=left" and replies[1] == "OK"
    expect hold_for("op", 1s) == "held=yes running=0"
    expect wall_status() == "piece wall height=0.000 lowest=0.000 tilt=0.0,0.0"
  })
}

test "a piece that lands on something leaves that rope slack" with scenarios {
  with_server(() => {
    start_wall_on_left_and_right()
    _ = hold_for("op", 8s)
    expect ask("op", "OBSTRUCT right 7.5\nCUE in wall to=0\nGO in") == "OK\nOK\nOK"
    expect hold_for("op", 3s) == "held=yes running=0"
    expect ask("op", "STATUS") == """
      OK 3
      piece wall height=7.500 lowest=7.500 tilt=0.0,0.0
      winch left capacity=250.0 piece=wall height=7.500 load=150.0
      winch right capacity=250.0 piece=wall height=7.500 load=0.0 fault=slack
      """

    expect ask("op", "GO in") == "ERR faulted winch=right"
    expect ask("op", "CLEAR right") == "OK"
    expect ask("op", "STATUS").ends_with("height=7.500 load=150.0 fault=slack")
    _ = hold_for("op", 100ms)
    expect ask("op", "RESET right\nGO in") == "OK\nOK"
    expect is_wall_moving()
  })
}

test "a wall that rests on two obstacles has a fault at each end that starts down" with scenarios {
  (height, target, has_right_fault) = each(
    ("11.000", "l:9,r:10", true),
    ("11.900", "l:9,r:10", true),
    ("11.000", "l:10,r:11.5", false),
  )
  with_server(() => {
    hang_wall_on_l_r_and_moon_on_s()
    expect ask("watcher", "WATCH") == "OK"
    expect ask("op", "OBSTRUCT l {height}\nOBSTRUCT r {height}") == "OK\nOK"
    _ = send_wall_to("9")
    expect ask("op", "RESET l\nRESET r") == "OK\nOK"

    slack = "height={height} load=0.0 fault=slack"
    (winches, faults) = send_wall_to(target)
    if has_right_fault {
      expect winches == [slack, slack] and faults == ["l kind=slack", "r kind=slack"]
    } else {
      expect winches == [slack, "height={height} load=150.0"] and faults == ["l kind=slack"]
    }
  })
}

test "ropes that meet their obstacles together at different speeds each have a fault"
    with scenarios {
  (left, right, target, expected) = each(
    ("11.000", "11.500", "l:9,r:10.5", "l kind=slack; r kind=slack"),
    ("11.000", "11.498", "l:9,r:10.5", "l kind=slack"),
    ("12.400", "12.200", "l:12.8,r:12.4", "l kind=snag; r kind=snag"),
  )
  with_server(() => {
    hang_wall_on_l_r_and_moon_on_s()
    expect ask("watcher", "WATCH") == "OK"
    expect ask("op", "OBSTRUCT l {left}\nOBSTRUCT r {right}") == "OK\nOK"
    (winches, faults) = send_wall_to(target)
    expect faults.join("; ") == expected and winches[0].starts_with("height={left}")
    expect winches[1].starts_with("height={right}") == (faults.size == 2)
  })
}

test "an obstacle goes when its piece is taken down" with scenarios {
  with_server(() => {
    hang_wall_on_l_r_and_moon_on_s()
    expect ask("op", "OBSTRUCT s 11\nREMOVE piece moon") == "OK\nOK"
    expect ask("op", "PIECE moon on=s size=2,0.2,2 weight=25 height=12") == "OK"
    expect_end_at(watch_cue_for("both", 1s), 7s)
    expect news().last() == "EVENT done both" and heights() == [11.0, 6.0]
    expect not ask("op", "STATUS").contains("fault")
  })
}
