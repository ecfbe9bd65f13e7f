// HALT takes one piece out of its cue.
import tasks
import server/scenarios
import ./client {
  ask, bad_name, expect_end_at, heights, hold_for, hold_until, news, watch_cue_for, with_server,
}
import ./stages { hang_wall_on_l_r_and_moon_on_s }

test "a halted piece stays where it is, and its cue is done when the rest is" with scenarios {
  with_server(() => {
    hang_wall_on_l_r_and_moon_on_s()
    started = watch_cue_for("in", 2s)
    expect ask("other", "HALT moon") == "OK"
    hold_until(started, 3s)
    status = ask("other", "STATUS")
    expect status.lines()[1].words().list() is ["running", "in", _, "time=4.000"]
    expect not status.contains("fault")
    expect_end_at(started, 4s)
    [wall, moon] = heights() else panic("there are two pieces")
    expect wall == 9.0 and moon.is_near(10.714, 0.002)
    expect ask("other", "CHECK in").count("\nmove ") == 2

    lines = news()
    last = lines.find_last_where(line => line.starts_with("EVENT piece moon")) else panic("no moon")
    expect lines[last..last + 2] == [
      "EVENT piece moon height={moon} lowest={moon} tilt=0.0,0.0 loads=s:25.0",
      "EVENT halted moon cue=in",
    ]
    expect lines.last() == "EVENT done in"
  })
}

test "a halted piece is free for another cue, and the rest keep their time" with scenarios {
  with_server(() => {
    hang_wall_on_l_r_and_moon_on_s()
    started = watch_cue_for("both", 1s)
    expect ask("other", "HALT moon") == "OK"
    expect ask("op", "GO both\nCUE up moon to=13\nGO up")
      == "ERR busy piece=wall running=both\nOK\nOK"
    expect_end_at(started, 7s)
    expect heights() == [11.0, 13.0]
  })
}

test "a piece that's halted while it waits never leaves" with scenarios {
  with_server(() => {
    hang_wall_on_l_r_and_moon_on_s()
    expect ask("op", "CUE late wall to=9; moon to=10 wait=3") == "OK"
    started = watch_cue_for("late", 1s)
    expect ask("other", "HALT moon now") == "OK"
    expect_end_at(started, 4s)
    expect news().last() == "EVENT done late"
    _ = hold_for("op", 3s)
    expect heights() == [9.0, 12.0]
  })
}

test "the rest of a cue ignores a halted piece's fault, and still needs its hold" with scenarios {
  with_server(() => {
    hang_wall_on_l_r_and_moon_on_s()
    started = watch_cue_for("both", 1s)
    expect ask("other", "HALT moon\nFAULT s") == "OK\nOK"
    hold_until(started, 2s)
    expect ask("op", "RELEASE") == "OK"
    expect heights() is [wall, moon] and wall == 11.75 and moon.is_near(11.5, 0.002)
    expect news().last() == "EVENT stopped both reason=released"
  })
}

test "halting the last piece that's on its way ends the cue, and not the hold" with scenarios {
  with_server(() => {
    hang_wall_on_l_r_and_moon_on_s()
    _ = watch_cue_for("in", 5s)
    expect ask("other", "HALT moon") == "OK"
    expect hold_for("op", 0s) == "held=yes running=0"
    expect news().last_items(3) == [
      "EVENT halted moon cue=in",
      "EVENT piece wall height=9.000 lowest=9.000 tilt=0.0,0.0 loads=l:150.0,r:150.0",
      "EVENT stopped in reason=halt",
    ]
  })
}

test "HALT takes any hung piece, and changes nothing if that's still" with scenarios {
  with_server(() => {
    hang_wall_on_l_r_and_moon_on_s()
    expect ask("watcher", "FIXED deck at=0,0 size=1,1,1 height=0\nWATCH") == "OK\nOK"
    before = ask("a", "STATUS")
    expect ask("a", "HALT moon") == "OK"
    for name in ["sun", "s", "deck", "in"] {
      expect ask("a", "HALT {name}") == "ERR unknown piece={name}"
    }

    expect ask("a", "HALT") == "ERR syntax write HALT piece"
    expect news().is_empty() and ask("a", "STATUS") == before
  })
}

test "HALT takes just the word after it, which has to be a name" with scenarios {
  with_server(() => {
    hang_wall_on_l_r_and_moon_on_s()
    started = watch_cue_for("in", 1s)
    expect ask("other", "HALT moon, now") == bad_name
    hold_until(started, 2s)
    expect ask("other", "HALT moon wall") == "OK"
    expect_end_at(started, 4s)
    expect heights() is [wall, moon] and wall == 9.0 and moon.is_near(10.714, 0.002)
    expect news().filter(line => not line.starts_with("EVENT piece"))
      == ["EVENT started in", "EVENT halted moon cue=in", "EVENT done in"]
  })
}

test "two HALTs and a GO that come at once leave moving only what was halted first" with scenarios {
  with_server(() => {
    hang_wall_on_l_r_and_moon_on_s()
    expect ask("watcher", "WATCH") == "OK"
    _ = hold_for("op", 100ms)
    requests = [("op", "GO in"), ("a", "HALT wall"), ("b", "HALT moon")]
    replies = simulate(only: [], () => tasks.map(requests, ((who, line)) => ask(who, line)))
    expect replies == ["OK", "OK", "OK"]

    before = heights()
    _ = hold_for("op", 1s)
    (after, lines) = (heights(), news())
    for i, name in ["wall", "moon"] {
      expect (after[i] == before[i]) == lines.has("EVENT halted {name} cue=in")
    }

    expect (after == before) == (lines.last() == "EVENT stopped in reason=halt")
  })
}
