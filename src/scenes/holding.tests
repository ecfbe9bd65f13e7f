// Motion needs a fresh hold, and never resumes by itself.
import tasks
import server/scenarios { close, wait }
import ./client {
  ask, hold_for, is_wall_moving, news, stamp_in, wall_status, watch_cue_for, with_server,
}
import ./stages {
  hang_wall_on_l_r_and_moon_on_s, hang_wall_on_left_and_right, start_wall_on_left_and_right,
}

type Interruption = silence | release | stop | hang_up | nonsense | fault | halt

test "an operator holds a cue to its end" with scenarios {
  with_server(() => {
    start_wall_on_left_and_right()
    expect ask("op", "STATUS").starts_with("OK 4\nrunning out elapsed=2.")
    expect hold_for("op", 8s) == "held=yes running=0"
    expect wall_status() == "piece wall height=9.000 lowest=9.000 tilt=0.0,0.0"
  })
}

test "whatever stops a cue, it takes a new GO to move again" with scenarios {
  with_server(() => {
    start_wall_on_left_and_right()
    match each(Interruption.all) {
      :silence => wait(400ms)
      :release => expect ask("op", "RELEASE") == "OK"
      :stop => expect ask("other", "STOP now") == "OK"
      :fault => expect ask("other", "FAULT left\nRESET left") == "OK\nOK"
      :halt => expect ask("other", "HALT wall") == "OK"
      :hang_up => close("op")
      :nonsense => {
        expect ask("op", "DANCE") == "ERR unknown-command"
        close("op")
      }
    }

    expect not is_wall_moving()
    stopped_at = wall_status()
    expect ask("op", "GO out") == "ERR no-hold"
    expect hold_for("op", 1s) == "held=yes running=0"
    expect wall_status() == stopped_at
    expect ask("op", "GO out") == "OK" and is_wall_moving()
  })
}

test "RELEASE is obeyed whatever words follow it" with scenarios {
  with_server(() => {
    hang_wall_on_l_r_and_moon_on_s()
    _ = watch_cue_for("in", 1s)
    expect ask("op", "RELEASE now please") == "OK"
    expect news().last() == "EVENT stopped in reason=released"
  })
}

test "signals that were held up on the way, or sent blind, don't count" with scenarios {
  with_server(() => {
    start_wall_on_left_and_right()
    stamp = stamp_in(ask("op", "HOLD"))
    wait(1s)
    expect ask("op", "HOLD {stamp}\nGO out").ends_with("held=no running=0\nERR no-hold")

    expect hold_for("op", 100ms) == "held=yes running=0"
    expect ask("op", "GO out") == "OK"
    for _ in 0..5 { _ = ask("op", "HOLD {stamp}") }
    expect not is_wall_moving()
  })
}

test "another connection can't let go of a cue, or hold it with its operator's stamp"
    with scenarios {
  with_server(() => {
    start_wall_on_left_and_right()
    expect ask("other", "RELEASE") == "OK"
    close("other")
    expect hold_for("op", 100ms) == "held=yes running=1"

    stamp = stamp_in(ask("op", "HOLD"))
    expect ask("other", "HOLD {stamp}").ends_with("held=no running=0")
    expect hold_for("other", 300ms) == "held=yes running=0"
    expect not is_wall_moving()
  })
}

test "a STOP ends everyone's hold, and no earlier stamp counts" with scenarios {
  with_server(() => {
    hang_wall_on_left_and_right()
    expect ask("op", "CUE out wall to=9") == "OK"
    held = ask("op", "HOLD {stamp_in(ask("op", "HOLD"))}")
    expect held.contains("held=yes") and ask("other", "STOP") == "OK"
    expect ask("op", "GO out") == "ERR no-hold"

    stale = ask("op", "HOLD {stamp_in(held)}")
    expect stale.contains("held=no") and ask("op", "GO out") == "ERR no-hold"
    expect ask("op", "HOLD {stamp_in(stale)}").contains("held=yes")
    expect ask("op", "GO out") == "OK" and is_wall_moving()
  })
}

test "a STOP, a HOLD and a GO that come at once leave the piece still" with scenarios {
  with_server(() => {
    hang_wall_on_left_and_right()
    expect ask("op", "CUE out wall to=9") == "OK"
    stamp = stamp_in(ask("op", "HOLD {stamp_in(ask("op", "HOLD"))}"))
    requests = [("op", "HOLD {stamp}\nGO out"), ("rigger", "STOP")]
    replies = simulate(only: [], () => tasks.map(requests, ((who, line)) => ask(who, line)))
    expect replies[1] == "OK" and hold_for("op", 100ms) == "held=yes running=0"
    expect not is_wall_moving()
  })
}
