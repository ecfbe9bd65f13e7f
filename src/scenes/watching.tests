// What a watcher is sent, and what becomes of one that stops reading.
import server/scenarios { close, wait, write_bytes }
import ./client { ask, hold_for, news, with_server }
import ./stages { leave_watcher_behind, start_wall_on_left_and_right }

// It reads no more than has already arrived.
fn send_and_leave(connection: Str, line: Str) -> Text {
  scenarios.write_bytes_until(connection, "{line}\n", 0s, _ => true).bytes().utf8_lossy()
}

test "a watcher follows a cue from its start to its end" with scenarios {
  with_server(() => {
    expect ask("watcher", "WATCH") == "OK"
    start_wall_on_left_and_right()
    _ = hold_for("op", 9s)
    lines = news()
    expect lines[0] == "EVENT started out" and 95 <= lines.size <= 102
    expect lines[1..lines.size - 1].all(line => line.starts_with("EVENT piece wall height="))
    expect lines[1..lines.size - 1].is_sorted()
    expect lines.last_items(2) == [
      "EVENT piece wall height=9.000 lowest=9.000 tilt=0.0,0.0 loads=left:150.0,right:150.0",
      "EVENT done out",
    ]

    wait(2h)
    expect ask("watcher", "FAULT left") == "OK\nEVENT fault left kind=tripped"
    expect ask("watcher", "RESET left") == "OK\nEVENT reset left"
  })
}

test "a watcher is told why a cue stopped" with scenarios {
  (request, expected) = each(
    ("STATUS", "EVENT stopped out reason=hold-lapsed"),
    ("RELEASE", "EVENT stopped out reason=released"),
    ("STOP", "EVENT stopped out reason=stop"),
    ("HALT wall", "EVENT halted wall cue=out; EVENT stopped out reason=halt"),
    ("FAULT left", "EVENT fault left kind=tripped; EVENT stopped out reason=fault"),
    ("OBSTRUCT left 2", "EVENT fault left kind=snag; EVENT stopped out reason=fault"),
  )
  with_server(() => {
    expect ask("watcher", "WATCH") == "OK"
    start_wall_on_left_and_right()
    _ = ask("op", request)
    wait(1s)
    expect news()[1..].filter(line => not line.starts_with("EVENT piece")).join("; ") == expected
  })
}

test "a watcher who isn't reading can still STOP" with scenarios {
  with_server(() => {
    leave_watcher_behind(150)
    start_wall_on_left_and_right()
    _ = send_and_leave("watcher", "STOP")
    expect hold_for("op", 100ms) == "held=yes running=0"
  })
}

test "however far behind a watcher is, its requests act at once, and it's sent everything whole"
    with scenarios {
  set_time_limit(120s)
  (starts, absence) = each((1, 0s), (20, 0s), (150, 0s), (150, 2h))
  request = each("STOP", "FAULT left")
  (last, last_reply) = each(
    ("GO out", "ERR no-hold"),
    ("DANCE", "ERR unknown-command"),
    ("x".repeat(40_000), "ERR line-too-long"),
  )
  with_server(() => {
    leave_watcher_behind(starts)
    close("rigger")  // An hour of silence would close it anyway.
    wait(absence)
    start_wall_on_left_and_right()
    listing = ask("rigger", "CHECK lift")
    var received = send_and_leave("watcher", "CHECK lift\n{request}\n{last}")
    expect hold_for("op", 100ms) == "held=yes running=0"

    received.add(write_bytes("watcher", "", 1s).bytes().utf8_lossy())
    replies = received.lines().filter(line => not line.starts_with("EVENT "))
    expect replies.join("\n") == "{listing}\nOK\n{last_reply}" and received.contains(listing)
    if last == "GO out" {
      expect received.count("EVENT stopped lift reason=fault\n") == starts
    }
  })
}
