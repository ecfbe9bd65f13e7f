// Malformed requests, and shutting down. The scenes for each of the stage's rules are in scenes/.
import server/scenarios { checkpoint, send_sigterm, write_bytes }
import ./scenes/client { ask, bad_name, with_server }
import ./scenes/stages {
  hang_wall_on_l_r_and_moon_on_s, leave_watcher_behind, start_wall_on_left_and_right,
}

test "a malformed request is explained" with scenarios {
  with_server(() => {
    expect ask("a", "WINCH") == "ERR syntax write WINCH name at=x,y,z capacity=kg speed=m/s"
    expect ask("a", "WINCH w at=0,0 capacity=1 speed=1") == "ERR syntax at takes 3 numbers"
    expect ask("a", "WINCH w at=0,0,9 speed=1") == "ERR syntax capacity is missing"
    expect ask("a", "WINCH w speed=1 speed=2") == "ERR syntax speed is given twice"
    expect ask("a", "WINCH w speed") == "ERR syntax speed needs a value"
    expect ask("a", "WINCH w sped=1") == "ERR syntax the fields are at, capacity, speed"
    expect ask("a", "WINCH w=1 at=0,0,9 capacity=1 speed=1").starts_with("ERR syntax a name is")
    for speed in ["0", "-1", "5.001", "0.0015", "NaN", "", "99999999999999999999"] {
      expect ask("a", "WINCH w at=0,0,9 capacity=1 speed={speed}")
        == "ERR syntax speed takes numbers from 0.001 to 5, with at most 3 decimals"
    }

    expect ask("a", "STATUS") == "OK 0"
  })
}

test "a name has at most 32 letters, and case matters in every word but the first" with scenarios {
  with_server(() => {
    hang_wall_on_l_r_and_moon_on_s()
    expect ask("a", "WINCH {"w".repeat(33)} at=9,9,18 capacity=500 speed=1") == bad_name
    expect ask("a", "HALT Moon") == "ERR unknown piece=Moon"
    expect ask("a", "REMOVE PIECE moon") == "ERR syntax write REMOVE winch|piece|fixed|cue name"
    expect ask("a", "remove piece moon") == "OK"
  })
}

test "a line that isn't a request closes the connection" with scenarios {
  with_server(() => {
    reply = write_bytes("a", "DANCE\nSTATUS\n", 1s)
    expect reply.bytes() == "ERR unknown-command\n" and reply.is_closed()
    expect ask("b", "x".repeat(40_000)) == "ERR line-too-long"
  })
}

test "a shutdown doesn't wait for an idle client, a watcher or a cue" with scenarios {
  with_server(() => {
    expect ask("a", "STATUS") == "OK 0" and ask("watcher", "WATCH") == "OK"
    if each(false, true) { leave_watcher_behind(150) }
    start_wall_on_left_and_right()
    since = checkpoint()
    send_sigterm()
    expect since.exit_codes() == [0]
    expect checkpoint().at - since.at < 1000
  })
}
