// Acts as a client in a scene. A scene runs the real main on a simulated network and clock, so a
// wait takes no time and a race can be repeated.
import server/scenarios { wait, write_bytes }
import ../main

pub fn with_server(scenario: fn()) {
  scenarios.run(main.main, settings: ["--port", "8090"], scenario)
}

// Sends a line on the named connection, which stays open, and returns the reply. It takes 100 ms.
pub fn ask(connection: Str, line: Str) -> Text {
  write_bytes(connection, "{line}\n", 1s).bytes().utf8_lossy().trim_end()
}

pub const bad_name = "ERR syntax a name is 1 to 32 letters, digits, '-', '_' or '.'"

// ## Holding

pub fn stamp_in(reply: Str) -> Text { reply.words().get(1) else panic("no stamp in {reply}") }

// Signals ten times a second, and returns the last reply without its stamp.
pub fn hold_for(connection: Str, time: Duration) -> Text {
  var reply = ask(connection, "HOLD")
  for _ in 0..time / 100ms { reply = ask(connection, "HOLD {stamp_in(reply)}") }
  reply.words().list()[2..].join(" ")
}

// Holds until `time` after the start, give or take a millisecond.
pub fn hold_until(started: MonotonicTime, time: Duration) {
  var reply = ask("op", "HOLD")
  while Clock.monotonic() - started < time - 120ms { reply = ask("op", "HOLD {stamp_in(reply)}") }
  wait(time - (Clock.monotonic() - started))
}

// Starts the cue and holds it for that long. Returns when it started.
pub fn watch_cue_for(cue: Str, time: Duration) -> MonotonicTime {
  expect ask("watcher", "WATCH") == "OK"
  _ = hold_for("op", 100ms)
  started = Clock.monotonic()
  expect ask("op", "GO {cue}") == "OK"
  hold_until(started, time)
  started
}

pub fn expect_end_at(started: MonotonicTime, time: Duration) {
  hold_until(started, time - 50ms)
  expect hold_for("op", 0s) == "held=yes running=1"
  expect hold_for("op", 0s) == "held=yes running=0"
}

// ## Looking at the stage

pub fn wall_status() -> Text {
  ask("reader", "STATUS").lines().first_where(line => line.starts_with("piece wall"))
    else panic("the wall is hung")
}

pub fn is_wall_moving() -> Bool { wall_status() != wall_status() }

pub fn heights() -> List<F64> {
  lines = ask("reader", "STATUS").lines().filter(line => line.starts_with("piece "))
  lines.join(" ").words().filter_map(word => word.strip_prefix("height=")?.to_float())
}

// Returns the lines that a watcher has been sent since it last looked.
pub fn news() -> List<Text> {
  write_bytes("watcher", "", 1s).bytes().utf8_lossy().lines().map(line => copy line)
}
