// The stages that scenes begin with. Their names say which winches the scenes can use.
import ./client { ask, hold_for }

// The wall is on the floor. Its winches carry 250 kg, and left is the slower.
pub fn hang_wall_on_left_and_right() {
  expect ask("rigger", "WINCH left at=-4,2,18 capacity=250 speed=1") == "OK"
  expect ask("rigger", "WINCH right at=4,2,18 capacity=250 speed=2") == "OK"
  expect ask("rigger", "PIECE wall on=left,right size=10,0.2,5 weight=300 height=0") == "OK"
}

// Hangs that wall, and leaves it on its way up in the cue `out`, with "op" holding.
pub fn start_wall_on_left_and_right() {
  hang_wall_on_left_and_right()
  expect ask("op", "CUE out wall to=9") == "OK"
  expect hold_for("op", 100ms) == "held=yes running=0"
  expect ask("op", "GO out") == "OK"
  expect hold_for("op", 2s) == "held=yes running=1"
}

// The wall is flown out, with a clearance, and the cue `in` brings it to the floor.
pub fn hang_wall_on_l_and_r() {
  rating = "capacity=500 speed=1"
  expect ask("op", "WINCH l at=-4,5,18 {rating}\nWINCH r at=4,5,18 {rating}") == "OK\nOK"
  expect ask("op", "PIECE wall on=l,r size=10,0.2,5 weight=300 height=12 clear=0.1") == "OK"
  expect ask("op", "CUE in wall to=0") == "OK"
}

// They're flown out and well apart, with no clearance. The cues `in` and `both` lower them both.
pub fn hang_wall_on_l_r_and_moon_on_s() {
  requests = """
    WINCH l at=-4,5,18 capacity=500 speed=1
    WINCH r at=4,5,18 capacity=500 speed=1
    WINCH s at=0,8,18 capacity=500 speed=1
    PIECE wall on=l,r size=10,0.2,5 weight=300 height=12
    PIECE moon on=s size=2,0.2,2 weight=25 height=12
    CUE in wall to=9 time=4; moon to=6 time=8
    CUE both wall to=11; moon to=6
    """
  expect ask("op", requests).count("OK") == 7
}

// The lid is huge. The cue `tip` waits for a minute, and then turns it about the x axis.
pub fn hang_lid_on_a_and_b() {
  requests = """
    WINCH a at=0,-1,200 capacity=500 speed=5
    WINCH b at=0,1,200 capacity=500 speed=5
    PIECE lid on=a,b size=200,200,1 weight=90 height=100
    CUE tip lid to=a:99.6,b:100.4 wait=60
    """
  expect ask("op", requests).count("OK") == 4
}

// Each start makes 4 KB of news, which "watcher" doesn't read. Its connection holds 64 KB.
pub fn leave_watcher_behind(starts: Int) {
  winches = List.filled_by(100, i => "{i}".pad_start(32, 'w'))
  _ = ask("rigger", winches.map(name => "WINCH {name} at=0,9,18 capacity=9 speed=1").join("\n"))
  expect ask("rigger", "PIECE lid on={winches.join(",")} size=1,1,1 weight=9 height=0") == "OK"
  expect ask("rigger", "CUE lift lid to=9") == "OK" and ask("watcher", "WATCH") == "OK"
  _ = hold_for("rigger", 100ms)
  start_and_stop = "GO lift\nFAULT {winches[0]}\nRESET {winches[0]}\n"
  expect ask("rigger", start_and_stop.repeat(starts)).count("OK") == 3 * starts
}
