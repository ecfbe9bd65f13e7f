// Tries the built server, for what a simulation can't show: real sockets, real time and the largest
// stage. The program's path is in PROGRAM, and a free port in PORT.
import exec
import net
import settings
import tasks
import unix
import server/listener { Connection }

fn read_line(edit client: Connection) -> Text { client.read_line(1 << 16).utf8_lossy() }

fn ask(edit client: Connection, request: Str) -> Text {
  client.send("{request}\n")
  read_line(edit client)
}

fn expect_reply(edit client: Connection, request: Str, expected: Str) {
  reply = ask(edit client, request)
  if reply != expected {
    panic("{request.first_bytes(80)}: expected {expected}, but got {reply}")
  }
}

// Returns the lines that follow "OK n".
fn ask_for_listing(edit client: Connection, request: Str) -> List<Text> {
  reply = ask(edit client, request)
  count = reply.strip_prefix("OK ")?.to_int() else panic("{request.first_bytes(80)}: got {reply}")
  List.filled_by(count, _ => read_line(edit client))
}

// Quotes the stamp in the last reply to a HOLD, and returns the next.
fn signal(edit client: Connection, last_reply: Str) -> Text {
  ask(edit client, "HOLD {last_reply.words().list()[1]}")
}

fn press(edit client: Connection) {
  stamped = ask(edit client, "HOLD")
  _ = signal(edit client, stamped)
}

fn expect_cue_events(edit watcher: Connection, first: Str, last: Str) {
  var event = read_line(edit watcher)
  if event != first { panic("the watcher got {event}") }
  event = read_line(edit watcher)
  if not event.starts_with("EVENT piece") { panic("the watcher got {event}") }
  while event.starts_with("EVENT piece") { event = read_line(edit watcher) }
  if event != last { panic("the watcher got {event}") }
}

// A hold that's given just before the GO has to outlast it.
fn go_within_a_hold(edit client: Connection, cue: Str, expected: Str) {
  press(edit client)
  expect_reply(edit client, "GO {cue}", expected)
  if not ask(edit client, "HOLD").contains("held=yes") { panic("GO {cue} made the hold late") }
}

// The longest name that's allowed.
fn name(number: Int) -> Text { "{number}".pad_start(32, 'n') }

fn for_each_winch(f: fn(Int) -> Text) -> List<Text> { List.filled_by(256, f) }

fn rig_winches(edit client: Connection, place: fn(Int) -> Text) {
  for i in 0..256 {
    expect_reply(edit client, "WINCH {name(i)} at={place(i)} capacity=500 speed=5", "OK")
  }
}

fn clear_the_stage(edit client: Connection, things: [Str]) {
  for what in things { expect_reply(edit client, "REMOVE {what}", "OK") }
  for i in 0..256 { expect_reply(edit client, "REMOVE winch {name(i)}", "OK") }
  expect_reply(edit client, "STATUS", "OK 0")
}

fn fill_the_grid(edit client: Connection) {
  rig_winches(edit client, i => "{i % 16},{i / 16},200")
  expect_reply(edit client, "WINCH extra at=0,1,20 capacity=500 speed=2", "ERR full winches=256")
}

// ## The steps of `main`

// The replies may be more than the connection holds, and the client stops sending before it reads
// any.
fn read_replies_late(edit rigger: Connection, port: net.Port) {
  fill_the_grid(edit rigger)
  socket = net.connect("127.0.0.1", port)
  var client = listener.wrap_outgoing(socket.id(), 30s)
  client.send("STATUS\n".repeat(60))
  Net.shutdown(socket)
  _ = tasks.sleep(200ms)
  for _ in 0..60 {
    lines = List.filled_by(257, _ => read_line(edit client))
    if lines[0] != "OK 256" { panic("a late reader got {lines[0]}") }
  }

  clear_the_stage(edit rigger, [])
}

// Leaves a roof that hangs from every winch, and a cue that rakes it.
fn hang_the_roof(edit client: Connection) {
  fill_the_grid(edit client)
  winches = for_each_winch(name).join(",")
  expect_reply(edit client, "PIECE roof on={winches} size=16,16,1 weight=50000 height=9", "OK")
  heights = for_each_winch(i => "{name(i)}:{9.0 + F64(i % 16) / 4.0}").join(",")
  expect_reply(edit client, "CUE rake roof to={heights}", "OK")
  lines = ask_for_listing(edit client, "CHECK rake")
  if not lines[1].contains("tilt=14.5,0.0") { panic("wrong tilt: {lines[1]}") }
}

// The roof's events are the longest that there are, at 10 KB each.
fn leave_a_watcher_far_behind(edit client: Connection, port: net.Port) {
  hang_the_roof(edit client)
  socket = net.connect("127.0.0.1", port)
  var watcher = listener.wrap_outgoing(socket.id(), 30s)
  expect_reply(edit watcher, "WATCH", "OK")

  starts = 3300  // Each makes three lines, and the server keeps 10,000.
  for _ in 0..starts {
    press(edit client)
    expect_reply(edit client, "GO rake", "OK")
    expect_reply(edit client, "STOP", "OK")
  }

  for _ in 0..starts {
    expect_cue_events(edit watcher, "EVENT started rake", "EVENT stopped rake reason=stop")
  }

  clear_the_stage(edit client, ["piece roof", "cue rake"])
}

// Two trusses each have 64 ropes bunched at either end, and the bunches lean together, 1 cm apart.
fn refuse_the_closest_ropes(edit client: Connection) {
  rig_winches(edit client, i => {
    x = if i < 128 { 4.0 - 0.001 * F64(i / 2) } else { 4.01 + 0.001 * F64(i / 2 - 64) }
    "{(if i % 2 == 0 { -x } else { x }).to_fixed(3)},0,18"
  })

  (inner, outer) = (for_each_winch(name)[..128].join(","), for_each_winch(name)[128..].join(","))
  expect_reply(edit client, "PIECE a on={inner} size=8,0.01,0.001 weight=900 height=8", "OK")
  expect_reply(edit client, "PIECE b on={outer} size=9,0.01,0.001 weight=900 height=7", "OK")
  orders = "a to={name(0)}:6.4,{name(1)}:9.6; b to={name(128)}:5.4,{name(129)}:8.6"
  expect_reply(edit client, "CUE rake {orders}", "OK")
  go_within_a_hold(edit client, "rake", "ERR too-close piece=a with=b")
  clear_the_stage(edit client, ["piece a", "piece b", "cue rake"])
}

// A huge lid turns about a line of idle winches, 2 mm above it.
fn refuse_the_closest_winches(edit client: Connection) {
  rig_winches(edit client, i => if i < 2 { "0,{2 * i - 1},200" } else { "{i / 2 - 64},0,101.002" })
  ropes = "{name(0)},{name(1)}"
  expect_reply(edit client, "PIECE lid on={ropes} size=200,200,1 weight=90 height=100", "OK")
  expect_reply(edit client, "CUE tip lid to={name(0)}:99.7,{name(1)}:100.3", "OK")
  go_within_a_hold(edit client, "tip", "ERR too-close piece=lid winch={name(4)}")
  clear_the_stage(edit client, ["piece lid", "cue tip"])
}

// The same lid is to turn once a line of rods has flown out. A halted rod is left 2 mm above it,
// which is slow to clear, or 1 mm, which takes too long and so ends the cue.
fn halt_the_closest_pieces(edit client: Connection) {
  rig_winches(edit client, i => if i < 2 {
    "0,{2 * i - 1},200"
  } else {
    "{F64(i) / 2.0 - 64.0},0,200"
  })

  ropes = "{name(0)},{name(1)}"
  expect_reply(edit client, "PIECE lid on={ropes} size=200,200,1 weight=90 height=100", "OK")
  var orders = "lid to={name(0)}:99.7,{name(1)}:100.3 wait=200"
  for i in 2..256 {
    rod = "size=0.001,0.001,1 weight=9 height={if i == 2 { 101.001 } else { 101.002 }}"
    expect_reply(edit client, "PIECE {name(i)} on={name(i)} {rod}", "OK")
    orders.add("; {name(i)} to=190 wait=100 time=30")
  }

  expect_reply(edit client, "CUE tip {orders}", "OK")
  go_within_a_hold(edit client, "tip", "OK")
  for (rod, running) in [(255, 1), (2, 0)] {
    press(edit client)
    expect_reply(edit client, "HALT {name(rod)}", "OK")
    reply = ask(edit client, "HOLD")
    if not reply.ends_with("held=yes running={running}") { panic("after a HALT, got {reply}") }
  }

  for i in 2..256 { expect_reply(edit client, "REMOVE piece {name(i)}", "OK") }
  clear_the_stage(edit client, ["piece lid", "cue tip"])
}

// Every piece passes within a metre of every other, and of every fixed thing.
fn crowd_the_stage(edit client: Connection) {
  rig_winches(edit client, i => "0.{(i % 16 * 2).zero_pad(2)},0.{(i / 16 * 2).zero_pad(2)},200")
  for i in 0..256 {
    rod = "size=0.01,0.01,1 weight=9 height=0 clear=0.01"
    expect_reply(edit client, "PIECE {name(i)} on={name(i)} {rod}", "OK")
    shelf = "at=0.5,0.1 size=0.1,0.1,0.1 height={3 + i / 2} platform=yes"
    expect_reply(edit client, "FIXED {name(256 + i)} {shelf}", "OK")
  }

  for (cue, height) in [(name(0), 190), (name(1), 0)] {
    orders = for_each_winch(i => "{name(i)} to={height} wait={i}").join("; ")
    expect_reply(edit client, "CUE {cue} {orders}", "OK")
  }
}

// Signals until it's canceled.
fn keep_holding(port: net.Port) {
  socket = net.connect("127.0.0.1", port)
  var client = listener.wrap_outgoing(socket.id(), 30s)
  var reply = ask(edit client, "HOLD")
  while tasks.sleep(50ms) is :woke {
    reply = signal(edit client, reply)
    if not reply.contains("held=yes") { panic("GAPS made a hold late") }
  }
}

fn list_the_most_gaps(edit client: Connection, port: net.Port) {
  crowd_the_stage(edit client)
  lines = tasks.cancel_when(
    () => ask_for_listing(edit client, "GAPS" + " {name(0)} {name(1)}".repeat(50)),
    // If this ends first, the GAPS fails.
    () => {
      keep_holding(port) catch _ {}
    },
  )
  if lines.size != 256 * 255 / 2 + 256 * 256 { panic("GAPS listed {lines.size} pairs") }

  go_within_a_hold(edit client, name(0), "OK")
  expect_reply(edit client, "RELEASE", "OK")
  things = for_each_winch(i => "piece {name(i)}")
    + for_each_winch(i => "fixed {name(256 + i)}")
    + ["cue {name(0)}", "cue {name(1)}"]
  clear_the_stage(edit client, things.map(what => what[..]))
}

// Two pieces that keep 1 mm outside their clearance for 190 m are as hard a cue to check as there
// is.
fn refuse_the_hardest_cue(edit client: Connection, clearance: F64) {
  fill_the_grid(edit client)
  (box, above) = ("weight=9 clear={clearance}", 1.001 + clearance)
  expect_reply(edit client, "PIECE low on={name(0)},{name(2)} size=2,1,1 {box} height=0", "OK")
  expect_reply(
    edit client,
    "PIECE high on={name(1)} size=1,1,1 {box} height={above.to_fixed(3)}",
    "OK",
  )
  expect_reply(edit client, "CUE up low to=190; high to={(190.0 + above).to_fixed(3)}", "OK")
  started = Clock.monotonic()
  expect_reply(edit client, "CHECK up", "ERR too-close piece=low with=high cue=up")
  Log.line("with clear={clearance}, the hardest cue took {Clock.monotonic() - started}")
  go_within_a_hold(edit client, "up", "ERR too-close piece=low with=high")
  clear_the_stage(edit client, ["piece low", "piece high", "cue up"])
}

// Leaves a piece on every winch, and 1,000 numbered cues that each move them all.
fn load_the_largest_show(edit client: Connection) {
  fill_the_grid(edit client)
  for i in 0..256 {
    expect_reply(
      edit client,
      "PIECE {name(i)} on={name(i)} size=0.9,0.9,2 weight=99 height=0",
      "OK",
    )
  }

  for number in 0..=1000 {
    orders = for_each_winch(i => "{name(i)} to={1 + number % 2}").join("; ")
    expected = if number < 1000 { "OK" } else { "ERR full cues=1000" }
    expect_reply(edit client, "CUE {number} {orders}", expected)
  }

  cues = List.filled_by(100, number => "{number}").join(" ")
  if ask_for_listing(edit client, "CHECK {cues}").size != 100 * 513 { panic("a short CHECK") }
}

fn fly_every_piece(edit client: Connection, port: net.Port) {
  load_the_largest_show(edit client)
  socket = net.connect("127.0.0.1", port)
  var watcher = listener.wrap_outgoing(socket.id(), 30s)
  expect_reply(edit watcher, "WATCH", "OK")
  var reply = ask(edit client, "HOLD")
  reply = signal(edit client, reply)
  expect_reply(edit client, "GO 0", "OK")
  while tasks.sleep(50ms) is :woke {
    reply = signal(edit client, reply)
    if reply.ends_with("running=0") { break }
  }

  expect_cue_events(edit watcher, "EVENT started 0", "EVENT done 0")

  arrived = ask_for_listing(edit client, "STATUS").count(line => line.contains(" height=1.000 "))
  if arrived != 512 { panic("only {arrived} pieces and winches arrived") }

  things = for_each_winch(i => "piece {name(i)}") + List.filled_by(1000, number => "cue {number}")
  clear_the_stage(edit client, things.map(what => what[..]))
}

fn main() {
  program = Env.get("PROGRAM") else panic("PROGRAM isn't set")
  port = settings.port("PORT") else panic("PORT isn't set")
  command = exec.any_program(program, ["--port", "{port}"])
  :started(server) = exec.start(command, exec.Start { output: :pipe, error: :inherit })
    else panic("the server didn't start")
  if Exec.stream(server, :output)?.next() is none { panic("the server didn't start") }

  socket = net.connect("127.0.0.1", port)
  var client = listener.wrap_outgoing(socket.id(), 30s)

  // Each step begins with an empty stage and leaves it empty, so they can go in any order.
  refuse_the_closest_ropes(edit client)
  refuse_the_closest_winches(edit client)
  halt_the_closest_pieces(edit client)
  list_the_most_gaps(edit client, port)
  read_replies_late(edit client, port)
  leave_a_watcher_far_behind(edit client, port)
  for clearance in [0.0, 0.1] { refuse_the_hardest_cue(edit client, clearance) }
  fly_every_piece(edit client, port)

  // On Windows, :term is a kill.
  stopped = exec.stop(server, :term, 10s)
  if stopped is not :exited(0) and Process.system() is not :windows {
    panic("the server didn't stop cleanly")
  }
}
