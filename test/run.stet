// Tries the built server, for what a simulation can't show: real sockets, real time and the largest
// stage. The program's path is in PROGRAM, and a free port in PORT.
import exec
import net
import settings
import unix
import server/listener { Connection }

fn read_line(edit client: Connection) -> Text { client.read_line(1 << 16).utf8_lossy() }

fn ask(edit client: Connection, request: Str) -> Text {
  client.send("{request}\n")
  read_line(edit client)
}

fn expect_reply(edit client: Connection, request: Str, expected: Str) {
  reply = ask(edit client, request)
  if reply != expected {
    panic("{request.first_bytes(80)}: expected {expected}, but got {reply}")
  }
}

fn fill_the_grid(edit client: Connection) {
  for i in 0..256 {
    expect_reply(edit client, "WINCH w{i} at={i},0,20 capacity=500 speed=2", "OK")
  }

  expect_reply(edit client, "WINCH extra at=0,1,20 capacity=500 speed=2", "ERR full winches=256")
}

fn main() {
  program = Env.get("PROGRAM") else panic("PROGRAM isn't set")
  port = settings.port("PORT") else panic("PORT isn't set")
  command = exec.any_program(program, ["--port", "{port}"])
  :started(server) = exec.start(command, exec.Start { output: :pipe, error: :inherit })
    else panic("the server didn't start")
  if Exec.stream(server, :output)?.next() is none { panic("the server didn't start") }

  socket = net.connect("127.0.0.1", port)
  var client = listener.wrap_outgoing(socket.id(), 30s)
  fill_the_grid(edit client)

  // On Windows, :term is a kill.
  stopped = exec.stop(server, :term, 10s)
  if stopped is not :exited(0) and Process.system() is not :windows {
    panic("the server didn't stop cleanly")
  }
}
