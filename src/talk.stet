// Handles one connection: it reads each line, carries out the request, and sends the reply.
import cores
import net
import tasks
import server/listener
import ./protocol { Request, Verb }
import ./refusal { Refusal }
import ./report
import ./run { Operator }
import ./state { change }

const max_line_size = 32 << 10  // Enough for a cue that gives a height for every rope.

pub const options: listener.Options = listener.Options {
  idle_timeout: 1h,  // A designer may think for a long time between two requests.
  read_timeout: 60s,
  shutdown_timeout: 4s,
  files_per_connection: 0,
  memory_per_connection: 256 << 10,
  limits: tasks.Limits { cpu: :per_slice(10s), memory: 32 << 20 },
}

// However a connection ends, even in a panic, its operator lets go of the button.
unique type Desk { operator: Operator } cleanup release(operator)

fn release(operator: Operator) { change(state => state.stage.release(operator)) }

pub fn handle_connection(edit connection: listener.Connection) {
  desk = Desk { operator: change(state => state.new_operator()) }
  loop {
    connection.mark_idle()  // A shutdown doesn't wait for a connection that is between requests.
    line = connection.read_line(max_line_size).utf8_lossy()
    words = protocol.words_of(line)
    first = words.first() else continue

    // The client may be speaking some other protocol, so this closes the connection.
    verb = Verb.from_name(first.lower_ascii()) else return connection.send("ERR unknown-command\n")
    reply = answer(desk.operator, protocol.parse(verb, words[1..])) catch Refusal(refusal) {
      report.refused(refusal)
    }

    connection.send("{reply}\n")
  }
}

fn answer(operator: Operator, request: Request) -> Text {
  match request {
    :add_winch(winch) => change(state => state.stage.add_winch(winch))
    :hang(design, height) => change(state => state.stage.hang(design, height))
    :load(cue) => change(state => state.load(cue))
    :remove_cue(name) => change(state => state.remove_cue(name))
    :remove_winch(name) => change(state => state.stage.remove_winch(name))
    :remove_piece(name) => change(state => state.stage.remove_piece(name))
    :rehearse(names) => return rehearse(names)
    :go(name) => change(state => state.go(operator, name))
    :stop => change(state => state.stage.stop_all())
    :release => release(operator)
    :trip(winch) => change(state => state.stage.trip(winch))
    :reset(winch) => change(state => state.stage.reset(winch))
    :obstruct(winch, height) => change(state => state.stage.obstruct(winch, height))
    :clear_obstacle(winch) => change(state => state.stage.clear_obstacle(winch))
    :hold(quoted) => return hold(operator, quoted)
    :status => return change(state => report.status(state.stage))
  }

  "OK"
}

// A stamp is random, so that a client can't send signals ahead of time.
fn hold(operator: Operator, quoted: Int?) -> Text {
  stamp = Random.below(1_000_000_000)
  change(state => {
    state.stage.signal(operator, quoted, stamp)
    report.hold(state.stage, operator, stamp)
  })
}

// This can take seconds, so it works on a copy and on another thread.
fn rehearse(names: [Text]) -> Text {
  (stage, cues) = change(state => (state.stage, state.find_cues(names)))
  cores.compute(() => report.rehearsal(stage.rehearse(cues))) else fail listener.EndReason.aborted
}

pub fn send_goodbye(socket: net.Conn, reason: listener.EndReason) {
  match reason {
    :full => _ = Net.write(socket, "ERR server-full\n")
    :too_long => _ = Net.write(socket, "ERR line-too-long\n")
    :draining | :idle | :stopped(_) | :closed | :aborted => {}
  }
}
