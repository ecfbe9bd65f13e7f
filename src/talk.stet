// Handles one connection: it reads each line, carries out the request, and sends the reply.
import cores
import net
import shared_state
import tasks
import server/listener
import ./cue { Cue }
import ./news
import ./outbox { Outbox }
import ./protocol { Request, Verb, max_line_size }
import ./refusal { Refusal }
import ./report
import ./run { Operator }
import ./stage { Stage }
import ./state { Shared, State, change }

pub const options: listener.Options = listener.Options {
  idle_timeout: 1h,  // A designer may think for a long time between two requests.
  read_timeout: 60s,
  shutdown_timeout: 4s,
  files_per_connection: 0,
  memory_per_connection: 256 << 10,

  // The longest reply to GAPS has 13 MB, and takes up to 96 MiB to make.
  limits: tasks.Limits { cpu: :per_slice(10s), memory: 128 << 20 },
}

// However a connection ends, even in a panic, its operator lets go of the button.
unique type Desk {
  operator: Operator,
  news_position: Int? = none,  // How much of the news it has been sent, once it's watching.
} cleanup release(operator)

fn release(operator: Operator) {
  claim Stage.release called
  claim before Stage.release(_, released) { released == operator }

  change(state => state.stage.release(operator))
}

pub fn handle_connection(edit connection: listener.Connection) {
  // When the connection ends, its operator lets go.
  claim any State.new_operator returned given { release(given) called }

  var outbox = Outbox()
  answer_requests(edit connection, edit outbox) catch reason {
    if reason is :closed | :too_long { outbox.send_all(edit connection) }
    fail reason
  }

  outbox.send_all(edit connection)
}

fn answer_requests(edit connection: listener.Connection, edit outbox: Outbox) {
  var desk = Desk { operator: change(state => state.new_operator()) }
  loop {
    line = desk.next_line(edit connection, edit outbox).utf8_lossy()
    words = protocol.words_of(line)
    first = words.first() else continue

    // The client may be speaking some other protocol, so this closes the connection.
    verb = Verb.from_name(first.lower_ascii()) else return outbox.add("ERR unknown-command\n")
    reply = desk.answer(protocol.parse(verb, words[1..])) catch Refusal(refusal) {
      report.refused(refusal)
    }

    outbox.add("{reply}\n")
    if outbox.is_full() { outbox.send_all(edit connection) }
  }
}

// Sends the replies while it waits, and then a watcher's news, so an event never comes in the
// middle of a reply.
fn Desk.next_line(
  edit self,
  edit connection: listener.Connection,
  edit outbox: Outbox,
) -> List<u8> {
  // That would wait for the client to read, and a STOP may be on its way.
  claim listener.Connection.send never called

  while @news_position is some(position) {
    connection.idle_timeout = forever  // A watcher may only listen.
    connection.mark_idle()
    outbox.send_until_request(edit connection)
    if not outbox.is_empty() { return connection.read_line(max_line_size) }

    batch = shared_state.read(Shared, state => state.news.since(position))
    @news_position = batch.next
    outbox.add(batch.text)
    if not outbox.is_empty() { continue }

    return connection.read_line_or(
      max_line_size,
      news.published,
      () => shared_state.read(Shared, state => state.news.end() != position),
    ) else continue
  }

  outbox.send_until_request(edit connection)
  connection.mark_idle()  // A shutdown doesn't wait for a connection that is between requests.
  connection.read_line(max_line_size)
}

fn Desk.answer(edit self, request: Request) -> Text {
  // Whatever lets a piece move is done only when it's asked for.
  claim before Stage.signal(_, _, quoted, _) { request is :hold(stamp) and stamp == quoted }
  claim before Stage.go(_, _, _) { request is :go(_) }
  claim before Stage.reset(_, winch) { request is :reset(name) and name == winch }
  claim before Stage.clear_obstacle(_, winch) { request is :clear_obstacle(name) and name == winch }

  // So is whatever stops one.
  claim before release(released) { request is :release and released == old @operator }
  claim before Stage.stop_all(_) { request is :stop }
  claim before Stage.halt(_, halted) { request is :halt(name) and name == halted }
  claim before Stage.trip(_, winch) { request is :trip(name) and name == winch }

  // A request to start or to stop always reaches its rule.
  claim if request is :hold(_) { Stage.signal called }
  claim if request is :go(name) and succeeds {
    State.go(name: name) returned _ and Stage.go returned _
  }

  claim if request is :stop { Stage.stop_all called }
  claim if request is :halt(name) { Stage.halt(name: name) called }
  claim if request is :release { release(@operator) called }
  claim if request is :trip(winch) { Stage.trip(winch: winch) called }

  operator = @operator
  match request {
    :add_winch(winch) => change(state => state.stage.add_winch(winch))
    :hang(design, height) => change(state => state.stage.hang(design, height))
    :add_fixed(name, thing) => change(state => state.stage.add_fixed(name, thing))
    :load(cue) => change(state => state.load(cue))
    :remove_cue(name) => change(state => state.remove_cue(name))
    :remove_winch(name) => change(state => state.stage.remove_winch(name))
    :remove_piece(name) => change(state => state.stage.remove_piece(name))
    :remove_fixed(name) => change(state => state.stage.remove_fixed(name))
    :rehearse(names) =>
      return try_cues(names, (stage, cues) => report.rehearsal(stage.rehearse(cues)))
    :find_gaps(names) =>
      return try_cues(names, (stage, cues) => report.tight_spots(stage.find_gaps(cues)))
    :go(name) => change(state => state.go(operator, name))
    :stop => change(state => state.stage.stop_all())
    :halt(name) => change(state => state.stage.halt(name))
    :release => release(operator)
    :trip(winch) => change(state => state.stage.trip(winch))
    :reset(winch) => change(state => state.stage.reset(winch))
    :obstruct(winch, height) => change(state => state.stage.obstruct(winch, height))
    :clear_obstacle(winch) => change(state => state.stage.clear_obstacle(winch))
    :hold(quoted) => return hold(operator, quoted)
    :watch => @news_position = @news_position else change(state => state.news.end())
    :status => return change(state => report.status(state.stage))
  }

  "OK"
}

// A stamp is random, so that a client can't send signals ahead of time.
fn hold(operator: Operator, quoted: Int?) -> Text {
  stamp = Random.below(1_000_000_000)
  change(state => {
    state.stage.signal(operator, quoted, stamp)
    report.hold(state.stage, operator, stamp)
  })
}

// Trying cues can take seconds, so `reply_for` works on a copy of the stage, and on another thread.
fn try_cues(names: [Text], reply_for: pure fn(Stage, [Cue]) -> Text fails Refusal) -> Text {
  (stage, cues) = change(state => (state.stage, state.find_cues(names)))
  cores.compute(() => reply_for(stage, cues)) else fail listener.EndReason.aborted
}

pub fn send_goodbye(socket: net.Conn, reason: listener.EndReason) {
  match reason {
    :full => _ = Net.write(socket, "ERR server-full\n")
    :too_long => _ = Net.write(socket, "ERR line-too-long\n")
    :draining | :idle | :stopped(_) | :closed | :aborted => {}
  }
}
