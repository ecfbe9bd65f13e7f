// hoists --port PORT
//
// Plays the winches above a stage. README.md describes the protocol.

import cli
import net
import shared_state
import tasks
import server/listener
import ./run { Operator }
import ./stage { Stage }
import ./state { Shared, State }
import ./talk

// A request acts on the stage only through `state.change`, which brings it up to the present. The
// other exceptions are for sending the news.
claim never uses shared_state.change except [state.change, state.report_motion]
claim never uses shared_state.read except [talk.Desk.next_line, state.is_any_cue_running]
claim never uses Stage.advance except [State.catch_up]

// A connection only ever holds or starts cues as the operator that it was given.
claim before Stage.signal(_, operator, _, _) inside talk.handle_connection { is_own(operator) }
claim before Stage.go(_, operator, _) inside talk.handle_connection { is_own(operator) }

// Nothing but a request does these, and `Desk.answer` claims which request that is.
claim never uses Stage.signal except [talk.Desk.answer]
claim never uses Stage.go except [talk.Desk.answer]
claim never uses Stage.reset except [talk.Desk.answer]
claim never uses Stage.clear_obstacle except [talk.Desk.answer]
claim never uses Stage.stop_all except [talk.Desk.answer]
claim never uses Stage.halt except [talk.Desk.answer]
claim never uses Stage.trip except [talk.Desk.answer]

spec fn is_own(operator: Operator) -> Bool {
  any State.new_operator returned given { given == operator }
}

data Options is cli.Cli {
  port: net.Port,  // where to listen, on this machine
}

// The exit code is 2 for a bad option, and 1 for any other failure.
fn main() {
  options = cli.read<Options>("hoists")
  with Shared = state.new() {
    has_listened = listener.serve(
      "127.0.0.1",
      options.port,
      talk.options,
      port => Console.line("listening on 127.0.0.1:{port}"),
      connection => talk.handle_connection(edit connection),
      talk.send_goodbye,
      background: state.report_motion,
    )
    if not has_listened { tasks.quit(1) }
  }
}
