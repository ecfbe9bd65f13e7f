// hoists --port PORT
//
// Plays the winches above a stage. README.md describes the protocol.

import cli
import net
import tasks
import server/listener
import ./state { Shared }
import ./talk

data Options is cli.Cli {
  port: net.Port,  // where to listen, on this machine
}

// The exit code is 2 for a bad option, and 1 for any other failure.
fn main() {
  options = cli.read<Options>("hoists")
  with Shared = state.new() {
    has_listened = listener.serve(
      "127.0.0.1",
      options.port,
      talk.options,
      port => Console.line("listening on 127.0.0.1:{port}"),
      connection => talk.handle_connection(edit connection),
      talk.send_goodbye,
      background: state.report_motion,
    )
    if not has_listened { tasks.quit(1) }
  }
}
