// What a connection has yet to be sent. The listener's own `send` waits for the client to read, and
// a STOP would wait with it.
import net
import tasks
import server/listener { Connection, EndReason }
import ./protocol { max_line_size }

const max_unsent = 1 << 20
const never_woken = tasks.Notify.new()

pub type Outbox { unsent: List<u8> = [] }

pub fn Outbox.new() -> Outbox { Outbox {} }

pub fn Outbox.is_empty(self) -> Bool { @unsent.is_empty() }

pub fn Outbox.is_full(self) -> Bool { @unsent.size > max_unsent }

pub fn Outbox.add(edit self, text: Str) { @unsent.extend(text) }

// Sends everything, unless the client has no room for it and has a request waiting.
pub fn Outbox.send_until_request(edit self, edit connection: Connection) {
  started = Clock.monotonic()
  loop {
    @send_what_fits(connection.socket)
    if @is_empty() or has_line(connection) { return }

    // The listener can't wait for room as well as for input, so this tries again, ever less often.
    waited = Clock.monotonic() - started
    if waited > connection.idle_timeout { fail EndReason.idle }
    _ = connection.wait_for_more_input_or(never_woken, (waited / 10).clamp(1ms, 1s), () => false)
  }
}

fn has_line(connection: Connection) -> Bool {
  connection.buffered().has('\n') or connection.buffered_size() > max_line_size
}

fn Outbox.send_what_fits(edit self, socket: net.ConnId) {
  if @is_empty() { return }
  match Net.write_some(socket, @unsent) {
    :sent(count) if count < @unsent.size => @unsent.remove_range(0, count)
    :sent(_) | :closed => @unsent = []  // A client that has gone may have left requests to read.
    :secured => panic("the server doesn't use TLS")
  }
}

// Waits for the client to read, and takes no notice of any request meanwhile.
pub fn Outbox.send_all(edit self, edit connection: Connection) {
  if @is_empty() { return }
  connection.send(replace(edit @unsent, []))
  connection.flush()
  connection.mark_idle()
}
