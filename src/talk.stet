// Handles one connection: it reads each request, and sends the reply.
import cores
import net
import shared_state
import server/config
import server/listener
import ./picture { Picture }
import ./protocol { Bye, ByeReason, Message, Refusal, Refused, Request }
import ./session { Shared }

pub const options: listener.Options = listener.Options {
  idle_timeout: 30m,  // A person may look at the crops for a while before moving a box.
  read_timeout: 60s,
  shutdown_timeout: 4s,
  files_per_connection: 0,
}

pub fn handle_connection(edit connection: listener.Connection) {
  with Shared = session.new() {
    loop {
      connection.mark_idle()
      line = connection.read_line(protocol.max_line_size)
      reply = answer(line) else return connection.send(goodbye(:not_json))
      connection.send(reply.line())
    }
  }
}

// Returns none if the line isn't JSON, since the client may be speaking some other protocol.
fn answer(line: [u8]) -> Message? {
  request = protocol.parse(line) catch e {
    if e.cause is :not_json { return none }
    return :refused(Refused { reason: :bad_request, message: e.public_message() })
  }

  run(request) catch reason { protocol.refusal_message(reason) }
}

fn run(request: Request) -> Message fails Refusal {
  match request {
    :upload(upload) => {
      // The analysis keeps four bytes for each cell.
      if not config.has_memory_for_growth(4 * upload.brightness.size) { fail Refusal.server_busy }
      added = cores.compute(() => Picture(upload)) else fail Refusal.server_busy
      shared_state.change(Shared, (state, _) => state.add_picture(upload.picture, added))
    }
  }
}

fn goodbye(reason: ByeReason) -> Text { Message.bye(Bye { reason }).line() }

// The listener calls this whenever a connection ends, unless handle_connection returned normally.
pub fn send_goodbye(socket: net.Conn, end: listener.EndReason) {
  reason: ByeReason = match end {
    :full => :server_full
    :idle => :idle
    :draining => :shutting_down
    :too_long => :line_too_long
    :stopped(_) | :closed | :aborted => return
  }

  _ = Net.write(socket, goodbye(reason))
}
