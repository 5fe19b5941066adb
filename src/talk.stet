// The life of one connection: it reads lines until the connection ends, and then says goodbye.
// requests.stet acts on each line, and output.stet sends the replies and notices.
import net
import tasks
import server/listener
import ./output
import ./protocol { Bye, ByeReason, Message }
import ./requests { Unreadable }
import ./session { Shared }
import ./workers

const max_batch_size = 32  // After this many requests, other tasks get a turn.

pub const options: listener.Options = listener.Options {
  idle_timeout: 30m,  // A person may look at the crops for a while before moving a box.
  read_timeout: 60s,
  request_read_timeout: 10m,  // A grid holds memory for as long as it takes to arrive.
  write_timeout: output.write_timeout,
  shutdown_timeout: 4s,
  files_per_connection: 0,
  memory_per_connection: 28 << 10,  // as measured while idle, with its workers
}

pub fn handle_connection(edit connection: listener.Connection) {
  with Shared = session.new() {
    tasks.cancel_when(() => converse(edit connection), () => workers.run())
  }
}

pub fn converse(edit connection: listener.Connection) {
  // Wherever the client's input ends, stalls or is too slow, what it's owed is sent first.
  claim if fails :closed or fails :idle or fails :full {
    output.send_all_owed returned _ and last output.is_any_owed returned false
  }

  take_requests(edit connection) catch end {
    match end {
      :closed => {
        // The input may have closed partway through a request. This tells the listener that no
        // reply is half sent, or a shutdown could reset the connection instead of saying goodbye.
        connection.mark_idle()
        output.send_all_owed(connection.socket)
      }
      :idle | :full => {
        output.send_all_owed(connection.socket)

        // Unlike one that has closed, this client may start sending again. After the goodbye that
        // resets the connection, and loses whatever hasn't reached the client yet.
        output.wait_for_delivery(connection.socket)
      }
      :draining | :too_long | :stopped(_) | :aborted => {}
    }

    fail end  // Returning after a grid that was cut short would be a reset.
  }
}

fn take_requests(edit connection: listener.Connection) {
  loop {
    output.send_queued(edit connection)
    connection.mark_idle()
    connection.idle_timeout = if output.is_any_owed() { forever } else { options.idle_timeout }
    line = connection.read_line_or(
      protocol.max_line_size,
      session.changed(),
      () => output.is_any_queued(),
    )
    handle_batch(edit connection, line else continue) catch Unreadable {} {
      output.send_queued(edit connection)
      return output.send(edit connection, goodbye(:unreadable))
    }
  }
}

// Handles a line along with those that arrived with it. A read would let the workers run between
// them, and answer a call when the move that replaces it is already here.
fn handle_batch(edit connection: listener.Connection, first_line: [u8]) {
  requests.handle_line(edit connection, first_line)
  for _ in 1..max_batch_size {
    end = connection.buffered().find('\n') else return
    if end > protocol.max_line_size { return }
    line = copy connection.buffered()[..end]
    connection.skip(end + 1)
    requests.handle_line(edit connection, line)
  }
}

fn goodbye(reason: ByeReason) -> Text { Message.bye(Bye { reason }).line() }

// The listener calls this whenever a connection ends, unless handle_connection returned normally.
pub fn send_goodbye(socket: net.Conn, end: listener.EndReason) {
  reason: ByeReason = match end {
    :full => :server_full
    :idle => :idle
    :draining => :shutting_down
    :too_long => :line_too_long
    :stopped(_) | :closed | :aborted => return
  }

  _ = Net.write(socket, goodbye(reason))
}
