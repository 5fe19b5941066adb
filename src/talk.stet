// Handles one connection: it reads each request, and sends the replies and notices.
import net
import tasks
import server/listener
import ./output
import ./protocol { Bye, ByeReason, Message, Refusal, Refused, Request }
import ./session { Session, Shared }
import ./uploads { has_taken }
import ./workers

const max_batch_size = 32  // After this many requests, other tasks get a turn.

pub const options: listener.Options = listener.Options {
  idle_timeout: 30m,  // A person may look at the crops for a while before moving a box.
  read_timeout: 60s,
  request_read_timeout: 10m,  // A grid holds memory for as long as it takes to arrive.
  write_timeout: output.write_timeout,
  shutdown_timeout: 4s,
  files_per_connection: 0,
  memory_per_connection: 28 << 10,  // as measured while idle, with its workers
}

pub fn handle_connection(edit connection: listener.Connection) {
  with Shared = session.new() {
    tasks.cancel_when(() => converse(edit connection), () => workers.run())
  }
}

pub fn converse(edit connection: listener.Connection) {
  // Wherever the client's input ends, stalls or is too slow, what it's owed is sent first.
  claim if fails :closed or fails :idle or fails :full {
    output.send_all_owed returned _ and last output.is_any_owed returned false
  }

  take_requests(edit connection) catch end {
    match end {
      :closed => {
        // The input may have closed partway through a request. This tells the listener that no
        // reply is half sent, or a shutdown could reset the connection instead of saying goodbye.
        connection.mark_idle()
        output.send_all_owed(connection.socket)
      }
      :idle | :full => {
        output.send_all_owed(connection.socket)

        // Unlike one that has closed, this client may start sending again. After the goodbye that
        // resets the connection, and loses whatever hasn't reached the client yet.
        output.wait_for_delivery(connection.socket)
      }
      :draining | :too_long | :stopped(_) | :aborted => {}
    }

    fail end  // Returning after a grid that was cut short would be a reset.
  }
}

fn take_requests(edit connection: listener.Connection) {
  loop {
    output.send_queued(edit connection)
    connection.mark_idle()
    connection.idle_timeout = if output.is_any_owed() { forever } else { options.idle_timeout }
    line = connection.read_line_or(
      protocol.max_line_size,
      session.changed(),
      () => output.is_any_queued(),
    )
    handle_batch(edit connection, line else continue) catch Unreadable {} {
      output.send_queued(edit connection)
      return output.send(edit connection, goodbye(:unreadable))
    }
  }
}

// Handles a line along with those that arrived with it. A read would let the workers run between
// them, and answer a call when the move that replaces it is already here.
fn handle_batch(edit connection: listener.Connection, first_line: [u8]) {
  handle_line(edit connection, first_line)
  for _ in 1..max_batch_size {
    end = connection.buffered().find('\n') else return
    if end > protocol.max_line_size { return }
    line = copy connection.buffered()[..end]
    connection.skip(end + 1)
    handle_line(edit connection, line)
  }
}

// There's no telling where the next request starts, so this ends the connection.
data Unreadable {}

fn handle_line(edit connection: listener.Connection, line: [u8]) {
  // Only a line whose size can't be read is unreadable.
  claim if fails Unreadable(_) { protocol.grid_size(line) is none }

  // A malformed line leads to nothing but one refusal, and the skipping of any grid.
  claim never uses session.change except [run, refuse, output.send_queued]
  claim before run(_, request) { protocol.parse(line: line) returned request }
  claim if not line.trim().is_empty() and run never called {
    refuse(reason: :bad_request) called
      and refuse.calls.size == 1
      and if succeeds {
        has_taken(connection, old connection, protocol.grid_size(line)?.area() else 0)
      }
  }

  if line.trim().is_empty() { return }
  request = protocol.parse(line) catch e {
    refuse(:bad_request, e.public_message())
    if protocol.grid_size(line) is some(size) {
      output.send_queued(edit connection)  // Replies shouldn't wait for the grid to arrive.
      return uploads.skip_grid(edit connection, size.area())
    }

    if protocol.is_whole_request(line) { return }
    fail Unreadable {}
  }

  run(edit connection, request) catch Refusal(reason) { refuse(reason, reason.message) }
}

fn refuse(reason: Refusal, message: Str) {
  session.change(state => state.refuse(Refused { reason, message }))
}

fn run(edit connection: listener.Connection, request: Request) {
  // The session is given just what was asked for, and only an upload is analyzed.
  claim before Session.add_picture(_, name, added) {
    request is :upload(upload) and name == upload.picture and added.is_from(upload)
  }

  claim before Session.open(_, open) { request == :open(open) }
  claim before Session.move(_, move) { request == :move(move) }
  claim before Session.forget(_, name) { request is :forget(named) and name == named.picture }
  claim before uploads.analyze(upload, _) { request == :upload(upload) }
  claim uploads.analyze.calls.size <= 1

  // Whether it's accepted or refused, an upload takes its whole grid from the input, and no more.
  claim if succeeds or fails Refusal(_) {
    has_taken(
      connection,
      old connection,
      if request is :upload(upload) { upload.size.area() } else { 0 },
    )
  }

  // Only the session can refuse a request, unless it's an upload.
  claim match request {
    :upload(_) => true
    :open(_) => Session.open called
    :move(_) => Session.move called
    :forget(_) => Session.forget called
  }

  claim if succeeds {
    Session.add_picture returned _
      or Session.open returned _
      or Session.move returned _
      or Session.forget returned _
  }

  match request {
    :upload(upload) => {
      output.send_queued(edit connection)  // Earlier replies shouldn't wait for the grid to arrive.
      grid = uploads.read_grid(
        edit connection,
        upload.size.area(),
      ) catch listener.EndReason.closed {
        refuse(:bad_request, "the grid was cut short")
        fail listener.EndReason.closed
      }

      added = uploads.analyze(upload, grid)
      session.change(state => state.add_picture(upload.picture, added))
    }
    :open(open) => session.change(state => state.open(open))
    :move(move) => session.change(state => state.move(move))
    :forget(named) => session.change(state => state.forget(named.picture))
  }
}

fn goodbye(reason: ByeReason) -> Text { Message.bye(Bye { reason }).line() }

// The listener calls this whenever a connection ends, unless handle_connection returned normally.
pub fn send_goodbye(socket: net.Conn, end: listener.EndReason) {
  reason: ByeReason = match end {
    :full => :server_full
    :idle => :idle
    :draining => :shutting_down
    :too_long => :line_too_long
    :stopped(_) | :closed | :aborted => return
  }

  _ = Net.write(socket, goodbye(reason))
}
