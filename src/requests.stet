// Acts on one line from a client: it runs the request, or refuses it.
import server/listener
import ./output
import ./protocol { Refusal, Refused, Request }
import ./session { Session }
import ./uploads { has_taken }

// There's no telling where the next request starts, so this ends the connection.
pub data Unreadable {}

pub fn handle_line(edit connection: listener.Connection, line: [u8]) {
  // Only a line whose size can't be read is unreadable.
  claim if fails Unreadable(_) { protocol.grid_size(line) is none }

  // A malformed line leads to nothing but one refusal, and the skipping of any grid.
  claim never uses session.change except [run, refuse, output.send_queued]
  claim before run(_, request) { protocol.parse(line: line) returned request }
  claim if not line.trim().is_empty() and run never called {
    refuse(reason: :bad_request) called
      and refuse.calls.size == 1
      and if succeeds {
        has_taken(connection, old connection, protocol.grid_size(line)?.area() else 0)
      }
  }

  if line.trim().is_empty() { return }
  request = protocol.parse(line) catch e {
    refuse(:bad_request, e.public_message())
    if protocol.grid_size(line) is some(size) {
      output.send_queued(edit connection)  // Replies shouldn't wait for the grid to arrive.
      return uploads.skip_grid(edit connection, size.area())
    }

    if protocol.is_whole_request(line) { return }
    fail Unreadable {}
  }

  run(edit connection, request) catch Refusal(reason) { refuse(reason, reason.message) }
}

pub fn run(edit connection: listener.Connection, request: Request) {
  // The session is given just what was asked for, and only an upload is analyzed.
  claim before Session.add_picture(_, name, added) {
    request is :upload(upload) and name == upload.picture and added.is_from(upload)
  }

  claim before Session.open(_, open) { request == :open(open) }
  claim before Session.move(_, move) { request == :move(move) }
  claim before Session.forget(_, name) { request is :forget(named) and name == named.picture }
  claim before uploads.analyze(upload, _) { request == :upload(upload) }
  claim uploads.analyze.calls.size <= 1

  // Whether it's accepted or refused, an upload takes its whole grid from the input, and no more.
  claim if succeeds or fails Refusal(_) {
    has_taken(
      connection,
      old connection,
      if request is :upload(upload) { upload.size.area() } else { 0 },
    )
  }

  // Only the session can refuse a request, unless it's an upload.
  claim match request {
    :upload(_) => true
    :open(_) => Session.open called
    :move(_) => Session.move called
    :forget(_) => Session.forget called
  }

  claim if succeeds {
    Session.add_picture returned _
      or Session.open returned _
      or Session.move returned _
      or Session.forget returned _
  }

  match request {
    :upload(upload) => {
      output.send_queued(edit connection)  // Earlier replies shouldn't wait for the grid to arrive.
      grid = uploads.read_grid(
        edit connection,
        upload.size.area(),
      ) catch listener.EndReason.closed {
        refuse(:bad_request, "the grid was cut short")
        fail listener.EndReason.closed
      }

      added = uploads.analyze(upload, grid)
      session.change(state => state.add_picture(upload.picture, added))
    }
    :open(open) => session.change(state => state.open(open))
    :move(move) => session.change(state => state.move(move))
    :forget(named) => session.change(state => state.forget(named.picture))
  }
}

fn refuse(reason: Refusal, message: Str) {
  session.change(state => state.refuse(Refused { reason, message }))
}
