// Starts a server for the scenes in this folder, and talks to it. A scene runs the real server on a
// simulated network and clock. test/wire.stet writes its requests, and expected.tests the replies.
import json
import net
import tasks
import server/listener
import server/scenarios { write_bytes }
import /test/wire { extent, forget, open, rect, subject, upload_line }
import ../main
import ../session
import ../talk
import ../workers
import ./expected { uploaded }

pub fn with_server(scene: fn()) {
  scenarios.run(main.main, settings: ["--listen", "127.0.0.1:8090"], scene)
}

// Runs the server's listener with a limit or a handler that main doesn't offer.
pub fn with_listener(
  max_connections: Int?,
  handle: concurrent fn(edit listener.Connection) fails listener.EndReason,
  scene: fn(),
) {
  scenarios.run(() => {
    has_listened = listener.serve(
      "127.0.0.1",
      scenarios.port,
      listener.Options { ..talk.options, max_connections },
      _ => {},
      handle,
      talk.send_goodbye,
    )
    if has_listened { 0 } else { 1 }
  }, scene)
}

// Work takes no time in a scene, so this stands in for a server that's far behind with its calls.
pub fn with_slow_server(delay: Duration, max_connections: Int? = none, scene: fn()) {
  with_listener(max_connections, connection => handle_slowly(edit connection, delay), scene)
}

fn handle_slowly(edit connection: listener.Connection, delay: Duration) {
  with session.Shared = session.new() {
    tasks.cancel_when(
      () => talk.converse(edit connection),
      () => {
        if tasks.sleep(delay) is :woke { workers.run() }
      },
    )
  }
}

// Sends the requests at once on the named connection, and returns the lines that come back.
pub fn send(connection: Str, requests: [Str]) -> List<Text> {
  lines_in(write_bytes(connection, requests.join(""), 1s).bytes())
}

// Sends the text on connection "a", and returns the type of each line that comes back.
pub fn exchange(text: Str) -> List<Text> { send("a", [text]).map(line => type_of(line)) }

// Sends the text on a new connection, and reads nothing yet.
pub fn connect(text: Str) -> net.Conn {
  socket = net.connect("127.0.0.1", scenarios.port)
  socket.add(text)
  socket
}

// Returns the lines that come before the server closes the connection. A reset is a failure.
pub fn read_to_end(socket: net.Conn) -> List<Text> {
  var bytes = List<u8>()
  while socket.next() is some(more) { bytes.extend(more) }

  lines_in(bytes)
}

// Sends the text on a new connection, closes the sending side, and returns all that comes back.
pub fn send_and_close(text: Str) -> List<Text> {
  socket = connect(text)
  Net.shutdown(socket)
  read_to_end(socket)
}

pub fn lines_in(output: [u8]) -> List<Text> {
  expect output.is_empty() or output.ends_with("\n")
  expect not output.has('\r')
  output.utf8_lossy().lines().map(line => copy line)
}

pub fn type_of(line: Str) -> Text { json.parse(line).at("type").text() }

// Returns the reason that a request is refused for.
pub fn refusal(connection: Str, request: Str) -> Text {
  [reply] = send(connection, [request]) else panic("a request gets one reply")
  reason_in(reply, "refused")
}

// Returns the reason in a notice that has to be `impossible`.
pub fn hindrance(notice: Str) -> Text { reason_in(notice, "impossible") }

fn reason_in(line: Str, kind: Str) -> Text {
  expect type_of(line) == kind
  json.parse(line).at("reason").text()
}

// Uploads the beach on connection "a", in place of any earlier one. `paint` gives the cell at each
// x and y.
pub fn upload_beach(
  subjects: [Text],
  width: Int = 120,
  height: Int = 80,
  paint: fn(Int, Int) -> u8 = flat,
) {
  line = upload_line("beach", subjects, extent(width, height))
  grid = List.filled_by(width * height, at => paint(at % width, at / width))
  _ = send("a", [forget("beach")])
  expect lines_in(write_bytes("a", concat([line, grid]), 1s).bytes()) == [uploaded("beach")]
}

pub fn flat(_x: Int, _y: Int) -> u8 { 100 }

// Two subjects on that beach who are too far apart for any crop of a story.
pub const pair: List<Text> = [
  subject("ann", rect(20, 30, 16, 30)),
  subject("bob", rect(67, 30, 16, 30)),
]

// Opens a call on that beach, with the label "s", and returns the notice that ends it.
pub fn answer(frame: Str, extras: [(Str, Str)] = []) -> Text {
  [_, notice] = send("a", [open("beach", "s", frame, extras)]) else panic("a reply and a notice")
  notice
}
