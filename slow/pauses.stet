// Checks the built server's one-minute limits on real sockets, whose buffers and resets a
// simulation doesn't have. It takes about two minutes, so the gate doesn't run it:
//
//     stet build && PROGRAM=$PWD/tmp/main PORT=9000 stet run slow/pauses.stet
import json
import net
import tasks
import /test/harness { Client, Server }
import /test/wire { extent, flat_grid, upload_line, wordy_calls }

fn open_wordy_calls(port: net.Port) -> Client {
  client = Client(port)
  client.send(wordy_calls(256))
  client
}

// Reads 4 KB at a time with a pause after each, and expects every notice and then the last line.
fn check_notices(socket: net.Conn, pause: Duration, last_kind: Str, take so_far: List<u8> = []) {
  var bytes = so_far
  while Net.read(socket, edit bytes, 4096) is :ok(_) { _ = tasks.sleep(pause) }

  kinds = bytes.utf8_lossy().lines().map(line => json.parse(line).at("type").text())
  done = kinds.count(kind => kind == "done")
  if done != 256 or kinds.last() != last_kind { panic("{done} notices came, and no {last_kind}") }
}

// The link comes back just too late, and the client reads slowly while it sends more of its grid.
fn check_resumed_upload(port: net.Port) {
  client = open_wordy_calls(port)
  client.send(upload_line("b", [], extent(120, 80)) + flat_grid(4800))

  // The server has to get as far as the grid before the client stops reading.
  var bytes = List<u8>()
  while not bytes.contains(`"opened","call":256`) {
    bytes.extend(client.socket.next() else panic("the server closed the connection"))
  }

  _ = tasks.sleep(62s)
  tasks.cancel_when(
    () => check_notices(client.socket, 100ms, "bye", bytes),
    () => {
      while tasks.sleep(500ms) is :woke { _ = Net.write(client.socket, flat_grid(1)) }
    },
  )
}

fn check_late_reader(port: net.Port) {
  client = open_wordy_calls(port)
  client.close_sending_side()
  _ = tasks.sleep(50s)
  check_notices(client.socket, 0s, "done")
}

// At 8 KB a second, it's reading for nearly two minutes.
fn check_slow_reader(port: net.Port) {
  client = open_wordy_calls(port)
  client.close_sending_side()
  check_notices(client.socket, 500ms, "done")
}

fn main() {
  server = Server.start()
  tasks.all(
    () => check_resumed_upload(server.port),
    () => check_late_reader(server.port),
    () => check_slow_reader(server.port),
  )
  server.stop()
}
