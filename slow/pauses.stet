// Checks the built server's one-minute limits on real sockets, whose buffers and resets a
// simulation doesn't have. It takes about two minutes, so the gate doesn't run it:
//
//     stet build && PROGRAM=$PWD/tmp/main PORT=9000 stet run slow/pauses.stet
import exec
import json
import net
import settings
import tasks

fn upload_line(picture: Str, subjects: [Text]) -> Text {
  members = "\"size\":\{\"width\":120,\"height\":80},\"subjects\":[{subjects.join(",")}]"
  "\{\"type\":\"upload\",\"picture\":\"{picture}\",{members}}\n"
}

// Each notice names 32 lost subjects, so together they're more than the network's buffers hold.
fn open_wordy_calls(port: net.Port) -> net.Conn {
  box = `{"x":0,"y":0,"width":120,"height":80}`
  subjects =
    List.filled_by(32, i => "\{\"name\":\"{i.zero_pad(100)}\",\"box\":{box},\"required\":false}")
  open = `{"type":"open","picture":"a","label":"s","shape":{"frame":{"width":1080,"height":1080}}}`
  socket = net.connect("127.0.0.1", port)
  socket.add(upload_line("a", subjects) + "#".repeat(120 * 80) + "{open}\n".repeat(256))
  socket
}

// Reads 4 KB at a time with a pause after each, and expects every notice and then the last line.
fn check_notices(socket: net.Conn, pause: Duration, last_kind: Str, take so_far: List<u8> = []) {
  var bytes = so_far
  while Net.read(socket, edit bytes, 4096) is :ok(_) { _ = tasks.sleep(pause) }

  kinds = bytes.utf8_lossy().lines().map(line => json.parse(line).at("type").text())
  done = kinds.count(kind => kind == "done")
  if done != 256 or kinds.last() != last_kind { panic("{done} notices came, and no {last_kind}") }
}

// The link comes back just too late, and the client reads slowly while it sends more of its grid.
fn check_resumed_upload(port: net.Port) {
  socket = open_wordy_calls(port)
  socket.add(upload_line("b", []) + "#".repeat(4800))

  // The server has to get as far as the grid before the client stops reading.
  var bytes = List<u8>()
  while not bytes.contains(`"opened","call":256`) {
    bytes.extend(socket.next() else panic("the server closed the connection"))
  }

  _ = tasks.sleep(62s)
  tasks.cancel_when(
    () => check_notices(socket, 100ms, "bye", bytes),
    () => {
      while tasks.sleep(500ms) is :woke { _ = Net.write(socket, "#") }
    },
  )
}

fn check_late_reader(port: net.Port) {
  socket = open_wordy_calls(port)
  Net.shutdown(socket)
  _ = tasks.sleep(50s)
  check_notices(socket, 0s, "done")
}

// At 8 KB a second, it's reading for nearly two minutes.
fn check_slow_reader(port: net.Port) {
  socket = open_wordy_calls(port)
  Net.shutdown(socket)
  check_notices(socket, 500ms, "done")
}

fn main() {
  program = Env.get("PROGRAM") else panic("PROGRAM isn't set")
  port = settings.port("PORT") else panic("PORT isn't set")
  command = exec.any_program(program, ["--listen", "127.0.0.1:{port}"])
  :started(server) = exec.start(command, exec.Start { output: :pipe, error: :inherit })
    else panic("the server didn't start")
  if Exec.stream(server, :output)?.next() is none { panic("the server didn't start") }

  tasks.all(
    () => check_resumed_upload(port),
    () => check_late_reader(port),
    () => check_slow_reader(port),
  )
  if exec.stop(server, :term, 10s) is not :exited(0) { panic("the server didn't stop cleanly") }
}
