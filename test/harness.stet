// Starts the built server for a script, and talks to it on real sockets. A script runs with the
// program's path in PROGRAM and a free port in PORT.
import exec
import net
import settings
import streams

pub type Server { pub readonly port: net.Port, process: exec.Child }

// Returns once the server is listening. `memory` is its limit, such as "32M".
pub fn Server.start(memory: Setting? = none) -> Server {
  program = Env.get("PROGRAM") else panic("PROGRAM isn't set")
  port = settings.port("PORT") else panic("PORT isn't set")
  command = exec.any_program(program, ["--listen", "127.0.0.1:{port}"])
  var start = exec.Start { output: :pipe, error: :inherit }
  if memory is some(value) {
    start.settings.push(exec.EnvVar { name: "STET_MEMORY", value })
  }

  :started(process) = exec.start(command, start) else panic("the server didn't start")
  if Exec.stream(process, :output)?.next() is none { panic("the server didn't start") }

  Server { port, process }
}

pub fn Server.stop(self) {
  if exec.stop(@process, :term, 10s) is not :exited(0) { panic("the server didn't stop cleanly") }
}

pub type Client { pub readonly socket: net.Conn, lines: streams.LineReader }

pub fn Client.new(port: net.Port) -> Client {
  Client {
    socket: net.connect("127.0.0.1", port),
    lines: streams.LineReader.new_fail_fast(1 << 16),
  }
}

pub fn Client.send(self, input: [u8]) { @socket.add(input) }

pub fn Client.close_sending_side(self) { Net.shutdown(@socket) }

pub fn Client.next(edit self) -> Text {
  if not @socket.next_line(edit @lines) { panic("the server closed the connection") }
  @lines.line().utf8_lossy()
}

// Reads a line, which has to contain this part.
pub fn Client.read_one_with(edit self, part: Str) {
  line = @next()
  if not line.contains(part) { panic("expected {part} in {line}") }
}

// Fails if the connection is reset.
pub fn Client.read_to_end(edit self) -> List<Text> {
  var lines = List<Text>()
  while @socket.next_line(edit @lines) { lines.push(@lines.line().utf8_lossy()) }

  lines
}

pub fn Client.read_nothing_more(edit self) {
  if not @read_to_end().is_empty() { panic("the connection should have ended") }
}
