// Runs the built server short of memory, which a simulation can't do. It runs with the program's
// path in PROGRAM and a free port in PORT.
import exec
import json
import net
import random
import settings
import streams
import tasks

// Their calls take more than all the memory that the pictures leave.
const client_count = 20
const calls_per_client = 256

fn dot(x: Int, y: Int) -> Text { "\{\"x\":{x},\"y\":{y},\"width\":1,\"height\":1}" }

fn square(side: Int) -> Text { "\{\"width\":{side},\"height\":{side}}" }

// Returns the reply.
fn upload(socket: net.Conn, picture: Str, side: Int) -> Text {
  crowd = List.filled_by(32, i => "\{\"name\":\"{i}\",\"box\":{dot(14 + i, 14 + i * 13 % 32)}}")
  members = "\"picture\":\"{picture}\",\"size\":{square(side)},\"subjects\":[{crowd.join(",")}]"
  socket.add("\{\"type\":\"upload\",{members}}\n{"#".repeat(side * side)}")
  (socket.next() else panic("an upload got no reply")).utf8_lossy()
}

// A call that takes much memory while it waits, and is slow enough for many to pile up.
fn heavy_open() -> Text {
  buttons = List.filled_by(16, i => dot(400 + 480 * i, i * 7 % 16 * 30)).join(",")
  caption = `{"width":8192,"height":7700}`
  shape = "\{\"frame\":{square(8192)},\"caption\":{caption},\"buttons\":[{buttons}]}"
  "\{\"type\":\"open\",\"picture\":\"a\",\"label\":\"{"x".repeat(100)}\",\"shape\":{shape}}\n"
}

// Uploads smaller and smaller pictures, each size until it's refused.
fn fill_memory(socket: net.Conn) {
  var count = 0
  for side in [1024, 512, 256, 64] {
    loop {
      count += 1
      reply = upload(socket, "{count}", side)
      if reply.contains(`"reason":"server_busy"`) { break }
      if not reply.contains(`"uploaded"`) { panic("expected server_busy, and got {reply}") }
    }
  }
}

// A grid of any size is refused without delay, even if there's no room to read it, and the client
// keeps its connection and its pictures.
fn check_refusals(socket: net.Conn) {
  for side in [64, 256, 300, 512, 1024, 2048, 3000, 4096, 4097, 8192] {
    reason = if side <= 4096 { "server_busy" } else { "bad_request" }
    reply = tasks.limit_waits(20s, () => upload(socket, "extra", side))
    if not reply.contains("\"reason\":\"{reason}\"") { panic("a side of {side} got {reply}") }
    if not has_first_picture(socket) { panic("a side of {side} cost the client its picture") }
  }
}

fn has_first_picture(socket: net.Conn) -> Bool {
  socket.add("\{\"type\":\"move\",\"picture\":\"1\",\"subject\":\"0\",\"box\":{dot(0, 0)}}\n")
  socket.next() is some(reply) and reply.contains(`"moved"`)
}

// The server may drop a client that it has no memory for, but mustn't leave it waiting.
fn check_calls_end(socket: net.Conn) {
  if Net.write(socket, heavy_open().repeat(calls_per_client)) is not :sent { return }
  Net.shutdown(socket)

  var bytes = List<u8>()
  loop {
    match tasks.limit_waits(60s, () => Net.read(socket, edit bytes, 1 << 16)) {
      :ok(_) => {}
      :closed => break
      :malformed => return  // It was reset.
      else => panic("the connection is open, and a call hasn't ended")
    }
  }

  kinds = bytes.utf8_lossy().lines().map(line => json.parse(line).at("type").text())
  endings = kinds.count(kind => kind == "impossible" or kind == "failed")
  if not kinds.has("bye") and endings != calls_per_client {
    panic("only {endings} calls ended before the connection did")
  }
}

fn check_full_server(port: net.Port) {
  var sockets = List<net.Conn>()
  for _ in 0..client_count {
    socket = net.connect("127.0.0.1", port)
    if not upload(socket, "a", 60).contains(`"uploaded"`) { panic("a small picture was refused") }
    sockets.push(socket)
  }

  hoarder = net.connect("127.0.0.1", port)
  fill_memory(hoarder)
  check_refusals(hoarder)
  tasks.each_index(client_count, at => check_calls_end(sockets[at]))

  // Once those clients have gone, so has all that they held.
  Net.shutdown(hoarder)
  if hoarder.next() is not none { panic("the connection should have ended") }
  newcomer = net.connect("127.0.0.1", port)
  if not upload(newcomer, "a", 1024).contains(`"uploaded"`) { panic("memory wasn't freed") }
}

fn upload_line(picture: Str, size: Str) -> Text {
  "\{\"type\":\"upload\",\"picture\":\"{picture}\",\"size\":{size}}\n"
}

// A client with a small picture to lose, which sends its large grids a part at a time.
type Uploader { socket: net.Conn, lines: streams.LineReader }

fn Uploader.new(port: net.Port) -> Uploader {
  var client = Uploader {
    socket: net.connect("127.0.0.1", port),
    lines: streams.LineReader.new_fail_fast(1 << 16),
  }

  client.socket.add(upload_line("keep", `{"width":120,"height":80}`) + "#".repeat(120 * 80))
  client.read_one_of([`"uploaded"`])
  client
}

fn Uploader.read_one_of(edit self, parts: [Str]) {
  if not @socket.next_line(edit @lines) { panic("the server closed the connection") }
  line = @lines.line().utf8_lossy()
  if not parts.any(part => line.contains(part)) { panic("expected {parts}, and got {line}") }
}

fn Uploader.send_cells(self, count: Int) { @socket.add(List.filled(count, u8('#'))) }

fn Uploader.read_upload_reply(edit self) {
  @read_one_of([`"uploaded"`, `"refused","reason":"server_busy"`])
}

fn Uploader.check_is_served(edit self) {
  @socket.add(
    `{"type":"open","picture":"keep","label":"s","shape":{"frame":` + square(1080) + "}}\n"
  )
  @read_one_of([`"opened"`])
  @read_one_of([`"done"`])
}

// Uploads pictures of this size until one is refused, and returns the connections that hold them.
fn hoard(port: net.Port, side: Int) -> List<net.Conn> {
  var sockets = List<net.Conn>()
  loop {
    sockets.push(net.connect("127.0.0.1", port))
    for picture in 0..64 {
      reply = upload(sockets[sockets.size - 1], "{picture}", side)
      if reply.contains(`"reason":"server_busy"`) { return sockets }
      if not reply.contains(`"uploaded"`) { panic("expected server_busy, and got {reply}") }
    }
  }
}

// Others fill the memory when this much of the largest grid has arrived.
fn check_overtaken_upload(port: net.Port, sent: Int) {
  var client = Uploader(port)
  client.socket.add(upload_line("large", square(4096)))
  client.send_cells(sent)
  _hoarders = hoard(port, 1024)
  client.send_cells(4096 * 4096 - sent)
  client.read_upload_reply()
  client.check_is_served()
}

// The grids that are on their way at once would take nearly all of the memory.
fn check_slow_links(port: net.Port) {
  tasks.each_index(60, _ => {
    var client = Uploader(port)
    for picture in ["a", "b"] {
      client.socket.add(upload_line(picture, square(4096)))
      for _ in 0..64 {
        client.send_cells(256 << 10)
        _ = tasks.sleep(100ms)
      }

      client.read_upload_reply()
    }

    client.check_is_served()
  })
}

// A crowd of any size sends grids of any size. Each has got to a point of its own when the memory
// fills up, and then they all send the rest at once.
fn check_drawn_shortage(port: net.Port, seed: Int) {
  var rng = random.new(seed), crowd = List<(Uploader, Int)>()
  (count, largest_side) =
    rng.choice([(3, 3000), (30, 2000), (200, 1000), (400, 500)]) else panic("there are choices")
  for _ in 0..1 + rng.below(count) {
    side = 1 + rng.below(largest_side)
    sent = rng.choice([0, rng.below(side * side), side * side - 1]) else panic("there are choices")
    client = Uploader(port)
    client.socket.add(upload_line("large", square(side)))
    client.send_cells(sent)
    crowd.push((client, side * side - sent))
  }

  _hoarders = hoard(port, 1024)
  tasks.each(edit crowd, (_, member) => {
    member.0.send_cells(member.1)
    member.0.read_upload_reply()
    member.0.check_is_served()
  })
}

// It isn't pictures that take the memory here, but input from clients that don't read.
fn check_beside_unread_input(port: net.Port) {
  var crowd = List.filled_by(200, _ => Uploader(port))
  hogs = List.filled_by(20, _ => net.connect("127.0.0.1", port))
  input = (`{"type":"forget","picture":"a"}` + "\n").repeat(2_000_000)
  tasks.each_index(hogs.size, at => { _ = tasks.limit_waits(2s, () => Net.write(hogs[at], input)) })

  tasks.each(edit crowd, (_, client) => {
    client.socket.add(upload_line("large", square(1024)))
    client.send_cells(1024 * 1024)
    client.read_upload_reply()
    client.check_is_served()
  })
}

fn with_server<E>(memory: Setting, check: fn(net.Port) fails E) {
  program = Env.get("PROGRAM") else panic("PROGRAM isn't set")
  port = settings.port("PORT") else panic("PORT isn't set")
  command = exec.any_program(program, ["--listen", "127.0.0.1:{port}"])
  limit = exec.EnvVar { name: "STET_MEMORY", value: memory }
  :started(server) = exec.start(command, exec.Start { output: :pipe, settings: [limit] })
    else panic("the server didn't start")
  if Exec.stream(server, :output)?.next() is none { panic("the server didn't start") }

  check(port)
  if exec.stop(server, :term, 10s) is not :exited(0) { panic("the server didn't stop cleanly") }
}

fn main() {
  with_server("32M", port => check_full_server(port))
  for sent in [1 << 20, 0, 8 << 20] {
    with_server("512M", port => check_overtaken_upload(port, sent))
  }

  with_server("1G", port => check_slow_links(port))
  with_server("256M", port => check_beside_unread_input(port))
  for seed in 0..16 {
    with_server("128M", port => check_drawn_shortage(port, seed))
  }
}
