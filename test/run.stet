// Checks the built server, for what a simulation can't show: real sockets, the largest sizes, and
// work that takes time. It runs with the program's path in PROGRAM and a free port in PORT.
import exec
import json
import net
import settings
import streams
import tasks

const side = 4096

type Client { socket: net.Conn, lines: streams.LineReader }

fn Client.new(port: net.Port) -> Client {
  Client {
    socket: net.connect("127.0.0.1", port),
    lines: streams.LineReader.new_fail_fast(1 << 16),
  }
}

fn Client.send(self, request: Str) { @socket.add("{request}\n") }

fn Client.next(edit self) -> Text {
  if not @socket.next_line(edit @lines) { panic("the server closed the connection") }
  @lines.line().utf8_lossy()
}

fn Client.read_one_with(edit self, part: Str) {
  line = @next()
  if not line.contains(part) { panic("expected {part} in {line}") }
}

// Fails if the connection is reset.
fn Client.read_to_end(edit self) -> List<Text> {
  var lines = List<Text>()
  while @socket.next_line(edit @lines) { lines.push(@lines.line().utf8_lossy()) }

  lines
}

fn rect(x: Int, y: Int, width: Int, height: Int) -> Text {
  "\{\"x\":{x},\"y\":{y},\"width\":{width},\"height\":{height}}"
}

fn Client.upload(self, picture: Str, size: Int, subjects: [Text], grid: [u8]) {
  @send(
    `{"type":"upload","picture":"`
      + picture
      + `","size":`
      + "\{\"width\":{size},\"height\":{size}}"
      + `,"subjects":[`
      + subjects.join(",")
      + "]}"
  )
  @socket.add(grid)
}

fn Client.open(self, picture: Str, shape: Str) {
  @send("\{\"type\":\"open\",\"picture\":\"{picture}\",\"label\":\"test\",\"shape\":{shape}}")
}

// The most subjects, and the most buttons, are each scattered so that no two line up.
fn crowd() -> List<Text> {
  List.filled_by(
    32,
    i => "\{\"name\":\"{i}\",\"box\":{rect(1900 + 9 * i, 1900 + i * 13 % 32 * 9, 1, 1)}}",
  )
}

fn largest_shape(caption_height: Int, extras: Str = "") -> Text {
  buttons = List.filled_by(16, i => rect(400 + 480 * i, i * 7 % 16 * 30, 9, 9))
  `{"frame":{"width":8192,"height":8192},"caption":{"width":8192,"height":`
    + "{caption_height}},\"buttons\":[{buttons.join(",")}]{extras}}"
}

// This caption leaves too little room for the crowd, which takes trying every size of crop to show.
const slow_caption_height = 7700

fn check_largest_pictures(edit client: Client) {
  // Every cell has the most detail that it can, so the analysis reaches its largest sums.
  grid = List.filled_by(side * side, at => if (at / side + at) % 2 == 0 { u8(0) } else { u8(255) })
  for picture in ["a", "b", "c", "d", "e"] { client.upload(picture, side, crowd(), grid) }
  for _ in 0..4 { client.read_one_with(`"uploaded"`) }

  client.read_one_with("too_many_pictures")
  client.send(`{"type":"forget","picture":"d"}`)
  client.read_one_with(`"forgotten"`)
  client.upload("e", side, crowd(), grid)
  client.read_one_with(`"uploaded"`)

  client.open("a", largest_shape(1000))
  client.read_one_with(`"opened"`)
  client.read_one_with(`"crop":` + rect(0, 0, side, side))
  client.open("a", largest_shape(slow_caption_height))
  client.read_one_with(`"opened"`)
  client.read_one_with("no_room_for_caption")
}

// The calls would take minutes in all, so the move meets some that are running and many that wait.
fn check_move_during_work(edit client: Client) {
  for _ in 0..256 { client.open("a", largest_shape(slow_caption_height)) }

  _ = tasks.sleep(100ms)
  client.send(`{"type":"move","picture":"a","subject":"0","box":` + rect(0, 0, side, side) + "}")
  var counts = Map<Text, Int>()
  while not counts.has("moved") {
    counts.increment(json.parse(client.next()).at("type").text())
  }

  replaced = counts.get("replaced") else panic("no call was replaced")
  if replaced + (counts.get("impossible") else 0) != 256 { panic("calls were lost: {counts}") }
  for _ in 0..replaced {
    client.read_one_with(`"revision":2,"reason":"buttons_would_cover"`)
  }
}

// Each client closes its sending side at once, and still gets its own answer.
fn check_many_clients(port: net.Port) {
  tasks.each_index(100, number => {
    var client = Client(port)
    size = 10 + number
    client.upload("mine", size, [], List.filled(size * size, u8(7)))
    client.open("mine", `{"frame":{"width":1080,"height":1080}}`)
    Net.shutdown(client.socket)
    client.read_one_with(`"uploaded"`)
    client.read_one_with(`"opened"`)
    client.read_one_with(`"crop":` + rect(0, 0, size, size))
    if client.socket.next_line(edit client.lines) { panic("the connection should have ended") }
  })
}

fn check_largest_views(port: net.Port) {
  var client = Client(port)
  grid = List.filled(side * side, u8(0))
  client.upload("crowd", side, crowd(), grid)
  client.upload("whole", side, ["\{\"name\":\"all\",\"box\":{rect(0, 0, side, side)}}"], grid)
  for _ in 0..2 { client.read_one_with(`"uploaded"`) }

  // This tries every size of crop, and then every size of view.
  client.open("crowd", largest_shape(slow_caption_height, `,"pad":90`))
  client.read_one_with(`"opened"`)
  client.read_one_with(`clear of buttons and required subjects"}`)

  // Only the largest view fits the picture beside a button that takes half of the frame.
  button = rect(0, 0, 4096, 8192)
  client.open("whole", `{"frame":{"width":8192,"height":8192},"pad":75,"buttons":[` + button + "]}")
  client.read_one_with(`"opened"`)
  client.read_one_with(`"view":` + rect(-4096, -2048, 8192, 8192) + `,"lost":[],"bars":75}`)
}

// The crop moves until the lowest of the crowd is on its bottom edge.
fn check_largest_headroom(port: net.Port) {
  var client = Client(port)
  client.upload("crowd", side, crowd(), List.filled(side * side, u8(0)))
  client.read_one_with(`"uploaded"`)
  shape = largest_shape(1000, `,"headroom":8192`).replace(`"height":8192`, `"height":4096`)
  client.open("crowd", shape)
  client.read_one_with(`"opened"`)
  client.read_one_with(`"crop":` + rect(0, 132, side, side / 2))
}

// Each subject is too wide to keep, so the crop stops just short of the leftmost, which is the
// last.
fn check_largest_losses(port: net.Port) {
  var client = Client(port)
  subjects = List.filled_by(
    32,
    i => "\{\"name\":\"{i}\",\"box\":{rect(2031 - i, 100 * i, 1100, 9)},\"required\":false}",
  )
  client.upload("wide", side, subjects, List.filled(side * side, u8(0)))
  client.read_one_with(`"uploaded"`)
  client.open("wide", `{"frame":{"width":2048,"height":8192},"caption":{"width":900,"height":90}}`)
  client.read_one_with(`"opened"`)
  client.read_one_with(`"crop":` + rect(976, 0, 1024, side))
}

// The first replies fill the network's buffers, and all the cells that a connection may hold come
// after them.
fn check_sending_ahead(port: net.Port) {
  var client = Client(port)
  count = 100_000
  client.send(List.filled(count, `{"type":"forget","picture":"a"}`).join("\n"))
  grid = List.filled(side * side, u8(0))
  for picture in ["a", "b", "c", "d"] { client.upload(picture, side, [], grid) }
  for _ in 0..count { client.read_one_with("no_such_picture") }
  for _ in 0..4 { client.read_one_with(`"uploaded"`) }
}

// The largest size that can be read has four times the cells that a picture may. The call is still
// running while that grid is passed over.
fn check_malformed_upload(port: net.Port) {
  var client = Client(port)
  client.upload("a", side, crowd(), List.filled(side * side, u8(0)))
  client.open("a", largest_shape(slow_caption_height))
  client.upload("b", 8192, [], List.filled(8192 * 8192, u8('x')))
  client.upload("b", 1, [], [0])
  Net.shutdown(client.socket)
  client.read_one_with(`"uploaded"`)
  client.read_one_with(`"opened"`)
  lines = client.read_to_end().sorted()
  if lines.size != 3
      or not lines[0].contains("no_room_for_caption")
      or not lines[1].contains("too many cells")
      or not lines[2].contains(`"uploaded"`) {
    panic("expected a notice, a refusal and an upload in {lines}")
  }
}

// The call is still running when the grid turns out to be short.
fn check_short_grid(port: net.Port) {
  var client = Client(port)
  client.upload("a", side, crowd(), List.filled(side * side, u8(0)))
  client.open("a", largest_shape(slow_caption_height))
  client.upload("b", side, [], List.filled(1 << 20, u8(0)))
  Net.shutdown(client.socket)
  client.read_one_with(`"uploaded"`)
  client.read_one_with(`"opened"`)
  lines = client.read_to_end().sorted()
  if lines.size != 2
      or not lines[0].contains("no_room_for_caption")
      or not lines[1].contains("cut short") {
    panic("expected a notice and a refusal in {lines}")
  }
}

fn main() {
  program = Env.get("PROGRAM") else panic("PROGRAM isn't set")
  port = settings.port("PORT") else panic("PORT isn't set")
  command = exec.any_program(program, ["--listen", "127.0.0.1:{port}"])
  :started(server) = exec.start(command, exec.Start { output: :pipe, error: :inherit })
    else panic("the server didn't start")
  if Exec.stream(server, :output)?.next() is none { panic("the server didn't start") }

  var client = Client(port)
  check_largest_pictures(edit client)
  check_move_during_work(edit client)
  check_many_clients(port)
  check_largest_views(port)
  check_largest_headroom(port)
  check_largest_losses(port)
  check_sending_ahead(port)
  check_malformed_upload(port)
  check_short_grid(port)

  // A shutdown doesn't wait for unfinished calls, and says goodbye even to a client that has closed
  // its sending side and begun to get its answers.
  for _ in 0..256 { client.open("b", largest_shape(slow_caption_height)) }

  Net.shutdown(client.socket)
  while not client.next().contains(`"impossible"`) {}

  if exec.stop(server, :term, 10s) is not :exited(0) { panic("the server didn't stop cleanly") }
  if client.read_to_end().last() != `{"type":"bye","reason":"shutting_down"}` {
    panic("the server didn't say goodbye")
  }
}
