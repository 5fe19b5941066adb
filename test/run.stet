// Checks the built server, for what a simulation can't show: real sockets, the largest sizes, and
// work that takes time.
import json
import net
import tasks
import ./harness { Client, Server }
import ./wire {
  extent, flat_grid, forget, list, most_buttons, move, open, open_slow, optional_subject, rect,
  square, subject, upload, upload_line,
}

const side = 4096
const largest = extent(side, side)
const crowd = wire.crowd(1900, 9)

// A call with the most buttons, whose caption leaves room for the crowd.
fn open_roomy(picture: Str, frame: Str, extras: [(Str, Str)] = []) -> Text {
  caption = extent(8192, 1000)
  open(picture, "roomy", frame, [("caption", caption), ("buttons", most_buttons)] + extras)
}

fn check_largest_pictures(edit client: Client) {
  // Every cell has the most detail that it can, so the analysis reaches its largest sums.
  grid = List.filled_by(side * side, at => if (at / side + at) % 2 == 0 { u8(0) } else { u8(255) })
  for picture in ["a", "b", "c", "d", "e"] {
    client.send(concat([upload_line(picture, crowd, largest), grid]))
  }

  for _ in 0..4 { client.read_one_with(`"uploaded"`) }

  client.read_one_with("too_many_pictures")
  client.send(forget("d"))
  client.read_one_with(`"forgotten"`)
  client.send(concat([upload_line("e", crowd, largest), grid]))
  client.read_one_with(`"uploaded"`)

  client.send(open_roomy("a", extent(8192, 8192)))
  client.read_one_with(`"opened"`)
  client.read_one_with(`"crop":` + rect(0, 0, side, side))
  client.send(open_slow("a"))
  client.read_one_with(`"opened"`)
  client.read_one_with("no_room_for_caption")
}

// The calls would take minutes in all, so the move meets some that are running and many that wait.
fn check_move_during_work(edit client: Client) {
  for _ in 0..256 { client.send(open_slow("a")) }

  _ = tasks.sleep(100ms)
  client.send(move("a", "0", rect(0, 0, side, side)))
  var counts = Map<Text, Int>()
  while not counts.has("moved") {
    counts.increment(json.parse(client.next()).at("type").text())
  }

  replaced = counts.get("replaced") else panic("no call was replaced")
  if replaced + (counts.get("impossible") else 0) != 256 { panic("calls were lost: {counts}") }
  for _ in 0..replaced {
    client.read_one_with(`"revision":2,"reason":"buttons_would_cover"`)
  }
}

// Each client closes its sending side at once, and still gets its own answer.
fn check_many_clients(port: net.Port) {
  tasks.each_index(100, number => {
    var client = Client(port)
    size = 10 + number
    client.send(upload("mine", [], size, size))
    client.send(open("mine", "square", square))
    client.close_sending_side()
    client.read_one_with(`"uploaded"`)
    client.read_one_with(`"opened"`)
    client.read_one_with(`"crop":` + rect(0, 0, size, size))
    client.read_nothing_more()
  })
}

fn check_largest_views(port: net.Port) {
  var client = Client(port)
  client.send(upload("crowd", crowd, side, side))
  client.send(upload("whole", [subject("all", rect(0, 0, side, side))], side, side))
  for _ in 0..2 { client.read_one_with(`"uploaded"`) }

  // This tries every size of crop, and then every size of view.
  client.send(open_slow("crowd", extras: [("pad", "90")]))
  client.read_one_with(`"opened"`)
  client.read_one_with(`clear of buttons and required subjects"}`)

  // Only the largest view fits the picture beside a button that takes half of the frame.
  buttons = list([rect(0, 0, 4096, 8192)])
  client.send(open("whole", "half", extent(8192, 8192), [("pad", "75"), ("buttons", buttons)]))
  client.read_one_with(`"opened"`)
  client.read_one_with(`"view":` + rect(-4096, -2048, 8192, 8192) + `,"lost":[],"bars":75}`)
}

// The crop moves until the lowest of the crowd is on its bottom edge.
fn check_largest_headroom(port: net.Port) {
  var client = Client(port)
  client.send(upload("crowd", crowd, side, side))
  client.read_one_with(`"uploaded"`)
  client.send(open_roomy("crowd", extent(8192, 4096), [("headroom", "8192")]))
  client.read_one_with(`"opened"`)
  client.read_one_with(`"crop":` + rect(0, 132, side, side / 2))
}

// Each subject is too wide to keep, so the crop stops just short of the leftmost, which is the
// last.
fn check_largest_losses(port: net.Port) {
  var client = Client(port)
  subjects = List.filled_by(32, i => optional_subject("{i}", rect(2031 - i, 100 * i, 1100, 9)))
  client.send(upload("wide", subjects, side, side))
  client.read_one_with(`"uploaded"`)
  client.send(open("wide", "tall", extent(2048, 8192), [("caption", extent(900, 90))]))
  client.read_one_with(`"opened"`)
  client.read_one_with(`"crop":` + rect(976, 0, 1024, side))
}

// The first replies fill the network's buffers, and all the cells that a connection may hold come
// after them.
fn check_sending_ahead(port: net.Port) {
  var client = Client(port)
  count = 100_000
  client.send(forget("a").repeat(count))
  for picture in ["a", "b", "c", "d"] { client.send(upload(picture, [], side, side)) }
  for _ in 0..count { client.read_one_with("no_such_picture") }
  for _ in 0..4 { client.read_one_with(`"uploaded"`) }
}

// The largest size that can be read has four times the cells that a picture may. The call is still
// running while that grid is passed over.
fn check_malformed_upload(port: net.Port) {
  var client = Client(port)
  client.send(upload("a", crowd, side, side))
  client.send(open_slow("a"))
  client.send(upload("b", [], 8192, 8192))
  client.send(upload("b", [], 1, 1))
  client.close_sending_side()
  client.read_one_with(`"uploaded"`)
  client.read_one_with(`"opened"`)
  lines = client.read_to_end().sorted()
  if lines.size != 3
      or not lines[0].contains("no_room_for_caption")
      or not lines[1].contains("too many cells")
      or not lines[2].contains(`"uploaded"`) {
    panic("expected a notice, a refusal and an upload in {lines}")
  }
}

// The call is still running when the grid turns out to be short.
fn check_short_grid(port: net.Port) {
  var client = Client(port)
  client.send(upload("a", crowd, side, side))
  client.send(open_slow("a"))
  client.send(upload_line("b", [], largest) + flat_grid(1 << 20))
  client.close_sending_side()
  client.read_one_with(`"uploaded"`)
  client.read_one_with(`"opened"`)
  lines = client.read_to_end().sorted()
  if lines.size != 2
      or not lines[0].contains("no_room_for_caption")
      or not lines[1].contains("cut short") {
    panic("expected a notice and a refusal in {lines}")
  }
}

fn main() {
  server = Server.start()
  port = server.port
  var client = Client(port)
  check_largest_pictures(edit client)
  check_move_during_work(edit client)
  check_many_clients(port)
  check_largest_views(port)
  check_largest_headroom(port)
  check_largest_losses(port)
  check_sending_ahead(port)
  check_malformed_upload(port)
  check_short_grid(port)

  // A shutdown doesn't wait for unfinished calls, and says goodbye even to a client that has closed
  // its sending side and begun to get its answers.
  for _ in 0..256 { client.send(open_slow("b")) }

  client.close_sending_side()
  while not client.next().contains(`"impossible"`) {}

  server.stop()
  if client.read_to_end().last() != `{"type":"bye","reason":"shutting_down"}` {
    panic("the server didn't say goodbye")
  }
}
