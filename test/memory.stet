// Runs the built server short of memory, which a simulation can't do.
import json
import net
import random
import tasks
import ./harness { Client, Server }
import ./wire {
  extent, flat_grid, forget, move, open, open_slow, rect, square, upload, upload_line,
}

// Their calls take more than all the memory that the pictures leave.
const client_count = 20
const calls_per_client = 256

const crowd = wire.crowd(14, 1)

fn with_server<E>(memory: Setting, check: fn(net.Port) fails E) {
  server = Server.start(memory)
  check(server.port)
  server.stop()
}

// Connects a client that has a small picture to lose.
fn client_with_picture(
  port: net.Port,
  subjects: [Text] = [],
  width: Int = 120,
  height: Int = 80,
) -> Client {
  var client = Client(port)
  client.send(upload("keep", subjects, width, height))
  client.read_one_with(`"uploaded"`)
  client
}

// Reads an upload's reply, which has to be `uploaded` or else `server_busy`.
fn is_accepted(edit client: Client) -> Bool {
  reply = client.next()
  if reply.contains(`"refused","reason":"server_busy"`) { return false }
  if not reply.contains(`"uploaded"`) { panic("expected uploaded or server_busy, and got {reply}") }
  true
}

fn check_is_served(edit client: Client) {
  client.send(open("keep", "square", square))
  client.read_one_with(`"opened"`)
  client.read_one_with(`"done"`)
}

// Uploads pictures of each size until one is refused, and returns the clients that hold them. The
// pictures are numbered from 0.
fn hoard(port: net.Port, sides: [Int] = [1024]) -> List<Client> {
  var hoarders = List<Client>(), count = 0, room = 0
  for side in sides {
    loop {
      // A connection holds the cells of four of the largest grids.
      if room < side * side {
        hoarders.push(Client(port))
        room = 4 * 4096 * 4096
      }

      edit hoarder = hoarders[hoarders.size - 1]
      hoarder.send(upload("{count}", crowd, side, side))
      if not is_accepted(edit hoarder) { break }
      count += 1
      room -= side * side
    }
  }

  hoarders
}

// A grid of any size is refused without delay, even if there's no room to read it, and the client
// keeps its connection and its pictures.
fn check_refusals(edit hoarder: Client) {
  for side in [64, 256, 300, 512, 1024, 2048, 3000, 4096, 4097, 8192] {
    reason = if side <= 4096 { "server_busy" } else { "bad_request" }
    tasks.limit_waits(20s, () => {
      hoarder.send(upload("extra", crowd, side, side))
      hoarder.read_one_with("\"reason\":\"{reason}\"")
    })

    hoarder.send(move("0", "0", rect(0, 0, 1, 1)))
    hoarder.read_one_with(`"moved"`)
  }
}

// The server may drop a client that it has no memory for, but mustn't leave it waiting.
fn check_calls_end(socket: net.Conn) {
  // These take much memory while they wait, and are slow enough for many to pile up.
  calls = open_slow("keep", "x".repeat(100)).repeat(calls_per_client)
  if Net.write(socket, calls) is not :sent { return }
  Net.shutdown(socket)

  var bytes = List<u8>()
  loop {
    match tasks.limit_waits(60s, () => Net.read(socket, edit bytes, 1 << 16)) {
      :ok(_) => {}
      :closed => break
      :malformed => return  // It was reset.
      else => panic("the connection is open, and a call hasn't ended")
    }
  }

  kinds = bytes.utf8_lossy().lines().map(line => json.parse(line).at("type").text())
  endings = kinds.count(kind => kind == "impossible" or kind == "failed")
  if not kinds.has("bye") and endings != calls_per_client {
    panic("only {endings} calls ended before the connection did")
  }
}

fn check_full_server(port: net.Port) {
  clients = List.filled_by(client_count, _ => client_with_picture(port, crowd, 60, 60))
  var hoarders = hoard(port, [1024, 512, 256, 64])
  check_refusals(edit hoarders[0])
  tasks.each_index(client_count, at => check_calls_end(clients[at].socket))

  // Once those clients have gone, so has all that they held.
  for edit hoarder in hoarders {
    hoarder.close_sending_side()
    hoarder.read_nothing_more()
  }

  var newcomer = Client(port)
  newcomer.send(upload("a", crowd, 1024, 1024))
  newcomer.read_one_with(`"uploaded"`)
}

// Others fill the memory when this much of the largest grid has arrived.
fn check_overtaken_upload(port: net.Port, sent: Int) {
  var client = client_with_picture(port)
  client.send(upload_line("large", [], extent(4096, 4096)))
  client.send(flat_grid(sent))
  _hoarders = hoard(port)
  client.send(flat_grid(4096 * 4096 - sent))
  _ = is_accepted(edit client)
  check_is_served(edit client)
}

// The grids that are on their way at once would take nearly all of the memory.
fn check_slow_links(port: net.Port) {
  tasks.each_index(60, _ => {
    var client = client_with_picture(port)
    for picture in ["a", "b"] {
      client.send(upload_line(picture, [], extent(4096, 4096)))
      for _ in 0..64 {
        client.send(flat_grid(256 << 10))
        _ = tasks.sleep(100ms)
      }

      _ = is_accepted(edit client)
    }

    check_is_served(edit client)
  })
}

// Any number of clients send grids of any size. Each has got to a point of its own when the memory
// fills up, and then they all send the rest at once.
fn check_drawn_shortage(port: net.Port, seed: Int) {
  var rng = random.new(seed), uploaders = List<(Client, Int)>()
  (count, largest_side) =
    rng.choice([(3, 3000), (30, 2000), (200, 1000), (400, 500)]) else panic("there are choices")
  for _ in 0..1 + rng.below(count) {
    side = 1 + rng.below(largest_side)
    sent = rng.choice([0, rng.below(side * side), side * side - 1]) else panic("there are choices")
    client = client_with_picture(port)
    client.send(upload_line("large", [], extent(side, side)))
    client.send(flat_grid(sent))
    uploaders.push((client, side * side - sent))
  }

  _hoarders = hoard(port)
  tasks.each(edit uploaders, (_, member) => {
    member.0.send(flat_grid(member.1))
    _ = is_accepted(edit member.0)
    check_is_served(edit member.0)
  })
}

// It isn't pictures that take the memory here, but input from clients that don't read.
fn check_beside_unread_input(port: net.Port) {
  var uploaders = List.filled_by(200, _ => client_with_picture(port))
  hogs = List.filled_by(20, _ => Client(port))
  input = forget("a").repeat(2_000_000)
  tasks.each_index(hogs.size, at => {
    _ = tasks.limit_waits(2s, () => Net.write(hogs[at].socket, input))
  })

  tasks.each(edit uploaders, (_, client) => {
    client.send(upload("large", [], 1024, 1024))
    _ = is_accepted(edit client)
    check_is_served(edit client)
  })
}

fn main() {
  with_server("32M", port => check_full_server(port))
  for sent in [1 << 20, 0, 8 << 20] {
    with_server("512M", port => check_overtaken_upload(port, sent))
  }

  with_server("1G", port => check_slow_links(port))
  with_server("256M", port => check_beside_unread_input(port))
  for seed in 0..16 {
    with_server("128M", port => check_drawn_shortage(port, seed))
  }
}
