// Several clients send generated requests at once, about pictures with the same names. Each checks
// every line that it's sent against a model that knows only its own requests, so nothing that one
// client does may show in another's messages.
import json
import net
import random
import tasks
import server/scenarios
import /test/wire {
  extent, forget, list, move, object, open, rect, subject, upload, upload_line, wordy_calls,
}
import ./scenes/helpers {
  bye, connect, done, lines_in, message, moved, opened, read_to_end, refused, send, send_and_close,
  type_of, uploaded, with_server, would_be_cut,
}

with scenarios

type Photo = beach | park

// The left edge of a subject that's as wide as a square crop. At 5, it sticks out of the picture.
type Place = Int where 0 <= it <= 5

// A square crop has to be just where the subject is, and a tall one can't hold it. A tall view can,
// if it's half bars.
table Frame   | height: Int | pad: Int? {
  square      | 8           | none
  tall        | 16          | none
  padded      | 16          | 50
  underpadded | 16          | 49
}

// What can be wrong with an upload whose size can be read. Each spoils a good line by replacing
// one part of it.
table Flaw         | good: Str    | bad: Str {
  negative_place   | `"x":0`      | `"x":-1`
  far_place        | `"x":0`      | `"x":8192`
  fractional_place | `"x":0`      | `"x":0.5`
  huge_place       | `"x":0`      | `"x":1e999`
  repeated_place   | `"x":0`      | `"x":0,"x":0`
  missing_place    | `"x":0,`     | ""
  empty_name       | `"ann"`      | `""`
  null_name        | `"ann"`      | "null"
  half_an_emoji    | `"ann"`      | `"\ud83d"`
  inner_size       | `"ann"`      | `"ann","type":"open","size":{"width":3,"height":3}`
  misspelled_field | `"subjects"` | `"subject"`
  repeated_picture | `"picture"`  | `"picture":"beach","picture"`
  outer_width      | `"picture"`  | `"width":3,"picture"`
}

type Side = Int where 1 <= it <= 40

type Step =
  | upload(Photo, Place)
  | malformed(Photo, Flaw, Side, Side)
  | open(Photo, Frame)
  | move(Photo, Place)
  | forget(Photo)

type Steps = List<Step> where it.size <= 40

fn box(place: Int) -> Text { rect(place, 0, 8, 8) }

fn Step.request(self) -> Text {
  match self {
    :upload(photo, place) => upload(photo.name, [subject("ann", box(place))])
    :malformed(photo, flaw, width, height) => {
      line = object([
        ("picture", json.quote(photo.name)),
        ("subjects", list([subject("ann", box(0))])),
        ("size", extent(width, height)),
        ("type", `"upload"`),
      ])

      // The grid is made of requests, so it shows if any of it is read as one.
      grid = forget(photo.name).repeat(width * height).first_bytes(width * height)
      line.replace(flaw.good, flaw.bad) + "\n" + grid
    }
    :open(photo, frame) => {
      size = extent(8, frame.height)
      pad = frame.pad else return open(photo.name, frame.name, size)
      open(photo.name, frame.name, size, [("pad", "{pad}")])
    }
    :move(photo, place) => move(photo.name, "ann", box(place))
    :forget(photo) => forget(photo.name)
  }
}

fn requests(steps: [Step]) -> Text { steps.map(step => step.request()).join("") }

const missing = refused("no_such_picture", "no picture has that name")
const outside = refused("outside_picture", "a subject's box must lie inside the picture")
const taken = refused("picture_exists", "a picture already has that name")

data Boxes { revision: Int, place: Int }
data Waiting { photo: Photo, frame: Frame, revision: Int }

// What a client knows from the lines that it has read so far.
type Model {
  photos: Map<Photo, Boxes> = Map(),
  calls: Map<Int, Waiting> = Map(),
  last_call: Int = 0,
}

// The words of a bad_request come from the JSON reader, and malformed.tests checks them.
fn malformed(step: Step) -> Text {
  _ = protocol.parse(step.request().cut('\n').0) catch e {
    return refused("bad_request", e.public_message())
  }

  panic("a malformed upload was accepted")
}

// Returns the reply that's due.
fn Model.reply(edit self, step: Step) -> Text {
  match step {
    :upload(photo, place) => {
      if place == 5 { return outside }
      if @photos.has(photo) { return taken }
      @photos[photo] = Boxes { revision: 1, place }
      uploaded(photo.name)
    }
    :malformed(_, _, _, _) => malformed(step)
    :open(photo, frame) => {
      revision = (@photos.get(photo) else return missing).revision
      @last_call += 1
      @calls[@last_call] = Waiting { photo, frame, revision }
      opened(@last_call, frame.name)
    }
    :move(photo, place) => {
      revision = (@photos.get(photo) else return missing).revision + 1
      if place == 5 { return outside }
      @photos[photo] = Boxes { revision, place }
      expect @calls.all((_, call) => call.photo != photo or call.revision == revision)
      moved(photo.name, revision)
    }
    :forget(photo) => {
      if @photos.swap_remove(photo) is none { return missing }
      expect @calls.all((_, call) => call.photo != photo)
      message("forgotten", "'picture':'{photo.name}'")
    }
  }
}

// Returns the notice of this kind that may end the call. `next` is the request that's answered
// next.
fn Model.notice(edit self, kind: Str, id: Int, next: Step?) -> Text {
  call = @calls.swap_remove(id) else panic("call {id} isn't unfinished")
  boxes = @photos.get(call.photo) else panic("call {id} outlived its picture")
  expect call.revision == boxes.revision
  names = "'call':{id},'label':'{call.frame.name}'"
  if kind == "canceled" and next == :forget(call.photo) { return message("canceled", "{names}") }

  if kind == "replaced"
      and next is some(:move(photo, place))
      and photo == call.photo
      and place < 5 {
    @last_call += 1
    @calls[@last_call] = Waiting { ..call, revision: call.revision + 1 }
    return message("replaced", "{names},'successor':{@last_call}")
  }

  answer = "{names},'revision':{boxes.revision}"
  match call.frame {
    :square => done(id, call.frame.name, boxes.revision, box(boxes.place))
    :tall => message("impossible", "{answer},{would_be_cut}")
    :padded =>
      message("padded", "{answer},'view':{rect(boxes.place, -4, 8, 16)},'lost':[],'bars':50")
    :underpadded => message("impossible", "{answer},{would_be_cut},'needs':50")
  }
}

// Returns the type of each message that the client was sent.
fn run_client(steps: [Step]) -> List<Text> {
  check_messages(steps, send_and_close(requests(steps)))
}

// Checks that these are all of the replies and notices that are due, and returns their types.
fn check_messages(steps: [Step], lines: [Text]) -> List<Text> {
  var model = Model {}, answered = 0
  for line in lines {
    kind = type_of(line)
    if ["uploaded", "opened", "moved", "forgotten", "refused"].has(kind) {
      expect line == model.reply(steps[answered])
      answered += 1
    } else {
      expect line == model.notice(kind, json.parse(line).at("call").int(), steps.get(answered))
    }
  }

  expect answered == steps.size and model.calls.is_empty()
  lines.map(line => type_of(line))
}

test "each client's messages agree with a model of its own requests" (clients: [Steps; 3]) {
  with_server(() => simulate(only: [], () => {
    _ = tasks.map(clients, steps => run_client(steps))
  }))
}

// Generated lists are mostly short, and so mostly refused.
test "long sessions agree too, and reach every kind of message" {
  var rng = random.new(1), sessions = List<List<Step>>()
  for _ in 0..4 {
    var steps = List<Step>()
    for _ in 0..200 {
      (photo, place) = (Photo.all[rng.below(2)], rng.below(6))
      steps.push(match rng.below(11) {
        0 => :forget(photo)
        1..=2 => :upload(photo, place)
        3..=4 => :move(photo, place)
        5 => :malformed(photo, Flaw.all[rng.below(Flaw.all.size)], 1 + rng.below(40), 1 + place)
        else => :open(photo, Frame.all[rng.below(Frame.all.size)])
      })
    }

    sessions.push(steps)
  }

  with_server(() => simulate(only: [], () => {
    kinds = tasks.map(sessions, steps => run_client(steps)).flat_map(each_one => each_one)
    expect Set.of(kinds).size == 10
  }))
}

test "no flaw in an upload costs a picture, a call or the next request" {
  bad = Step.malformed(:beach, each(Flaw.all), each(1, 36, 37), each(1, 40))
  with_server(() => {
    _ = run_client([:upload(:beach, 0), :open(:beach, :square), bad, bad, :move(:beach, 1), bad])
  })
}

test "a malformed upload is passed over exactly, wherever the network splits it" {
  request = Step.malformed(:beach, :negative_place, 40, 2).request()
  text = request + Step.open(:beach, :square).request()
  with_server(() => {
    expect exchange(requests([:upload(:beach, 0)])) == ["uploaded"]
    for at in 0..text.size {
      expect exchange(text[..at]) + exchange(text[at..]) == ["refused", "opened", "done"]
    }
  })
}

// Runs the server's listener with a limit or a handler that main doesn't offer.
fn with_listener(
  max_connections: Int?,
  handle: concurrent fn(edit listener.Connection) fails listener.EndReason,
  scene: fn(),
) {
  scenarios.run(() => {
    has_listened = listener.serve(
      "127.0.0.1",
      scenarios.port,
      listener.Options { ..options, max_connections },
      _ => {},
      handle,
      send_goodbye,
    )
    if has_listened { 0 } else { 1 }
  }, scene)
}

// Work takes no time in a scene, so this stands in for a server that's far behind with its calls.
fn with_slow_server(delay: Duration, max_connections: Int? = none, scene: fn()) {
  with_listener(max_connections, connection => handle_slowly(edit connection, delay), scene)
}

fn handle_slowly(edit connection: listener.Connection, delay: Duration) {
  with Shared = session.new() {
    tasks.cancel_when(
      () => converse(edit connection),
      () => {
        if tasks.sleep(delay) is :woke { workers.run() }
      },
    )
  }
}

// Sends the text on connection "a", and returns the type of each line that comes back.
fn exchange(text: Str) -> List<Text> { send("a", [text]).map(line => type_of(line)) }

// The idle time counts from the last request, so a long wait leaves none of it.
test "however long a call or its successor takes, it ends before its client counts as idle" {
  delay = each(1m, 28m, 31m, 45m, 10h)
  is_replaced = each(false, true)
  with_slow_server(delay, () => {
    expect exchange(requests([:upload(:beach, 0), :open(:beach, :square)]))
      == ["uploaded", "opened"]
    if is_replaced {
      expect exchange(requests([:move(:beach, 1)])) == ["replaced", "moved"]
    }

    scenarios.wait(delay + 1m)
    if delay > 30m {
      expect exchange("") == ["done", "bye"]
    } else {
      expect exchange("") == ["done"]
      scenarios.wait(30m)
      expect exchange("") == ["bye"]
    }
  })
}

// The last request stops in its line or its grid, with 20 bytes or more to go. If it trickles, it
// never pauses for a minute, but is still unfinished after ten.
test "wherever a request stalls or is too slow, each call before it ends before the goodbye" (
  earlier: Steps,
  cut: u8,
  trickles: Bool,
  minutes_of_work: u8,
) {
  steps: List<Step> = earlier + [:upload(:beach, 0), :open(:beach, :square)]
  last = Step.upload(:park, 0).request()
  sent = 1 + Int(cut) % (last.size - 20)
  with_slow_server(1m * Int(minutes_of_work), () => {
    socket = connect(requests(steps) + last[..sent])
    received = tasks.cancel_when(
      () => read_to_end(socket),
      () => {
        for at in sent..if trickles { sent + 19 } else { sent } {
          if tasks.sleep(50s) is :woke { _ = Net.write(socket, last[at..at + 1]) }
        }

        _ = tasks.sleep(forever)
      },
    )

    expect received.last() == bye("idle")
    _ = check_messages(steps, received[..received.size - 1])
  })
}

test "a shutdown says goodbye to a client that has stalled and is waiting for a notice" {
  last = Step.upload(:park, 0).request()
  sent = each(10, last.size - 10)
  with_slow_server(10m, () => {
    expect exchange(requests([:upload(:beach, 0), :open(:beach, :square)]))
      == ["uploaded", "opened"]
    expect exchange(last[..sent]).is_empty()
    scenarios.wait(2m)
    scenarios.send_sigterm()
    expect lines_in(scenarios.write_bytes("a", "", 5s).bytes()) == [bye("shutting_down")]
  })
}

// The work has to take some time, or the notices would be on their way before the close is seen.
test "a client that closes its sending side may wait 50 seconds before it reads" {
  with_slow_server(1s, () => {
    socket = connect(wordy_calls(256))
    Net.shutdown(socket)
    scenarios.wait(50s)
    kinds = read_to_end(socket).map(line => type_of(line))
    expect kinds.count(kind => kind == "opened") == 256
    expect kinds.count(kind => kind == "done") == 256
  })
}

// What a client does once it has opened its calls.
type Afterward = stays | closes | stalls | sends_long_line

// After each pause it takes 64 KB, which is as much as the simulated network holds. The counts put
// the end of its notices on each side of that. The simulation ends any one write after a minute,
// even if it's being read, so slow/pauses.stet has the longer ones, on real sockets.
test "a client that reads now and then is never reset, whatever has become of its input" {
  afterward = each(Afterward.all)
  (count, pause) = (each(18, 19, 20, 21, 36), each(5s, 57s))
  with_slow_server(1s, () => {
    socket = connect(wordy_calls(count))
    match afterward {
      :stays => {}
      :closes => Net.shutdown(socket)
      :stalls => socket.add(upload_line("park", [], extent(12, 8)))
      :sends_long_line => {
        scenarios.wait(2s)
        socket.add(" ".repeat(65_537) + "\n")
      }
    }

    var bytes = List<u8>()
    loop {
      scenarios.wait(pause)
      match Net.read(socket, edit bytes, 64 << 10) {
        :ok(_) => {}
        :closed => break
        else => panic("it was reset")
      }
    }

    messages = bytes.utf8_lossy()
    if afterward is not :sends_long_line { expect messages.count(`"done"`) == count }
    expect messages.ends_with(match afterward {
      :stays | :stalls => bye("idle") + "\n"
      :closes => "]}\n"
      :sends_long_line => bye("line_too_long") + "\n"
    })
  })
}

test "a client that takes none of its output for a minute is reset, however its input stands" {
  is_closed = each(false, true)
  with_slow_server(1s, () => {
    socket = connect(wordy_calls(60))
    if is_closed { Net.shutdown(socket) }
    scenarios.wait(70s)
    expect read_to_end(socket) fails _
  })
}

test "a full server turns a newcomer away, and keeps the client that it has" {
  with_listener(
    1,
    connection => handle_connection(edit connection),
    () => {
      expect exchange(requests([:upload(:beach, 0)])) == ["uploaded"]
      reply = scenarios.write_bytes("newcomer", Step.upload(:beach, 0).request(), 10s)
      expect lines_in(reply.bytes()) == [bye("server_full")] and reply.is_closed()
      expect exchange(requests([:open(:beach, :square)])) == ["opened", "done"]
    },
  )
}

test "a slow sender that a full server drops for a newcomer gets its notices first" {
  with_slow_server(3m, max_connections: 1, () => {
    expect exchange(requests([:upload(:beach, 0), :open(:beach, :square)]))
      == ["uploaded", "opened"]
    expect exchange(upload_line("park", [], extent(12, 8))).is_empty()
    for _ in 0..3 {
      scenarios.wait(40s)
      expect exchange("#").is_empty()
    }

    _ = scenarios.write_bytes("newcomer", Step.upload(:beach, 0).request(), 1s)
    scenarios.wait(2m)
    [notice, last] = send("a", []) else panic("two lines")
    expect type_of(notice) == "done" and last == bye("server_full")
  })
}
