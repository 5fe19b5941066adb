// Several clients send generated requests at once, about pictures with the same names. Each checks
// every line that it's sent against a model that knows only its own requests, so nothing that one
// client does may show in another's messages.
import json
import net
import random
import tasks
import server/scenarios
import ./main

with scenarios

type Photo = beach | park

// The left edge of a subject that's as wide as a square crop. At 5, it sticks out of the picture.
type Place = Int where 0 <= it <= 5

// A square crop has to be just where the subject is, and a tall one can't hold it. A tall view can,
// if it's half bars.
table Frame   | height: Int | pad: Str {
  square      | 8           | ""
  tall        | 16          | ""
  padded      | 16          | ",'pad':50"
  underpadded | 16          | ",'pad':49"
}

// What can be wrong with an upload whose size can be read. Each spoils a good line by replacing
// one part of it.
table Flaw         | good: Str    | bad: Str {
  negative_place   | "'x':0"      | "'x':-1"
  far_place        | "'x':0"      | "'x':8192"
  fractional_place | "'x':0"      | "'x':0.5"
  huge_place       | "'x':0"      | "'x':1e999"
  repeated_place   | "'x':0"      | "'x':0,'x':0"
  missing_place    | "'x':0,"     | ""
  empty_name       | "'ann'"      | "''"
  null_name        | "'ann'"      | "null"
  half_an_emoji    | "'ann'"      | `'\ud83d'`
  inner_size       | "'ann'"      | "'ann','type':'open','size':\{'width':3,'height':3}"
  misspelled_field | "'subjects'" | "'subject'"
  repeated_picture | "'picture'"  | "'picture':'beach','picture'"
  outer_width      | "'picture'"  | "'width':3,'picture'"
}

type Side = Int where 1 <= it <= 40

type Step =
  | upload(Photo, Place)
  | malformed(Photo, Flaw, Side, Side)
  | open(Photo, Frame)
  | move(Photo, Place)
  | forget(Photo)

type Steps = List<Step> where it.size <= 40

// Writes JSON with single quotes, which are easier to read in a string.
fn object(members: Str) -> Text { "\{{members}}".replace("'", "\"") }

fn box(place: Int) -> Text { "\{'x':{place},'y':0,'width':8,'height':8}" }

fn Step.request(self) -> Text {
  match self {
    :upload(photo, place) => {
      grid = "'size':\{'width':12,'height':8},'subjects':[\{'name':'ann','box':{box(place)}}]"
      object("'type':'upload','picture':'{photo.name}',{grid}") + "\n" + "#".repeat(96)
    }
    :malformed(photo, flaw, width, height) => {
      size = "'size':\{'width':{width},'height':{height}}"
      subjects = "'subjects':[\{'name':'ann','box':{box(0)}}]"
      members = "'picture':'{photo.name}',{subjects},{size},'type':'upload'"

      // The grid is made of requests, so it shows if any of it is read as one.
      grid = Step.forget(photo).request().repeat(width * height).first_bytes(width * height)
      object(members.replace(flaw.good, flaw.bad)) + "\n" + grid
    }
    :open(photo, frame) => {
      shape = "\{'frame':\{'width':8,'height':{frame.height}}{frame.pad}}"
      object("'type':'open','picture':'{photo.name}','label':'{frame.name}','shape':{shape}") + "\n"
    }
    :move(photo, place) =>
      object("'type':'move','picture':'{photo.name}','subject':'ann','box':{box(place)}") + "\n"
    :forget(photo) => object("'type':'forget','picture':'{photo.name}'") + "\n"
  }
}

fn refused(reason: Str, message: Str) -> Text {
  "\{\"type\":\"refused\",\"reason\":\"{reason}\",\"message\":\"{message}\"}"
}

const missing = refused("no_such_picture", "no picture has that name")
const outside = refused("outside_picture", "a subject's box must lie inside the picture")
const taken = refused("picture_exists", "a picture already has that name")

data Boxes { revision: Int, place: Int }
data Waiting { photo: Photo, frame: Frame, revision: Int }

// What a client knows from the lines that it has read so far.
type Model {
  photos: Map<Photo, Boxes> = Map(),
  calls: Map<Int, Waiting> = Map(),
  last_call: Int = 0,
}

// The words of a bad_request come from the JSON reader, and main.tests checks them.
fn malformed(step: Step) -> Text {
  _ = protocol.parse(step.request().cut('\n').0) catch e {
    return json.object()
      .put("type", "refused")
      .put("reason", "bad_request")
      .put("message", e.public_message())
      .finish()
  }

  panic("a malformed upload was accepted")
}

// Returns the reply that's due.
fn Model.reply(edit self, step: Step) -> Text {
  match step {
    :upload(photo, place) => {
      if place == 5 { return outside }
      if @photos.has(photo) { return taken }
      @photos[photo] = Boxes { revision: 1, place }
      object("'type':'uploaded','picture':'{photo.name}','revision':1")
    }
    :malformed(_, _, _, _) => malformed(step)
    :open(photo, frame) => {
      revision = (@photos.get(photo) else return missing).revision
      @last_call += 1
      @calls[@last_call] = Waiting { photo, frame, revision }
      object("'type':'opened','call':{@last_call},'label':'{frame.name}'")
    }
    :move(photo, place) => {
      revision = (@photos.get(photo) else return missing).revision + 1
      if place == 5 { return outside }
      @photos[photo] = Boxes { revision, place }
      expect @calls.all((_, call) => call.photo != photo or call.revision == revision)
      object("'type':'moved','picture':'{photo.name}','revision':{revision}")
    }
    :forget(photo) => {
      if @photos.swap_remove(photo) is none { return missing }
      expect @calls.all((_, call) => call.photo != photo)
      object("'type':'forgotten','picture':'{photo.name}'")
    }
  }
}

// Returns the notice of this kind that may end the call. `next` is the request that's answered
// next.
fn Model.notice(edit self, kind: Str, id: Int, next: Step?) -> Text {
  call = @calls.swap_remove(id) else panic("call {id} isn't unfinished")
  boxes = @photos.get(call.photo) else panic("call {id} outlived its picture")
  expect call.revision == boxes.revision
  names = "'call':{id},'label':'{call.frame.name}'"
  if kind == "canceled" and next == :forget(call.photo) {
    return object("'type':'canceled',{names}")
  }

  if kind == "replaced"
      and next is some(:move(photo, place))
      and photo == call.photo
      and place < 5 {
    @last_call += 1
    @calls[@last_call] = Waiting { ..call, revision: call.revision + 1 }
    return object("'type':'replaced',{names},'successor':{@last_call}")
  }

  answer = "{names},'revision':{boxes.revision}"
  message = "no crop with those proportions holds all the required subjects"
  impossible = "'type':'impossible',{answer},'reason':'subjects_would_be_cut','message':'{message}'"
  view = "\{'x':{boxes.place},'y':-4,'width':8,'height':16}"
  object(match call.frame {
    :square => "'type':'done',{answer},'crop':{box(boxes.place)},'lost':[]"
    :tall => impossible
    :padded => "'type':'padded',{answer},'view':{view},'lost':[],'bars':50"
    :underpadded => "{impossible},'needs':50"
  })
}

// Returns the type of each message that the client was sent.
fn run_client(steps: [Step]) -> List<Text> {
  socket = net.connect("127.0.0.1", scenarios.port)
  socket.add(steps.map(step => step.request()).join(""))
  Net.shutdown(socket)
  check_messages(steps, read_to_end(socket))
}

fn read_to_end(socket: net.Conn) -> Text {
  var bytes = List<u8>()
  while socket.next() is some(more) { bytes.extend(more) }

  bytes.utf8_lossy()
}

// Checks that these are all of the replies and notices that are due, and returns their types.
fn check_messages(steps: [Step], messages: Str) -> List<Text> {
  var model = Model {}, answered = 0, kinds = List<Text>()
  for line in messages.lines() {
    message = json.parse(line)
    kind = message.at("type").text()
    if ["uploaded", "opened", "moved", "forgotten", "refused"].has(kind) {
      expect line == model.reply(steps[answered])
      answered += 1
    } else {
      expect line == model.notice(kind, message.at("call").int(), steps.get(answered))
    }

    kinds.push(kind)
  }

  expect answered == steps.size and model.calls.is_empty()
  kinds
}

fn with_server(scenario: fn()) {
  scenarios.run(main.main, settings: ["--listen", "127.0.0.1:8090"], scenario)
}

test "each client's messages agree with a model of its own requests" (clients: [Steps; 3]) {
  with_server(() => simulate(only: [], () => {
    _ = tasks.map(clients, steps => run_client(steps))
  }))
}

// Generated lists are mostly short, and so mostly refused.
test "long sessions agree too, and reach every kind of message" {
  var rng = random.new(1), sessions = List<List<Step>>()
  for _ in 0..4 {
    var steps = List<Step>()
    for _ in 0..200 {
      (photo, place) = (Photo.all[rng.below(2)], rng.below(6))
      steps.push(match rng.below(11) {
        0 => :forget(photo)
        1..=2 => :upload(photo, place)
        3..=4 => :move(photo, place)
        5 => :malformed(photo, Flaw.all[rng.below(Flaw.all.size)], 1 + rng.below(40), 1 + place)
        else => :open(photo, Frame.all[rng.below(Frame.all.size)])
      })
    }

    sessions.push(steps)
  }

  with_server(() => simulate(only: [], () => {
    kinds = tasks.map(sessions, steps => run_client(steps)).flat_map(each_one => each_one)
    expect Set.of(kinds).size == 10
  }))
}

test "no flaw in an upload costs a picture, a call or the next request" {
  bad = Step.malformed(:beach, each(Flaw.all), each(1, 36, 37), each(1, 40))
  with_server(() => {
    _ = run_client([:upload(:beach, 0), :open(:beach, :square), bad, bad, :move(:beach, 1), bad])
  })
}

test "a malformed upload is passed over exactly, wherever the network splits it" {
  request = Step.malformed(:beach, :negative_place, 40, 2).request()
  text = request + Step.open(:beach, :square).request()
  with_server(() => {
    expect exchange([:upload(:beach, 0)]) == ["uploaded"]
    for at in 0..text.size {
      expect exchange_text(text[..at]) + exchange_text(text[at..]) == ["refused", "opened", "done"]
    }
  })
}

// Work takes no time in a scene, so this stands in for a server that's far behind with its calls.
fn slow_main(delay: Duration, max_connections: Int? = none) -> u8 {
  has_listened = listener.serve(
    "127.0.0.1",
    scenarios.port,
    listener.Options { ..options, max_connections },
    _ => {},
    connection => {
      with Shared = session.new() {
        tasks.cancel_when(
          () => converse(edit connection),
          () => {
            if tasks.sleep(delay) is :woke { workers.run() }
          },
        )
      }
    },
    send_goodbye,
  )
  if has_listened { 0 } else { 1 }
}

// Returns the type of each line that comes back.
fn exchange(steps: [Step]) -> List<Text> {
  exchange_text(steps.map(step => step.request()).join(""))
}

fn exchange_text(text: Str) -> List<Text> {
  reply = scenarios.write_bytes("a", text, 1s)
  reply.bytes().utf8_lossy().lines().map(line => json.parse(line).at("type").text())
}

// The idle time counts from the last request, so a long wait leaves none of it.
test "however long a call or its successor takes, it ends before its client counts as idle" {
  delay = each(1m, 28m, 31m, 45m, 10h)
  is_replaced = each(false, true)
  scenarios.run(
    () => slow_main(delay),
    () => {
      expect exchange([:upload(:beach, 0), :open(:beach, :square)]) == ["uploaded", "opened"]
      if is_replaced { expect exchange([:move(:beach, 1)]) == ["replaced", "moved"] }
      scenarios.wait(delay + 1m)
      if delay > 30m {
        expect exchange([]) == ["done", "bye"]
      } else {
        expect exchange([]) == ["done"]
        scenarios.wait(30m)
        expect exchange([]) == ["bye"]
      }
    },
  )
}

// The last request stops in its line or its grid, with 20 bytes or more to go. If it trickles, it
// never pauses for a minute, but is still unfinished after ten.
test "wherever a request stalls or is too slow, each call before it ends before the goodbye" (
  earlier: Steps,
  cut: u8,
  trickles: Bool,
  minutes_of_work: u8,
) {
  steps: List<Step> = earlier + [:upload(:beach, 0), :open(:beach, :square)]
  last = Step.upload(:park, 0).request()
  sent = 1 + Int(cut) % (last.size - 20)
  scenarios.run(
    () => slow_main(1m * Int(minutes_of_work)),
    () => {
      socket = net.connect("127.0.0.1", scenarios.port)
      socket.add(steps.map(step => step.request()).join("") + last[..sent])
      received = tasks.cancel_when(
        () => read_to_end(socket),
        () => {
          for at in sent..if trickles { sent + 19 } else { sent } {
            if tasks.sleep(50s) is :woke { _ = Net.write(socket, last[at..at + 1]) }
          }

          _ = tasks.sleep(forever)
        },
      )

      messages = received.strip_suffix(goodbye(:idle)) else panic("no goodbye ends {received}")
      _ = check_messages(steps, messages)
    },
  )
}

test "a shutdown says goodbye to a client that has stalled and is waiting for a notice" {
  last = Step.upload(:park, 0).request()
  sent = each(10, last.size - 10)
  scenarios.run(
    () => slow_main(10m),
    () => {
      expect exchange([:upload(:beach, 0), :open(:beach, :square)]) == ["uploaded", "opened"]
      expect exchange_text(last[..sent]).is_empty()
      scenarios.wait(2m)
      scenarios.send_sigterm()
      expect scenarios.write_bytes("a", "", 5s).bytes() == goodbye(:shutting_down).bytes
    },
  )
}

// Each notice names 32 lost subjects, so together they're far more than the network holds.
fn open_wordy_calls(count: Int) -> net.Conn {
  whole = "'box':\{'x':0,'y':0,'width':120,'height':80},'required':false"
  subjects = List.filled_by(32, i => "\{'name':'{i.zero_pad(100)}',{whole}}").join(",")
  members = "'picture':'beach','size':\{'width':120,'height':80},'subjects':[{subjects}]"
  socket = net.connect("127.0.0.1", scenarios.port)
  socket.add(object("'type':'upload',{members}") + "\n" + "#".repeat(120 * 80))
  socket.add(Step.open(:beach, :square).request().repeat(count))
  socket
}

// The work has to take some time, or the notices would be on their way before the close is seen.
test "a client that closes its sending side may wait 50 seconds before it reads" {
  scenarios.run(
    () => slow_main(1s),
    () => {
      socket = open_wordy_calls(256)
      Net.shutdown(socket)
      scenarios.wait(50s)
      messages = read_to_end(socket)
      expect messages.count(`"opened"`) == 256 and messages.count(`"done"`) == 256
    },
  )
}

// What a client does once it has opened its calls.
type Afterward = stays | closes | stalls | sends_long_line

// After each pause it takes 64 KB, which is as much as the simulated network holds. The counts put
// the end of its notices on each side of that. The simulation ends any one write after a minute,
// even if it's being read, so slow/pauses.stet has the longer ones, on real sockets.
test "a client that reads now and then is never reset, whatever has become of its input" {
  afterward = each(Afterward.all)
  (count, pause) = (each(18, 19, 20, 21, 36), each(5s, 57s))
  scenarios.run(
    () => slow_main(1s),
    () => {
      socket = open_wordy_calls(count)
      match afterward {
        :stays => {}
        :closes => Net.shutdown(socket)
        :stalls => socket.add(Step.upload(:park, 0).request().cut('#').0)
        :sends_long_line => {
          scenarios.wait(2s)
          socket.add(" ".repeat(65_537) + "\n")
        }
      }

      var bytes = List<u8>()
      loop {
        scenarios.wait(pause)
        match Net.read(socket, edit bytes, 64 << 10) {
          :ok(_) => {}
          :closed => break
          else => panic("it was reset")
        }
      }

      messages = bytes.utf8_lossy()
      if afterward is not :sends_long_line { expect messages.count(`"done"`) == count }
      expect messages.ends_with(match afterward {
        :stays | :stalls => goodbye(:idle)
        :closes => "]}\n"
        :sends_long_line => goodbye(:line_too_long)
      })
    },
  )
}

test "a client that takes none of its output for a minute is reset, however its input stands" {
  is_closed = each(false, true)
  scenarios.run(
    () => slow_main(1s),
    () => {
      socket = open_wordy_calls(60)
      if is_closed { Net.shutdown(socket) }
      scenarios.wait(70s)
      expect read_to_end(socket) fails _
    },
  )
}

fn main_with_one_slot() -> u8 {
  has_listened = listener.serve(
    "127.0.0.1",
    scenarios.port,
    listener.Options { ..options, max_connections: 1 },
    _ => {},
    connection => handle_connection(edit connection),
    send_goodbye,
  )
  if has_listened { 0 } else { 1 }
}

test "a full server turns a newcomer away, and keeps the client that it has" {
  scenarios.run(main_with_one_slot, () => {
    expect exchange([:upload(:beach, 0)]) == ["uploaded"]
    reply = scenarios.write_bytes("newcomer", Step.upload(:beach, 0).request(), 10s)
    expect reply.bytes() == `{"type":"bye","reason":"server_full"}` + "\n" and reply.is_closed()
    expect exchange([:open(:beach, :square)]) == ["opened", "done"]
  })
}

test "a slow sender that a full server drops for a newcomer gets its notices first" {
  scenarios.run(
    () => slow_main(3m, max_connections: 1),
    () => {
      expect exchange([:upload(:beach, 0), :open(:beach, :square)]) == ["uploaded", "opened"]
      expect exchange_text(Step.upload(:park, 0).request().cut('#').0).is_empty()
      for _ in 0..3 {
        scenarios.wait(40s)
        expect exchange_text("#").is_empty()
      }

      _ = scenarios.write_bytes("newcomer", Step.upload(:beach, 0).request(), 1s)
      scenarios.wait(2m)
      [done, bye] = scenarios.write_bytes("a", "", 1s)
          .bytes()
          .utf8_lossy()
          .lines()
          .map(line => copy line)
        else panic("two lines")
      expect done.contains(`"done"`) and bye == `{"type":"bye","reason":"server_full"}`
    },
  )
}
