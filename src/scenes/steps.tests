// Requests that a test can generate, and a model of the lines that they're due. The model knows
// only one client's requests, so nothing that another client does may show in those lines.
import json
import /test/wire { extent, forget, list, move, object, open, rect, subject, upload }
import ../protocol
import ./expected { done, message, moved, opened, refused, uploaded, would_be_cut }
import ./helpers { send_and_close, type_of }

pub type Photo = beach | park

// The left edge of a subject that's as wide as a square crop. At 5, it sticks out of the picture.
pub type Place = Int where 0 <= it <= 5

// A square crop has to be just where the subject is, and a tall one can't hold it. A tall view can,
// if it's half bars.
pub table Frame | height: Int | pad: Int? {
  square        | 8           | none
  tall          | 16          | none
  padded        | 16          | 50
  underpadded   | 16          | 49
}

// What can be wrong with an upload whose size can be read. Each spoils a good line by replacing
// one part of it.
pub table Flaw     | good: Str    | bad: Str {
  negative_place   | `"x":0`      | `"x":-1`
  far_place        | `"x":0`      | `"x":8192`
  fractional_place | `"x":0`      | `"x":0.5`
  huge_place       | `"x":0`      | `"x":1e999`
  repeated_place   | `"x":0`      | `"x":0,"x":0`
  missing_place    | `"x":0,`     | ""
  empty_name       | `"ann"`      | `""`
  null_name        | `"ann"`      | "null"
  half_an_emoji    | `"ann"`      | `"\ud83d"`
  inner_size       | `"ann"`      | `"ann","type":"open","size":{"width":3,"height":3}`
  misspelled_field | `"subjects"` | `"subject"`
  repeated_picture | `"picture"`  | `"picture":"beach","picture"`
  outer_width      | `"picture"`  | `"width":3,"picture"`
}

pub type Side = Int where 1 <= it <= 40

pub type Step =
  | upload(Photo, Place)
  | malformed(Photo, Flaw, Side, Side)
  | open(Photo, Frame)
  | move(Photo, Place)
  | forget(Photo)

pub type Steps = List<Step> where it.size <= 40

fn box(place: Int) -> Text { rect(place, 0, 8, 8) }

pub fn Step.request(self) -> Text {
  match self {
    :upload(photo, place) => upload(photo.name, [subject("ann", box(place))])
    :malformed(photo, flaw, width, height) => {
      line = object([
        ("picture", json.quote(photo.name)),
        ("subjects", list([subject("ann", box(0))])),
        ("size", extent(width, height)),
        ("type", `"upload"`),
      ])

      // The grid is made of requests, so it shows if any of it is read as one.
      grid = forget(photo.name).repeat(width * height).first_bytes(width * height)
      line.replace(flaw.good, flaw.bad) + "\n" + grid
    }
    :open(photo, frame) => {
      size = extent(8, frame.height)
      pad = frame.pad else return open(photo.name, frame.name, size)
      open(photo.name, frame.name, size, [("pad", "{pad}")])
    }
    :move(photo, place) => move(photo.name, "ann", box(place))
    :forget(photo) => forget(photo.name)
  }
}

pub fn requests(steps: [Step]) -> Text { steps.map(step => step.request()).join("") }

const missing = refused("no_such_picture", "no picture has that name")
const outside = refused("outside_picture", "a subject's box must lie inside the picture")
const taken = refused("picture_exists", "a picture already has that name")

data Boxes { revision: Int, place: Int }
data Waiting { photo: Photo, frame: Frame, revision: Int }

// What a client knows from the lines that it has read so far.
type Model {
  photos: Map<Photo, Boxes> = Map(),
  calls: Map<Int, Waiting> = Map(),
  last_call: Int = 0,
}

// The words of a bad_request come from the JSON reader, and malformed.tests checks them.
fn malformed(step: Step) -> Text {
  _ = protocol.parse(step.request().cut('\n').0) catch e {
    return refused("bad_request", e.public_message())
  }

  panic("a malformed upload was accepted")
}

// Returns the reply that's due.
fn Model.reply(edit self, step: Step) -> Text {
  match step {
    :upload(photo, place) => {
      if place == 5 { return outside }
      if @photos.has(photo) { return taken }
      @photos[photo] = Boxes { revision: 1, place }
      uploaded(photo.name)
    }
    :malformed(_, _, _, _) => malformed(step)
    :open(photo, frame) => {
      revision = (@photos.get(photo) else return missing).revision
      @last_call += 1
      @calls[@last_call] = Waiting { photo, frame, revision }
      opened(@last_call, frame.name)
    }
    :move(photo, place) => {
      revision = (@photos.get(photo) else return missing).revision + 1
      if place == 5 { return outside }
      @photos[photo] = Boxes { revision, place }
      expect @calls.all((_, call) => call.photo != photo or call.revision == revision)
      moved(photo.name, revision)
    }
    :forget(photo) => {
      if @photos.swap_remove(photo) is none { return missing }
      expect @calls.all((_, call) => call.photo != photo)
      message("forgotten", "'picture':'{photo.name}'")
    }
  }
}

// Returns the notice of this kind that may end the call. `next` is the request that's answered
// next.
fn Model.notice(edit self, kind: Str, id: Int, next: Step?) -> Text {
  call = @calls.swap_remove(id) else panic("call {id} isn't unfinished")
  boxes = @photos.get(call.photo) else panic("call {id} outlived its picture")
  expect call.revision == boxes.revision
  names = "'call':{id},'label':'{call.frame.name}'"
  if kind == "canceled" and next == :forget(call.photo) { return message("canceled", "{names}") }

  if kind == "replaced"
      and next is some(:move(photo, place))
      and photo == call.photo
      and place < 5 {
    @last_call += 1
    @calls[@last_call] = Waiting { ..call, revision: call.revision + 1 }
    return message("replaced", "{names},'successor':{@last_call}")
  }

  answer = "{names},'revision':{boxes.revision}"
  match call.frame {
    :square => done(id, call.frame.name, boxes.revision, box(boxes.place))
    :tall => message("impossible", "{answer},{would_be_cut}")
    :padded =>
      message("padded", "{answer},'view':{rect(boxes.place, -4, 8, 16)},'lost':[],'bars':50")
    :underpadded => message("impossible", "{answer},{would_be_cut},'needs':50")
  }
}

// Returns the type of each message that the client was sent.
pub fn run_client(steps: [Step]) -> List<Text> {
  check_messages(steps, send_and_close(requests(steps)))
}

// Checks that these are all of the replies and notices that are due, and returns their types.
pub fn check_messages(steps: [Step], lines: [Text]) -> List<Text> {
  var model = Model {}, answered = 0
  for line in lines {
    kind = type_of(line)
    if ["uploaded", "opened", "moved", "forgotten", "refused"].has(kind) {
      expect line == model.reply(steps[answered])
      answered += 1
    } else {
      expect line == model.notice(kind, json.parse(line).at("call").int(), steps.get(answered))
    }
  }

  expect answered == steps.size and model.calls.is_empty()
  lines.map(line => type_of(line))
}
