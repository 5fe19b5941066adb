// The messages on the wire. Each is a JSON object on a line of its own, and an upload's
// line is followed by its grid.
import json { Json }
import ./detail
import ./geometry { Extent, Length, Rect, View }
import ./rules { Pad, Shape }

const max_subjects = 32

pub const max_line_size = 64 << 10

pub type Name = Text where 1 <= it.size <= 100

pub data Subject is Json { name: Name, box: Rect, required: Bool = true }
pub type Subjects = List<Subject> where it.size <= max_subjects

pub type Request = upload(Upload) | open(Open) | move(Move) | forget(PictureName)
pub Request is Json { tag = :member("type") }

pub type GridSize = Extent where it.area() <= detail.max_cells, "has too many cells"
pub data Upload { picture: Name, size: GridSize, subjects: Subjects = [] }

// `label` is the client's own name for the shape, which each notice about the call repeats.
pub data Open { picture: Name, label: Name, shape: Shape }

pub data Move { picture: Name, subject: Name, box: Rect }

pub data PictureName { picture: Name }

pub type Message =
  // Each request gets one of these replies, in order.
  | uploaded(Revised)
  | opened(Opened)
  | moved(Revised)
  | forgotten(PictureName)
  | refused(Refused)
  // Each call ends with one of these notices.
  | done(Done)
  | padded(Padded)
  | impossible(Impossible)
  | replaced(Replaced)
  | canceled(Canceled)
  | failed(Failed)
  // This ends the connection.
  | bye(Bye)

pub Message is Json { tag = :member("type") }

pub data Revised { picture: Name, revision: Int }
pub data Opened { call: Int, label: Name }
pub data Refused { reason: Refusal, message: Text }

pub data Done {
  call: Int,
  label: Name,
  revision: Int,
  crop: View,
  caption: Rect?,
  lost: List<Name>,
}

pub data Padded {
  call: Int,
  label: Name,
  revision: Int,
  view: View,
  caption: Rect?,
  lost: List<Name>,
  bars: Pad,
}

pub data Impossible {
  call: Int,
  label: Name,
  revision: Int,
  reason: Hindrance,
  message: Text,
  needs: Pad?,
}

pub data Replaced { call: Int, label: Name, successor: Int }
pub data Canceled { call: Int, label: Name }
pub data Failed { call: Int, label: Name, reason: Failure }
pub data Bye { reason: ByeReason }

// Why the server gave up on a call. Unlike a Hindrance, this says nothing about the shape.
pub type Failure = too_slow | server_busy | internal_error

pub type ByeReason = unreadable | line_too_long | idle | server_full | shutting_down

// Why a shape is impossible.
pub table Hindrance     | message: Str {
  picture_too_small     | "no crop of whole cells in the picture has exactly those proportions"
  subjects_would_be_cut | "no crop with those proportions holds all the required subjects"
  buttons_would_cover   | "in every crop that holds them, a button covers a required subject"
  no_room_for_caption   | "the caption fits nowhere that's clear of buttons and required subjects"
}

pub table Refusal   | message: Str {
  bad_request       | "the request is malformed"
  outside_picture   | "a subject's box must lie inside the picture"
  duplicate_subject | "two subjects have the same name"
  outside_frame     | "a button must lie inside the frame"
  no_such_picture   | "no picture has that name"
  no_such_subject   | "the picture has no subject with that name"
  picture_exists    | "a picture already has that name"
  too_many_pictures | "this connection has no room for the picture"
  too_many_calls    | "this connection has too many unfinished calls"
  server_busy       | "the server can't take the picture now"
  internal_error    | "the server has a bug"
}

// Unknown fields are errors, since a misspelled one could otherwise leave a subject unprotected.
pub fn parse(line: [u8]) -> Request fails json.Error { json.decode_strict<Request>(line) }

// Whether a malformed line is surely a whole request, with no grid after it.
pub fn is_whole_request(line: [u8]) -> Bool {
  request = json.parse_object(line) else return false
  request.member("type") is :text("open" | "move" | "forget")
}

// The size of the grid that follows an upload's line, however malformed the rest of the line is.
// It's none if there's any doubt, since a wrong size would mistake where the next request starts.
pub fn grid_size(line: [u8]) -> Extent? {
  lenient = json.Options { allow_duplicates: true, keep_deeper_raw: true }
  request = json.parse_with(line, lenient) catch _ { return none }
  if (try sole_member(request.root(), "type")).as_text() != "upload" { return none }
  size = try sole_member(request.root(), "size")
  if (try size.as_object()).count() != 2 { return none }
  Extent { width: try read_side(size.at("width")), height: try read_side(size.at("height")) }
}

fn sole_member(object: json.Node, name: Str) -> json.Node? {
  members = try object.as_object()
  if members.filter(member => member.name == name).size == 1 { object.at(name) } else { none }
}

// A whole number that's written without a point, such as 120 or 12e1.
fn read_side(side: json.Node) -> Length? {
  :number(written) = side.value() else return none
  if written.has('.') { return none }
  side.decimal(1, geometry.max_side, places: 0) catch _ { return none }
}

pub fn Message.line(self) -> Text { json.encode(self) + "\n" }
