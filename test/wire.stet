// Writes requests for the tests. It doesn't use the server's own types, so that a change to the
// wire shows in them. A request ends with its newline or its grid, so several can be joined with
// `+`.
import json

pub fn object(members: [(Str, Str)]) -> Text {
  "\{" + members.map(((name, value)) => "{json.quote(name)}:{value}").join(",") + "}"
}

pub fn list(items: [Text]) -> Text { "[{items.join(",")}]" }

pub fn rect(x: Int, y: Int, width: Int, height: Int) -> Text {
  "\{\"x\":{x},\"y\":{y},\"width\":{width},\"height\":{height}}"
}

pub fn extent(width: Int, height: Int) -> Text { "\{\"width\":{width},\"height\":{height}}" }

pub const square = extent(1080, 1080)
pub const banner = extent(1500, 500)
pub const story = extent(1080, 1920)

pub fn subject(name: Str, box: Str) -> Text { object([("name", json.quote(name)), ("box", box)]) }

pub fn optional_subject(name: Str, box: Str) -> Text {
  object([("name", json.quote(name)), ("box", box), ("required", "false")])
}

// An upload without its grid.
pub fn upload_line(picture: Str, subjects: [Text], size: Str) -> Text {
  request("upload", picture, [("size", size), ("subjects", list(subjects))])
}

// Cells that are all 100.
pub fn flat_grid(cells: Int) -> Text { "d".repeat(cells) }

pub fn upload(picture: Str, subjects: [Text] = [], width: Int = 12, height: Int = 8) -> Text {
  upload_line(picture, subjects, extent(width, height)) + flat_grid(width * height)
}

// `extras` are the members of the shape besides its frame.
pub fn open(picture: Str, label: Str, frame: Str, extras: [(Str, Str)] = []) -> Text {
  shape = object([("frame", frame)] + extras)
  request("open", picture, [("label", json.quote(label)), ("shape", shape)])
}

pub fn move(picture: Str, name: Str, box: Str) -> Text {
  request("move", picture, [("subject", json.quote(name)), ("box", box)])
}

pub fn forget(picture: Str) -> Text { request("forget", picture, []) }

// Uploads a beach and opens calls on it. Each notice names 32 lost subjects, so together they're
// far more than the network holds.
pub fn wordy_calls(count: Int) -> Text {
  subjects = List.filled_by(32, i => optional_subject(i.zero_pad(100), rect(0, 0, 120, 80)))
  upload("beach", subjects, 120, 80) + open("beach", "square", square).repeat(count)
}

// The most subjects that a picture may have, each one cell, scattered so that no two line up.
pub fn crowd(corner: Int, spacing: Int) -> List<Text> {
  List.filled_by(
    32,
    i => subject("{i}", rect(corner + i * spacing, corner + i * 13 % 32 * spacing, 1, 1)),
  )
}

// The most buttons that a shape may have, scattered in the same way along the top of a wide frame.
pub const most_buttons = list(List.filled_by(16, i => rect(400 + 480 * i, i * 7 % 16 * 30, 9, 9)))

// A slow call on a picture of a crowd. Its caption leaves the crowd too little of the largest
// frame, which takes trying every size of crop to show.
pub fn open_slow(picture: Str, label: Str = "slow", extras: [(Str, Str)] = []) -> Text {
  caption = extent(8192, 7700)
  open(
    picture,
    label,
    extent(8192, 8192),
    [("caption", caption), ("buttons", most_buttons)] + extras,
  )
}

fn request(kind: Str, picture: Str, members: [(Str, Str)]) -> Text {
  object([("type", json.quote(kind)), ("picture", json.quote(picture))] + members) + "\n"
}
