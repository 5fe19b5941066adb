// The lines, and the ends of lines, that scenes expect the server to send.
import json
import /test/wire { extent, object, open, rect }

// Writes JSON with single quotes, which are easier to read in a string.
pub fn message(kind: Str, members: Str) -> Text {
  "\{'type':'{kind}',{members}}".replace("'", "\"")
}

pub fn uploaded(picture: Str) -> Text { message("uploaded", "'picture':'{picture}','revision':1") }

pub fn opened(call: Int, label: Str) -> Text {
  message("opened", "'call':{call},'label':'{label}'")
}

pub fn moved(picture: Str, revision: Int) -> Text {
  message("moved", "'picture':'{picture}','revision':{revision}")
}

pub fn refused(reason: Str, why: Str) -> Text {
  object([("type", `"refused"`), ("reason", json.quote(reason)), ("message", json.quote(why))])
}

// This is for a call that has no caption.
pub fn done(call: Int, label: Str, revision: Int, crop: Str, lost: Str = "[]") -> Text {
  names = "'call':{call},'label':'{label}','revision':{revision}"
  message("done", "{names},'crop':{crop},'lost':{lost}")
}

pub fn bye(reason: Str) -> Text { message("bye", "'reason':'{reason}'") }

// The end of a `done` notice that has no caption.
pub fn cropping(crop: Str, lost: Str = "[]") -> Text { "\"crop\":{crop},\"lost\":{lost}}" }

// The end of a `padded` notice that has no caption.
pub fn padding(view: Str, bars: Int, lost: Str = "[]") -> Text {
  "\"view\":{view},\"lost\":{lost},\"bars\":{bars}}"
}

// The end of an `impossible` notice, up to its `needs` or its closing brace.
pub const would_be_cut = `"reason":"subjects_would_be_cut","message":"no crop with those proportions holds all the required subjects"`

// A connection's first call, for the whole of a beach of 12 by 8, and the lines that it gets.
pub const open_wide = open("beach", "wide", extent(12, 8))
pub const opened_wide = opened(1, "wide")
pub const done_wide = done(1, "wide", 1, rect(0, 0, 12, 8))
