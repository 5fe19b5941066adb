// How input is split into lines and grids, and how large a request may be.
import json
import server/scenarios { write_bytes }
import /test/wire { extent, forget, list, open, rect, square, subject, upload, upload_line }
import ./expected { bye, cropping, done, opened, uploaded }
import ./helpers { refusal, send, send_and_close, type_of, with_server }

with scenarios

// Returns the type of the first reply to a request about the beach, on a connection of its own.
fn reply_type(request: Str) -> Text {
  lines = send_and_close(upload("beach") + request)
  type_of(lines[1])
}

test "a grid may hold line feeds, and arrive in pieces" {
  with_server(() => {
    request = upload_line("beach", [], extent(12, 8)) + "\n".repeat(96)
    early = write_bytes("a", forget("park") + request[..request.size - 1], 1s)
    expect early.bytes().contains("no_such_picture") and not early.bytes().contains("uploaded")
    expect send("a", ["\n"]) == [uploaded("beach")]
  })
}

// The replies are several times what the network holds for a client that isn't reading yet.
test "a client may send a whole album before it reads anything" {
  var requests = ""
  for number in 0..250 {
    requests.add(upload("{number}"))
    for shape in 0..8 {
      requests.add(open("{number}", "{shape}-".pad_end(100, 'x'), extent(12, 8)))
    }
  }

  with_server(() => {
    kinds = send_and_close(requests).map(line => type_of(line))
    expect kinds.count(kind => kind == "uploaded") == 250
    expect kinds.count(kind => kind == "opened") == 2000
    expect kinds.count(kind => kind == "done") == 2000
  })
}

test "an upload may leave its subjects out" {
  request = upload("beach").replace(`,"subjects":[]`, "")
  expect not request.contains("subjects")
  with_server(() => { expect send("a", [request]) == [uploaded("beach")] })
}

test "a request at each limit is accepted, and one just past it isn't" {
  with_server(() => {
    for extra in 0..=1 {
      (added, begun) = if extra == 0 { ("uploaded", "opened") } else { ("refused", "refused") }
      crowd = List.filled_by(32 + extra, number => subject("{number}", rect(0, 0, 1, 1)))
      buttons = list(List.filled(16 + extra, rect(0, 0, 1, 1)))
      expect reply_type(upload("park", crowd)) == added
      expect reply_type(upload("x".repeat(100 + extra))) == added
      expect reply_type(open("beach", "wide", extent(8192 + extra, 8192))) == begun
      expect reply_type(open("beach", "wide", extent(8, 8), [("buttons", buttons)])) == begun
      expect reply_type(forget("beach").trim_end().pad_end(65_536 + extra) + "\n")
        == if extra == 0 { "forgotten" } else { "bye" }
    }
  })
}

test "a line that's too long ends the connection" {
  with_server(() => {
    expect send("a", [" ".repeat(65_537) + "\n"]) == [bye("line_too_long")]
  })
}

test "a name's limit is in bytes, and a label comes back unchanged on one line" {
  (name, label) = ("é".repeat(50), "a \"b\nc 🌊")
  with_server(() => {
    expect refusal("a", upload("é".repeat(51), [], 120, 80)) == "bad_request"
    expect send("a", [upload(name, [], 120, 80)]) == [uploaded(name)]
    lines = send("a", [open(name, label, square)])
    expect lines.map(line => type_of(line)) == ["opened", "done"]
    expect lines.all(line => json.parse(line).at("label").text() == label)
    expect lines[1].ends_with(cropping(rect(20, 0, 80, 80)))
  })
}

test "lines may end with a carriage return too, and blank ones are skipped" {
  text = "\n" + upload("beach", [], 120, 80) + "\n" + open("beach", "s", square)
  with_server(() => {
    expect send_and_close(text.replace("\n", "\r\n"))
      == [uploaded("beach"), opened(1, "s"), done(1, "s", 1, rect(20, 0, 80, 80))]
  })
}
