// These tests run the real main on a simulated network and clock.
import json
import tasks
import server/scenarios { checkpoint, send_sigterm, wait, write_bytes, write_bytes_until }
import /test/wire {
  banner, extent, flat_grid, forget, list, move, object, open, optional_subject, rect, square,
  story, subject, upload, upload_line,
}
import ./scenes/helpers {
  answer, bye, connect, cropping, done, done_wide, hindrance, lines_in, moved, open_wide, opened,
  opened_wide, padding, pair, read_to_end, refusal, refused, send, send_and_close, type_of,
  upload_beach, uploaded, with_server, would_be_cut,
}

with scenarios

test "a picture's name is taken only on its own connection" {
  with_server(() => {
    expect send("a", [upload("beach")]) == [uploaded("beach")]
    expect refusal("a", upload("beach")) == "picture_exists"
    expect send("b", [upload("beach")]) == [uploaded("beach")]
  })
}

test "a bad upload is refused, and leaves nothing behind" {
  with_server(() => {
    ann = subject("ann", rect(10, 6, 2, 2))
    expect refusal("a", upload("beach", [subject("ann", rect(11, 6, 2, 2))])) == "outside_picture"
    expect refusal("a", upload("beach", [ann, ann])) == "duplicate_subject"
    expect send("a", [upload("beach", [ann])]) == [uploaded("beach")]
  })
}

test "a call ends with a crop and a place for the caption" {
  with_server(() => {
    expect send("a", [upload("beach", [subject("ann", rect(4, 0, 8, 6))])]) == [uploaded("beach")]
    expect send("a", [open("beach", "square", extent(80, 80), [("caption", extent(80, 20))])]) == [
      `{"type":"opened","call":1,"label":"square"}`,
      `{"type":"done","call":1,"label":"square","revision":1,"crop":{"x":4,"y":0,"width":8,"height":8},"caption":{"x":0,"y":60,"width":80,"height":20},"lost":[]}`,
    ]
  })
}

test "a subject is required unless it says otherwise, and one that isn't may be lost" {
  with_server(() => {
    ann = subject("ann", rect(0, 0, 8, 8))
    bob = subject("bob", rect(11, 0, 1, 1))
    optional = optional_subject("bob", rect(11, 0, 1, 1))
    _ = send("a", [upload("beach", [ann, bob]), upload("park", [optional, ann])])
    expect hindrance(answer(extent(8, 8))) == "subjects_would_be_cut"
    expect send("a", [open("park", "square", extent(8, 8))])[1]
      == `{"type":"done","call":2,"label":"square","revision":1,"crop":{"x":0,"y":0,"width":8,"height":8},"lost":["bob"]}`
  })
}

test "a call that can't be managed says why" {
  with_server(() => {
    _ = send("a", [upload("beach", [subject("ann", rect(4, 0, 8, 6))])])
    frame = extent(80, 80)
    expect hindrance(answer(extent(16, 9))) == "picture_too_small"
    expect hindrance(answer(extent(1, 2))) == "subjects_would_be_cut"
    expect hindrance(answer(frame, [("buttons", list([rect(0, 59, 1, 1)]))]))
      == "buttons_would_cover"
    expect hindrance(answer(frame, [("caption", extent(80, 21))])) == "no_room_for_caption"
    expect hindrance(answer(frame, [("caption", extent(81, 1))])) == "no_room_for_caption"
  })
}

test "a bad call is refused" {
  with_server(() => {
    _ = send("a", [upload("beach")])
    frame = extent(8, 8)
    expect refusal("b", open("beach", "square", frame)) == "no_such_picture"
    expect refusal("a", open("beach", "square", extent(8, 0))) == "bad_request"
    expect refusal("a", open("beach", "square", frame, [("button", "[]")])) == "bad_request"
    expect refusal("a", open("beach", "square", frame, [("buttons", list([rect(7, 0, 2, 1)]))]))
      == "outside_frame"
  })
}

test "a move replaces an unfinished call, whose successor uses the new box" {
  with_server(() => {
    _ = send("a", [upload("beach", [subject("ann", rect(4, 0, 8, 6))])])
    expect send("a", [
      open("beach", "square", extent(8, 8)),
      move("beach", "ann", rect(1, 0, 8, 6)),
    ])
      == [
        `{"type":"opened","call":1,"label":"square"}`,
        `{"type":"replaced","call":1,"label":"square","successor":2}`,
        `{"type":"moved","picture":"beach","revision":2}`,
        `{"type":"done","call":2,"label":"square","revision":2,"crop":{"x":1,"y":0,"width":8,"height":8},"lost":[]}`,
      ]

    // That call has finished, so the next move leaves it alone.
    expect send("a", [move("beach", "ann", rect(0, 0, 1, 1))])
      == [`{"type":"moved","picture":"beach","revision":3}`]
  })
}

// Follows a connection's messages as a client would, and checks each against those before it.
// `places` has the left edge of the subject, which is as wide as a crop, at each revision.
fn check_transcript(lines: [Text], places: [Int], call_count: Int) {
  var unfinished = Map<Int, Text>(), seen = Set<Int>(), answered = Set<Text>(), revision = 1
  for line in lines {
    message = json.parse(line)
    kind = message.at("type").text()
    if kind == "moved" { revision = message.at("revision").int() }
    if kind == "moved" or kind == "uploaded" { continue }

    call = message.at("call").int()
    label = message.at("label").text()
    if kind != "opened" { expect unfinished.swap_remove(call) == label }
    if kind == "done" {
      expect message.at("revision").int() == revision
      expect message.at("crop").at("x").int() == places[revision - 1]
      expect answered.add(label)
    } else {
      started = if kind == "opened" { call } else { message.at("successor").int() }
      expect seen.add(started)
      unfinished[started] = label
    }
  }

  expect unfinished.is_empty() and answered.size == call_count and revision == places.size
}

test "however moves race with workers, each shape gets one answer, for the boxes of that moment" {
  with_server(() => {
    simulate(only: [], () => tasks.each_index(3, client => {
      places = [client, client + 1, client + 2]
      var requests: List<Text> = [upload("beach", [subject("ann", rect(client, 0, 8, 8))])]
      for round in 1..3 {
        for shape in 0..3 {
          requests.push(open("beach", "{round}-{shape}", extent(8, 8)))
        }

        // The workers get their turn while an upload is analyzed.
        if (client + round) % 3 != 0 { requests.push(upload("other-{round}")) }
        requests.push(move("beach", "ann", rect(places[round], 0, 8, 8)))
      }

      reply = write_bytes_until("client-{client}", requests.join(""), 10s, _ => false)
      check_transcript(lines_in(reply.bytes()), places, 6)
    }))
  })
}

test "a bad move is refused, and changes nothing" {
  with_server(() => {
    _ = send("a", [upload("beach", [subject("ann", rect(4, 0, 8, 6))])])
    expect refusal("b", move("beach", "ann", rect(0, 0, 1, 1))) == "no_such_picture"
    expect refusal("a", move("beach", "bob", rect(0, 0, 1, 1))) == "no_such_subject"
    expect refusal("a", move("beach", "ann", rect(0, 8, 1, 1))) == "outside_picture"
    expect send("a", [open("beach", "square", extent(8, 8))])[1]
      .contains(`"revision":1,"crop":{"x":4,`)
  })
}

test "forgetting a picture cancels only its own calls, and frees its name" {
  with_server(() => {
    _ = send("a", [upload("beach"), upload("park")])
    whole = extent(12, 8)
    expect send("a", [open("beach", "wide", whole), open("park", "wide", whole), forget("beach")])
      == [
        `{"type":"opened","call":1,"label":"wide"}`,
        `{"type":"opened","call":2,"label":"wide"}`,
        `{"type":"canceled","call":1,"label":"wide"}`,
        `{"type":"forgotten","picture":"beach"}`,
        `{"type":"done","call":2,"label":"wide","revision":1,"crop":{"x":0,"y":0,"width":12,"height":8},"lost":[]}`,
      ]

    expect refusal("a", forget("beach")) == "no_such_picture"
    expect send("a", [upload("beach")]) == [uploaded("beach")]
  })
}

test "a connection that's full of pictures has room once it forgets one" {
  with_server(() => {
    for number in 0..256 {
      expect send("a", [upload("{number}")])[0].contains("uploaded")
    }

    expect refusal("a", upload("beach")) == "too_many_pictures"
    _ = send("a", [forget("7")])
    expect send("a", [upload("beach")]) == [uploaded("beach")]
  })
}

// Returns the type of the first reply to a request about the beach, on a connection of its own.
fn reply_type(request: Str) -> Text {
  lines = send_and_close(upload("beach") + request)
  type_of(lines[1])
}

test "a request at each limit is accepted, and one just past it isn't" {
  with_server(() => {
    for extra in 0..=1 {
      (added, begun) = if extra == 0 { ("uploaded", "opened") } else { ("refused", "refused") }
      crowd = List.filled_by(32 + extra, number => subject("{number}", rect(0, 0, 1, 1)))
      buttons = list(List.filled(16 + extra, rect(0, 0, 1, 1)))
      expect reply_type(upload("park", crowd)) == added
      expect reply_type(upload("x".repeat(100 + extra))) == added
      expect reply_type(open("beach", "wide", extent(8192 + extra, 8192))) == begun
      expect reply_type(open("beach", "wide", extent(8, 8), [("buttons", buttons)])) == begun
      expect reply_type(forget("beach").trim_end().pad_end(65_536 + extra) + "\n")
        == if extra == 0 { "forgotten" } else { "bye" }
    }
  })
}

test "a client whose upload stalls gets its earlier calls' notices, and then goodbye" {
  request = upload("park", [], 120, 80)
  with_server(() => {
    socket = connect(upload("beach", [subject("ann", rect(20, 30, 16, 30))], 120, 80))
    expect socket.next() == concat([uploaded("beach"), "\n"])
    socket.add(open("beach", "square", square).repeat(3) + request[..request.size - 4800])
    stalled_at = Clock.monotonic()
    lines = read_to_end(socket)
    expect lines.size == 7 and lines[..3] == List.filled_by(3, at => opened(at + 1, "square"))
    expect lines[3..6].sorted()
      == List.filled_by(3, at => done(at + 1, "square", 1, rect(0, 0, 80, 80)))
    expect lines[6] == bye("idle") and 60s <= Clock.monotonic() - stalled_at <= 62s
  })
}

test "a grid may hold line feeds, and arrive in pieces" {
  with_server(() => {
    request = upload_line("beach", [], extent(12, 8)) + "\n".repeat(96)
    early = write_bytes("a", forget("park") + request[..request.size - 1], 1s)
    expect early.bytes().contains("no_such_picture") and not early.bytes().contains("uploaded")
    expect send("a", ["\n"]) == [uploaded("beach")]
  })
}

test "a client that closes its sending side gets its answers, and half a line is ignored" {
  with_server(() => simulate(only: [], () => {
    for ending in ["", forget("beach").trim_end()] {
      expect send_and_close(upload("beach") + open_wide + ending)
        == [uploaded("beach"), opened_wide, done_wide]
    }
  }))
}

// The replies are several times what the network holds for a client that isn't reading yet.
test "a client may send a whole album before it reads anything" {
  var requests = ""
  for number in 0..250 {
    requests.add(upload("{number}"))
    for shape in 0..8 {
      requests.add(open("{number}", "{shape}-".pad_end(100, 'x'), extent(12, 8)))
    }
  }

  with_server(() => {
    kinds = send_and_close(requests).map(line => type_of(line))
    expect kinds.count(kind => kind == "uploaded") == 250
    expect kinds.count(kind => kind == "opened") == 2000
    expect kinds.count(kind => kind == "done") == 2000
  })
}

// The smallest grid is less than one of the pieces that a grid is read in, and the others are many.
test "an upload whose grid is cut short is refused, and the calls before it still end" {
  side = each(10, 300, 400)
  line = upload_line("park", [], extent(side, side))
  grid = flat_grid(each(0, 1, side * side - 1))
  cut_short = refused("bad_request", "the grid was cut short")
  with_server(() => {
    lines = send_and_close(upload("beach") + open_wide + line + grid)
    expect lines[..2] == [uploaded("beach"), opened_wide]
    expect lines[2..].sorted() == [done_wide, cut_short]
  })
}

test "a line that's too long ends the connection" {
  with_server(() => {
    expect send("a", [" ".repeat(65_537) + "\n"]) == [bye("line_too_long")]
  })
}

test "a client may be silent for half an hour" {
  with_server(() => {
    expect send("a", [upload("beach")]) == [uploaded("beach")]
    wait(29m)
    expect send("a", []).is_empty()
    wait(2m)
    expect send("a", []) == [bye("idle")]
  })
}

test "a shutdown says goodbye, and doesn't wait for an idle client" {
  with_server(() => {
    expect send("a", [upload("beach")]) == [uploaded("beach")]
    since = checkpoint()
    send_sigterm()
    expect since.exit_codes() == [0]
    expect checkpoint().at - since.at < 1000
    expect send("a", []) == [bye("shutting_down")]
  })
}
