// These tests run the real main on a simulated network and clock.
import tasks
import server/scenarios { checkpoint, send_sigterm, wait, write_bytes, write_bytes_until }
import /test/wire {
  banner, extent, flat_grid, forget, list, move, object, open, optional_subject, rect, square,
  story, subject, upload, upload_line,
}
import ./scenes/helpers {
  answer, bye, connect, cropping, done, done_wide, hindrance, lines_in, moved, open_wide, opened,
  opened_wide, padding, pair, read_to_end, refusal, refused, send, send_and_close, type_of,
  upload_beach, uploaded, with_server, would_be_cut,
}

with scenarios

// Returns the type of the first reply to a request about the beach, on a connection of its own.
fn reply_type(request: Str) -> Text {
  lines = send_and_close(upload("beach") + request)
  type_of(lines[1])
}

test "a request at each limit is accepted, and one just past it isn't" {
  with_server(() => {
    for extra in 0..=1 {
      (added, begun) = if extra == 0 { ("uploaded", "opened") } else { ("refused", "refused") }
      crowd = List.filled_by(32 + extra, number => subject("{number}", rect(0, 0, 1, 1)))
      buttons = list(List.filled(16 + extra, rect(0, 0, 1, 1)))
      expect reply_type(upload("park", crowd)) == added
      expect reply_type(upload("x".repeat(100 + extra))) == added
      expect reply_type(open("beach", "wide", extent(8192 + extra, 8192))) == begun
      expect reply_type(open("beach", "wide", extent(8, 8), [("buttons", buttons)])) == begun
      expect reply_type(forget("beach").trim_end().pad_end(65_536 + extra) + "\n")
        == if extra == 0 { "forgotten" } else { "bye" }
    }
  })
}

test "a client whose upload stalls gets its earlier calls' notices, and then goodbye" {
  request = upload("park", [], 120, 80)
  with_server(() => {
    socket = connect(upload("beach", [subject("ann", rect(20, 30, 16, 30))], 120, 80))
    expect socket.next() == concat([uploaded("beach"), "\n"])
    socket.add(open("beach", "square", square).repeat(3) + request[..request.size - 4800])
    stalled_at = Clock.monotonic()
    lines = read_to_end(socket)
    expect lines.size == 7 and lines[..3] == List.filled_by(3, at => opened(at + 1, "square"))
    expect lines[3..6].sorted()
      == List.filled_by(3, at => done(at + 1, "square", 1, rect(0, 0, 80, 80)))
    expect lines[6] == bye("idle") and 60s <= Clock.monotonic() - stalled_at <= 62s
  })
}

test "a grid may hold line feeds, and arrive in pieces" {
  with_server(() => {
    request = upload_line("beach", [], extent(12, 8)) + "\n".repeat(96)
    early = write_bytes("a", forget("park") + request[..request.size - 1], 1s)
    expect early.bytes().contains("no_such_picture") and not early.bytes().contains("uploaded")
    expect send("a", ["\n"]) == [uploaded("beach")]
  })
}

test "a client that closes its sending side gets its answers, and half a line is ignored" {
  with_server(() => simulate(only: [], () => {
    for ending in ["", forget("beach").trim_end()] {
      expect send_and_close(upload("beach") + open_wide + ending)
        == [uploaded("beach"), opened_wide, done_wide]
    }
  }))
}

// The replies are several times what the network holds for a client that isn't reading yet.
test "a client may send a whole album before it reads anything" {
  var requests = ""
  for number in 0..250 {
    requests.add(upload("{number}"))
    for shape in 0..8 {
      requests.add(open("{number}", "{shape}-".pad_end(100, 'x'), extent(12, 8)))
    }
  }

  with_server(() => {
    kinds = send_and_close(requests).map(line => type_of(line))
    expect kinds.count(kind => kind == "uploaded") == 250
    expect kinds.count(kind => kind == "opened") == 2000
    expect kinds.count(kind => kind == "done") == 2000
  })
}

// The smallest grid is less than one of the pieces that a grid is read in, and the others are many.
test "an upload whose grid is cut short is refused, and the calls before it still end" {
  side = each(10, 300, 400)
  line = upload_line("park", [], extent(side, side))
  grid = flat_grid(each(0, 1, side * side - 1))
  cut_short = refused("bad_request", "the grid was cut short")
  with_server(() => {
    lines = send_and_close(upload("beach") + open_wide + line + grid)
    expect lines[..2] == [uploaded("beach"), opened_wide]
    expect lines[2..].sorted() == [done_wide, cut_short]
  })
}

test "a line that's too long ends the connection" {
  with_server(() => {
    expect send("a", [" ".repeat(65_537) + "\n"]) == [bye("line_too_long")]
  })
}

test "a client may be silent for half an hour" {
  with_server(() => {
    expect send("a", [upload("beach")]) == [uploaded("beach")]
    wait(29m)
    expect send("a", []).is_empty()
    wait(2m)
    expect send("a", []) == [bye("idle")]
  })
}

test "a shutdown says goodbye, and doesn't wait for an idle client" {
  with_server(() => {
    expect send("a", [upload("beach")]) == [uploaded("beach")]
    since = checkpoint()
    send_sigterm()
    expect since.exit_codes() == [0]
    expect checkpoint().at - since.at < 1000
    expect send("a", []) == [bye("shutting_down")]
  })
}
