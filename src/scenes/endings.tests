// How a connection ends, and that its calls get their notices first.
import server/scenarios { checkpoint, send_sigterm, wait }
import /test/wire { extent, flat_grid, forget, open, rect, square, subject, upload, upload_line }
import ./helpers {
  bye, connect, done, done_wide, open_wide, opened, opened_wide, read_to_end, refused, send,
  send_and_close, uploaded, with_server,
}

with scenarios

test "a client that closes its sending side gets its answers, and half a line is ignored" {
  with_server(() => simulate(only: [], () => {
    for ending in ["", forget("beach").trim_end()] {
      expect send_and_close(upload("beach") + open_wide + ending)
        == [uploaded("beach"), opened_wide, done_wide]
    }
  }))
}

// The smallest grid is less than one of the pieces that a grid is read in, and the others are many.
test "an upload whose grid is cut short is refused, and the calls before it still end" {
  side = each(10, 300, 400)
  line = upload_line("park", [], extent(side, side))
  grid = flat_grid(each(0, 1, side * side - 1))
  cut_short = refused("bad_request", "the grid was cut short")
  with_server(() => {
    lines = send_and_close(upload("beach") + open_wide + line + grid)
    expect lines[..2] == [uploaded("beach"), opened_wide]
    expect lines[2..].sorted() == [done_wide, cut_short]
  })
}

test "a client whose upload stalls gets its earlier calls' notices, and then goodbye" {
  request = upload("park", [], 120, 80)
  with_server(() => {
    socket = connect(upload("beach", [subject("ann", rect(20, 30, 16, 30))], 120, 80))
    expect socket.next() == concat([uploaded("beach"), "\n"])
    socket.add(open("beach", "square", square).repeat(3) + request[..request.size - 4800])
    stalled_at = Clock.monotonic()
    lines = read_to_end(socket)
    expect lines.size == 7 and lines[..3] == List.filled_by(3, at => opened(at + 1, "square"))
    expect lines[3..6].sorted()
      == List.filled_by(3, at => done(at + 1, "square", 1, rect(0, 0, 80, 80)))
    expect lines[6] == bye("idle") and 60s <= Clock.monotonic() - stalled_at <= 62s
  })
}

test "a client may be silent for half an hour" {
  with_server(() => {
    expect send("a", [upload("beach")]) == [uploaded("beach")]
    wait(29m)
    expect send("a", []).is_empty()
    wait(2m)
    expect send("a", []) == [bye("idle")]
  })
}

test "a shutdown says goodbye, and doesn't wait for an idle client" {
  with_server(() => {
    expect send("a", [upload("beach")]) == [uploaded("beach")]
    since = checkpoint()
    send_sigterm()
    expect since.exit_codes() == [0]
    expect checkpoint().at - since.at < 1000
    expect send("a", []) == [bye("shutting_down")]
  })
}
