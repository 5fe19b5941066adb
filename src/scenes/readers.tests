// Clients that are slow to read their output, which have a minute to take some of it.
import server/scenarios { wait }
import /test/wire { extent, upload_line, wordy_calls }
import ./expected { bye }
import ./helpers { connect, read_to_end, type_of, with_slow_server }

with scenarios

// What a client does once it has opened its calls.
type Afterward = stays | closes | stalls | sends_long_line

// The work has to take some time, or the notices would be on their way before the close is seen.
test "a client that closes its sending side may wait 50 seconds before it reads" {
  with_slow_server(1s, () => {
    socket = connect(wordy_calls(256))
    Net.shutdown(socket)
    wait(50s)
    kinds = read_to_end(socket).map(line => type_of(line))
    expect kinds.count(kind => kind == "opened") == 256
    expect kinds.count(kind => kind == "done") == 256
  })
}

// After each pause it takes 64 KB, which is as much as the simulated network holds. The counts put
// the end of its notices on each side of that. The simulation ends any one write after a minute,
// even if it's being read, so slow/pauses.stet has the longer ones, on real sockets.
test "a client that reads now and then is never reset, whatever has become of its input" {
  afterward = each(Afterward.all)
  (count, pause) = (each(18, 19, 20, 21, 36), each(5s, 57s))
  with_slow_server(1s, () => {
    socket = connect(wordy_calls(count))
    match afterward {
      :stays => {}
      :closes => Net.shutdown(socket)
      :stalls => socket.add(upload_line("park", [], extent(12, 8)))
      :sends_long_line => {
        wait(2s)
        socket.add(" ".repeat(65_537) + "\n")
      }
    }

    var bytes = List<u8>()
    loop {
      wait(pause)
      match Net.read(socket, edit bytes, 64 << 10) {
        :ok(_) => {}
        :closed => break
        else => panic("it was reset")
      }
    }

    messages = bytes.utf8_lossy()
    if afterward is not :sends_long_line { expect messages.count(`"done"`) == count }
    expect messages.ends_with(match afterward {
      :stays | :stalls => bye("idle") + "\n"
      :closes => "]}\n"
      :sends_long_line => bye("line_too_long") + "\n"
    })
  })
}

test "a client that takes none of its output for a minute is reset, however its input stands" {
  is_closed = each(false, true)
  with_slow_server(1s, () => {
    socket = connect(wordy_calls(60))
    if is_closed { Net.shutdown(socket) }
    wait(70s)
    expect read_to_end(socket) fails _
  })
}
