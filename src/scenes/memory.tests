// Uploads when memory is short. test/memory.stet does the same to the built server.
import runtime
import server/scenarios { write_bytes }
import /test/wire { extent, flat_grid, open, rect, square, upload, upload_line }
import ./expected { done_wide, open_wide, opened_wide, uploaded }
import ./helpers { send, send_and_close, with_server }

with scenarios

test "a grid that there's no memory for is skipped exactly, unless it's cut short" {
  with_server(() => {
    expect send("a", [upload("beach")]) == [uploaded("beach")]
    runtime.simulate_memory_shortage(true)
    lines = send("a", [upload("park"), open_wide])
    expect lines[0].contains("server_busy") and lines[1..] == [opened_wide, done_wide]

    all_but_a_row = upload_line("park", [], extent(12, 9)) + flat_grid(96)
    [short] = send_and_close(all_but_a_row) else panic("one line")
    expect short.contains("the grid was cut short")

    runtime.simulate_memory_shortage(false)
    expect send("a", [upload("park")])[0].contains("uploaded")
  })
}

// The grid is several of the pieces that it's read in, and only its last rows have any detail.
test "wherever memory runs short in a grid, the upload is refused or whole, and costs nothing else" {
  line = upload_line("park", [], extent(100, 300))
  grid = flat_grid(100 * 200) + "dx".repeat(50 * 100)
  (sent, lasts) = (each(0, 1, 8191, 8192, 8193, 20_000, 29_999), each(true, false))
  with_server(() => {
    expect send("a", [upload("beach")]) == [uploaded("beach")]
    expect write_bytes("a", line + grid[..sent], 1s).bytes().is_empty()
    runtime.simulate_memory_shortage(true)
    expect write_bytes("a", grid[sent..grid.size - 1], 1s).bytes().is_empty()
    runtime.simulate_memory_shortage(lasts)
    lines = send("a", ["x", open_wide])
    expect lines[1..] == [opened_wide, done_wide]

    // The last piece begins at 24,576, so a shortage that comes and goes after that isn't noticed.
    if lasts or sent < 24_576 {
      expect lines[0].contains(`"refused","reason":"server_busy"`)
    } else {
      expect lines[0].contains(`"uploaded"`)
      expect send("a", [open("park", "square", square)])[1].contains(rect(0, 200, 100, 100))
    }
  })
}
