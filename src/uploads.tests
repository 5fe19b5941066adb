import sim
import ./geometry { Extent }

fn blank(cells: Size) -> Grid {
  var grid = Grid()
  grid.add(List.filled(cells, u8(0)))
  grid
}

// Reading a request always gives a whole grid, so this stands in for a bug.
test "a panic in an analysis only refuses that upload" {
  sim.allow_panics(1)
  upload = Upload { picture: "beach", size: Extent { width: 2, height: 2 } }
  expect analyze(upload, blank(1)) fails :internal_error
  expect analyze(upload, blank(4)).cells() == 4
}
