// Scores how busy each part of a picture is. This is the analysis that all of its shapes share.
import ./geometry { Extent, Rect }

// A summed-area table, which gives the detail in any rectangle from four of its entries. The entry
// for a corner between cells is the detail of all the cells above it and to its left.
pub type DetailMap { pub readonly size: Extent, sums: List<u32> }

// The most cells whose detail is sure to fit in a u32, rounded down to a square.
pub const max_cells = 4096 * 4096

// `brightness` has a byte for each cell, row by row from the top.
pub fn analyze(size: Extent, brightness: [u8]) -> DetailMap {
  require brightness.size == size.area(), size.area() <= max_cells

  stride = size.width + 1
  var sums = List.filled(stride * (size.height + 1), u32(0))
  for y in 0..size.height {
    // A cell on the picture's edge stands in for the neighbor that it lacks.
    above = row_at(brightness, size, max(y - 1, 0))
    row = row_at(brightness, size, y)
    below = row_at(brightness, size, min(y + 1, size.height - 1))
    var row_sum: u32 = 0
    for x, cell in row {
      left = row[max(x - 1, 0)]
      right = row[min(x + 1, row.size - 1)]
      row_sum += contrast(cell, [left, right, above[x], below[x]])
      sums[(y + 1) * stride + x + 1] = sums[y * stride + x + 1] + row_sum
    }
  }

  DetailMap { size, sums }
}

fn row_at(brightness: [u8], size: Extent, y: Int) -> [u8] {
  brightness[y * size.width..(y + 1) * size.width]
}

// A cell's detail is the most that its brightness differs from a neighbor's.
fn contrast(cell: u8, neighbors: [u8; 4]) -> u8 {
  var darkest = cell, brightest = cell
  for neighbor in neighbors {
    darkest = min(darkest, neighbor)
    brightest = max(brightest, neighbor)
  }

  max(brightest - cell, cell - darkest)
}

// The total detail of a rectangle's cells.
pub fn DetailMap.within(self, rect: Rect) -> Int {
  require @size.holds(rect)

  (@sum_before(rect.right(), rect.bottom()) - @sum_before(rect.x, rect.bottom()))
    - (@sum_before(rect.right(), rect.y) - @sum_before(rect.x, rect.y))
}

fn DetailMap.sum_before(self, x: Int, y: Int) -> Int { @sums[y * (@size.width + 1) + x] }
