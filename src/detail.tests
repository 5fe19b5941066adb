type Side = Int where 1 <= it <= 5

fn plain_detail(size: Extent, brightness: [u8], rect: Rect) -> Int {
  var total = 0
  for y in rect.y..rect.y + rect.height {
    for x in rect.x..rect.x + rect.width {
      var most = 0
      for (near_x, near_y) in [(x - 1, y), (x + 1, y), (x, y - 1), (x, y + 1)] {
        if 0 <= near_x < size.width and 0 <= near_y < size.height {
          step = Int(brightness[y * size.width + x]) - Int(brightness[near_y * size.width + near_x])
          most = max(most, step.abs())
        }
      }

      total += most
    }
  }

  total
}

test "every rectangle's detail is the sum of its cells'" (
  width: Side,
  height: Side,
  cells: [u8; 25],
) {
  size = Extent { width, height }
  brightness = cells[..width * height]
  map = analyze(size, brightness)
  for x in 0..width {
    for y in 0..height {
      for right in x + 1..=width {
        for bottom in y + 1..=height {
          rect = Rect { x, y, width: right - x, height: bottom - y }
          expect map.within(rect) == plain_detail(size, brightness, rect)
        }
      }
    }
  }
}

test "an edge counts on both of its sides, and a flat area is quiet however bright it is" {
  map = analyze(Extent { width: 4, height: 1 }, [10, 10, 250, 250])
  each_cell = List.filled_by(4, x => map.within(Rect { x, y: 0, width: 1, height: 1 }))
  expect each_cell == [0, 240, 240, 0]
}
