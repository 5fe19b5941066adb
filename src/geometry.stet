// Rectangles, measured from the top left corner, in a picture's cells or a frame's pixels.
import json { Json }

pub const max_side = 8192

pub type Length = Int where 1 <= it <= max_side
pub type Offset = Int where 0 <= it < max_side
pub type SignedOffset = Int where -max_side < it < max_side

pub data Extent is Json { width: Length, height: Length }
pub data Rect is Json { x: Offset, y: Offset, width: Length, height: Length }

// The cells that are scaled to fill a frame. A view that lies inside the picture is a crop.
pub data View is Json { x: SignedOffset, y: SignedOffset, width: Length, height: Length }

pub fn Extent.area(self) -> Int { @width * @height }

pub fn Extent.holds(self, rect: Rect) -> Bool {
  rect.right() <= @width and rect.bottom() <= @height
}

pub fn Extent.at(self, x: Offset, y: Offset) -> Rect {
  Rect { x, y, width: @width, height: @height }
}

pub fn Extent.view_at(self, x: SignedOffset, y: SignedOffset) -> View {
  View { x, y, width: @width, height: @height }
}

pub fn Rect.size(self) -> Extent { Extent { width: @width, height: @height } }

// The first column that's past the rectangle.
pub fn Rect.right(self) -> Int { @x + @width }

// The first row that's past the rectangle.
pub fn Rect.bottom(self) -> Int { @y + @height }

pub fn View.size(self) -> Extent { Extent { width: @width, height: @height } }

pub fn View.right(self) -> Int { @x + @width }

pub fn View.bottom(self) -> Int { @y + @height }

// Returns the picture's cells that are in the view, if there are any.
pub fn View.part_of(self, picture: Extent) -> Rect? {
  x = max(@x, 0)
  y = max(@y, 0)
  width = try Length.of(min(@right(), picture.width) - x)
  height = try Length.of(min(@bottom(), picture.height) - y)
  Rect { x, y, width, height }
}

// Whether part of `other` is inside this view, and part is outside.
pub fn View.slices(self, other: Rect) -> Bool {
  width = min(@right(), other.right()) - max(@x, other.x)
  height = min(@bottom(), other.bottom()) - max(@y, other.y)
  width > 0 and height > 0 and (width < other.width or height < other.height)
}

// Returns the smallest rectangle that holds them all. They have to be from one picture.
pub fn bounds(rects: [Rect]) -> Rect? {
  x = try rects.map(rect => rect.x).min()
  y = try rects.map(rect => rect.y).min()
  right = try rects.map(rect => rect.right()).max()
  bottom = try rects.map(rect => rect.bottom()).max()
  Rect { x, y, width: right - x, height: bottom - y }
}

test "a rectangle may touch the edge, but not cross it" {
  extent = Extent { width: 4, height: 3 }
  expect extent.holds(Rect { x: 1, y: 1, width: 3, height: 2 })
  expect not extent.holds(Rect { x: 2, y: 1, width: 3, height: 2 })
  expect not extent.holds(Rect { x: 1, y: 2, width: 3, height: 2 })
}

test "a view holds only the cells that the picture has" {
  picture = Extent { width: 4, height: 3 }
  tall = Extent { width: 2, height: 5 }
  expect tall.view_at(1, -1).part_of(picture) == Rect { x: 1, y: 0, width: 2, height: 3 }
  expect tall.view_at(1, -5).part_of(picture) is none
  expect tall.view_at(4, 0).part_of(picture) is none
}
