// Rectangles of whole pixels.

pub const max_side = 16_384

pub type Side = Int where 1 <= it <= max_side
pub type Offset = Int where 0 <= it < max_side

// A rectangle always has at least one pixel. Rows are counted from the top.
pub data Rect { x: Offset, y: Offset, width: Side, height: Side }
  where x + width <= max_side and y + height <= max_side

pub type Axis = across | down

pub fn Rect.right(self) -> Int { @x + @width }

pub fn Rect.bottom(self) -> Int { @y + @height }

pub fn Rect.area(self) -> Int { @width * @height }

pub spec fn Rect.covers(self, x: Int, y: Int) -> Bool {
  @x <= x < @x + @width and @y <= y < @y + @height
}

// How many of the rectangles cover a pixel.
pub spec fn layers(rects: [Rect], x: Int, y: Int) -> Int { rects.count(rect => rect.covers(x, y)) }

// Whether the parts cover each pixel of the whole once, and nothing outside it.
pub spec fn fill(parts: [Rect], whole: Rect) -> Bool {
  every x: Int, y: Int { layers(parts, x, y) == Int(whole.covers(x, y)) }
}

pub fn Rect.length(self, axis: Axis) -> Side {
  match axis {
    :across => @width
    :down => @height
  }
}

// Cuts the rectangle in two, `at` pixels along the axis.
pub fn Rect.cut(self, axis: Axis, at: Int) -> (Rect, Rect) {
  require 0 < at < @length(axis)

  match axis {
    :across => (Rect { ..self, width: at }, Rect { ..self, x: @x + at, width: @width - at })
    :down => (Rect { ..self, height: at }, Rect { ..self, y: @y + at, height: @height - at })
  }
}

pub fn Rect.overlaps(self, other: Rect) -> Bool {
  claim result == any x: Int, y: Int { @covers(x, y) and other.covers(x, y) }

  spec left = max(@x, other.x)
  spec top = max(@y, other.y)
  prove (@covers(left, top) and other.covers(left, top))
    == (left < min(@right(), other.right()) and top < min(@bottom(), other.bottom()))
  @x < other.right() and other.x < @right() and @y < other.bottom() and other.y < @bottom()
}

pub spec fn Rect.is_inside(self, outer: Rect) -> Bool {
  outer.x <= @x
    and @x + @width <= outer.x + outer.width
    and outer.y <= @y
    and @y + @height <= outer.y + outer.height
}

pub spec fn Rect.is_lower_part_of(self, outer: Rect) -> Bool {
  @x == outer.x
    and @width == outer.width
    and @y >= outer.y
    and @y + @height == outer.y + outer.height
}

// Whether the other is wholly to the right or wholly below. Then they don't overlap, and if they
// share a row, this one is on the left.
pub spec fn Rect.precedes(self, other: Rect) -> Bool {
  @x + @width <= other.x or @y + @height <= other.y
}

pub spec fn are_in_order(rects: [Rect]) -> Bool {
  every i in 0..rects.size, j in i + 1..rects.size { rects[i].precedes(rects[j]) }
}

pub spec fn Rect.start(self, axis: Axis) -> Int {
  match axis {
    :across => @x
    :down => @y
  }
}

pub spec fn Rect.end(self, axis: Axis) -> Int { @start(axis) + @length(axis) }

// A rectangle in a quarter of the memory.
pub type PackedRect { x: u16, y: u16, width: u16, height: u16 }
  where width >= 1 and height >= 1 and Int(x) + width <= max_side and Int(y) + height <= max_side

pub fn Rect.packed(self) -> PackedRect {
  claim result.rect() == self

  PackedRect { x: u16(@x), y: u16(@y), width: u16(@width), height: u16(@height) }
}

pub fn PackedRect.rect(self) -> Rect { Rect { x: @x, y: @y, width: @width, height: @height } }
