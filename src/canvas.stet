// A band of the picture's rows, in memory. Rows are counted from the top of the whole picture.
import ./lookup { Block, block_of, look_up, table_of }
import ./palette { Ramp }
import ./rect { Rect, Side }

// The pixels of a row that have one ramp. They go on until the next span starts.
type Span { start: Size, ramp: Ramp }

const no_ramp: Ramp = 255

// Each row has a block to spare, so that its last pixels can be handled a block at a time too.
pub type Canvas {
  pub readonly area: Rect,
  shades: List<u8> = [],
  spans: List<List<Span>> = [],
  last_ramps: List<Ramp> = [],  // that of each row's last span
}

pub fn Canvas.new(area: Rect) -> Canvas {
  var canvas = Canvas { area }
  canvas.move_to(area)
  canvas
}

// The pixels then hold anything, until they're painted.
pub fn Canvas.move_to(edit self, area: Rect) {
  require area.x == 0

  @area = area
  @shades.grow_to(@position(0, area.bottom()), 0)
  @spans.grow_to(area.height, [])
  for edit row in @spans { row.clear() }
  @last_ramps = List.filled(area.height, no_ramp)
}

inline fn Canvas.position(self, x: Int, y: Int) -> Int { (y - @area.y) * (@area.width + 64) + x }

pub fn Canvas.shades_in(self, y: Int) -> edit [u8] {
  @shades[@position(0, y)..@position(@area.width, y)]
}

pub fn Canvas.ramp_at(self, x: Int, y: Int) -> Ramp? {
  @spans[y - @area.y].last_where(span => span.start <= x)?.ramp
}

// Gives these rows a ramp from here to their ends, so each row has to be painted from left to
// right.
pub inline fn Canvas.begin_ramp(edit self, part: Rect, ramp: Ramp) {
  first = part.y - @area.y
  for at, edit last in @last_ramps[first..first + part.height] {
    if last == ramp { continue }
    last = ramp
    @spans[first + at].push(Span { start: part.x, ramp })
  }
}

// Paints a column that's a block wide, with the shades that `next_row` gives from the top down.
// What's beyond a tile is painted over by those on its right.
pub inline fn Canvas.paint(edit self, x: Int, y: Int, height: Side, next_row: fn() -> Block) {
  var at = @position(x, y)
  stride = @area.width + 64
  edit shades = @shades[..]
  for _ in 0..height {
    row = next_row()
    shades[at..at + 64].copy_from(row)
    at += stride
  }
}

// Sets the red, green and blue of a row's pixels. `rgb` needs room for a block more.
pub simd fn Canvas.find_colors(self, y: Int, edit rgb: [u8]) {
  (shades, spans) = (@shades[@position(0, y)..@position(0, y + 1)], @spans[y - @area.y][..])
  for at, span in spans {
    levels = palette.levels_of(span.ramp)
    (reds, greens, blues) =
      (table_of(levels[..256]), table_of(levels[256..512]), table_of(levels[512..]))
    for x in span.start..(spans.get(at + 1)?.start else @area.width) by 64 {
      block = block_of(shades[x..x + 64])
      interleave(
        look_up(reds, block),
        look_up(greens, block),
        look_up(blues, block),
        edit rgb[3 * x..3 * x + 192],
      )
    }
  }
}

inline fn interleave(red: Block, green: Block, blue: Block, edit rgb: [u8]) {
  require rgb.size == 192

  for k in 0..64 {
    rgb[3 * k] = red[k]
    rgb[3 * k + 1] = green[k]
    rgb[3 * k + 2] = blue[k]
  }
}
