// A band of the picture's rows, in memory. Rows are counted from the top of the whole picture.
import masks
import ./lookup { Block, look_up }
import ./palette { Ramp }
import ./rect { Rect, Side }

// Each row has a block to spare, so that its last pixels can be handled a block at a time too.
pub type Canvas { pub readonly area: Rect, shades: List<u8>, ramps: List<Ramp> }

pub fn Canvas.new(area: Rect) -> Canvas {
  var canvas = Canvas { area, shades: [], ramps: [] }
  canvas.move_to(area)
  canvas
}

// The pixels then hold anything, until they're painted.
pub fn Canvas.move_to(edit self, area: Rect) {
  require area.x == 0

  @area = area
  size = @position(0, area.bottom())
  @shades.grow_to(size, 0)
  @ramps.grow_to(size, 0)
}

inline fn Canvas.position(self, x: Int, y: Int) -> Int { (y - @area.y) * (@area.width + 64) + x }

pub fn Canvas.shades_in(self, y: Int) -> edit [u8] {
  @shades[@position(0, y)..@position(@area.width, y)]
}

pub fn Canvas.ramp_at(self, x: Int, y: Int) -> Ramp { @ramps[@position(x, y)] }

// Paints a rectangle that's up to a block wide. `next_row` gives its shades, from the top down.
pub inline fn Canvas.paint(edit self, part: Rect, ramp: Ramp, next_row: fn() -> Block) {
  require part.width <= 64

  var at = @position(part.x, part.y)
  (stride, width) = (@area.width + 64, u8(part.width))
  edit all_shades = @shades[..]
  edit all_ramps = @ramps[..]
  for _ in 0..part.height {
    row = next_row()
    edit shades = all_shades[at..at + 64]
    for k in 0..64 {
      if u8(k) < width { shades[k] = row[k] }
    }

    edit ramps = all_ramps[at..at + 64]
    for k in 0..64 {
      if u8(k) < width { ramps[k] = ramp }
    }

    at += stride
  }
}

// Sets the red, green and blue of a row's pixels. `rgb` needs room for a block more.
pub simd fn Canvas.find_colors(self, y: Int, edit rgb: [u8]) {
  (start, end) = (@position(0, y), @position(0, y + 1))
  (shades, ramps) = (@shades[start..end], @ramps[start..end])
  var x: Size = 0
  while x < @area.width {
    (these_shades, these_ramps) = (shades[x..x + 64], ramps[x..x + 64])
    var block = [u8(0); 64]
    for k in 0..64 { block[k] = these_shades[k] }
    levels = palette.levels_of(these_ramps[0])
    (red, green, blue) = (
      look_up(levels[..256], block),
      look_up(levels[256..512], block),
      look_up(levels[512..], block),
    )
    interleave(red, green, blue, edit rgb[3 * x..3 * x + 192])

    // The colors are right as far as the first pixel that has another ramp.
    others = masks.bitmask_x64(k => these_ramps[k] != these_ramps[0])
    if others == 0 { x += 64 } else { x += others.trailing_zeros() }
  }
}

inline fn interleave(red: Block, green: Block, blue: Block, edit rgb: [u8]) {
  require rgb.size == 192

  for k in 0..64 {
    rgb[3 * k] = red[k]
    rgb[3 * k + 1] = green[k]
    rgb[3 * k + 2] = blue[k]
  }
}
