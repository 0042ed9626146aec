// A band of the picture's rows, in memory. Rows are counted from the top of the whole picture.
part proofs/canvas

import ./lookup { Block, block_of, look_up, slack, table_of }
import ./palette { Ramp }
import ./rect { Rect, Side }

// The pixels of a row that have one ramp. They go on until the next span starts.
type Span { start: Size, ramp: Ramp }

const no_ramp: Ramp = 255

// Each row has `slack`, so that its last pixels can be handled a block at a time too.
pub type Canvas {
  pub readonly area: Rect,
  shades: List<u8> = [],
  spans: List<List<Span>> = [],
  last_ramps: List<Ramp> = [],  // that of each row's last span
}

// Whether there's room for the area's rows, and each row's spans are in order.
pub spec fn Canvas.is_ready(self) -> Bool {
  @area.x == 0
    and @shades.size >= @area.height * (@area.width + slack)
    and @spans.size >= @area.height
    and @last_ramps.size == @area.height
    and every row in 0..@area.height { are_spans(@spans[row], @last_ramps[row], @area.width) }
}

spec fn are_spans(spans: [Span], last_ramp: Ramp, width: Int) -> Bool {
  last_ramp == (spans.last()?.ramp else no_ramp)
    and (every span in spans { span.start < width and span.ramp < palette.ramp_count })
    and every i in 0..spans.size, j in i..spans.size { spans[i].start <= spans[j].start }
}

// Whether a rectangle can still be painted, since nothing to the right of its left edge has been.
pub spec fn Canvas.is_open_for(self, rect: Rect) -> Bool {
  every row, spans in @spans, span in spans {
    if rect.y <= @area.y + row < rect.y + rect.height { span.start <= rect.x }
  }
}

pub spec fn Canvas.shade_of(self, x: Int, y: Int) -> Int {
  @shades.get((y - @area.y) * (@area.width + slack) + x) else 0
}

pub spec fn Canvas.ramp_of(self, x: Int, y: Int) -> Int {
  if 0 <= y - @area.y < @spans.size { ramp_in(@spans[y - @area.y], x) } else { no_ramp }
}

spec fn ramp_in(spans: [Span], x: Int) -> Int {
  last = spans.last() else return no_ramp
  if last.start <= x { last.ramp } else { ramp_in(spans[..spans.size - 1], x) }
}

// Whether only the shades differ.
pub spec fn Canvas.has_ramps_of(self, other: Canvas) -> Bool {
  @area == other.area
    and @spans == other.spans
    and @last_ramps == other.last_ramps
    and @shades.size == other.shades.size
}

pub fn Canvas.new(area: Rect) -> Canvas {
  var canvas = Canvas { area }
  canvas.move_to(area)
  canvas
}

// The pixels then hold anything, until they're painted.
pub fn Canvas.move_to(edit self, area: Rect) {
  require area.x == 0
  claim @area == area and @is_ready() and every rect: Rect { @is_open_for(rect) }

  @area = area
  @shades.grow_to(@position(0, area.bottom()), 0)
  @spans.grow_to(area.height, [])
  for edit row in @spans { row.clear() }
  @last_ramps = List.filled(area.height, no_ramp)
}

inline fn Canvas.position(self, x: Int, y: Int) -> Int { (y - @area.y) * (@area.width + slack) + x }

pub fn Canvas.shades_in(self, y: Int) -> edit [u8] {
  @shades[@position(0, y)..@position(@area.width, y)]
}

// Whether all that differs is the shades inside a rectangle.
pub spec fn Canvas.is_same_outside(self, rect: Rect, other: Canvas) -> Bool {
  @has_ramps_of(other) and every x: Int, y: Int {
    if @area.covers(x, y) and not rect.covers(x, y) { @shade_of(x, y) == other.shade_of(x, y) }
  }
}

// Gives these rows a ramp from here to their ends, so each row has to be painted from left to
// right.
pub inline fn Canvas.begin_ramp(edit self, part: Rect, ramp: Ramp) {
  proved require @is_ready()
    and part.is_inside(@area)
    and @is_open_for(part)
    and ramp < palette.ramp_count
  claim @is_ready() and @area == old @area and @shades == old @shades
  claim every x: Int, y: Int {
    @ramp_of(x, y)
      == if x >= part.x and part.y <= y < part.y + part.height {
        Int(ramp)
      } else {
        (old self).ramp_of(x, y)
      }
  }

  claim every later: Rect {
    if (old self).is_open_for(later) and part.precedes(later) { @is_open_for(later) }
  }

  first = part.y - @area.y
  for at, edit last in @last_ramps[first..first + part.height] {
    if last == ramp { continue }
    last = ramp
    @spans[first + at].push(Span { start: part.x, ramp })
  }
}

// Paints a column that's a block wide, with the shades that `next_row` gives from the top down.
// What's beyond a tile is painted over by those on its right.
pub inline fn Canvas.paint(edit self, x: Int, top: Int, height: Side, next_row: fn(Int) -> Block) {
  proved require @is_ready() and @area.covers(x, top) and top + height <= @area.bottom()

  var at = @position(x, top)
  stride = @area.width + slack
  edit shades = @shades[..]
  for y in top..top + height {
    invariant at == (y - @area.y) * stride + x

    row = next_row(y)
    shades[at..at + 64].copy_from(row)
    at += stride
  }
}

// Whether each of a row's painted pixels that's left of `end` has the color of its own ramp and
// shade.
spec fn Canvas.has_colors(self, y: Int, end: Int, rgb: [u8]) -> Bool {
  every x in 0..min(end, @area.width), channel in 0..3 {
    @ramp_of(x, y) == no_ramp
      or rgb.get(3 * x + channel) == palette.color_of(@ramp_of(x, y), @shade_of(x, y), channel)
  }
}

// Sets the red, green and blue of a row's pixels. `rgb` needs room for `slack` more.
pub simd fn Canvas.find_colors(self, y: Int, edit rgb: [u8]) {
  proved require @is_ready() and @area.covers(0, y) and rgb.size >= 3 * (@area.width + slack)
  claim @has_colors(y, @area.width, rgb)
  claim never panics

  (shades, spans) = (@shades[@position(0, y)..@position(0, y + 1)], @spans[y - @area.y][..])
  for at, span in spans {
    invariant @has_colors(y, spans.get(at)?.start else @area.width, rgb)

    proof ramp_between(spans, at)
    levels = palette.levels_of(span.ramp)
    (reds, greens, blues) =
      (table_of(levels[..256]), table_of(levels[256..512]), table_of(levels[512..]))
    end = spans.get(at + 1)?.start else @area.width
    var x: Int = span.start
    while x < end {
      invariant x >= span.start and @has_colors(y, min(x, end), rgb)

      block = block_of(shades[x..x + 64])
      interleave(
        look_up(reds, block),
        look_up(greens, block),
        look_up(blues, block),
        edit rgb[3 * x..3 * x + 192],
      )
      x += 64
    }
  }
}

inline fn interleave(red: Block, green: Block, blue: Block, edit rgb: [u8]) {
  require rgb.size == 192
  claim every k in 0..64 {
    rgb[3 * k] == red[k] and rgb[3 * k + 1] == green[k] and rgb[3 * k + 2] == blue[k]
  }

  for k in 0..64 {
    rgb[3 * k] = red[k]
    rgb[3 * k + 1] = green[k]
    rgb[3 * k + 2] = blue[k]
  }
}
