// Shades tiles as cushions, after van Wijk and van de Wetering.
//
// Each level adds a parabola across its tile and another down it. So the surface's slope across a
// tile is a linear function of x alone, and its slope down is one of y alone. The inner loop steps
// a slope by its constant difference, and looks the shade up by the two slopes, for up to 64
// pixels at once.
import masks
import ./canvas { Canvas }
import ./layout { Run }
import ./lookup { Block, look_up, table_of }
import ./palette { Ramp }
import ./rect { PackedRect, Rect, Side }

// Slopes are in fixed point, and a bulge's size is its slope at the edge. Each group's bulge is
// three quarters of its parent's, so together they stay below four times the first. A final tile's
// doesn't shrink, so that an award stands out however deep it is.
const first_group_bulge = 3 << 26
const final_bulge = 1 << 28
const slope_limit = 4 * first_group_bulge + final_bulge

// The real slope that `slope_limit` stands for. A larger one gives deeper creases.
const steepest = 3.2

// The table has a row for each slope down, and a column for each slope across.
const table_side = 1024
const slope_shift = 21  // 2 * slope_limit >> slope_shift is table_side.

pub const lighting: List<u8> = List.filled_by(table_side * table_side, at => {
  shade_for(real_slope(at % table_side), real_slope(at / table_side))
})

fn real_slope(cell: Int) -> F64 { steepest * ((F64(cell) + 0.5) / F64(table_side / 2) - 1.0) }

// Lambert's law, with some ambient light, and a lamp that's high above the top left corner.
fn shade_for(across: F64, down: F64) -> u8 {
  (lamp_x, lamp_y, lamp_z) = (-0.2, -0.3, 0.932)
  facing = (lamp_z - across * lamp_x - down * lamp_y) / (across * across + down * down + 1.0).sqrt()
  u8((45.0 + 175.0 * max(facing, 0.0)).to_int_clamped(0, 255))
}

// The slope along one axis, which is `at_zero + step * position` at the middle of a pixel.
type Slope { at_zero: Int = 0, step: Int = 0 }

// Adds a parabola that rises from `start`, and comes back down `length` pixels later.
fn Slope.with_bulge(self, start: Int, length: Side, bulge: Int) -> Slope {
  half_step = bulge / length
  Slope { at_zero: @at_zero + half_step * (2 * start + length - 1), step: @step - 2 * half_step }
}

// Returns the slope, offset so that it's never negative and shifts down to a place in the table.
fn Slope.offset_at(self, position: Int) -> Int { slope_limit + @at_zero + @step * position }

// `group_bulge` is the size that the next level of groups adds.
type Surface {
  across: Slope = Slope {},
  down: Slope = Slope {},
  group_bulge: Int = first_group_bulge,
}

fn Surface.with_bulge(self, rect: Rect, bulge: Int) -> Surface {
  Surface {
    across: @across.with_bulge(rect.x, rect.width, bulge),
    down: @down.with_bulge(rect.y, rect.height, bulge),
    group_bulge: @group_bulge * 3 / 4,
  }
}

// Final tiles that are siblings. Neither their tops nor their bottoms ever rise from one to the
// next, so those that reach into a band can be found by bisection.
pub type Stack {
  tiles: [PackedRect],
  pub readonly top: Int,
  pub readonly bottom: Int,
  first_id: Size,
  ground: Surface,
  first_hue: Size,
  hue_step: Size,  // 1 if each tile has its own hue, and otherwise 0
  is_pool: Bool,
}

// Returns every final tile, in the order of their ids. Of two tiles in a row, the left one is then
// always first. The runs are in the order that `layout.lay_out` gives.
pub fn stacks(runs: [Run]) -> List<Stack> {
  proved require layout.are_nested(runs)

  ids = layout.first_ids(runs)

  // Each tile at the outermost level that's divided gets a hue.
  hue_depth = runs.first_where(run => run.rect() != runs[0].rect())?.depth
  var grounds: List<(Surface, Size)> = [(Surface {}, 0)], hues_used: Size = 0
  var found = List<Stack>()
  for number, run in runs[1..] {
    (surface, inherited) = grounds[run.parent else panic("only the first run has no parent")]
    has_own_hues = run.depth == hue_depth
    hue = if has_own_hues { hues_used } else { inherited }
    if has_own_hues { hues_used += run.tiles.size }
    grounds.push((surface.with_bulge(run.rect(), surface.group_bulge), hue))
    if not run.is_final() { continue }

    (hue_step, is_pool) = (Int(has_own_hues), run.piece.content is :pool(_))
    var at: Size = 0
    while at < run.tiles.size {
      tiles = run.tiles[at..at + stack_size(run.tiles[at..])]
      found.push(Stack {
        tiles,
        top: tiles[0].rect().y,
        bottom: tiles[tiles.size - 1].rect().bottom(),
        first_id: ids[1 + number] + at,
        ground: surface,
        first_hue: hue + at * hue_step,
        hue_step,
        is_pool,
      })

      at += tiles.size
    }
  }

  found.sort_by_int(stack => stack.first_id)
  found
}

fn stack_size(tiles: [PackedRect]) -> Size {
  for at in 1..tiles.size {
    (previous, tile) = (tiles[at - 1].rect(), tiles[at].rect())
    if tile.y < previous.y or tile.bottom() < previous.bottom() { return at }
  }

  tiles.size
}

// A stack without those of its tiles that are above some row.
pub type Remainder { stack: read Stack, first: Size }

pub fn Stack.from_row(self, y: Int) -> Remainder {
  Remainder { stack: self, first: @tiles.partition_point(tile => tile.rect().bottom() <= y) }
}

// Paints the rows that the canvas has. The stacks have to be in the order that `stacks` gives.
pub simd fn paint(remainders: [Remainder], edit canvas: Canvas) {
  for at, remainder in remainders {
    if remainders.get(at + 4) is some(later) {
      later.stack.tiles.prefetch(later.first)
      later.stack.tiles.prefetch(later.first + 8)
    }

    remainder.stack.paint(remainder.first, edit canvas)
  }
}

inline fn Stack.paint(self, first: Size, edit canvas: Canvas) {
  area = canvas.area
  for at in first..@tiles.size {
    tile = @tiles[at].rect()
    if tile.bottom() <= area.y { continue }
    if tile.y >= area.bottom() { return }
    y = max(tile.y, area.y)
    part = Rect { ..tile, y, height: min(tile.bottom(), area.bottom()) - y }
    ramp = palette.ramp(@first_hue + at * @hue_step, @is_pool)
    shade(part, @ground.with_bulge(tile, final_bulge), ramp, edit canvas)
  }
}

inline fn shade(part: Rect, surface: Surface, ramp: Ramp, edit canvas: Canvas) {
  canvas.begin_ramp(part, ramp)
  var x: Int = part.x
  while x < part.right() {
    window = window_at(surface.across, x, min(part.right() - x, 64))
    var down = surface.down.offset_at(part.y)
    canvas.paint(x, part.y, part.height, () => {
      start = (down >> slope_shift) * table_side + window.first_column
      down += surface.down.step
      look_up(table_of(lighting[start..start + 256]), window.indexes)
    })

    x += window.width
  }
}

// The next `width` pixels have slopes across that are within 256 of the table's columns.
type Window { first_column: Int, indexes: Block, width: Int }

// The slope falls to the right. Lanes after the first `limit` aren't in the tile, and may wrap.
inline fn window_at(across: Slope, x: Int, limit: Int) -> Window {
  (first, step) = (u32(across.offset_at(x)), u32(-across.step))
  first_column = max(first >> slope_shift, 255) - 255
  var columns = [u16(0); 64], indexes = [u8(0); 64]
  for k in 0..64 {
    columns[k] = u16((first -% u32(k) *% step) >> slope_shift) -% u16(first_column)
  }

  for k in 0..64 { indexes[k] = u8.wrap(columns[k]) }
  width = min(masks.bitmask_x64(k => columns[k] > 255).trailing_zeros(), limit)
  Window { first_column, indexes, width }
}
