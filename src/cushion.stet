// Shades tiles as cushions, after van Wijk and van de Wetering.
//
// Each level adds a parabola across its tile and another down it. So the surface's slope across a
// tile is a linear function of x alone, and its slope down is one of y alone. The inner loop steps
// a slope by its constant difference, and looks the shade up by the two slopes, for up to 64
// pixels at once.
part proofs/cushion

import masks
import ./canvas { Canvas }
import ./layout { Run }
import ./lookup { Block, look_up, table_of }
import ./palette { Ramp }
import ./rect { Axis, PackedRect, Rect, Side, max_side }

// Slopes are in fixed point, and a bulge's size is its slope at the edge. Each group's bulge is
// three quarters of its parent's, so together they stay below four times the first. A final tile's
// doesn't shrink, so that an award stands out however deep it is.
const first_group_bulge = 3 << 26
const final_bulge = 1 << 28
const slope_limit = 4 * first_group_bulge + final_bulge

// The real slope that `slope_limit` stands for. A larger one gives deeper creases.
const steepest = 3.2

// The table has a row for each slope down, and a column for each slope across.
const table_side = 1024
const slope_shift = 21  // 2 * slope_limit >> slope_shift is table_side.

pub const lighting: List<u8> = List.filled_by(table_side * table_side, at => {
  shade_for(real_slope(at % table_side), real_slope(at / table_side))
})

fn real_slope(cell: Int) -> F64 { steepest * ((F64(cell) + 0.5) / F64(table_side / 2) - 1.0) }

// Lambert's law, with some ambient light, and a lamp that's high above the top left corner.
fn shade_for(across: F64, down: F64) -> u8 {
  (lamp_x, lamp_y, lamp_z) = (-0.2, -0.3, 0.932)
  facing = (lamp_z - across * lamp_x - down * lamp_y) / (across * across + down * down + 1.0).sqrt()
  u8((45.0 + 175.0 * max(facing, 0.0)).to_int_clamped(0, 255))
}

spec fn cell_of(slope: Int) -> Int { (slope_limit + slope) >> slope_shift }

spec fn shade_of(across: Int, down: Int) -> Int {
  lighting.get(cell_of(down) * table_side + cell_of(across)) else 0
}

// The slope along one axis, which is `at_zero + step * position` at the middle of a pixel.
type Slope { at_zero: Int = 0, step: Int = 0 }

spec fn Slope.at(self, position: Int) -> Int { @at_zero + @step * position }

// Whether the slope is at most `limit` either way, for `length` pixels from `start`.
spec fn Slope.is_within(self, limit: Int, start: Int, length: Int) -> Bool {
  -2 * limit <= @step <= 0
    and 0 <= @at_zero <= limit * 2 * max_side
    and every position in start..start + length { -limit <= @at(position) <= limit }
}

spec fn Slope.cell_at(self, position: Int) -> Int { cell_of(@at(position)) }

// The slope of one parabola, at the middle of a pixel.
spec fn bulge_slope(start: Int, length: Side, bulge: Int, position: Int) -> Int {
  claim if bulge >= 0 and start <= position < start + length {
    -bulge <= result <= max(bulge - 1, 0)
  }

  (bulge / length) * (length - 1 - 2 * (position - start))
}

// Adds a parabola that rises from `start`, and comes back down `length` pixels later.
inline fn Slope.with_bulge(self, start: Int, length: Side, bulge: Int) -> Slope {
  claim every position: Int {
    result.at(position) == @at(position) + bulge_slope(start, length, bulge, position)
  }

  claim if bulge >= 0 and 0 <= start <= max_side - length {
    0 <= @step - result.step <= 2 * bulge and 0 <= result.at_zero - @at_zero <= bulge * 2 * max_side
  }

  half_step = bulge / length
  Slope { at_zero: @at_zero + half_step * (2 * start + length - 1), step: @step - 2 * half_step }
}

// Returns the slope, offset so that it's never negative and shifts down to a place in the table.
fn Slope.offset_at(self, position: Int) -> Int { slope_limit + @at_zero + @step * position }

// `group_bulge` is the size that the next level of groups adds.
type Surface {
  across: Slope = Slope {},
  down: Slope = Slope {},
  group_bulge: Int = first_group_bulge,
}

spec fn Surface.slope(self, axis: Axis, position: Int) -> Int {
  if axis is :across { @across.at(position) } else { @down.at(position) }
}

spec fn Surface.is_within(self, limit: Int, rect: Rect) -> Bool {
  0 <= @group_bulge <= first_group_bulge
    and @across.is_within(limit, rect.x, rect.width)
    and @down.is_within(limit, rect.y, rect.height)
}

spec fn Surface.shade_at(self, x: Int, y: Int) -> Int { shade_of(@across.at(x), @down.at(y)) }

inline fn Surface.with_bulge(self, rect: Rect, bulge: Int) -> Surface {
  Surface {
    across: @across.with_bulge(rect.x, rect.width, bulge),
    down: @down.with_bulge(rect.y, rect.height, bulge),
    group_bulge: @group_bulge * 3 / 4,
  }
}

spec fn bulge_at_depth(depth: Int) -> Int {
  claim 0 <= result <= first_group_bulge

  if depth <= 1 { first_group_bulge } else { bulge_at_depth(depth - 1) * 3 / 4 }
}

// Adds up the slopes of the group at a position and of those around it. The whole budget is flat.
spec fn ground_slope(runs: [Run], at: Int, axis: Axis, position: Int) -> Int {
  decreases at

  if not (0 <= at < runs.size) or runs[at].is_final() { return 0 }
  parent = runs[at].parent else return 0
  rect = runs[at].tiles[0].rect()
  own = bulge_slope(rect.start(axis), rect.length(axis), bulge_at_depth(runs[at].depth), position)
  if parent < at { own + ground_slope(runs, parent, axis, position) } else { own }
}

// Final tiles that are siblings. Neither their tops nor their bottoms ever rise from one to the
// next, so those that reach into a band can be found by bisection.
pub type Stack {
  tiles: [PackedRect],
  pub readonly top: Int,
  pub readonly bottom: Int,
  first_id: Size,
  ground: Surface,
  first_hue: Size,
  hue_step: Size,  // 1 if each tile has its own hue, and otherwise 0
  is_pool: Bool,
  run: ProofOnly<Int>,
  first_tile: ProofOnly<Int>,
}
  claim are_stacked(@tiles)
  claim @hue_step == 0 or (@hue_step == 1 and @first_hue + @tiles.size <= 1 << 56)
  claim every tile in @tiles { @top <= tile.rect().y and tile.rect().bottom() <= @bottom }
  claim every tile in @tiles { @ground.is_within(4 * first_group_bulge, tile.rect()) }

spec fn are_stacked(tiles: [PackedRect]) -> Bool {
  every i in 0..tiles.size, j in i + 1..tiles.size {
    (tile, later) = (tiles[i].rect(), tiles[j].rect())
    tile.precedes(later) and tile.y <= later.y and tile.bottom() <= later.bottom()
  }
}

pub spec fn Stack.precedes(self, other: Stack) -> Bool {
  every tile in @tiles, later in other.tiles { tile.rect().precedes(later.rect()) }
}

pub spec fn Stack.lies_in(self, whole: Rect) -> Bool {
  every tile in @tiles { tile.rect().is_inside(whole) }
}

pub spec fn Stack.is_left_of(self, x: Int) -> Bool {
  every tile in @tiles { tile.rect().right() <= x }
}

pub spec fn are_in_order(all: [Stack]) -> Bool {
  every i in 0..all.size, j in i + 1..all.size { all[i].precedes(all[j]) }
}

// Whether the stack has some of a final run's tiles, and stands on that run's own groups.
spec fn Stack.is_from(self, runs: [Run]) -> Bool {
  opaque

  0 <= @run < runs.size
    and runs[@run].is_final()
    and 0 <= @first_tile < @first_tile + @tiles.size <= runs[@run].tiles.size
    and @tiles == runs[@run].tiles[@first_tile..@first_tile + @tiles.size]
    and @is_pool == (runs[@run].piece.content is :pool(_))
    and every axis: Axis, position: Int {
      @ground.slope(axis, position) == ground_slope(runs, runs[@run].parent else 0, axis, position)
    }
}

spec fn have_tile(all: [Stack], run: Int, tile: Int) -> Bool {
  any stack in all {
    stack.run == run and 0 <= tile - stack.first_tile < stack.tiles.size
  }
}

// Whether the stacks have every final tile, and nothing else.
pub spec fn are_stacks_of(all: [Stack], runs: [Run]) -> Bool {
  (every stack in all { stack.is_from(runs) })
    and every at, run in runs, tile in 0..run.tiles.size {
      not run.is_final() or have_tile(all, at, tile)
    }
}

// Returns every final tile, in the order of their ids. Of two tiles in a row, the left one is then
// always first. The runs are in the order that `layout.lay_out` gives.
pub fn stacks(runs: [Run]) -> List<Stack> {
  proved require layout.are_nested(runs)
  claim are_stacks_of(result, runs) and are_in_order(result)
  claim every stack in result { stack.lies_in(runs[0].rect()) }

  ids = layout.first_ids(runs)

  // Each tile at the outermost level that's divided gets a hue.
  hue_depth = runs.first_where(run => run.rect() != runs[0].rect())?.depth
  var grounds: List<(Surface, Size)> = [(Surface {}, 0)], hues_used: Size = 0
  var found = List<Stack>()
  for number, run in runs[1..] {
    invariant grounds.size == 1 + number
    invariant every done, ground in grounds {
      runs[done].is_final() or ground.0.is_ground_of(runs, done)
    }

    invariant are_stacks_before(found, runs, ids, 1 + number, 0)

    (surface, inherited) = grounds[run.parent else panic("only the first run has no parent")]
    has_own_hues = run.depth == hue_depth
    hue = if has_own_hues { hues_used } else { inherited }
    if has_own_hues { hues_used += run.tiles.size }
    grounds.push((surface.with_bulge(run.rect(), surface.group_bulge), hue))
    proof ground_under(surface, runs, 1 + number)
    proof next_ground(grounds[1 + number].0, surface, runs, 1 + number)
    if not run.is_final() { continue }

    (hue_step, is_pool) = (Int(has_own_hues), run.piece.content is :pool(_))
    var at: Size = 0
    while at < run.tiles.size {
      invariant at <= run.tiles.size and are_stacks_before(found, runs, ids, 1 + number, at)

      tiles = run.tiles[at..at + stack_size(run.tiles[at..])]
      spec earlier = found
      found.push(Stack {
        tiles,
        top: tiles[0].rect().y,
        bottom: tiles[tiles.size - 1].rect().bottom(),
        first_id: ids[1 + number] + at,
        ground: surface,
        first_hue: hue + at * hue_step,
        hue_step,
        is_pool,
        run: proof_only(1 + number),
        first_tile: proof_only(at),
      })

      proof add_stack(earlier, found[found.size - 1], runs, ids)
      at += tiles.size
    }
  }

  spec unsorted = found
  found.sort_by_int(stack => stack.first_id)
  proof sorted_stacks(found, unsorted, runs, ids)
  found
}

fn stack_size(tiles: [PackedRect]) -> Size {
  proved require tiles.size >= 1
  proved require every i in 0..tiles.size, j in i + 1..tiles.size {
    tiles[i].rect().precedes(tiles[j].rect())
  }

  claim 1 <= result <= tiles.size and are_stacked(tiles[..result])

  for at in 1..tiles.size {
    (previous, tile) = (tiles[at - 1].rect(), tiles[at].rect())
    if tile.y < previous.y or tile.bottom() < previous.bottom() { return at }
  }

  tiles.size
}

// The shade of a final tile's pixel, where the ground has these slopes.
spec fn cushion_shade(tile: Rect, across: Int, down: Int, x: Int, y: Int) -> Int {
  opaque

  shade_of(
    across + bulge_slope(tile.x, tile.width, final_bulge, x),
    down + bulge_slope(tile.y, tile.height, final_bulge, y),
  )
}

// Whether each of the canvas's pixels that's in one of the first `count` tiles has that tile's
// shade and ramp.
spec fn Stack.is_painted_up_to(self, count: Int, canvas: Canvas) -> Bool {
  every at, tile in @tiles, x: Int, y: Int {
    if at < count and tile.rect().covers(x, y) and canvas.area.covers(x, y) {
      canvas.shade_of(x, y)
          == cushion_shade(tile.rect(), @ground.across.at(x), @ground.down.at(y), x, y)
        and canvas.ramp_of(x, y) == @ramp_of(at)
    }
  }
}

spec fn Stack.ramp_of(self, at: Int) -> Int {
  opaque

  (2 * (@first_hue + at * @hue_step) + Int(@is_pool)) % palette.ramp_count
}

pub spec fn Stack.is_painted(self, canvas: Canvas) -> Bool {
  @is_painted_up_to(@tiles.size, canvas)
}

// Once the stacks are painted, each pixel has the shade of its own tile and that tile's groups, and
// it's pale just if the tile is a pool.
pub proof fn tiles_are_painted(runs: [Run], all: [Stack], canvas: Canvas, run: Size, at: Size) {
  require are_stacks_of(all, runs), every stack in all { stack.is_painted(canvas) }
  require run < runs.size, runs[run].is_final(), at < runs[run].tiles.size

  spec tile = runs[run].tiles[at].rect()
  spec parent = runs[run].parent else 0
  claim every x: Int, y: Int {
    (across, down) = (ground_slope(runs, parent, :across, x), ground_slope(runs, parent, :down, y))
    if tile.covers(x, y) and canvas.area.covers(x, y) {
      canvas.shade_of(x, y) == cushion_shade(tile, across, down, x, y)
        and canvas.ramp_of(x, y) % 2 == Int(runs[run].piece.content is :pool(_))
    }
  }
}

spec fn Stack.can_be_painted_from(self, first: Int, canvas: Canvas) -> Bool {
  every at, tile in @tiles { at < first or canvas.is_open_for(tile.rect()) }
}

// Whether what's above or to the left of all the tiles is as it was `before`, and what's after them
// can still be painted.
spec fn spare_others(tiles: [PackedRect], canvas: Canvas, before: Canvas) -> Bool {
  canvas.is_ready()
    and canvas.area == before.area
    and (every x: Int, y: Int {
      if canvas.area.covers(x, y) and every tile in tiles { not reaches(tile.rect(), x, y) } {
        canvas.shade_of(x, y) == before.shade_of(x, y)
          and canvas.ramp_of(x, y) == before.ramp_of(x, y)
      }
    })
    and every later: Rect {
      if before.is_open_for(later) and every tile in tiles { tile.rect().precedes(later) } {
        canvas.is_open_for(later)
      }
    }
}

// Painting a tile may change anything from its left edge to the ends of its rows.
spec fn reaches(tile: Rect, x: Int, y: Int) -> Bool {
  x >= tile.x and tile.y <= y < tile.y + tile.height
}

// A stack without those of its tiles that are above some row.
pub type Remainder { pub readonly stack: read Stack, first: Size }

// Whether it has every tile that reaches this row or a lower one.
pub spec fn Remainder.has_row(self, y: Int) -> Bool {
  @first <= @stack.tiles.size and every at in 0..@first { @stack.tiles[at].rect().bottom() <= y }
}

pub fn Stack.from_row(self, y: Int) -> Remainder {
  claim identical(result.stack, self) and result.has_row(y)

  Remainder { stack: self, first: @tiles.partition_point(tile => tile.rect().bottom() <= y) }
}

// Paints the rows that the canvas has. The stacks have to be in the order that `stacks` gives.
pub simd fn paint(remainders: [Remainder], edit canvas: Canvas) {
  proved require canvas.is_ready() and every rect: Rect { canvas.is_open_for(rect) }
  proved require every remainder in remainders {
    remainder.has_row(canvas.area.y) and remainder.stack.is_left_of(canvas.area.width)
  }

  proved require every i in 0..remainders.size, j in i + 1..remainders.size {
    remainders[i].stack.precedes(remainders[j].stack)
  }

  claim canvas.is_ready() and canvas.area == old canvas.area
  claim every remainder in remainders { remainder.stack.is_painted(canvas) }
  claim never panics

  for at, remainder in remainders {
    invariant every done in 0..at { remainders[done].stack.is_painted(canvas) }
    invariant every next in at..remainders.size {
      remainders[next].stack.can_be_painted_from(0, canvas)
    }

    if remainders.get(at + 4) is some(later) {
      later.stack.tiles.prefetch(later.first)
      later.stack.tiles.prefetch(later.first + 8)
    }

    remainder.stack.paint(remainder.first, edit canvas)
  }
}

inline fn Stack.paint(self, first: Size, edit canvas: Canvas) {
  proved require canvas.is_ready()
    and @can_be_painted_from(0, canvas)
    and @is_left_of(canvas.area.width)
  proved require first <= @tiles.size
    and every at in 0..first { @tiles[at].rect().bottom() <= canvas.area.y }
  claim @is_painted(canvas) and spare_others(@tiles, canvas, old canvas)
  claim never panics

  area = canvas.area
  for at in first..@tiles.size {
    invariant @is_painted_up_to(at, canvas) and @can_be_painted_from(at, canvas)

    tile = @tiles[at].rect()
    if tile.bottom() <= area.y { continue }
    if tile.y >= area.bottom() { return }
    ramp = palette.ramp(@first_hue + at * @hue_step, @is_pool)
    prove ramp == @ramp_of(at)
    paint_tile(tile, @ground, ramp, edit canvas)
  }
}

inline fn paint_tile(tile: Rect, ground: Surface, ramp: Ramp, edit canvas: Canvas) {
  proved require canvas.is_ready() and canvas.is_open_for(tile) and ramp < palette.ramp_count
  proved require tile.overlaps(canvas.area) and tile.right() <= canvas.area.width
  proved require ground.is_within(4 * first_group_bulge, tile)
  claim canvas.is_ready() and canvas.area == old canvas.area
  claim every x: Int, y: Int {
    if canvas.area.covers(x, y) and tile.covers(x, y) {
      canvas.shade_of(x, y) == cushion_shade(tile, ground.across.at(x), ground.down.at(y), x, y)
        and canvas.ramp_of(x, y) == ramp
    }
  }

  claim every x: Int, y: Int {
    if canvas.area.covers(x, y) and not reaches(tile, x, y) {
      canvas.shade_of(x, y) == (old canvas).shade_of(x, y)
        and canvas.ramp_of(x, y) == (old canvas).ramp_of(x, y)
    }
  }

  claim every later: Rect {
    if (old canvas).is_open_for(later) and tile.precedes(later) { canvas.is_open_for(later) }
  }

  claim never panics

  top = max(tile.y, canvas.area.y)
  part = Rect { ..tile, y: top, height: min(tile.bottom(), canvas.area.bottom()) - top }
  surface = ground.with_bulge(tile, final_bulge)
  canvas.begin_ramp(part, ramp)
  shade(part, surface, edit canvas)
}

inline fn shade(part: Rect, surface: Surface, edit canvas: Canvas) {
  proved require canvas.is_ready()
    and part.is_inside(canvas.area)
    and surface.is_within(slope_limit, part)
  proved require surface.across.cell_at(part.x) < table_side
    and surface.down.cell_at(part.y) < table_side
  claim is_shaded(canvas, old canvas, part, surface, part.x + part.width, part.x, part.y)
  claim never panics

  var x: Int = part.x
  while x < part.right() {
    invariant part.x <= x <= part.right()
      and is_shaded(canvas, old canvas, part, surface, x, x, part.y)

    window = window_at(surface.across, x, min(part.right() - x, 64))
    var down = surface.down.offset_at(part.y)
    canvas.paint(x, part.y, part.height, y => {
      invariant down == slope_limit + surface.down.at_zero + surface.down.step * y
      invariant is_shaded(canvas, old canvas, part, surface, x, x + window.width, y)

      proof slope_falls(surface.down, part.y, y)
      start = (down >> slope_shift) * table_side + window.first_column
      down += surface.down.step
      look_up(table_of(lighting[start..start + 256]), window.indexes)
    })

    x += window.width
  }
}

// The next `width` pixels have slopes across that are within 256 of the table's columns.
type Window { first_column: Int, indexes: Block, width: Int }

// The slope falls to the right. Lanes after the first `limit` aren't in the tile, and may wrap.
inline fn window_at(across: Slope, x: Int, limit: Int) -> Window {
  proved require 1 <= limit <= 64
    and 0 <= x < max_side
    and across.is_within(slope_limit, x, limit)
    and across.cell_at(x) < table_side
  claim 1 <= result.width <= limit and 0 <= result.first_column <= table_side - 256
  claim every k in 0..result.width {
    result.first_column + result.indexes[k] == across.cell_at(x + k)
  }

  claim never panics

  (first, step) = (u32(across.offset_at(x)), u32(-across.step))
  first_column = max(first >> slope_shift, 255) - 255
  var columns = [u16(0); 64], indexes = [u8(0); 64]
  for k in 0..64 {
    columns[k] = u16((first -% u32(k) *% step) >> slope_shift) -% u16(first_column)
  }

  for k in 0..64 { indexes[k] = u8.wrap(columns[k]) }
  width = min(masks.bitmask_x64(k => columns[k] > 255).trailing_zeros(), limit)
  Window { first_column, indexes, width }
}

// Whether the part is shaded as far as `left`, and above `row` as far as `right`. What's to its
// right may hold anything, and the rest is as it was `before`.
spec fn is_shaded(
  canvas: Canvas,
  before: Canvas,
  part: Rect,
  surface: Surface,
  left: Int,
  right: Int,
  row: Int,
) -> Bool {
  canvas.has_ramps_of(before) and every x: Int, y: Int {
    if part.covers(x, y) {
      if x < left or (x < right and y < row) { canvas.shade_of(x, y) == surface.shade_at(x, y) }
    } else if before.area.covers(x, y) and not reaches(part, x, y) {
      canvas.shade_of(x, y) == before.shade_of(x, y)
    }
  }
}
