// Shades tiles as cushions, after van Wijk and van de Wetering.
//
// Each level adds a parabola across its tile and another down it. So the surface's slope across a
// tile is a linear function of x alone, and its slope down is one of y alone. The inner loop steps
// a slope by its constant difference, and looks the shade up by the two slopes.
import ./canvas { Canvas }
import ../cushion { lighting }
import ./layout { Tile }
import ./palette { Ink }
import ../rect { Rect, Side }

// Slopes are in fixed point, and a bulge's size is its slope at the edge. Each group's bulge is
// three quarters of its parent's, so together they stay below four times the first. A final tile's
// doesn't shrink, so that an award stands out however deep it is.
const first_group_bulge = 3 << 26
const final_bulge = 1 << 28
const slope_limit = 4 * first_group_bulge + final_bulge

// The table has a row for each slope down, and a column for each slope across.
const table_side = 1024
const slope_shift = 21  // 2 * slope_limit >> slope_shift is table_side.

// The slope along one axis, which is `at_zero + step * position` at the middle of a pixel.
type Slope { at_zero: Int = 0, step: Int = 0 }

// Adds a parabola that rises from `start`, and comes back down `length` pixels later.
fn Slope.with_bulge(self, start: Int, length: Side, bulge: Int) -> Slope {
  half_step = bulge / length
  Slope { at_zero: @at_zero + half_step * (2 * start + length - 1), step: @step - 2 * half_step }
}

// Returns the slope, offset so that it's never negative and shifts down to a place in the table.
fn Slope.offset_at(self, position: Int) -> Int { slope_limit + @at_zero + @step * position }

// `group_bulge` is the size that the next level of groups adds.
type Surface {
  across: Slope = Slope {},
  down: Slope = Slope {},
  group_bulge: Int = first_group_bulge,
}

fn Surface.with_bulge(self, tile: Tile) -> Surface {
  bulge = if tile.is_final() { final_bulge } else { @group_bulge }
  Surface {
    across: @across.with_bulge(tile.rect.x, tile.rect.width, bulge),
    down: @down.with_bulge(tile.rect.y, tile.rect.height, bulge),
    group_bulge: @group_bulge * 3 / 4,
  }
}

// Paints every final tile. The tiles are in the order that `layout.lay_out` gives.
pub fn paint(tiles: [Tile], edit canvas: Canvas) {
  // Each tile at the outermost level that's divided gets a hue.
  hue_depth = tiles.first_where(tile => tile.rect != tiles[0].rect)?.depth
  var surfaces: List<Surface> = [Surface {}], hues_used: Size = 0  // a surface for each depth
  for tile in tiles[1..] {
    surfaces.truncate(tile.depth)
    surfaces.push(surfaces[tile.depth - 1].with_bulge(tile))
    if tile.depth == hue_depth { hues_used += 1 }
    if tile.is_final() {
      ramp = palette.ramp(max(hues_used - 1, 0), tile.piece.content is :pool(_))
      shade(tile.rect, surfaces[tile.depth], ramp, edit canvas)
    }
  }
}

fn shade(rect: Rect, surface: Surface, ramp: Ink, edit canvas: Canvas) {
  var down = surface.down.offset_at(rect.y)
  for y in rect.y..rect.bottom() {
    start = (down >> slope_shift) * table_side
    shades = lighting[start..start + table_side]
    var across = surface.across.offset_at(rect.x)
    for edit ink in canvas.row(y)[rect.x..rect.right()] {
      ink = ramp | Ink(shades[across >> slope_shift])
      across += surface.across.step
    }

    down += surface.down.step
  }
}
