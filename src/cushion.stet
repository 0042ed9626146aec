// Shades tiles as cushions, after van Wijk and van de Wetering.
//
// Each level adds a parabola across its tile and another down it. So the surface's slope across a
// tile is a linear function of x alone, and its slope down is one of y alone. The inner loop steps
// a slope by its constant difference, and looks the shade up by the two slopes.
import ./canvas { Canvas }
import ./layout { Run }
import ./palette { Ink }
import ./rect { Rect, Side }

// Slopes are in fixed point, and a bulge's size is its slope at the edge. Each group's bulge is
// three quarters of its parent's, so together they stay below four times the first. A final tile's
// doesn't shrink, so that an award stands out however deep it is.
const first_group_bulge = 3 << 26
const final_bulge = 1 << 28
const slope_limit = 4 * first_group_bulge + final_bulge

// The real slope that `slope_limit` stands for. A larger one gives deeper creases.
const steepest = 3.2

// The table has a row for each slope down, and a column for each slope across.
const table_side = 1024
const slope_shift = 21  // 2 * slope_limit >> slope_shift is table_side.

pub const lighting: List<u8> = List.filled_by(table_side * table_side, at => {
  shade_for(real_slope(at % table_side), real_slope(at / table_side))
})

fn real_slope(cell: Int) -> F64 { steepest * ((F64(cell) + 0.5) / F64(table_side / 2) - 1.0) }

// Lambert's law, with some ambient light, and a lamp that's high above the top left corner.
fn shade_for(across: F64, down: F64) -> u8 {
  (lamp_x, lamp_y, lamp_z) = (-0.2, -0.3, 0.932)
  facing = (lamp_z - across * lamp_x - down * lamp_y) / (across * across + down * down + 1.0).sqrt()
  u8((45.0 + 175.0 * max(facing, 0.0)).to_int_clamped(0, 255))
}

// The slope along one axis, which is `at_zero + step * position` at the middle of a pixel.
type Slope { at_zero: Int = 0, step: Int = 0 }

// Adds a parabola that rises from `start`, and comes back down `length` pixels later.
fn Slope.with_bulge(self, start: Int, length: Side, bulge: Int) -> Slope {
  half_step = bulge / length
  Slope { at_zero: @at_zero + half_step * (2 * start + length - 1), step: @step - 2 * half_step }
}

// Returns the slope, offset so that it's never negative and shifts down to a place in the table.
fn Slope.offset_at(self, position: Int) -> Int { slope_limit + @at_zero + @step * position }

// `group_bulge` is the size that the next level of groups adds.
type Surface {
  across: Slope = Slope {},
  down: Slope = Slope {},
  group_bulge: Int = first_group_bulge,
}

fn Surface.with_bulge(self, rect: Rect, bulge: Int) -> Surface {
  Surface {
    across: @across.with_bulge(rect.x, rect.width, bulge),
    down: @down.with_bulge(rect.y, rect.height, bulge),
    group_bulge: @group_bulge * 3 / 4,
  }
}

// Paints every final tile. The runs are in the order that `layout.lay_out` gives.
pub fn paint(runs: [Run], edit canvas: Canvas) {
  // Each tile at the outermost level that's divided gets a hue.
  hue_depth = runs.first_where(run => run.rect() != runs[0].rect())?.depth
  var grounds: List<(Surface, Size)> = [(Surface {}, 0)], hues_used: Size = 0
  for run in runs[1..] {
    (surface, inherited) = grounds[run.parent else panic("only the first run has no parent")]
    has_own_hues = run.depth == hue_depth
    hue = if has_own_hues { hues_used } else { inherited }
    if has_own_hues { hues_used += run.tiles.size }
    grounds.push((surface.with_bulge(run.rect(), surface.group_bulge), hue))
    if not run.is_final() { continue }
    for at in 0..run.tiles.size {
      ramp = palette.ramp(hue + at * Int(has_own_hues), run.piece.content is :pool(_))
      shade(run.rect(at), surface.with_bulge(run.rect(at), final_bulge), ramp, edit canvas)
    }
  }
}

fn shade(rect: Rect, surface: Surface, ramp: Ink, edit canvas: Canvas) {
  var down = surface.down.offset_at(rect.y)
  for y in rect.y..rect.bottom() {
    start = (down >> slope_shift) * table_side
    shades = lighting[start..start + table_side]
    var across = surface.across.offset_at(rect.x)
    for edit ink in canvas.row(y)[rect.x..rect.right()] {
      ink = ramp | Ink(shades[across >> slope_shift])
      across += surface.across.step
    }

    down += surface.down.step
  }
}
