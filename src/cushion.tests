import ./budget { Group }
import ./canvas { ramp_at }
import ./samples { SideUpTo48, Tile, any_budget, picture, tiles_of }

fn painted(runs: [Run]) -> Canvas {
  proved require layout.are_nested(runs)

  var canvas = Canvas.new(runs[0].rect())
  all = stacks(runs)
  paint(all.map(stack => stack.from_row(0)), edit canvas)
  canvas
}

fn painted_rows(rows: Str, width: Int, height: Int) -> Canvas {
  root = samples.read_budget("Faculty,Department,Award,Amount\n{rows}").root
  painted(layout.lay_out(root, picture(width, height), 4))
}

fn Canvas.shade_at(self, x: Int, y: Int) -> Int { @shades_in(y)[x] }

// The plain version: adds up the exact slope of each parabola that's over the pixel, in floats.
fn plain_shade(tiles: [Tile], x: Int, y: Int) -> Int {
  var across = 0.0, down = 0.0
  for tile in tiles[1..] {
    from_left = (F64(x - tile.rect.x) + 0.5) / F64(tile.rect.width)
    from_top = (F64(y - tile.rect.y) + 0.5) / F64(tile.rect.height)
    if 0.0 < from_left < 1.0 and 0.0 < from_top < 1.0 {
      edge_slope = if tile.is_final { 0.8 } else { 0.6 * 0.75.powi(tile.depth - 1) }
      across += edge_slope * (1.0 - 2.0 * from_left)
      down += edge_slope * (1.0 - 2.0 * from_top)
    }
  }

  shade_for(across, down)
}

// The table rounds each slope, which can change the shade by one.
fn expect_plain_shades(root: Group, width: Int, height: Int) {
  runs = layout.lay_out(root, picture(width, height), 4)
  (canvas, tiles) = (painted(runs), tiles_of(runs))
  for y in 0..height {
    for x in 0..width {
      expect (canvas.shade_at(x, y) - plain_shade(tiles, x, y)).abs() <= 1
    }
  }
}

test "differences give the shades of the true surface" (
  seed: u32,
  width: SideUpTo48,
  height: SideUpTo48,
) {
  expect_plain_shades(any_budget(seed).root, width, height)
}

test "differences don't drift along the longest side" {
  expect_plain_shades(any_budget(3).root, 16_384, 2)
  expect_plain_shades(any_budget(3).root, 2, 16_384)
}

test "the steepest corner of a deep tree stays in the table" {
  var node = samples.read_budget("Award,Amount\naward,1").root
  for _ in 1..100 { node = budget.group("group", []).with_subgroups([node]) }
  expect_plain_shades(node, 16_384, 1)
  expect_plain_shades(node, 1, 16_384)
}

test "no cushion has the shade of a letter" { expect not lighting.has(palette.white) }

fn shade_at_center(rows: Str) -> Int {
  canvas = painted_rows(rows, 200, 60)
  (canvas.shade_at(99, 30) + canvas.shade_at(100, 30)) / 2
}

test "the higher the level that a crease divides, the darker it is" {
  no_crease = shade_at_center("F,A,a,2\n")
  between_awards = shade_at_center("F,A,a,1\nF,A,b,1\n")
  between_departments = shade_at_center("F,A,a,1\nF,B,b,1\n")
  between_faculties = shade_at_center("F,A,a,1\nG,B,b,1\n")
  expect between_awards + 15 < no_crease
  expect between_departments + 15 < between_awards
  expect between_faculties + 15 < between_departments
}

test "each faculty has a hue, and its pool has the paler ramp of that hue" {
  canvas = painted_rows("A,,a,2\nA,,b,2\nB,,c,2\nB,,d,0\n", 60, 20)
  expect [10, 30, 50].map(x => ramp_at(canvas, x, 10)) == [0, 0, 2]
  expect ramp_at(canvas, 59, 19) == 3
}

test "with only one faculty, each department has a hue" {
  canvas = painted_rows("F,A,a,1\nF,A,b,1\nF,B,c,1\n", 60, 20)
  expect [10, 30, 50].map(x => ramp_at(canvas, x, 10)) == [0, 0, 2]
}

test "a title changes no rectangle, hue or cushion" (
  seed: u32,
  width: SideUpTo48,
  height: SideUpTo48,
) {
  (untitled, titled) = (any_budget(seed).root, any_budget(seed, "Awards").root)
  before = layout.lay_out(untitled, picture(width, height), 4)
  after = layout.lay_out(titled, picture(width, height), 4)
  expect tiles_of(after) == tiles_of(before)
  expect painted(after) == painted(before)
}
