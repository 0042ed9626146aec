// Draws labels on the picture.
import ./canvas { Canvas }
import ./font { Column, line_height }
import ./labels { Label, Scale, padding }
import ./palette
import ./rect { max_side }

// Draws white letters, on a darkened frame for a banner, and otherwise with a dark outline. It
// leaves out the rows that the canvas doesn't have.
pub fn draw(label: Label, edit canvas: Canvas) {
  proved require canvas.is_ready() and label.frame.right() <= canvas.area.width
  claim canvas.is_same_outside(label.frame, old canvas)
  claim never panics

  (frame, scale, area) = (label.frame, label.scale, canvas.area)
  if label.style is :banner {
    for y in max(frame.y, area.y)..min(frame.bottom(), area.bottom()) {
      dim(edit canvas.shades_in(y)[frame.x..frame.right()])
    }
  }

  for number, line in label.lines {
    invariant canvas.is_same_outside(frame, old canvas)

    top = frame.y + scale * (padding + number * line_height)

    // The padding leaves room for the outline.
    prove frame.y < top and top + scale * line_height < frame.bottom()
    (first, end) = (max(top - 1, area.y), min(top + scale * line_height + 1, area.bottom()))
    if first >= end { continue }

    left = frame.x - 1 + match label.style {
      :banner => scale * padding
      :centered => (frame.width - scale * line.size) / 2
    }

    columns = stretched(line, scale)
    for y in first..end {
      row = font_row(y - top, scale)
      nearby = match label.style {
        :banner => Column(0)
        :centered => font_row(y - top - 1, scale) | row | font_row(y - top + 1, scale)
      }

      draw_row(columns, row, nearby, edit canvas.shades_in(y)[left..left + columns.size - 2])
    }
  }
}

simd fn dim(edit shades: [u8]) {
  for edit shade in shades { shade = palette.dimmed(shade) }
}

// Returns a column for each of the picture's pixels, with two blank ones at each end.
fn stretched(line: [Column], scale: Scale) -> List<Column> {
  proved require scale <= max_side and scale * line.size <= max_side
  claim result.size == scale * line.size + 4
  claim never panics

  var columns = List.filled(scale * line.size + 4, Column(0))
  for offset in 2..2 + scale {
    for x, column in line { columns[offset + scale * x] = column }
  }

  columns
}

// Returns the bit of a column that's `distance` pixels below its top, if there is one.
fn font_row(distance: Int, scale: Scale) -> Column {
  if 0 <= distance < scale * line_height { Column(1) << (distance / scale) } else { 0 }
}

// A pixel is outlined if its own column, or one beside it, has ink in any of the `nearby` rows.
simd fn draw_row(columns: [Column], row: Column, nearby: Column, edit shades: [u8]) {
  require columns.size == shades.size + 2

  for x in 0..shades.size {
    // The line above may have a letter here already.
    is_white = (columns[x + 1] & row != 0) | (shades[x] == palette.white)
    is_outline = (columns[x] | columns[x + 1] | columns[x + 2]) & nearby != 0
    shades[x] = if is_white {
      palette.white
    } else if is_outline {
      palette.outline
    } else {
      shades[x]
    }
  }
}
