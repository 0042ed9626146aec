// Draws labels on the picture.
import ./canvas { Canvas }
import ../font { line_height }
import ./labels { Label, padding }
import ./palette

// Draws white letters, on a darkened frame for a banner, and otherwise with a dark outline.
pub fn draw(label: Label, edit canvas: Canvas) {
  (frame, scale) = (label.frame, label.scale)
  match label.style {
    :banner => for y in frame.y..frame.bottom() {
      for edit ink in canvas.row(y)[frame.x..frame.right()] { ink = palette.dimmed(ink) }
    }
    :centered => each_dot(label, (left, top) => {
      for y in top - 1..top + scale + 1 {
        for edit ink in canvas.row(y)[left - 1..left + scale + 1] { ink = palette.outline(ink) }
      }
    })
  }

  each_dot(label, (left, top) => {
    for y in top..top + scale { canvas.row(y)[left..left + scale].fill(palette.white) }
  })
}

// Visits the top left corner of each of the font's pixels that has ink.
fn each_dot(label: Label, visit: fn(Int, Int)) {
  (frame, scale) = (label.frame, label.scale)
  for number, line in label.lines {
    top = frame.y + scale * (padding + number * line_height)
    left = frame.x + match label.style {
      :banner => scale * padding
      :centered => (frame.width - scale * line.size) / 2
    }

    for x, column in line {
      var rows = column
      while rows != 0 {
        visit(left + scale * x, top + scale * u64(rows).trailing_zeros())
        rows &= rows - 1
      }
    }
  }
}
