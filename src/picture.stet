// Draws the picture a band of rows at a time, so that it's never all in memory.
import ./adler { Checksum }
import ./buffer { Buffer }
import ./canvas { Canvas }
import ./cushion { Stack }
import ./labels { Label, Outcomes }
import ./lettering
import ./png
import ./rect { Rect }

// A band stays in a core's cache. A very short one would cut too many tiles, and compress worse.
const band_pixels = 1 << 17
const shortest_band = 16

// A band has everything that reaches into it.
pub type Band { area: Rect, stacks: List<read Stack>, labels: List<read Label> }

pub fn bands(whole: Rect, stacks: [Stack], outcomes: [Outcomes]) -> List<Band> {
  height = max(band_pixels / whole.width, shortest_band)
  bands_of_height(height, whole, stacks, outcomes)
}

pub fn bands_of_height(
  height: Int,
  whole: Rect,
  stacks: [Stack],
  outcomes: [Outcomes],
) -> List<Band> {
  require height >= 1

  var found = List.filled_by(whole.height.ceil_div(height), number => {
    y = number * height
    Band {
      area: Rect { ..whole, y, height: min(height, whole.height - y) },
      stacks: [],
      labels: [],
    }
  })

  for stack in stacks {
    for number in stack.top() / height..stack.bottom().ceil_div(height) {
      found[number].stacks.push(stack)
    }
  }

  for placed in outcomes {
    for entry in placed {
      label = entry.1.label() else continue
      for number in label.frame.y / height..label.frame.bottom().ceil_div(height) {
        found[number].labels.push(label)
      }
    }
  }

  found
}

// Adds the band's part of the PNG file to `out`. `canvas` is only scratch space.
pub fn Band.write(self, edit canvas: Canvas, edit out: Buffer) -> Checksum {
  canvas.move_to(@area)
  for stack in @stacks { stack.paint(edit canvas) }
  for label in @labels { lettering.draw(label, edit canvas) }
  png.write_band(
    @area.width,
    @area.height,
    (y, edit rgb) => canvas.find_colors(@area.y + y, edit rgb),
    edit out,
  )
}
