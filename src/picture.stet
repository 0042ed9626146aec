// Draws the picture a band of rows at a time, so that it's never all in memory.
import parallel
import ./adler { Checksum }
import ./buffer { Buffer }
import ./canvas { Canvas }
import ./cushion { Remainder, Stack }
import ./labels { Label, Outcomes }
import ./lettering
import ./png
import ./rect { Rect }

// A band stays in a core's cache. A very short one would cut too many tiles, and compress worse.
const band_pixels = 1 << 16
const shortest_band = 16

const shortest_section = 128

// What reaches into some neighboring bands.
type Section { stacks: List<Remainder>, labels: List<read Label> }

pub type Picture {
  pub readonly whole: Rect,
  band_height: Int where it >= 1,
  bands_per_section: Int where it >= 1,
  sections: List<Section>,
}

pub fn band_height_for(whole: Rect) -> Int { max(band_pixels / whole.width, shortest_band) }

pub fn Picture.new(
  whole: Rect,
  band_height: Int,
  stacks: [Stack],
  outcomes: [Outcomes],
) -> Picture {
  var all_labels = List<(Rect, read Label)>()
  for placed in outcomes {
    for entry in placed {
      if entry.1.label() is some(label) { all_labels.push((label.frame, label)) }
    }
  }

  bands_per_section = shortest_section.ceil_div(band_height)
  height = bands_per_section * band_height
  sections = parallel.filled_by(whole.height.ceil_div(height), number => {
    (top, bottom) = (number * height, (number + 1) * height)
    var section = Section { stacks: [], labels: [] }
    for stack in stacks {
      if stack.top < bottom and stack.bottom > top { section.stacks.push(stack.from_row(top)) }
    }

    for (frame, label) in all_labels {
      if frame.y < bottom and frame.bottom() > top { section.labels.push(label) }
    }

    section
  })

  Picture { whole, band_height, bands_per_section, sections }
}

pub fn Picture.band_count(self) -> Size { @whole.height.ceil_div(@band_height) }

// Adds a band's part of the PNG file to `out`. `canvas` is only scratch space.
pub fn Picture.write_band(self, number: Size, edit canvas: Canvas, edit out: Buffer) -> Checksum {
  top = number * @band_height
  area = Rect { ..@whole, y: top, height: min(@band_height, @whole.height - top) }
  section = @sections[number / @bands_per_section]
  canvas.move_to(area)
  cushion.paint(section.stacks, edit canvas)
  for label in section.labels {
    if label.frame.overlaps(area) { lettering.draw(label, edit canvas) }
  }

  png.write_band(
    area.width,
    area.height,
    (y, edit rgb) => canvas.find_colors(top + y, edit rgb),
    edit out,
  )
}
