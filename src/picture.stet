// Draws the picture a band of rows at a time, so that it's never all in memory.
import parallel
import ./adler { Checksum }
import ./buffer { Buffer }
import ./canvas { Canvas }
import ./cushion { Remainder, Stack }
import ./labels { Label, Outcomes }
import ./lettering
import ./png
import ./rect { Rect }

// A band stays in a core's cache. A very short one would cut too many tiles, and compress worse.
const band_pixels = 1 << 16
const shortest_band = 16

const shortest_section = 128

// What reaches into some neighboring bands.
type Section { stacks: List<Remainder>, labels: List<read Label> }

// Whether these are the stacks that reach into the rows from `top` to `bottom`, in order.
spec fn are_between(found: [Remainder], all: [Stack], top: Int, bottom: Int) -> Bool {
  (every remainder in found {
    remainder.has_row(top) and any stack in all { identical(remainder.stack, stack) }
  })
    and (every i in 0..found.size, j in i + 1..found.size {
      found[i].stack.precedes(found[j].stack)
    })
    and every stack in all {
      if stack.top < bottom and stack.bottom > top {
        any remainder in found { identical(remainder.stack, stack) }
      }
    }
}

pub type Picture {
  pub readonly whole: Rect,
  band_height: Int where it >= 1,
  bands_per_section: Int where it >= 1,
  pub readonly stacks: [Stack],
  sections: List<Section>,
}
  claim @whole.x == 0 and @whole.y == 0 and every stack in @stacks { stack.lies_in(@whole) }
  claim every section in @sections, label in section.labels { label.frame.is_inside(@whole) }
  claim every number, section in @sections {
    height = @bands_per_section * @band_height
    are_between(section.stacks, @stacks, number * height, (number + 1) * height)
  }

pub fn band_height_for(whole: Rect) -> Int { max(band_pixels / whole.width, shortest_band) }

pub fn Picture.new(
  whole: Rect,
  band_height: Int,
  stacks: [Stack],
  outcomes: [Outcomes],
) -> Picture {
  proved require whole.x == 0 and whole.y == 0 and labels.lie_in(outcomes, whole)
  proved require cushion.are_in_order(stacks) and every stack in stacks { stack.lies_in(whole) }
  claim result.whole == whole and identical(result.stacks, stacks)

  var all_labels = List<(Rect, read Label)>()
  for placed in outcomes {
    invariant every pair in all_labels { pair.1.frame.is_inside(whole) }

    for entry in placed {
      if entry.1.label() is some(label) { all_labels.push((label.frame, label)) }
    }
  }

  bands_per_section = shortest_section.ceil_div(band_height)
  height = bands_per_section * band_height
  sections = parallel.filled_by(whole.height.ceil_div(height), number => {
    (top, bottom) = (number * height, (number + 1) * height)
    var section = Section { stacks: stacks_between(stacks, top, bottom), labels: [] }
    for (frame, label) in all_labels {
      if frame.y < bottom and frame.bottom() > top { section.labels.push(label) }
    }

    section
  })

  Picture { whole, band_height, bands_per_section, stacks, sections }
}

fn stacks_between(stacks: [Stack], top: Int, bottom: Int) -> List<Remainder> {
  proved require cushion.are_in_order(stacks)
  claim are_between(result, stacks, top, bottom)

  var found = List<Remainder>()
  for stack in stacks {
    if stack.top < bottom and stack.bottom > top { found.push(stack.from_row(top)) }
  }

  found
}

pub fn Picture.band_count(self) -> Size { @whole.height.ceil_div(@band_height) }

// Adds a band's part of the PNG file to `out`. `canvas` is only scratch space.
pub fn Picture.write_band(self, number: Size, edit canvas: Canvas, edit out: Buffer) -> Checksum {
  @paint_band(number, edit canvas)
  area = canvas.area
  for label in @sections[number / @bands_per_section].labels {
    if label.frame.overlaps(area) { lettering.draw(label, edit canvas) }
  }

  png.write_band(
    area.width,
    area.height,
    (y, edit rgb) => canvas.find_colors(area.y + y, edit rgb),
    edit out,
  )
}

fn Picture.paint_band(self, number: Size, edit canvas: Canvas) {
  claim every x: Int, y: Int {
    canvas.area.covers(x, y) == (@whole.covers(x, y) and y / @band_height == number)
  }

  claim canvas.is_ready() and every stack in @stacks { stack.is_painted(canvas) }

  top = number * @band_height
  canvas.move_to(Rect { ..@whole, y: top, height: min(@band_height, @whole.height - top) })
  cushion.paint(@sections[number / @bands_per_section].stacks, edit canvas)
}
