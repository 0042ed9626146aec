// The picture in memory.
import ./adler { Checksum }
import ./buffer { Buffer }
import ./palette { Ink }
import ./png
import ./rect { Side }

pub type Canvas { pub readonly width: Side, pub readonly height: Side, inks: List<Ink> }

pub fn Canvas.new(width: Side, height: Side) -> Canvas {
  Canvas { width, height, inks: List.filled(width * height, 0) }
}

pub fn Canvas.row(self, y: Int) -> edit [Ink] { @inks[y * @width..(y + 1) * @width] }

pub fn Canvas.write_png<E>(self, add: fn([u8]) fails E) {
  add(png.start(@width, @height))
  var checksum = Checksum.new(), out = Buffer.new()
  for top in 0..@height by 16 {
    band = png.write_band(
      @width,
      min(16, @height - top),
      (y, edit rgb) => look_up_colors(@row(top + y), edit rgb[..3 * @width]),
      edit out,
    )
    checksum = checksum.followed_by(band)
    add(out.bytes())
    out.clear()
  }

  add(png.end(checksum))
}

fn look_up_colors(inks: [Ink], edit rgb: [u8]) {
  require rgb.size == 3 * inks.size

  for x, ink in inks { rgb[3 * x..3 * x + 3].copy_from(palette.colors[ink]) }
}
