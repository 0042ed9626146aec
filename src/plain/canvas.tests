// The picture in memory.
import ./palette { Ink }
import ../rect { Side }

pub type Canvas { pub readonly width: Side, pub readonly height: Side, inks: List<Ink> }

pub fn Canvas.new(width: Side, height: Side) -> Canvas {
  Canvas { width, height, inks: List.filled(width * height, 0) }
}

pub fn Canvas.row(self, y: Int) -> edit [Ink] { @inks[y * @width..(y + 1) * @width] }

pub fn Canvas.rgb(self) -> List<u8> {
  var bytes = List<u8>()
  for ink in @inks { bytes.extend(palette.colors[ink]) }
  bytes
}
