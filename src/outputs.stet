// The picture and the index as one series of pieces for relay.stet, the picture's first.
import ./adler { Checksum }
import ./canvas { Canvas }
import ./index { Index }
import ./picture { Band }
import ./png
import ./rect { Rect }
import ./relay { Piece }

pub data Outputs { whole: Rect, bands: [Band], index: read Index }

pub fn Outputs.piece_count(self) -> Size { @bands.size + @index.part_count() }

fn Outputs.make(self, number: Size, edit canvas: Canvas, edit piece: Piece) {
  if number < @bands.size {
    piece.checksum = @bands[number].write(edit canvas, edit piece.bytes)
  } else {
    @index.write_part(number - @bands.size, edit piece.bytes)
  }
}

fn scratch_canvas() -> Canvas { Canvas.new(Rect { x: 0, y: 0, width: 1, height: 1 }) }

// Makes pieces for the cores that are writing, until all of those before `limit` have been started.
pub fn Outputs.help(self, limit: Size) {
  var canvas = scratch_canvas()
  relay.help(limit, (number, edit piece) => @make(number, edit canvas, edit piece))
}

fn Outputs.pass_on<E>(self, first: Size, end: Size, write: fn(Piece) fails E) {
  var canvas = scratch_canvas()
  relay.pass_on(first, end, (number, edit piece) => @make(number, edit canvas, edit piece), write)
}

pub fn Outputs.write_picture<E>(self, add: fn([u8]) fails E) {
  var checksum = Checksum.new()
  add(png.start(@whole.width, @whole.height))
  @pass_on(0, @bands.size, piece => {
    checksum = checksum.followed_by(piece.checksum)
    add(piece.bytes.bytes())
  })

  add(png.end(checksum))
}

pub fn Outputs.write_index<E>(self, add: fn([u8]) fails E) {
  add(index.header)
  @pass_on(@bands.size, @piece_count(), piece => add(piece.bytes.bytes()))
}
