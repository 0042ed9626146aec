// Draws a budget's picture and its index, as one series of pieces for relay.stet. The picture's
// come first.
import ./adler { Checksum }
import ./budget { Budget }
import ./canvas { Canvas }
import ./cushion
import ./index { Index }
import ./labels { Outcome }
import ./layout
import ./picture { Picture }
import ./png
import ./pooling { MinArea }
import ./rect { Rect }
import ./relay { Piece }

pub data Outputs { picture: read Picture, index: read Index }

// Lays out and labels the budget, and lends its outputs to `save`. Returns how the title was
// labeled.
pub fn draw<E>(whole: Budget, area: Rect, min_area: MinArea, save: fn(Outputs) fails E) -> Outcome {
  proved require area.x == 0 and area.y == 0

  runs = layout.lay_out(whole.root, area, min_area)
  (stacks, outcomes) = (cushion.stacks(runs), labels.place(runs, whole.names))
  bands = Picture.new(area, picture.band_height_for(area), stacks, outcomes)
  rows = Index.new(runs, outcomes, whole.names, whole.has_byte_order_mark)
  save(Outputs { picture: bands, index: rows })
  copy labels.outcome_at(outcomes[0], 0)
}

pub fn Outputs.piece_count(self) -> Size { @picture.band_count() + @index.part_count() }

fn Outputs.make(self, number: Size, edit canvas: Canvas, edit piece: Piece) {
  if number < @picture.band_count() {
    piece.checksum = @picture.write_band(number, edit canvas, edit piece.bytes)
  } else {
    @index.write_part(number - @picture.band_count(), edit piece.bytes)
  }
}

fn scratch_canvas() -> Canvas { Canvas.new(Rect { x: 0, y: 0, width: 1, height: 1 }) }

// Makes pieces for the cores that are writing, until all of those before `limit` have been started.
pub fn Outputs.help(self, limit: Size) {
  var canvas = scratch_canvas()
  relay.help(limit, (number, edit piece) => @make(number, edit canvas, edit piece))
}

fn Outputs.pass_on<E>(self, first: Size, end: Size, write: fn(Piece) fails E) {
  var canvas = scratch_canvas()
  relay.pass_on(first, end, (number, edit piece) => @make(number, edit canvas, edit piece), write)
}

pub fn Outputs.write_picture<E>(self, add: fn([u8]) fails E) {
  var checksum = Checksum.new()
  add(png.start(@picture.whole.width, @picture.whole.height))
  @pass_on(0, @picture.band_count(), piece => {
    checksum = checksum.followed_by(piece.checksum)
    add(piece.bytes.bytes())
  })

  add(png.end(checksum))
}

pub fn Outputs.write_index<E>(self, add: fn([u8]) fails E) {
  add(@index.header())
  @pass_on(@picture.band_count(), @piece_count(), piece => add(piece.bytes.bytes()))
}
