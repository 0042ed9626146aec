// Decides which tiles get a label, and where. A label is a whole name, broken only between words,
// and then the amount if that fits too.
import unicode
import ./budget { Amount }
import ../font { Column, line_height }
import ./layout { Tile }
import ../rect { Rect }

// Sizes in the font's pixels are multiplied by a label's scale.
pub const padding = 2
pub type Scale = Int where it >= 1

// A group's label is a banner in its top left corner, over its children. Others are centered.
pub type Style = banner | centered

pub type Label {
  pub readonly frame: Rect,
  pub readonly lines: List<List<Column>>,
  pub readonly scale: Scale,
  pub readonly style: Style,
}

pub type Outcome = with_amount(Label) | name_only(Label) | no_room | no_glyph | unnamed

pub fn Outcome.label(self) -> read Label? {
  match self {
    :with_amount(label) | :name_only(label) => label
    :no_room | :no_glyph | :unnamed => none
  }
}

// Returns an outcome for each tile. The tiles are in the order that `layout.lay_out` gives.
pub fn place(tiles: [Tile]) -> List<Outcome> {
  // Labels grow with the picture, once it's larger than an ordinary screen.
  zoom = 1 + tiles[0].rect.area().isqrt() / 2500

  // Only a tile's ancestors overlap it, so theirs are the only labels that can be in its way.
  var outcomes = List<Outcome>(), ancestors = List<Rect?>()
  for tile in tiles {
    ancestors.truncate(tile.depth)
    outcome = if tile.piece.name().is_empty() {
      Outcome.unnamed
    } else if room_below(tile.rect, ancestors) is some(room) {
      label_tile(tile, room, zoom)
    } else {
      Outcome.no_room
    }

    ancestors.push(outcome.label()?.frame)
    outcomes.push(outcome)
  }

  outcomes
}

// Returns the part of a rectangle that's below any frames that overlap it.
fn room_below(rect: Rect, frames: [Rect?]) -> Rect? {
  var room = rect
  for taken in frames {
    if taken is some(frame) and frame.overlaps(room) {
      if frame.bottom() >= room.bottom() { return none }
      room = room.cut(:down, frame.bottom() - room.y).1
    }
  }

  room
}

fn label_tile(tile: Tile, room: Rect, zoom: Int) -> Outcome {
  if room.height < line_height + 2 * padding { return :no_room }
  style = if tile.is_final() { Style.centered } else { Style.banner }
  words = typeset_words(tile.piece.name()) else return :no_glyph
  figure =
    font.typeset_unicode(amount_text(tile.piece.amount, style)) else panic("the font has digits")

  // Large tiles get large letters, and the outermost groups get the largest. A title has their
  // look.
  limit = zoom * if style is :banner and tile.depth is 0 | 1 { 3 } else { 2 }
  largest = min(1 + room.area().isqrt() / 256, limit)
  for scale in reverse 1..largest + 1 {
    var lines = wrap(words, text_width(room, scale))
    match style {
      :banner => add_word(edit lines, figure, text_width(room, scale))
      :centered => lines.push(copy figure)
    }

    if fit(lines, room, scale, style) is some(label) { return :with_amount(label) }
  }

  label = fit(wrap(words, text_width(room, 1)), room, 1, style) else return :no_room
  :name_only(label)
}

fn typeset_words(name: Str) -> List<List<Column>>? {
  var words = List<List<Column>>()
  for word in unicode.words(name) { words.push(try font.typeset_unicode(word)) }
  words
}

fn amount_text(amount: Amount, style: Style) -> Text {
  digits = amount.text().with_commas()
  short = digits.trim_suffix(".00")
  if style is :banner { "({short})" } else { short }
}

fn text_width(room: Rect, scale: Scale) -> Int { room.width / scale - 2 * padding }

// Joins words into lines of up to `width` columns. A longer word gets a line of its own.
fn wrap(words: [List<Column>], width: Int) -> List<List<Column>> {
  var lines = List<List<Column>>()
  for word in words { add_word(edit lines, word, width) }
  lines
}

fn add_word(edit lines: List<List<Column>>, word: [Column], width: Int) {
  if edit lines.last() is some(line) and line.size + font.space_width + word.size <= width {
    line.grow_by(font.space_width, 0)
    line.extend(word)
  } else {
    lines.push(copy word)
  }
}

// Returns a label, unless any part of it would be outside the room.
pub fn fit(take lines: List<List<Column>>, room: Rect, scale: Scale, style: Style) -> Label? {
  var widest = 0
  for line in lines { widest = max(widest, line.size) }
  width = scale * (widest + 2 * padding)
  height = scale * (lines.size * line_height + 2 * padding)
  if width > room.width or height > room.height { return none }

  (x, y) = match style {
    :banner => (room.x, room.y)
    :centered => (room.x + (room.width - width) / 2, room.y + (room.height - height) / 2)
  }

  Label { frame: Rect { x, y, width, height }, lines, scale, style }
}
