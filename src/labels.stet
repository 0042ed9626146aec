// Decides which tiles get a label, and where. A label is a whole name, broken only between words,
// and then the amount if that fits too.
import parallel
import unicode
import ./budget { Amount }
import ./font { Column, line_height }
import ./layout { Run }
import ./names { Names }
import ./rect { Rect }

// Sizes in the font's pixels are multiplied by a label's scale.
pub const padding = 2
const shortest = line_height + 2 * padding
pub type Scale = Int where it >= 1

// A group's label is a heading in its top left corner, over its children. Others are centered.
pub type Style = heading | centered

pub type Label {
  pub readonly frame: Rect,
  pub readonly lines: List<List<Column>>,
  pub readonly scale: Scale,
  pub readonly style: Style,
}
  // All of the text is inside the frame.
  claim every line in @lines { @scale * (line.size + 2 * padding) <= @frame.width }
  claim @scale * (@lines.size * line_height + 2 * padding) <= @frame.height

pub type Outcome = with_amount(Label) | name_only(Label) | no_room | no_glyph | unnamed

pub fn Outcome.label(self) -> read Label? {
  match self {
    :with_amount(label) | :name_only(label) => label
    :no_room | :no_glyph | :unnamed => none
  }
}

spec fn Outcome.stays_inside(self, rect: Rect) -> Bool {
  match self {
    :with_amount(label) | :name_only(label) => label.frame.is_inside(rect)
    :no_room | :no_glyph | :unnamed => true
  }
}

// The outcomes of a run's tiles, in order, by their positions. Those with no room are left out.
pub type Outcomes = List<(Size, Outcome)>

pub fn outcome_at(outcomes: Outcomes, at: Size) -> read Outcome? {
  found = outcomes.partition_point(entry => entry.0 < at)
  if found < outcomes.size and outcomes[found].0 == at { outcomes[found].1 } else { none }
}

spec fn stay_inside(outcomes: Outcomes, run: Run) -> Bool {
  every entry in outcomes {
    entry.0 < run.tiles.size and entry.1.stays_inside(run.tiles[entry.0].rect())
  }
}

// Returns the outcomes for each run. The runs are in the order that `layout.lay_out` gives.
pub fn place(runs: [Run], names: Names) -> List<Outcomes> {
  claim result.size == runs.size
  claim every at, outcomes in result { stay_inside(outcomes, runs[at]) }

  // Labels grow with the picture, once it's larger than an ordinary screen.
  zoom = 1 + runs[0].rect().area().isqrt() / 2500

  // Only a tile's ancestors overlap it, so theirs are the only labels that can be in its way.
  var placed: List<Outcomes> = [[(0, :unnamed)]]
  while placed.size < runs.size {
    first = placed.size
    count = runs[first..].partition_point(run => run.depth == runs[first].depth)
    level = parallel.map(runs[first..first + count], run => {
      label_run(run, names, headings_over(run, runs, placed), zoom)
    })

    placed.append(level)
  }

  placed
}

// Returns the frames of the labels of a run's ancestors, from the outermost in.
fn headings_over(run: Run, runs: [Run], placed: [Outcomes]) -> List<Rect> {
  var frames = List<Rect>(), ancestor = run.parent
  while ancestor is some(at) {
    if placed[at] is [(_, outcome)] and outcome.label() is some(label) { frames.push(label.frame) }
    ancestor = runs[at].parent
  }

  frames.reverse()
  frames
}

fn label_run(run: Run, names: Names, headings: [Rect], zoom: Int) -> Outcomes {
  claim stay_inside(result, run)

  var outcomes = Outcomes()
  for at in 0..run.tiles.size {
    if run.tiles[at].rect().height < shortest { continue }
    room = room_below(run.tiles[at].rect(), headings) else continue
    if run.piece.content is :awards(awards) {
      if at + 4 < awards.size { names.prefetch(awards[at + 4].name) }
      if surely_has_no_room(names.bytes_of(awards[at].name), room) { continue }
    }

    outcome = label_tile(run, at, names, room, zoom)
    if outcome is not :no_room { outcomes.push((at, outcome)) }
  }

  outcomes
}

// Most names are far too long for their tiles, and an ASCII one needn't be typeset to see that.
// This wraps it as `wrap` would, at the smallest scale.
fn surely_has_no_room(name: [u8], room: Rect) -> Bool {
  if not font.is_printable_ascii(name) { return false }
  width = text_width(room, 1)
  var lines_left = (room.height - 2 * padding) / line_height, used = width
  for word in name.words() {
    size = word.sum(byte => Int(font.ascii_width(byte)) + 1) - 1
    used += font.space_width + size
    if used <= width { continue }
    if size > width or lines_left <= 0 { return true }
    (lines_left, used) = (lines_left - 1, size)
  }

  false
}

// Returns the part of a rectangle that's below any frames that overlap it.
fn room_below(rect: Rect, frames: [Rect]) -> Rect? {
  claim if result is some(free) { free.is_inside(rect) }

  var room = rect
  for frame in frames {
    if frame.overlaps(room) {
      if frame.bottom() >= room.bottom() { return none }
      room = room.cut(:down, frame.bottom() - room.y).1
    }
  }

  room
}

fn label_tile(run: Run, at: Size, names: Names, room: Rect, zoom: Int) -> Outcome {
  claim result.stays_inside(room)

  if room.height < shortest { return :no_room }
  style = if run.is_final() { Style.centered } else { Style.heading }
  words = typeset_words(run.piece.name_at(at, names)) else return :no_glyph
  figure =
    font.typeset(amount_text(run.piece.amount_at(at), style)) else panic("the font has digits")

  // Large tiles get large letters, and the outermost groups get the largest.
  limit = zoom * if style is :heading and run.depth == 1 { 3 } else { 2 }
  largest = min(1 + room.area().isqrt() / 256, limit)
  for scale in reverse 1..largest + 1 {
    var lines = wrap(words, text_width(room, scale))
    match style {
      :heading => add_word(edit lines, figure, text_width(room, scale))
      :centered => lines.push(copy figure)
    }

    if fit(lines, room, scale, style) is some(label) { return :with_amount(label) }
  }

  label = fit(wrap(words, text_width(room, 1)), room, 1, style) else return :no_room
  :name_only(label)
}

fn typeset_words(name: Str) -> List<List<Column>>? {
  var words = List<List<Column>>()
  for word in unicode.words(name) { words.push(try font.typeset(word)) }
  words
}

fn amount_text(amount: Amount, style: Style) -> Text {
  digits = amount.text().with_commas()
  short = digits.trim_suffix(".00")
  if style is :heading { "({short})" } else { short }
}

fn text_width(room: Rect, scale: Scale) -> Int { room.width / scale - 2 * padding }

// Joins words into lines of up to `width` columns. A longer word gets a line of its own.
fn wrap(words: [List<Column>], width: Int) -> List<List<Column>> {
  var lines = List<List<Column>>()
  for word in words { add_word(edit lines, word, width) }
  lines
}

fn add_word(edit lines: List<List<Column>>, word: [Column], width: Int) {
  if edit lines.last() is some(line) and line.size + font.space_width + word.size <= width {
    line.grow_by(font.space_width, 0)
    line.extend(word)
  } else {
    lines.push(copy word)
  }
}

// Returns a label, unless any part of it would be outside the room.
fn fit(take lines: List<List<Column>>, room: Rect, scale: Scale, style: Style) -> Label? {
  claim if result is some(label) { label.lines == old lines and label.frame.is_inside(room) }

  var widest = 0
  for line in lines { widest = max(widest, line.size) }
  width = scale * (widest + 2 * padding)
  height = scale * (lines.size * line_height + 2 * padding)
  if width > room.width or height > room.height { return none }

  (x, y) = match style {
    :heading => (room.x, room.y)
    :centered => (room.x + (room.width - width) / 2, room.y + (room.height - height) / 2)
  }

  Label { frame: Rect { x, y, width, height }, lines, scale, style }
}
