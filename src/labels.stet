// Decides which tiles get a label, and where. A label is a whole name, broken only between words,
// and then the amount if that fits too.
part proofs/labels

import parallel
import unicode
import ./amounts { Amount }
import ./font { Column, line_height }
import ./layout { Run }
import ./names { Names }
import ./rect { Rect }

// Sizes in the font's pixels are multiplied by a label's scale.
pub const padding = 2
const shortest = line_height + 2 * padding
pub type Scale = Int where it >= 1

// A group's label is a banner in its top left corner, over its children. So is the title, which is
// the whole budget's label. Others are centered.
pub type Style = banner | centered

pub type Label {
  pub readonly frame: Rect,
  pub readonly lines: List<List<Column>>,
  pub readonly scale: Scale,
  pub readonly style: Style,
}
  // All of the text is inside the frame.
  claim every line in @lines { @scale * (line.size + 2 * padding) <= @frame.width }
  claim @scale * (@lines.size * line_height + 2 * padding) <= @frame.height

pub type Outcome = with_amount(Label) | name_only(Label) | no_room | no_glyph | unnamed

pub fn Outcome.label(self) -> read Label? {
  match self {
    :with_amount(label) | :name_only(label) => label
    :no_room | :no_glyph | :unnamed => none
  }
}

spec fn Outcome.stays_inside(self, rect: Rect) -> Bool {
  match self {
    :with_amount(label) | :name_only(label) => label.frame.is_inside(rect)
    :no_room | :no_glyph | :unnamed => true
  }
}

// The outcomes of a run's tiles, in order, by their positions. Most tiles have no room, and those
// are left out to save memory. So ask `outcome_at` about any one tile.
pub type Outcomes = List<(Size, Outcome)>

const unlisted: Outcome = :no_room

pub fn outcome_at(outcomes: Outcomes, at: Size) -> read Outcome {
  claim if are_in_order(outcomes) {
    every entry in outcomes {
      if entry.0 == at { result == entry.1 }
    }
  }

  claim result is :no_room or any entry in outcomes { entry.0 == at }

  found = outcomes.partition_point(entry => entry.0 < at)
  if found < outcomes.size and outcomes[found].0 == at { outcomes[found].1 } else { unlisted }
}

spec fn stay_inside(outcomes: Outcomes, run: Run) -> Bool {
  every entry in outcomes {
    entry.0 < run.tiles.size and entry.1.stays_inside(run.tiles[entry.0].rect())
  }
}

spec fn are_in_order(outcomes: Outcomes) -> Bool {
  every i in 0..outcomes.size, j in i + 1..outcomes.size { outcomes[i].0 < outcomes[j].0 }
}

spec fn Outcome.frame(self) -> Rect? {
  match self {
    :with_amount(label) | :name_only(label) => label.frame
    :no_room | :no_glyph | :unnamed => none
  }
}

// Whether none of these labels overlaps the rectangle.
spec fn is_clear(rect: Rect, placed: [Outcomes]) -> Bool {
  every outcomes in placed, entry in outcomes {
    if entry.1.frame() is some(frame) { not frame.overlaps(rect) }
  }
}

// The rules for a run's labels, given those of the runs before it.
spec fn follow_rules(outcomes: Outcomes, run: Run, earlier: [Outcomes], names: Names) -> Bool {
  opaque

  (every entry in outcomes { entry.1.is_true_of(run, entry.0, names) })
    and (every entry in outcomes {
      if entry.1.frame() is some(frame) { is_clear(frame, earlier) }
    })
    and every at in 0..run.tiles.size, room: Rect {
      if room.is_lower_part_of(run.tiles[at].rect())
          and is_clear(room, earlier)
          and name_fits(run, at, names, room) {
        has_label(outcomes, at)
      }
    }
}

// The same, given just the banners that could be in the way.
spec fn follow_rules_under(outcomes: Outcomes, run: Run, banners: [Rect], names: Names) -> Bool {
  opaque

  (every entry in outcomes { entry.1.is_true_of(run, entry.0, names) })
    and (every entry in outcomes {
      if entry.1.frame() is some(frame) { avoids(frame, banners) }
    })
    and every at in 0..run.tiles.size, room: Rect {
      if room.is_lower_part_of(run.tiles[at].rect())
          and avoids(room, banners)
          and name_fits(run, at, names, room) {
        has_label(outcomes, at)
      }
    }
}

// Whether the frames are those of the labels of a run's ancestors.
spec fn are_banners(frames: [Rect], runs: [Run], parent: Size?, placed: [Outcomes]) -> Bool {
  opaque

  parent is some(inner)
    and (every frame in frames {
      any outcomes in placed, entry in outcomes { entry.1.frame() == frame }
    })
    and every outer, outcomes in placed, entry in outcomes {
      if layout.encloses(runs, outer, inner) and entry.1.frame() is some(frame) {
        frames.has(frame)
      }
    }
}

spec fn are_inside(placed: [Outcomes], runs: [Run]) -> Bool {
  placed.size <= runs.size
    and every at, outcomes in placed { stay_inside(outcomes, runs[at]) and are_in_order(outcomes) }
}

// Lines or words, each followed by a space.
spec fn spaced(parts: [List<Column>]) -> List<Column> {
  parts.flat_map(part => part + [0, 0, 0, 0])
}

// A label's lines are all of its tile's words in order, and then any amount.
spec fn Outcome.is_true_of(self, run: Run, at: Size, names: Names) -> Bool {
  opaque

  match self {
    :with_amount(label) => words_at(run, at, names) is some(words)
      and figure_at(run, at) is some(figure)
      and spaced(label.lines) == spaced(words + [figure])
    :name_only(label) =>
      words_at(run, at, names) is some(words) and spaced(label.lines) == spaced(words)
    :no_glyph => words_at(run, at, names) is none
    :no_room | :unnamed => false
  }
}

spec data Wrapped { line_count: Int, last_width: Int }

// Each word goes on the last line if it fits there, and otherwise begins a line.
spec fn wrapped(widths: [Int], limit: Int) -> Wrapped {
  claim result.line_count >= 0 and (result.line_count == 0) == widths.is_empty()

  width = widths.last() else return Wrapped { line_count: 0, last_width: 0 }
  before = wrapped(widths[..widths.size - 1], limit)
  joined = before.last_width + font.space_width + width
  if before.line_count > 0 and joined <= limit {
    Wrapped { line_count: before.line_count, last_width: joined }
  } else {
    Wrapped { line_count: before.line_count + 1, last_width: width }
  }
}

// Whether words of these widths fit in the room, in the smallest letters.
spec fn can_fit(widths: [Int], room: Rect) -> Bool {
  limit = room.width - 2 * padding
  widths.size > 0
    and (every width in widths { 0 <= width <= limit })
    and wrapped(widths, limit).line_count * line_height + 2 * padding <= room.height
}

spec fn name_fits(run: Run, at: Size, names: Names, room: Rect) -> Bool {
  words_at(run, at, names) is some(words) and can_fit(words.map(word => word.size), room)
}

spec fn has_label(outcomes: Outcomes, at: Int) -> Bool {
  any entry in outcomes { entry.0 == at and entry.1 is :with_amount(_) | :name_only(_) }
}

// Returns the outcomes for each run. The runs are in the order that `layout.lay_out` gives.
pub fn place(runs: [Run], names: Names) -> List<Outcomes> {
  proved require layout.are_nested(runs)
  claim result.size == runs.size and are_inside(result, runs) and lie_in(result, runs[0].rect())
  claim every at in 1..runs.size { follow_rules(result[at], runs[at], result[..at], names) }
  claim if has_title(runs[0]) {
    follow_rules(result[0], runs[0], [], names)
  } else {
    every entry in result[0] { entry.1 is :unnamed }
  }

  // Any amount after the title's words is the whole budget's.
  claim every entry in result[0] {
    if entry.1 is :with_amount(label) {
      runs[0].piece.content is :group(root)
        and words_at(runs[0], 0, names) is some(words)
        and font.typeset(amount_text(root.amount, :banner)) is some(total)
        and spaced(label.lines) == spaced(words + [total])
    }
  }

  // Labels grow with the picture, once it's larger than an ordinary screen.
  zoom = 1 + runs[0].rect().area().isqrt() / 2500

  title: Outcomes = if has_title(runs[0]) {
    label_run(runs[0], names, [], zoom)
  } else {
    [(0, :unnamed)]
  }

  // Only a tile's ancestors overlap it, so theirs are the only labels that can be in its way.
  var placed: List<Outcomes> = [title]
  while placed.size < runs.size {
    invariant placed.size >= 1 and are_inside(placed, runs)

    first = placed.size
    count = runs[first..].partition_point(run => run.depth == runs[first].depth)
    level = parallel.map(runs[first..first + count], run => {
      label_run(run, names, banners_over(run, runs, placed), zoom)
    })

    prove every at in first..first + count { runs[at].depth == runs[first].depth }
    prove every at in 0..count {
      follow_rules(level[at], runs[first + at], (placed + level)[..first + at], names)
    } by {
      only_banners_matter(
        level[at],
        runs,
        first + at,
        banners_over(runs[first + at], runs, placed),
        placed,
        level[..at],
        names,
      )
    }

    placed.append(level)
  }

  proof inside_picture(placed, runs)
  placed
}

fn has_title(whole: Run) -> Bool {
  whole.piece.content is :group(root) and not root.name.is_empty()
}

pub spec fn lie_in(placed: [Outcomes], whole: Rect) -> Bool {
  every outcomes in placed, entry in outcomes { entry.1.stays_inside(whole) }
}

// No label is over or under another.
pub proof fn labels_are_apart(runs: [Run], names: Names, i: Size, a: Size, j: Size, b: Size) {
  require layout.are_nested(runs)

  spec placed = place(runs, names)
  claim if i <= j < runs.size and a < placed[i].size and b < placed[j].size and (i < j or a < b) {
    if placed[i][a].1.frame() is some(one) and placed[j][b].1.frame() is some(other) {
      not one.overlaps(other)
    }
  }
}

// Returns the frames of the labels of a run's ancestors, from the outermost in.
fn banners_over(run: Run, runs: [Run], placed: [Outcomes]) -> List<Rect> {
  proved require layout.are_nested(runs) and are_inside(placed, runs)
  proved require run.parent is some(parent) and parent < runs.size and not runs[parent].is_final()
  claim are_banners(result, runs, run.parent, placed)

  var frames = List<Rect>(), ancestor = run.parent
  spec inner = run.parent else 0
  while ancestor is some(at) {
    invariant if ancestor is some(next) { next < runs.size and not runs[next].is_final() }
    invariant every frame in frames {
      any outcomes in placed, entry in outcomes { entry.1.frame() == frame }
    }

    invariant every outer, outcomes in placed, entry in outcomes {
      if layout.encloses(runs, outer, inner) and entry.1.frame() is some(frame) {
        frames.has(frame) or (ancestor is some(next) and layout.encloses(runs, outer, next))
      }
    }

    prove if at < placed.size and placed[at].size > 1 { placed[at][0].0 < placed[at][1].0 }
    if placed[at] is [(_, outcome)] and outcome.label() is some(label) { frames.push(label.frame) }
    ancestor = runs[at].parent
  }

  frames.reverse()
  frames
}

fn label_run(run: Run, names: Names, banners: [Rect], zoom: Int) -> Outcomes {
  claim stay_inside(result, run) and are_in_order(result)
  claim follow_rules_under(result, run, banners, names)

  var outcomes = Outcomes()
  for at in 0..run.tiles.size {
    invariant every entry in outcomes { entry.0 < at and entry.1.is_true_of(run, entry.0, names) }
    invariant every entry in outcomes {
      if entry.1.frame() is some(frame) { avoids(frame, banners) }
    }

    invariant every done in 0..at, free: Rect {
      if free.is_lower_part_of(run.tiles[done].rect())
          and avoids(free, banners)
          and name_fits(run, done, names, free) {
        has_label(outcomes, done)
      }
    }

    if run.tiles[at].rect().height < shortest { continue }
    room = room_below(run.tiles[at].rect(), banners) else continue
    if run.piece.content is :awards(awards) {
      if at + 4 < awards.size { names.prefetch(awards[at + 4].name) }
      if surely_has_no_room(names.bytes_of(awards[at].name), room) { continue }
    }

    outcome = label_tile(run, at, names, room, zoom)
    if outcome is not :no_room { outcomes.push((at, outcome)) }
  }

  outcomes
}

// Most names are far too long for their tiles, and an ASCII one needn't be typeset to see that.
// This wraps it as `wrap` would, at the smallest scale.
fn surely_has_no_room(name: [u8], room: Rect) -> Bool {
  claim if result {
    font.is_printable_ascii(name) and not can_fit(ascii_widths(name.word_list()), room)
  }

  if not font.is_printable_ascii(name) { return false }
  width = text_width(room, 1)
  var lines_left = (room.height - 2 * padding) / line_height, used = width
  spec all = name.word_list()
  spec var done = 0
  for word in name.words() {
    invariant 0 <= done <= all.size and _rest.remaining() == all[done..]
    invariant lines_left
      == (room.height - 2 * padding) / line_height
        - wrapped(ascii_widths(all[..done]), width).line_count
    invariant used
      == if done == 0 { width } else { wrapped(ascii_widths(all[..done]), width).last_width }

    spec done += 1
    prove word == all[done - 1] and word.size > 0
    prove ascii_widths(all[..done]) == ascii_widths(all)[..done]
    proof more_words_need_more_lines(ascii_widths(all), done, width)
    size = word.sum(byte => Int(font.ascii_width(byte)) + 1) - 1
    used += font.space_width + size
    if used <= width { continue }
    if size > width or lines_left <= 0 { return true }
    (lines_left, used) = (lines_left - 1, size)
  }

  false
}

spec fn ascii_widths(words: [List<u8>]) -> List<Int> {
  words.map(word => font.ascii_word_width(word))
}

spec fn avoids(rect: Rect, frames: [Rect]) -> Bool {
  every frame in frames { not frame.overlaps(rect) }
}

// Returns the part of a rectangle that's below any frames that overlap it.
fn room_below(rect: Rect, frames: [Rect]) -> Rect? {
  claim if result is some(free) { free.is_lower_part_of(rect) and avoids(free, frames) }
  claim every part: Rect {
    if part.is_lower_part_of(rect) and avoids(part, frames) {
      result is some(free) and part.is_lower_part_of(free)
    }
  }

  var room = rect
  for frame in frames {
    if frame.overlaps(room) {
      if frame.bottom() >= room.bottom() { return none }
      room = room.cut(:down, frame.bottom() - room.y).1
    }
  }

  room
}

fn label_tile(run: Run, at: Size, names: Names, room: Rect, zoom: Int) -> Outcome {
  claim result.stays_inside(room)
  claim result is :no_room or result.is_true_of(run, at, names)
  claim if name_fits(run, at, names, room) { result is :with_amount(_) | :name_only(_) }

  if room.height < shortest { return :no_room }
  style = style_of(run)
  words = words_at(run, at, names) else return :no_glyph
  figure = figure_at(run, at) else panic("the font has digits")

  // Large tiles get large letters, and the title and the outermost groups get the largest.
  limit = zoom * if style is :banner and run.depth <= 1 { 3 } else { 2 }
  largest = min(1 + room.area().isqrt() / 256, limit)
  for scale in reverse 1..largest + 1 {
    var lines = wrap(words, text_width(room, scale))
    match style {
      :banner => add_word(edit lines, figure, text_width(room, scale))
      :centered => lines.push(copy figure)
    }

    if fit(lines, room, scale, style) is some(label) { return :with_amount(label) }
  }

  label = fit(wrap(words, text_width(room, 1)), room, 1, style) else return :no_room
  :name_only(label)
}

fn style_of(run: Run) -> Style {
  if run.is_final() { :centered } else { :banner }
}

// Whether these are the pixels of each of the words, or none because the font lacks one.
spec fn spell(typeset: List<List<Column>>?, words: [Str]) -> Bool {
  if typeset is some(found) {
    found.size == words.size and every at, word in words { font.typeset(word) == found[at] }
  } else {
    any word in words { font.typeset(word) is none }
  }
}

fn words_at(run: Run, at: Size, names: Names) -> List<List<Column>>? {
  spec name = run.piece.name_at(at, names)
  claim spell(result, words_of(name))
  claim if font.is_printable_ascii(name) { result is not none }
  claim if result is some(words)
      and run.piece.content is :awards(awards)
      and font.is_printable_ascii(names.bytes_of(awards[at].name)) {
    words.map(word => word.size) == ascii_widths(names.bytes_of(awards[at].name).word_list())
  }

  typeset_words(run.piece.name_at(at, names))
}

fn figure_at(run: Run, at: Size) -> List<Column>? {
  font.typeset(amount_text(run.piece.amount_at(at), style_of(run)))
}

fn typeset_words(name: Str) -> List<List<Column>>? {
  claim spell(result, words_of(name))
  claim if font.is_printable_ascii(name) {
    result is some(typeset)
      and typeset.map(word => word.size) == ascii_widths(name.bytes.word_list())
  }

  var words = List<List<Column>>()
  for word in words_of(name) { words.push(try font.typeset(word)) }
  words
}

// Both ways give the same words, but only the first is known to agree with `surely_has_no_room`.
fn words_of(name: Str) -> List<Str> {
  from name
  claim if font.is_printable_ascii(name) {
    result.size == name.bytes.word_list().size and every at, word in result {
      word.bytes == name.bytes.word_list()[at]
        and word.size > 0
        and every byte in word.bytes { '!' <= byte <= '~' }
    }
  }

  if font.is_printable_ascii(name) { name.words().list() } else { unicode.words(name) }
}

fn amount_text(amount: Amount, style: Style) -> Text {
  digits = amount.text().with_commas()
  short = digits.trim_suffix(".00")
  if style is :banner { "({short})" } else { short }
}

fn text_width(room: Rect, scale: Scale) -> Int { room.width / scale - 2 * padding }

// Joins words into lines of up to `width` columns. A longer word gets a line of its own.
fn wrap(words: [List<Column>], width: Int) -> List<List<Column>> {
  spec widths = words.map(word => word.size)
  claim spaced(result) == spaced(words)
  claim result.size == wrapped(widths, width).line_count
  claim if every word in words { word.size <= width } {
    every line in result { line.size <= width }
  }

  var lines = List<List<Column>>()
  for done, word in words {
    invariant lines.size == wrapped(widths[..done], width).line_count
    invariant done == 0 or lines[lines.size - 1].size == wrapped(widths[..done], width).last_width

    add_word(edit lines, word, width)
  }

  lines
}

fn add_word(edit lines: List<List<Column>>, word: [Column], width: Int) {
  claim spaced(lines) == spaced(old lines) + spaced([word])

  if edit lines.last() is some(line) and line.size + font.space_width + word.size <= width {
    line.grow_by(font.space_width, 0)
    line.extend(word)
  } else {
    lines.push(copy word)
  }
}

// Returns a label, unless any part of it would be outside the room.
fn fit(take lines: List<List<Column>>, room: Rect, scale: Scale, style: Style) -> Label? {
  claim if result is some(label) { label.lines == old lines and label.frame.is_inside(room) }
  claim if scale == 1
      and room.width >= 2 * padding
      and (every line in old lines { line.size + 2 * padding <= room.width })
      and (old lines).size * line_height + 2 * padding <= room.height {
    result is not none
  }

  var widest = 0
  for line in lines { widest = max(widest, line.size) }

  width = scale * (widest + 2 * padding)
  height = scale * (lines.size * line_height + 2 * padding)
  if width > room.width or height > room.height { return none }

  (x, y) = match style {
    :banner => (room.x, room.y)
    :centered => (room.x + (room.width - width) / 2, room.y + (room.height - height) / 2)
  }

  Label { frame: Rect { x, y, width, height }, lines, scale, style }
}
