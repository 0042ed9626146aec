import server/scenarios
import ./budget { Budget }
import ./canvas { Canvas }
import ./command { draw_wide, with_tool }
import ./lettering
import ./plain/canvas as plain_canvas
import ./plain/labels as plain_labels
import ./plain/lettering as plain_lettering
import ./samples { SideUpTo700, any_budget, picture, tiles_of }

fn set(text: Str) -> List<Column> {
  words = text.words().map(word => font.typeset(word) else panic("the font has these letters"))
  words.join([Column(0); font.space_width])
}

fn tile_outcomes(runs: [Run], names: Names) -> List<Outcome> {
  proved require layout.are_nested(runs)

  placed = place(runs, names)
  tiles_of(runs).map(tile => copy outcome_at(placed[tile.position], tile.at))
}

fn outcomes_for(rows: Str, width: Int, height: Int, title: Str = "") -> List<Outcome> {
  Budget { root, names, .. } = samples.read_budget("Faculty,Award,Amount\n{rows}").with_title(title)
  tile_outcomes(layout.lay_out(root, picture(width, height), 1), names)
}

fn award_outcome(name: Str, width: Int, height: Int) -> Outcome {
  outcomes_for(",{name},1250.50", width, height)[1]
}

fn inked_columns(columns: [Column]) -> List<Column> { columns.filter(column => column != 0) }

test "a name needs its whole width and height, to the pixel" {
  width = set("Astronomy").size + 4
  expect award_outcome("Astronomy", width, 16) is :name_only(label)
    and label.lines == [set("Astronomy")]
    and label.frame == picture(width, 16)
  expect award_outcome("Astronomy", width - 1, 100) is :no_room
  expect award_outcome("Astronomy", 100, 15) is :no_room
}

test "a name breaks between words, and the amount follows if there's room" {
  width = set("Deep sea").size + 4
  expect award_outcome("Deep sea vents", width, 27) is :no_room
  expect award_outcome("Deep sea vents", width, 39) is :name_only(label)
    and label.lines == [set("Deep sea"), set("vents")]
  expect award_outcome("Deep sea vents", width, 40) is :with_amount(label)
    and label.lines == [set("Deep sea"), set("vents"), set("1,250.50")]
}

test "an award's label goes below its group's banner" {
  outcomes = outcomes_for("Arts,Opera,1000", 100, 44)
  expect outcomes[1] is :with_amount(label) and label.lines == [set("Arts (1,000)")]
  expect outcomes[2] is :with_amount(label) and label.frame.y == 16
  expect outcomes_for("Arts,Opera,1000", 100, 31)[2] is :no_room
}

test "a pool says how many awards it holds" {
  Budget { root, names, .. } = samples.read_budget("A,B\na,1\nb,2")
  expect tile_outcomes(layout.lay_out(root, picture(100, 50), 5000), names)[1]
      is :with_amount(label)
    and label.lines == [set("2 small awards"), set("3")]
}

test "a name that the font can't draw in full gets no label" {
  expect award_outcome("Physics 物理", 500, 500) is :no_glyph
}

test "labels and titles can have Greek letters, µ, · and ×" with scenarios {
  with_tool(() => {
    input = "Award,Amount\nTGF-β and ΔF508,500\n5 × 5 \u{b5}m,400\n10⁻⁶ torr,300\n"
    (rows, log) = draw_wide("--title 'Awards · 2027'", input)
    expect log == ""
      and rows == [
        "0,,total,Awards · 2027,1200.00,3,0,0,600,200,name and amount",
        "1,0,award,TGF-β and ΔF508,500.00,1,0,0,250,200,name and amount",
        "2,0,award,5 × 5 \u{b5}m,400.00,1,250,0,200,200,name and amount",
        "3,0,award,10⁻⁶ torr,300.00,1,450,0,150,200,not in font",
      ]
  })
}

test "neither an award nor a group is labeled with two kinds of digit side by side in a word" {
  (name, is_labeled) =
    each(("10⁶ cells", false), ("Log 2₁₀", false), ("SO₄²", false), ("10\u{a0}⁶ H₂O2", true))
  outcomes = outcomes_for("{name},{name},1", 500, 500)
  for outcome in [outcomes[1], outcomes[2]] {
    expect if is_labeled { outcome is :with_amount(_) } else { outcome is :no_glyph }
  }
}

test "a name isn't labeled if its kinds of digit would run together, but one kind is drawn"
    with scenarios {
  with_tool(() => {
    expect draw_wide("", "Award,Amount\n10⁶ cells,500\nCO₂ capture,400\n¹⁴C dating,300\n").0 == [
      "0,,total,,1200.00,3,0,0,600,200,",
      "1,0,award,10⁶ cells,500.00,1,0,0,250,200,not in font",
      "2,0,award,CO₂ capture,400.00,1,250,0,200,200,name and amount",
      "3,0,award,¹⁴C dating,300.00,1,450,0,150,200,name and amount",
    ]
  })
}

test "a title is in the top left corner, with the total, and a faculty's banner goes below it" {
  rows = "Trust,Lasers,9000000\nCouncil,Catalysts,5498157\n,Stamps,0.05"
  outcomes = outcomes_for(rows, 1920, 1080, "Chemistry by funder")
  expect outcomes[0] is :with_amount(title)
    and title.lines == [set("Chemistry by funder (14,498,157.05)")]
    and (title.frame.x, title.frame.y, title.frame.height, title.scale) == (0, 0, 48, 3)
    and title.style is :banner
  expect outcomes[1] is :with_amount(banner)
    and (banner.frame.x, banner.frame.y, banner.scale) == (0, 48, 3)
}

test "a title looks like the banner of a faculty that fills the picture" {
  (width, height) = (each(1, 60, 100, 600, 1920, 16_384), each(15, 16, 28, 200, 1080, 16_384))
  expect outcomes_for(",Opera,1250.50", width, height, "Arts by funder")[0]
    == outcomes_for("Arts by funder,Opera,1250.50", width, height)[1]
}

test "neither a title nor its total is ever cut" {
  (rows, width) = (",Opera,1200", set("Chemistry").size + 4)
  expect outcomes_for(rows, width, 28, "Chemistry")[0] is :with_amount(title)
    and title.lines == [set("Chemistry"), set("(1,200)")]
  expect outcomes_for(rows, width, 27, "Chemistry")[0] is :name_only(title)
    and title.lines == [set("Chemistry")]
  expect outcomes_for(rows, width, 15, "Chemistry")[0] is :no_room
  expect outcomes_for(rows, width - 1, 100, "Chemistry")[0] is :no_room
}

test "a label that has no room below the title is left out" {
  expect outcomes_for(",Opera,1000", 100, 32, "Arts")[1] is :name_only(label)
    and label.frame.y == 16
  expect outcomes_for(",Opera,1000", 100, 31, "Arts")[1] is :no_room
}

test "a label has all of its name, is inside its tile, and is under no other label" (
  seed: u32,
  width: SideUpTo700,
  height: SideUpTo700,
) {
  Budget { root, names, .. } = any_budget(seed, each("", "All of this year's awards"))
  runs = layout.lay_out(root, picture(width, height), 36)
  tiles = tiles_of(runs)
  var frames = List<Rect>()
  for at, outcome in tile_outcomes(runs, names) {
    label = outcome.label() else continue
    shown = inked_columns(label.lines.flat_map(line => copy line))
    name = inked_columns(set(runs[tiles[at].position].piece.name_at(tiles[at].at, names)))
    expect shown.first_items(name.size) == name
    expect (shown.size > name.size) == (outcome is :with_amount(_))

    (frame, rect) = (label.frame, tiles[at].rect)
    expect rect.x <= frame.x and frame.x + frame.width <= rect.x + rect.width
    expect rect.y <= frame.y and frame.y + frame.height <= rect.y + rect.height
    for other in frames {
      expect max(frame.x, other.x) >= min(frame.x + frame.width, other.x + other.width)
        or max(frame.y, other.y) >= min(frame.y + frame.height, other.y + other.height)
    }

    frames.push(frame)
  }
}

// A banner in the largest picture has a scale of 21.
test "letters of any size are drawn as the plain version draws them" {
  (scale, is_banner) = (each(1..=21), each(false, true))
  lines: List<List<Column>> = [set("Égy"), set("Å 1")]
  room = picture(30 * scale + 1, 30 * scale + 1)
  label = fit(lines, room, scale, if is_banner { :banner } else { :centered }) else panic("it fits")
  plain_label = plain_labels.fit(lines, room, scale, if is_banner { :banner } else { :centered })
    else panic("it fits")

  var expected = plain_canvas.Canvas.new(room.width, room.height)
  for y in 0..room.height { expected.row(y).fill(200) }
  plain_lettering.draw(plain_label, edit expected)

  var band = Canvas.new(room)
  for y in 0..room.height {
    band.move_to(Rect { ..room, y, height: 1 })
    band.shades_in(y).fill(200)
    lettering.draw(label, edit band)

    // The plain version's white is an ink beyond the first ramp.
    expect band.shades_in(y) == expected.row(y).map(ink => u8(min(ink, 255)))
  }
}
