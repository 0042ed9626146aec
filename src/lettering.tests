import ./budget { Budget }
import ./layout
import ./samples { SideUpTo260, any_budget, picture }

const background: u8 = 200

fn drawn(label: Label, width: Int, height: Int) -> Canvas {
  var canvas = Canvas.new(picture(width, height))
  for y in 0..height { canvas.shades_in(y).fill(background) }
  draw(label, edit canvas)
  canvas
}

test "a centered label has white letters with an outline" {
  Budget { root, names, .. } = samples.read_budget("Award,Amount\nTo,1")
  outcomes = labels.place(layout.lay_out(root, picture(14, 16), 1), names)
  canvas = drawn(outcomes[1][0].1.label() else panic("it fits"), 14, 16)
  rows = List.filled_by(9, y => {
    canvas.shades_in(4 + y)
      .map(ink => {
        if ink == palette.white { "#" } else if ink == background { "." } else { "+" }
      })
      .join("")
  })

  expect rows == [
    ".+++++++......",
    ".+#####+......",
    ".+++#+++++++..",
    "...+#+.++##++.",
    "...+#+.+#++#+.",
    "...+#+.+#++#+.",
    "...+#+.+#++#+.",
    "...+#+.++##++.",
    "...+++..++++..",
  ]
}

test "all of a label is drawn, and nothing outside its frame changes" (
  seed: u32,
  width: SideUpTo260,
  height: SideUpTo260,
  choice: u8,
) {
  Budget { root, names, .. } = any_budget(seed)
  placed = labels.place(layout.lay_out(root, picture(width, height), 36), names)
    .flat_map(outcomes => outcomes.map(entry => copy entry.1))
    .filter(outcome => outcome.label() is not none)
  if placed.is_empty() { return }
  label = placed[Int(choice) % placed.size].label() else panic("it has a label")
  (canvas, frame) = (drawn(label, width, height), label.frame)

  var white_count = 0
  for y in 0..height {
    for x, ink in canvas.shades_in(y) {
      if ink == background { continue }
      expect frame.x <= x < frame.x + frame.width and frame.y <= y < frame.y + frame.height
      white_count += Int(ink == palette.white)
    }
  }

  dot_count = label.lines.sum(line => line.sum(column => u64(column).count_ones()))
  expect white_count == dot_count * label.scale * label.scale
}
