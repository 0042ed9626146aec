// The picture's colors. A pixel is stored as a ramp, which runs from dark to light, and a shade.

pub type Ramp = u8

// Neighbors in this list are far apart in color, since groups of similar size tend to touch.
const hues = [
  0x3f8fd6, 0xf0913a, 0x4db36a, 0xdb5461, 0x9b74d4, 0x2fb8b3,
  0xd9b83a, 0xe077b4, 0x8fb53f, 0x6374dd, 0xb9805a, 0x7797a8,
]

// A ramp reaches its own color at this shade, and goes on toward white for highlights.
const full_shade = 200

// Each hue has a ramp, and then a paler one for pools.
pub const ramp_count = 2 * hues.size

// The shade of a letter, in any ramp. No cushion is this light.
pub const white: u8 = 255
pub const outline: u8 = 70

const levels: List<u8> =
  List.filled_by(ramp_count * 768, at => level_at(at / 768, at / 256 % 3, at % 256))

// The red, the green or the blue of a pixel, for channel 0, 1 or 2.
pub spec fn color_of(of: Int, shade: Int, channel: Int) -> u8 {
  levels.get(768 * of + 256 * channel + shade) else 0
}

// Returns the red of each of the 256 shades, then the green of each, and then the blue.
pub inline fn levels_of(of: Ramp) -> [u8] { levels[768 * Int(of)..768 * Int(of) + 768] }

// Hues repeat after the twelfth.
pub fn ramp(hue: Size, is_pool: Bool) -> Ramp { Ramp(2 * (hue % hues.size) + Int(is_pool)) }

// Darkens a shade, though not so much that the cushions are lost.
pub fn dimmed(shade: u8) -> u8 { u8(u16(shade) * 2 / 5) }

fn level_at(ramp_number: Int, channel: Int, shade: Int) -> u8 {
  if shade == white { return 255 }
  (hue, is_pool) = (hues[ramp_number / 2], ramp_number % 2 == 1)
  level = (hue >> (16 - 8 * channel)) & 255
  shaded(if is_pool { (level + 2 * 215) / 3 } else { level }, shade)
}

fn shaded(level: Int, shade: Int) -> u8 {
  if shade <= full_shade { return u8(level * shade / full_shade) }
  u8(level + (255 - level) * (shade - full_shade) / (2 * (255 - full_shade)))
}
