// The picture's colors. A pixel is stored as an ink: the start of a ramp that runs from dark to
// light, plus a shade from 0 to 255.

pub type Ink = u16

// Neighbors in this list are far apart in color, since groups of similar size tend to touch.
const hues = [
  0x3f8fd6, 0xf0913a, 0x4db36a, 0xdb5461, 0x9b74d4, 0x2fb8b3,
  0xd9b83a, 0xe077b4, 0x8fb53f, 0x6374dd, 0xb9805a, 0x7797a8,
]

// A ramp reaches its own color at this shade, and goes on toward white for highlights.
const full_shade = 200

// Each hue has a ramp, and then a paler one for pools.
const ramp_count = 2 * hues.size

pub const white = Ink(256 * ramp_count)

// The red, green and blue of each ink.
pub const colors: List<[u8; 3]> = List.filled_by(Int(white) + 1, ink => color_of(ink))

// Hues repeat after the twelfth.
pub fn ramp(hue: Size, is_pool: Bool) -> Ink { Ink(256 * (2 * (hue % hues.size) + Int(is_pool))) }

// Darkens an ink, though not so much that the cushions are lost.
pub fn dimmed(ink: Ink) -> Ink { (ink & 0xff00) | ((ink & 0xff) * 2 / 5) }

// Returns a dark shade from the same ramp.
pub fn outline(ink: Ink) -> Ink { (ink & 0xff00) | 70 }

fn color_of(ink: Int) -> [u8; 3] {
  if ink == white { return [255, 255, 255] }
  (hue, is_pool, shade) = (hues[ink / 512], ink / 256 % 2 == 1, ink % 256)
  var rgb = [u8(0); 3]
  for at, level in [hue >> 16, (hue >> 8) & 255, hue & 255] {
    rgb[at] = shaded(if is_pool { (level + 2 * 215) / 3 } else { level }, shade)
  }

  rgb
}

fn shaded(level: Int, shade: Int) -> u8 {
  if shade <= full_shade { return u8(level * shade / full_shade) }
  u8(level + (255 - level) * (shade - full_shade) / (2 * (255 - full_shade)))
}
