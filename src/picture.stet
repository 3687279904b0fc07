// Pixels to draw on, which are kept as a binary PPM file has them.
import shading { Rgb }
import ./font

// `bytes` has the sRGB red, green and blue of each pixel, in rows from the top.
pub type Picture { width: Size, pub readonly bytes: List<u8> }

pub data Area { left: Int, top: Int, width: Int, height: Int }

pub fn ppm_header(width: Int, height: Int) -> Text { "P6\n{width} {height}\n255\n" }

fn pixel_of(color: Rgb) -> [u8; 3] {
  packed = color.opaque().to_packed().le_bytes()
  [packed[0], packed[1], packed[2]]
}

pub fn Picture.new(width: Size, height: Size, background: Rgb) -> Picture {
  var picture = Picture { width, bytes: List.filled(3 * width * height, u8(0)) }
  picture.fill(Area { left: 0, top: 0, width, height }, background)
  picture
}

pub fn Picture.fill(edit self, area: Area, color: Rgb) {
  require 0 <= area.left and area.left + area.width <= @width

  pixel = pixel_of(color)
  for y in area.top..area.top + area.height {
    for x in area.left..area.left + area.width {
      for channel, level in pixel { @bytes[3 * (y * @width + x) + channel] = level }
    }
  }
}

// How far each letter is from the next, in the font's dots.
pub const letter_pitch = font.glyph_width + 1

// Writes one line, with each of the font's dots as a square of `scale` pixels.
pub fn Picture.write(edit self, text: Str, left: Int, top: Int, scale: Int, color: Rgb) {
  for position, glyph in font.glyphs_of(text) {
    for y, row in glyph {
      for x, dot in row.bytes {
        if dot != '#' { continue }

        dot_left = left + (position * letter_pitch + x) * scale
        @fill(Area { left: dot_left, top: top + y * scale, width: scale, height: scale }, color)
      }
    }
  }
}
