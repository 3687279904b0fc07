// Draws a sheet's rows as pixels.
import shading { Rgb, srgb }
import unicode/wrapping
import ./figures
import ./font
import ./lamp_color
import ./picture { Area, Picture, letter_pitch, ppm_header }
import ./reports
import ./sheet { Row, Sheet }
import ./stack { Share, share_passed, total_shift }
import ./temperature { InRange, Kelvin }

const margin = 16
const swatch_width = 368
const swatch_height = 144
const label_width = swatch_width - 2 * margin  // The room for a swatch's kelvin.
const bar_width = swatch_width - 2 * margin
const bar_height = 6
const bar_top = margin + swatch_height + 8
const width = 2 * (margin + swatch_width)

// The sizes of lettering, in pixels for each of the font's dots.
const small_scale = 2
const large_scale = 4
const line_height = 22
const letters_per_line = (swatch_width - margin).floor_div(letter_pitch * small_scale)

// The surround is a neutral gray, so that it doesn't tint how the swatches look.
const background = srgb(0x1c1c1c)
const empty_bar = srgb(0x444444)
const light_ink = srgb(0xdddddd)

// Passes the PPM file to `add` a row at a time, so that a long sheet needs little memory.
pub fn write_ppm<E>(sheet: Sheet, add: fn([u8]) fails E) {
  add(ppm_header(width, sheet.rows.sum(row_height)))
  for row in sheet.rows { add(draw_row(row).bytes) }
}

// The lines below the "after" swatch.
fn caption(row: Row) -> List<Text> {
  if row.why_unmatched is some(reason) { return wrap(reason.label) }

  shift = figures.signed(total_shift(row.gels))
  share = figures.percent(share_passed(row.gels))
  wrap(reports.stack_name(row.gels)) + wrap("{shift} mireds, passes {share}")
}

// Breaks text at its spaces, and inside any word that's longer than a line.
fn wrap(text: Str) -> List<Text> {
  lines = wrapping.at_spaces(font.spell(text), F64(letters_per_line), word => F64(word.size))
  lines.flat_map(line => line.bytes.chunks(letters_per_line).map(part => part.utf8_lossy()))
}

const caption_top = bar_top + bar_height + 10

fn row_height(row: Row) -> Int {
  caption_top + max(wrap(row.name).size, caption(row).size) * line_height + margin / 2
}

// The two swatches touch, since a slight difference only shows at an edge.
fn draw_row(row: Row) -> Picture {
  var picture = Picture(width, row_height(row), background)
  middle = margin + swatch_width
  draw_swatch(edit picture, margin, "Before", row.before, share_passed([]))
  draw_swatch(edit picture, middle, "After", row.after, share_passed(row.gels))
  draw_caption(edit picture, margin, wrap(row.name))
  draw_caption(edit picture, middle, caption(row))
  picture
}

// A temperature that's out of range has no color.
fn swatch_color(kelvin: Kelvin) -> Rgb? {
  claim (result is not none) == (1_000 <= kelvin <= 20_000)

  lamp_color.of(try InRange.of(kelvin))
}

// Dimming a swatch would make orange look brown, so a bar below it shows the light that's left.
fn draw_swatch(edit picture: Picture, left: Int, title: Str, kelvin: Kelvin, share: Share) {
  var ink = light_ink
  if swatch_color(kelvin) is some(color) {
    picture.fill(Area { left, top: margin, width: swatch_width, height: swatch_height }, color)
    ink = background
  }

  picture.write(title, left + margin, 2 * margin, small_scale, ink)

  // Even the largest Int fits between the margins at the small scale.
  label = figures.kelvin(kelvin)
  scale = min(large_scale, label_width / (letter_pitch * label.size))
  picture.write(label, left + margin, swatch_height - scale * font.glyph_height, scale, ink)

  bar = Area { left: left + margin, top: bar_top, width: bar_width, height: bar_height }
  picture.fill(bar, empty_bar)
  picture.fill(Area { ..bar, width: share.of_bar(bar_width) }, light_ink)
}

fn draw_caption(edit picture: Picture, left: Int, lines: [Text]) {
  for at, line in lines {
    picture.write(line, left + margin, caption_top + at * line_height, small_scale, light_ink)
  }
}
