// A sheet of before-and-after swatches, with a row for each lamp.
import shading { Rgb, srgb }
import unicode/wrapping
import ./figures
import ./font
import ./lamp_color
import ./picture { Area, Picture, letter_pitch, ppm_header }
import ./plan { Lamp, Outcome, Reason }
import ./reports
import ./stack { Gel, Share, kelvin_through, share_passed, strongest_first, total_shift }
import ./temperature { InRange, Kelvin, LampKelvin }

pub type Row {
  name: Text,
  before: LampKelvin,
  gels: List<Gel>,
  after: Kelvin,
  why_unmatched: Reason? = none,
}
  // Only the lamp's true result is drawn, and so never one that's out of range.
  claim if @why_unmatched is none {
    kelvin_through(@before, @gels) is some(corrected) and corrected == @after
  }
  // An unmatched lamp burns as it is.
  claim if @why_unmatched is not none { @gels.is_empty() and @after == @before }

// Returns none if the result is out of range.
pub fn Row.of(lamp: LampKelvin, take gels: List<Gel>, name: Str = "Bare lamp") -> Row? {
  claim (result is none) == (kelvin_through(lamp, old gels) is none)
  claim if result is some(row) {
    row.name == name and row.before == lamp and row.gels == old gels
  }

  after = try kelvin_through(lamp, gels)
  Row { name, before: lamp, gels, after }
}

// A row for each lamp of a plan.
pub fn plan_rows(gels: [Gel], lamps: [Lamp], outcomes: [Outcome]) -> List<Row> {
  claim result.size == lamps.size and every at, row in result {
    row.name == lamps[at].name
      and row.before == lamps[at].kelvin
      and row == planned_row(gels, row.name, row.before, outcomes[at])
  }

  var rows = List<Row>()
  for at, lamp in lamps {
    rows.push(planned_row(gels, lamp.name, lamp.kelvin, outcomes[at]))
  }

  rows
}

fn planned_row(gels: [Gel], name: Str, lamp: LampKelvin, outcome: Outcome) -> Row {
  claim result.name == name and result.before == lamp
  claim (result.why_unmatched is none) == (outcome is :matched(_))
  claim every target: InRange {
    if reports.lamp_row(gels, lamp, target, outcome) returns printed {
      shows_same_as(result, printed)
    }
  }

  match outcome {
    :matched(picks) => {
      Row.of(lamp, strongest_first(picks, gels), name) else panic("a match's result is in range")
    }
    :unmatched(reason) => Row { name, before: lamp, gels: [], after: lamp, why_unmatched: reason }
  }
}

// The sheet's row has the printed row's stack, result and percentage, or its reason for having
// none.
spec fn shows_same_as(row: Row, printed: reports.LampRow) -> Bool {
  if row.why_unmatched is some(reason) { return printed.stack == reason.label }

  printed.stack == reports.stack_name(row.gels)
    and printed.kelvin == figures.kelvin(row.after)
    and printed.passes == figures.percent(share_passed(row.gels))
}

const margin = 16
const swatch_width = 368
const swatch_height = 144
const bar_width = swatch_width - 2 * margin
const bar_height = 6
const bar_top = margin + swatch_height + 8
const width = 2 * (margin + swatch_width)

const small_type = 2
const large_type = 4
const line_height = 22
const letters_per_line = (swatch_width - margin).floor_div(letter_pitch * small_type)

// The surround is a neutral gray, so that it doesn't tint how the swatches look.
const background = srgb(0x1c1c1c)
const empty_bar = srgb(0x444444)
const light_ink = srgb(0xdddddd)

// Passes the PPM file to `add` a row at a time, so that a long sheet needs little memory.
pub fn write_ppm<E>(rows: [Row], add: fn([u8]) fails E) {
  numbered = List.filled_by(rows.size, at => rows[at].numbered(at + 1))
  add(ppm_header(width, numbered.sum(row_height)))
  for row in numbered { add(draw_row(row).bytes) }
}

// Names that lose characters may look alike, so those get their position in front.
fn Row.numbered(self, position: Int) -> Row {
  if font.loses_characters(@name) { Row { ..self, name: "{position}: {@name}" } } else { self }
}

// Describes each lamp whose name loses characters on this sheet, and then each such gel.
pub fn lost_names(rows: [Row]) -> List<Text> {
  var lamps = List<Text>(), gels = Set<Text>()
  for at, row in rows {
    if font.loses_characters(row.name) { lamps.push("lamp {at + 1}, \"{row.name}\"") }
    for gel in row.gels { gels.add(gel.name) }
  }

  lamps + gels.filter(name => font.loses_characters(name)).map(name => "the gel \"{name}\"")
}

// The lines below the "after" swatch.
fn caption(row: Row) -> List<Text> {
  if row.why_unmatched is some(reason) { return wrap(reason.label) }

  shift = figures.signed(total_shift(row.gels))
  share = figures.percent(share_passed(row.gels))
  wrap(reports.stack_name(row.gels)) + wrap("{shift} mireds, passes {share}")
}

// Breaks text at its spaces, and inside any word that's longer than a line.
fn wrap(text: Str) -> List<Text> {
  lines = wrapping.at_spaces(font.spell(text), F64(letters_per_line), word => F64(word.size))
  lines.flat_map(line => line.bytes.chunks(letters_per_line).map(part => part.utf8_lossy()))
}

const caption_top = bar_top + bar_height + 10

fn row_height(row: Row) -> Int {
  caption_top + max(wrap(row.name).size, caption(row).size) * line_height + margin / 2
}

// The two swatches touch, since a slight difference only shows at an edge.
fn draw_row(row: Row) -> Picture {
  var picture = Picture(width, row_height(row), background)
  middle = margin + swatch_width
  draw_swatch(edit picture, margin, "Before", row.before, share_passed([]))
  draw_swatch(edit picture, middle, "After", row.after, share_passed(row.gels))
  draw_caption(edit picture, margin, wrap(row.name))
  draw_caption(edit picture, middle, caption(row))
  picture
}

// A temperature that's out of range has no color.
fn swatch_color(kelvin: Kelvin) -> Rgb? {
  claim (result is not none) == (1_000 <= kelvin <= 20_000)

  lamp_color.of(try InRange.of(kelvin))
}

// Dimming a swatch would make orange look brown, so a bar below it shows the light that's left.
fn draw_swatch(edit picture: Picture, left: Int, title: Str, kelvin: Kelvin, share: Share) {
  var ink = light_ink
  if swatch_color(kelvin) is some(color) {
    picture.fill(Area { left, top: margin, width: swatch_width, height: swatch_height }, color)
    ink = background
  }

  picture.write(title, left + margin, 2 * margin, small_type, ink)

  // Even the largest Int fits between the margins in small type.
  label = figures.kelvin(kelvin)
  scale = min(large_type, bar_width / (letter_pitch * label.size))
  picture.write(label, left + margin, swatch_height - scale * font.glyph_height, scale, ink)

  bar = Area { left: left + margin, top: bar_top, width: bar_width, height: bar_height }
  picture.fill(bar, empty_bar)
  picture.fill(Area { ..bar, width: share.of_bar(bar_width) }, light_ink)
}

fn draw_caption(edit picture: Picture, left: Int, lines: [Text]) {
  for at, line in lines {
    picture.write(line, left + margin, caption_top + at * line_height, small_type, light_ink)
  }
}
