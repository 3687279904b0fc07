import ./helpers { Hundredths, gel, model_result, nearest_reciprocal, ppm_of, row_of, thousandths }
import ./plan { Lamp, Outcome }
import ./sheet { plan_rows }
import ./stack { Gel }

const full_blue = Gel { name: "Full CTB", shift: -137, transmission: 0.34 }

fn color_at(picture: Picture, x: Int, y: Int) -> List<u8> {
  picture.bytes[3 * (y * width + x)..][..3]
}

fn bytes_of(color: Rgb) -> List<u8> { Picture(1, 1, color).bytes }

test "the lamp's own color is on the left, and its color through the gels is on the right" {
  drawn = draw_row(row_of(3_200, [full_blue]))
  expect color_at(drawn, width / 2 - 1, 80) == bytes_of(lamp_color.of(3_200))
  expect color_at(drawn, width / 2, 80) == bytes_of(lamp_color.of(5_682))
}

test "the bar's length is the share of the light that's left" {
  drawn = draw_row(row_of(3_200, [full_blue]))
  left = width / 2 + margin
  expect color_at(drawn, left + 113, bar_top) == bytes_of(light_ink)  // 34% of 336 is 114.
  expect color_at(drawn, left + 114, bar_top) == bytes_of(empty_bar)
}

test "a caption names the gels, and what they do" {
  expect caption(row_of(3_200, [full_blue])) == ["FULL CTB", "-137 MIREDS, PASSES 34%"]
}

test "a gel and a half isn't labeled as eleven halves" {
  name: Text = each("1½ CTB", "1¹\u{2044}₂ CTB", "1\n1/2\tCTB")
  expect caption(row_of(3_200, [Gel { ..full_blue, name }]))[0] == "1 1/2 CTB"
}

test "a long name is wrapped, and none of it is lost" {
  row = row_of(3_200, [Gel { ..full_blue, name: "Very {"x".repeat(60)}" }])
  expect caption(row)[..4] == ["VERY", "X".repeat(29), "X".repeat(29), "XX"]
  expect draw_row(row).bytes.size == 3 * width * row_height(row)
}

test "the file has the size that its header gives" (
  lamp: InRange,
  name: Text,
  share: stack.Transmission,
) {
  rows = [row_of(lamp, [Gel { name, shift: 0, transmission: share }]), row_of(lamp, [])]
  height = rows.sum(row => draw_row(row).bytes.size) / (3 * 768)
  expect ppm_of(rows).strip_prefix("P6\n768 {height}\n255\n")?.size == 3 * 768 * height
}

// A black body's sRGB at full brightness, with none of this program's code or formulas. Planck's
// law was summed over the CIE 1931 observer in steps of 10 nm, which gives the published x and y in
// lamp_color.tests to 0.0001. Chromium's `color(xyz-d65 …)` turned those into red, green and blue.
const black_body: [(InRange, [Int; 3])] = [
  (1_000, [255, 23, 0]),
  (1_500, [255, 102, 0]),
  (2_000, [255, 139, 22]),
  (2_500, [255, 164, 73]),
  (2_856, [255, 178, 100]),
  (3_200, [255, 190, 122]),
  (4_000, [255, 211, 165]),
  (5_000, [255, 230, 208]),
  (5_682, [255, 240, 231]),
  (6_500, [255, 249, 254]),
  (8_000, [227, 231, 255]),
  (10_000, [205, 217, 255]),
  (15_000, [181, 201, 255]),
  (20_000, [171, 194, 255]),
]

// A sheet as a viewer reads it from its file.
data Saved { pixels: List<u8> }

fn saved(rows: [Row]) -> Saved {
  file = ppm_of(rows)
  (_, some(pixels)) = file.cut_bytes("\n255\n") else panic("a PPM file has a header")
  Saved { pixels }
}

fn Saved.at(self, x: Int, y: Int) -> [u8] { @pixels[3 * (y * 768 + x)..][..3] }

// The program's formula is a fit to Planck's law, so a channel may be one level off.
fn is_black_body(pixel: [u8], kelvin: InRange) -> Bool {
  (_, levels) = black_body.first_where(entry => entry.0 == kelvin) else panic("not in the table")
  [0, 1, 2].all(channel => (Int(pixel[channel]) - levels[channel]).abs() <= 1)
}

test "a swatch has a black body's red, green and blue" {
  (kelvin, _) = black_body[each(0..black_body.size)]
  sheet = saved([row_of(kelvin, [])])
  expect [16, 383, 384, 751].all(x => is_black_body(sheet.at(x, 80), kelvin))
}

test "each row's swatches have a black body's colors, before and after its gels" {
  warm = Gel { name: "Warm", shift: 300, transmission: 0.5 }
  sheet = saved([row_of(3_200, [full_blue]), row_of(5_000, [warm])])
  expect is_black_body(sheet.at(383, 80), 3_200) and is_black_body(sheet.at(384, 80), 5_682)

  y = 236 + 80
  expect is_black_body(sheet.at(383, y), 5_000) and is_black_body(sheet.at(384, y), 2_000)
}

const alphabet = " ABCDEFGHIJKLMNOPQRSTUVWXYZ0123456789.,+-/%"

// Reads a line of a swatch's width, whose dots are squares of `scale` pixels. A dot is ink if all
// of its pixels stand out from the paper on the line's left. Anything but a whole letter reads as
// ~.
fn Saved.line(self, left: Int, top: Int, scale: Int) -> Text {
  paper = @at(left - 1, top)
  glyphs = font.glyphs_of(alphabet)
  var text = ""
  for letter_left in left..left + 352 - 5 * scale by 6 * scale {
    shape = List.filled_by(7, row => {
      List
        .filled_by(5, column => @dot(letter_left + column * scale, top + row * scale, scale, paper))
        .join("")
    })

    text.add(if glyphs.find(shape) is some(at) { alphabet[at..at + 1] } else { "~" })
  }

  text.trim_end()
}

fn Saved.dot(self, left: Int, top: Int, scale: Int, paper: [u8]) -> Text {
  var inked = 0
  for y in top..top + scale {
    for x in left..left + scale {
      if (Int(@at(x, y)[0]) - Int(paper[0])).abs() > 100 { inked += 1 }
    }
  }

  if inked == 0 { "." } else if inked == scale * scale { "#" } else { "~" }
}

// The title, the temperature and the caption of the swatch whose corner is at `left` and `top`.
fn Saved.labels(self, left: Int, top: Int, caption_lines: Size) -> List<Text> {
  var lines: List<Text> = [@line(left + 16, top + 16, 2), @line(left + 16, top + 100, 4)]
  for at in 0..caption_lines { lines.push(@line(left + 16, top + 168 + 22 * at, 2)) }
  lines
}

test "each swatch is labeled with its title, its temperature and its own gels" {
  orange = Gel { name: "1/8 CTO", shift: 26, transmission: 0.85 }
  tall = row_of(20_000, [orange, Gel { ..orange, name: "Quite a long name of a gel" }, orange])
  sheet = saved([tall, row_of(3_200, [full_blue]), row_of(1_000, [])])
  expect sheet.labels(16, 16, 3) == ["BEFORE", "20,000 K", "BARE LAMP", "", ""]
  expect sheet.labels(384, 16, 3) == [
    "AFTER",
    "7,813 K",
    "2 X 1/8 CTO, QUITE A LONG",
    "NAME OF A GEL",
    "+78 MIREDS, PASSES 61.41%",
  ]

  second = 16 + 258
  expect sheet.labels(16, second, 2) == ["BEFORE", "3,200 K", "BARE LAMP", ""]
  expect sheet.labels(384, second, 2) == ["AFTER", "5,682 K", "FULL CTB", "-137 MIREDS, PASSES 34%"]

  third = second + 236
  expect sheet.labels(16, third, 2) == ["BEFORE", "1,000 K", "BARE LAMP", ""]
  expect sheet.labels(384, third, 2) == ["AFTER", "1,000 K", "NO GELS", "0 MIREDS, PASSES 100%"]
}

test "a lamp's name wraps, and its row fits the longer caption" {
  long_name = row_of(3_200, [full_blue], "The big window behind the sofa, {"x".repeat(30)}")
  long_stack = row_of(3_200, [Gel { ..full_blue, name: "y".repeat(30) }], "Key")
  sheet = saved([long_name, long_stack])
  expect sheet.labels(16, 16, 4)[2..] == ["THE BIG WINDOW BEHIND THE", "SOFA,", "X".repeat(29), "X"]
  expect sheet.labels(384, 16, 4)[2..] == ["FULL CTB", "-137 MIREDS, PASSES 34%", "", ""]

  second = 16 + 280
  expect sheet.labels(16, second, 3) == ["BEFORE", "3,200 K", "KEY", "", ""]
  expect sheet.labels(384, second, 3)[2..] == ["Y".repeat(29), "Y", "-137 MIREDS, PASSES 34%"]
  expect sheet.pixels.size == 3 * 768 * (280 + 258)
}

test "any name changes nothing but the caption below the before swatch" (name: Text) {
  named = saved([row_of(3_200, [full_blue], name)])
  bare = saved([row_of(3_200, [full_blue])])
  for y in 0..236 {
    first = 3 * (768 * y + if y < 184 { 0 } else { 384 })
    end = 3 * 768 * (y + 1)
    expect named.pixels[first..end] == bare.pixels[first..end]
  }
}

type Mireds = Int where 50 <= it <= 1_000

test "any two temperatures can be read off their swatches" (lamp: InRange, mireds: Mireds) {
  shift = mireds - nearest_reciprocal(lamp)
  after = model_result(lamp, shift) else panic("these mireds are in range")
  sheet = saved([row_of(lamp, [Gel { name: "G", shift, transmission: 1 }])])
  expect sheet.labels(16, 16, 0) == ["BEFORE", "{lamp / 1_000},{(lamp % 1_000).zero_pad(3)} K"]
  expect sheet.labels(384, 16, 0) == ["AFTER", "{after / 1_000},{(after % 1_000).zero_pad(3)} K"]
}

test "the left bar is full, and the right one is lit by the gels' product" (
  first: Hundredths,
  second: Hundredths,
) {
  gels = [first, second].map(light => gel("G", 0, thousandths(10 * light)))
  sheet = saved([row_of(3_200, gels)])
  lit = (336 * first * second + 5_000) / 10_000
  for x in 0..336 {
    expect sheet.at(32 + x, 170)[0] == 0xdd
    expect sheet.at(400 + x, 170)[0] == if x < lit { 0xdd } else { 0x44 }
  }
}

test "a plan's rows show each stack with its strongest gel first, or why there's none" {
  gels = [Gel { name: "1/8 CTO", shift: 26, transmission: 0.85 }, full_blue]
  lamps = [
    Lamp { name: "key", kelvin: 3_200 },
    Lamp { name: "sky", kelvin: 20_000 },
    Lamp { name: "candle", kelvin: 1_000 },
    Lamp { name: "4", kelvin: 5_000 },
  ]
  sheet = saved(plan_rows(gels, lamps, [
    :matched([0, 1]),
    :unmatched(:out_of_stock),
    :unmatched(:no_match),
    :matched([]),
  ]))
  expect sheet.labels(16, 16, 2) == ["BEFORE", "3,200 K", "KEY", ""]
  expect sheet.labels(384, 16, 2)
    == ["AFTER", "4,950 K", "FULL CTB, 1/8 CTO", "-111 MIREDS, PASSES 28.9%"]

  second = 16 + 236
  expect sheet.labels(16, second, 1) == ["BEFORE", "20,000 K", "SKY"]
  expect sheet.labels(384, second, 1) == ["AFTER", "20,000 K", "OUT OF STOCK"]

  third = second + 214
  expect sheet.labels(16, third, 1) == ["BEFORE", "1,000 K", "CANDLE"]
  expect sheet.labels(384, third, 1) == ["AFTER", "1,000 K", "NO MATCH"]

  fourth = third + 214
  expect sheet.labels(16, fourth, 2) == ["BEFORE", "5,000 K", "4", ""]
  expect sheet.labels(384, fourth, 2) == ["AFTER", "5,000 K", "NO GELS", "0 MIREDS, PASSES 100%"]
  expect sheet.pixels.size == 3 * 768 * 2 * (236 + 214)
}

test "an unmatched lamp keeps its color, and has a full bar" {
  outcome: Outcome = each(:unmatched(:out_of_stock), :unmatched(:no_match))
  sheet = saved(plan_rows([full_blue], [Lamp { name: "key", kelvin: 3_200 }], [outcome]))
  expect [16, 383, 384, 751].all(x => is_black_body(sheet.at(x, 80), 3_200))
  for x in 0..336 { expect sheet.at(400 + x, 170)[0] == 0xdd }
}

// A swatch's red, green and blue, once each.
fn Saved.swatch_colors(self, left: Int) -> Set<List<u8>> {
  var colors = Set<List<u8>>()
  for y in 16..160 {
    for x in left..left + 368 { colors.add(@at(x, y)) }
  }

  colors
}

const no_color: Set<List<u8>> = Set.of([[0x1c, 0x1c, 0x1c], [0xdd, 0xdd, 0xdd]])

fn lone_row(kelvin: Kelvin, gels: [Gel], outcome: Outcome) -> Saved {
  saved(plan_rows(gels, [Lamp { name: "odd", kelvin }], [outcome]))
}

test "a matched lamp that's out of range has no color before its gels, and its result's after" {
  (kelvin, shift, shown) = each((999, -801, "999 K"), (20_001, 150, "20,001 K"))
  sheet = lone_row(kelvin, [Gel { ..full_blue, shift }], :matched([0]))
  expect sheet.swatch_colors(16) == no_color and is_black_body(sheet.at(384, 80), 5_000)
  expect sheet.labels(16, 16, 1) == ["BEFORE", shown, "ODD"]
  expect sheet.labels(384, 16, 1) == ["AFTER", "5,000 K", "FULL CTB"]
  for x in 0..336 { expect sheet.at(32 + x, 170)[0] == 0xdd }
}

test "an unmatched lamp's swatches have a color just when it's in range" (drawn: Lamp) {
  for kelvin in [drawn.kelvin, each(999, 1_000, 20_000, 20_001)] {
    sheet = lone_row(kelvin, [], :unmatched(:no_match))
    for left in [16, 384] {
      expect (sheet.swatch_colors(left) == no_color) == (kelvin < 1_000 or kelvin > 20_000)
    }
  }
}

test "a long temperature is written in the largest lettering that keeps it inside its swatch" {
  (kelvin, shown, scale) = each(
    (999_999_999, "999,999,999 K", 4),
    (1_000_000_000, "1,000,000,000 K", 3),
    (999_999_999_999, "999,999,999,999 K", 3),
    (1_000_000_000_000, "1,000,000,000,000 K", 2),
    (Int.max_value(), "9,223,372,036,854,775,807 K", 2),
  )
  sheet = lone_row(kelvin, [], :unmatched(:out_of_stock))
  for left in [32, 400] { expect sheet.line(left, 144 - 7 * scale, scale) == shown }
  expect sheet.line(400, 184, 2) == "OUT OF STOCK"
}
