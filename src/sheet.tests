import shading { Rgb }

const full_blue = Gel { name: "Full CTB", shift: -137, transmission: 0.34 }

fn row_of(lamp: InRange, gels: [Gel]) -> Row { Row.of(lamp, gels) else panic("out of range") }

fn color_at(picture: Picture, x: Int, y: Int) -> List<u8> {
  picture.bytes[3 * (y * width + x)..][..3]
}

fn bytes_of(color: Rgb) -> List<u8> { Picture(1, 1, color).bytes }

test "the lamp's own color is on the left, and its color through the gels is on the right" {
  drawn = draw_row(row_of(3_200, [full_blue]))
  expect color_at(drawn, width / 2 - 1, 80) == bytes_of(lamp_color.of(3_200))
  expect color_at(drawn, width / 2, 80) == bytes_of(lamp_color.of(5_682))
}

test "the bar's length is the share of the light that's left" {
  drawn = draw_row(row_of(3_200, [full_blue]))
  left = width / 2 + margin
  expect color_at(drawn, left + 113, bar_top) == bytes_of(light_ink)  // 34% of 336 is 114.
  expect color_at(drawn, left + 114, bar_top) == bytes_of(empty_bar)
}

test "a caption names the gels, and what they do" {
  expect caption(row_of(3_200, [full_blue])) == ["FULL CTB", "-137 MIREDS, PASSES 34%"]
}

test "a long name is wrapped, and none of it is lost" {
  row = row_of(3_200, [Gel { ..full_blue, name: "Very {"x".repeat(60)}" }])
  expect caption(row)[..4] == ["VERY", "X".repeat(29), "X".repeat(29), "XX"]
  expect draw_row(row).bytes.size == 3 * width * row_height(caption(row))
}

test "a result that's out of range makes no row" { expect Row.of(5_600, [full_blue]) is none }

test "the file has the size that its header gives" (
  lamp: InRange,
  name: Text,
  share: stack.Transmission,
) {
  rows = [row_of(lamp, [Gel { name, shift: 0, transmission: share }]), row_of(lamp, [])]
  var file = List<u8>()
  write_ppm(rows, part => file.extend(part))
  height = rows.sum(row => draw_row(row).bytes.size) / (3 * 768)
  expect file.strip_prefix("P6\n768 {height}\n255\n")?.size == 3 * 768 * height
}
