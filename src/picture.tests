import shading { black, srgb, white }

test "pixels are sRGB bytes, in rows from the top" {
  var picture = Picture(2, 2, black)
  picture.fill(Area { left: 1, top: 0, width: 1, height: 1 }, srgb(0xff8020))
  expect picture.bytes == [0, 0, 0, 0xff, 0x80, 0x20, 0, 0, 0, 0, 0, 0]
}

test "writes letters side by side" {
  var picture = Picture(12, 7, black)
  picture.write("L1", left: 1, top: 0, scale: 1, color: white)
  rows = picture.bytes.chunks(3 * 12).map(row => {
    row.chunks(3).map(pixel => if pixel[0] == 255 { "#" } else { "." }).join("")
  })

  expect rows.join("\n") == """
    .#.......#..
    .#......##..
    .#.......#..
    .#.......#..
    .#.......#..
    .#.......#..
    .#####..###.
    """
}
