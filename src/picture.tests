import shading { black, srgb, white }

test "pixels are sRGB bytes, in rows from the top" {
  var picture = Picture(2, 2, black)
  picture.fill(Area { left: 1, top: 0, width: 1, height: 1 }, srgb(0xff8020))
  expect picture.bytes == [0, 0, 0, 0xff, 0x80, 0x20, 0, 0, 0, 0, 0, 0]
}

// What's written at `left`, with a # for each lit pixel.
fn written(text: Str, left: Size, width: Size) -> Text {
  var picture = Picture(width, 7, black)
  picture.write(text, left, top: 0, scale: 1, color: white)
  rows = picture.bytes.chunks(3 * width).map(row => {
    row.chunks(3).map(pixel => if pixel[0] == 255 { "#" } else { "." }).join("")
  })

  rows.join("\n")
}

test "writes letters side by side" {
  expect written("L1", left: 1, width: 12) == """
    .#.......#..
    .#......##..
    .#.......#..
    .#.......#..
    .#.......#..
    .#.......#..
    .#####..###.
    """
}

// The sheet's tests read its labels by the font, so they wouldn't notice two glyphs that were
// swapped.
test "the digits and the titles look like what they say" {
  expect written("0123456789,.%+-", left: 0, width: 89) == """
    .###....#....###...###.....#..#####...##..#####..###...###..............##...............
    #...#..##...#...#.#...#...##..#......#........#.#...#.#...#.............##..#...#........
    #..##...#.......#.....#..#.#..####..#........#..#...#.#...#................#....#........
    #.#.#...#......#....##..#..#......#.####....#....###...####...............#...#####.#####
    ##..#...#.....#.......#.#####.....#.#...#..#....#...#.....#..##..........#......#........
    #...#...#....#....#...#....#..#...#.#...#..#....#...#....#....#....##...#..##...#........
    .###...###..#####..###.....#...###...###...#.....###...##....#.....##......##............
    """

  expect written("Before After K", left: 0, width: 83) == """
    ####..#####.#####..###..####..#####........###..#####.#####.#####.####........#...#
    #...#.#.....#.....#...#.#...#.#...........#...#.#.......#...#.....#...#.......#..#.
    #...#.#.....#.....#...#.#...#.#...........#...#.#.......#...#.....#...#.......#.#..
    ####..####..####..#...#.####..####........#####.####....#...####..####........##...
    #...#.#.....#.....#...#.#.#...#...........#...#.#.......#...#.....#.#.........#.#..
    #...#.#.....#.....#...#.#..#..#...........#...#.#.......#...#.....#..#........#..#.
    ####..#####.#......###..#...#.#####.......#...#.#.......#...#####.#...#.......#...#
    """
}
