test "every glyph has the font's size, and its own shape" {
  for _, glyph in glyphs {
    expect glyph.size == glyph_height and glyph.all(row => row.size == glyph_width)
    expect glyphs.count((_, other) => other == glyph) == 1
  }
}

test "a name is spelled with the letters that the font has" {
  expect spell("½ Bleu pâle 青") == "1/2 BLEU PALE ?"
}

test "no visible character vanishes" {
  for code in 0..=0x1ffff {
    letter = Char.of(u32(code)) else continue
    if unicode.char_width(letter) > 0 { expect spell("{letter}").is_blank() == letter.is_space() }
  }
}

test "any text can be drawn" (text: Text) { expect glyphs_of(text).size == spell(text).size }

// The later planes of Unicode have no digits or spaces.
test "only a decimal digit becomes part of the number beside it" {
  for code in 0..=0x1ffff {
    letter = Char.of(u32(code)) else continue
    if unicode.is_digit(letter) { continue }

    numbers = unicode.split_where(spell("201{letter}35"), shown => not shown.is_digit())
    expect numbers.first() == "201" and numbers.last() == "35"
    if letter.is_space() { expect spell("a{letter}b") == "A B" }
  }
}

test "a whole number and its fraction stay apart, and each stays in one piece" (
  whole: u16,
  top: u8,
  bottom: u8,
) {
  (raised, lowered) = ("⁰¹²³⁴⁵⁶⁷⁸⁹".char_list(), "₀₁₂₃₄₅₆₇₈₉".char_list())
  var name = "{whole}"
  for digit in "{top}".bytes { name.push_char(raised[digit - '0']) }
  name.add(each("/", "\u{2044}"))
  for digit in "{bottom}".bytes { name.push_char(lowered[digit - '0']) }
  expect spell(name) == "{whole} {top}/{bottom}"
}
