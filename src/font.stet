// A small font of capitals, digits and signs, for labels.
import unicode

pub const glyph_width = 5
pub const glyph_height = 7

// A glyph's rows from the top, with a # for each dot.
pub type Glyph = List<Text>

const drawing: [u8] = embed "font.txt"
const glyphs: Map<Char, Glyph> = read_glyphs(drawing.utf8_lossy())

// Each block of the drawing has a line of characters, and their glyphs below them.
fn read_glyphs(text: Str) -> Map<Char, Glyph> {
  var found = Map<Char, Glyph>()
  found[' '] = List.filled(glyph_height, Text("....."))
  for block in text.split_text("\n\n") {
    lines = block.lines()
    for column, letter in lines[0].bytes {
      if letter == ' ' { continue }
      found[Char(letter)] = lines[1..].map(line => Text(line[column..column + glyph_width]))
    }
  }

  found
}

// Text as this font can show it: in capitals, without accents, and with ? for what the font lacks.
pub fn spell(text: Str) -> Text {
  var spelled = ""
  for letter in unicode.upper(unicode.nfkd(text)).replace("\u{2044}", "/").chars {
    if unicode.char_width(letter) == 0 { continue }
    spelled.push_char(if glyphs.has(letter) { letter } else { '?' })
  }

  spelled
}

pub fn glyphs_of(text: Str) -> List<Glyph> { spell(text).char_list().map(letter => glyphs[letter]) }

test "every glyph has the font's size, and its own shape" {
  for _, glyph in glyphs {
    expect glyph.size == glyph_height and glyph.all(row => row.size == glyph_width)
    expect glyphs.count((_, other) => other == glyph) == 1
  }
}

test "a name is spelled with the letters that the font has" {
  expect spell("½ Bleu pâle 青") == "1/2 BLEU PALE ?"
}

test "any text can be drawn" (text: Text) { expect glyphs_of(text).size == spell(text).size }
