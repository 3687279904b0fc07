// A small font of capitals, digits and signs, for labels.
import unicode

pub const glyph_width = 5
pub const glyph_height = 7

// A glyph's rows from the top, with a # for each dot.
pub type Glyph = List<Text>

const drawing: [u8] = embed "font.txt"
const glyphs: Map<Char, Glyph> = read_glyphs(drawing.utf8_lossy())

// Each block of the drawing has a line of characters, and their glyphs below them.
fn read_glyphs(text: Str) -> Map<Char, Glyph> {
  var found = Map<Char, Glyph>()
  found[' '] = List.filled(glyph_height, Text("....."))
  for block in text.split_text("\n\n") {
    lines = block.lines()
    for column, letter in lines[0].bytes {
      if letter == ' ' { continue }
      found[Char(letter)] = lines[1..].map(line => Text(line[column..column + glyph_width]))
    }
  }

  found
}

// Text as this font can show it: in capitals, without accents, and with ? for what the font lacks.
pub fn spell(text: Str) -> Text {
  var spelled = "", previous = ' '
  for letter in text.chars {
    shown = spell_letter(letter)

    // The font has one size of digit, so 1½ needs a space, or it would read as 11/2.
    digits_meet = spelled.bytes.last() is some('0'..='9') and shown.bytes.first() is some('0'..='9')
    if digits_meet and not are_in_one_number(previous, letter) { spelled.push(' ') }

    spelled.add(shown)
    previous = letter
  }

  spelled
}

fn spell_letter(letter: Char) -> Text {
  if letter.is_space() { return " " }

  var spelled = ""
  for plain in unicode.upper(unicode.nfkd("{letter}")).replace("\u{2044}", "/").chars {
    if unicode.char_width(plain) == 0 { continue }
    shown = straightened(plain)
    spelled.push_char(if glyphs.has(shown) { shown } else { '?' })
  }

  // Some visible characters, such as ´, are made of nothing but the marks that were left out.
  if spelled.is_blank() and unicode.char_width(letter) > 0 { "?" } else { spelled }
}

fn straightened(letter: Char) -> Char {
  match letter {
    '‘' | '’' | '‚' | '‛' | 'ʼ' => '\''
    '“' | '”' | '„' | '\u{201f}' => '"'
    '–' | '—' => '-'
    else => letter
  }
}

// Whether the spelling has a ? that the text doesn't.
pub fn loses_characters(text: Str) -> Bool {
  spell(text).count("?") > unicode.nfkd(text).count("?")
}

// Whether both are ordinary digits, or both are raised ones, or both are lowered ones.
fn are_in_one_number(a: Char, b: Char) -> Bool {
  (unicode.is_digit(a) and unicode.is_digit(b))
    or ["⁰¹²³⁴⁵⁶⁷⁸⁹", "₀₁₂₃₄₅₆₇₈₉"].any(digits => digits.contains("{a}") and digits.contains("{b}"))
}

pub fn glyphs_of(text: Str) -> List<Glyph> { spell(text).char_list().map(letter => glyphs[letter]) }
