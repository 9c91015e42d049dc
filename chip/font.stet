// The console's built-in letters.

import unicode

pub const width = 3
pub const height = 5

// Each character's rows from the top down, with # for ink.
const drawings: List<(Char, Text)> = [
  ('A', ".#. #.# ### #.# #.#"),
  ('B', "##. #.# ##. #.# ##."),
  ('C', ".## #.. #.. #.. .##"),
  ('D', "##. #.# #.# #.# ##."),
  ('E', "### #.. ##. #.. ###"),
  ('F', "### #.. ##. #.. #.."),
  ('G', ".## #.. #.# #.# .##"),
  ('H', "#.# #.# ### #.# #.#"),
  ('I', "### .#. .#. .#. ###"),
  ('J', "..# ..# ..# #.# .#."),
  ('K', "#.# #.# ##. #.# #.#"),
  ('L', "#.. #.. #.. #.. ###"),
  ('M', "#.# ### ### #.# #.#"),
  ('N', "##. #.# #.# #.# #.#"),
  ('O', ".#. #.# #.# #.# .#."),
  ('P', "##. #.# ##. #.. #.."),
  ('Q', ".#. #.# #.# ### .##"),
  ('R', "##. #.# ##. #.# #.#"),
  ('S', ".## #.. .#. ..# ##."),
  ('T', "### .#. .#. .#. .#."),
  ('U', "#.# #.# #.# #.# ###"),
  ('V', "#.# #.# #.# #.# .#."),
  ('W', "#.# #.# ### ### #.#"),
  ('X', "#.# #.# .#. #.# #.#"),
  ('Y', "#.# #.# .#. .#. .#."),
  ('Z', "### ..# .#. #.. ###"),
  ('0', "### #.# #.# #.# ###"),
  ('1', ".#. ##. .#. .#. ###"),
  ('2', "##. ..# .#. #.. ###"),
  ('3', "##. ..# .#. ..# ##."),
  ('4', "#.# #.# ### ..# ..#"),
  ('5', "### #.. ##. ..# ##."),
  ('6', ".## #.. ### #.# ###"),
  ('7', "### ..# .#. .#. .#."),
  ('8', "### #.# ### #.# ###"),
  ('9', "### #.# ### ..# ##."),
  (' ', "... ... ... ... ..."),
  ('-', "... ... ### ... ..."),
  ('.', "... ... ... ... .#."),
  ('\'', ".#. .#. ... ... ..."),
  ('<', "..# .#. #.. .#. ..#"),
  ('>', "#.. .#. ..# .#. #.."),
  (',', "... ... ... .#. #.."),
  ('/', "..# ..# .#. #.. #.."),
  ('(', ".#. #.. #.. #.. .#."),
  (')', ".#. ..# ..# ..# .#."),
]

// Each row has a bit for each pixel, and the highest is on the left.
pub type Glyph { rows: [u8; height] }

// The drawings by ASCII code, where a small letter has its capital's.
const glyphs: List<Glyph?> = glyphs_by_code()

fn glyphs_by_code() -> List<Glyph?> {
  var all = List<Glyph?>.filled(128, none)
  for (character, drawing) in drawings {
    var rows = [u8(0); height]
    for y, row in drawing.split(' ').list() {
      for pixel in row.bytes { rows[y] = rows[y] * 2 + u8(Int(pixel == '#')) }
    }

    for code in [Int(character), Int(character.lower_ascii())] { all[code] = Glyph { rows } }
  }

  all
}

// Returns the plain letters that stand in for a character, or else the character itself.
pub fn spelling(character: Char) -> Text {
  match character {
    'Æ' | 'æ' => "AE"
    'Œ' | 'œ' => "OE"
    'Þ' | 'þ' => "TH"
    'Ø' | 'ø' => "O"
    'Ł' | 'ł' => "L"
    'Đ' | 'đ' | 'Ð' | 'ð' => "D"
    'ß' => "SS"
    'ı' => "I"
    '’' => "'"

    // These are accents that come as separate characters.
    '\u{300}'..='\u{36f}' => ""

    // In this range, a character is either a plain letter and an accent, or doesn't decompose.
    '\u{c0}'..='\u{17f}' => "{unicode.nfd("{character}").char_list()[0]}"
    else => "{character}"
  }
}

pub fn glyph(character: Char) -> Glyph? { try glyphs.get(Int(character)) }

// Any pixel outside the glyph is blank.
pub fn Glyph.has_ink(self, x: Int, y: Int) -> Bool {
  if not (0 <= x < width and 0 <= y < height) { return false }
  (@rows[y] >> (width - 1 - x)) & 1 == 1
}
