// The console's built-in letters.

import unicode

pub const width = 3
pub const height = 5

const characters = "abcdefghijklmnopqrstuvwxyz0123456789 -.'<>,/()"

// There's a shape for each character. Its digits are its rows from the top down, in which 4, 2 and
// 1 stand for the pixels from left to right.
const shapes = [
  25755, 65656, 34443, 65556, 74647, 74644, 34553, 55755, 72227, 11152, 55655, 44447, 57755,
  65555, 25552, 65644, 25573, 65655, 34216, 72222, 55557, 55552, 55775, 55255, 55222, 71247,
  75557, 26227, 61247, 61216, 55711, 74616, 34757, 71222, 75757, 75716,
  0, 700, 2, 22000, 12421, 42124, 24, 11244, 24442, 21112,
]

pub type Glyph { rows: [u8; height] }

// Returns the plain letters that stand in for a character, or else the character itself.
pub fn spelling(character: Char) -> Text {
  match character {
    'Æ' | 'æ' => "AE"
    'Œ' | 'œ' => "OE"
    'Þ' | 'þ' => "TH"
    'Ø' | 'ø' => "O"
    'Ł' | 'ł' => "L"
    'Đ' | 'đ' | 'Ð' | 'ð' => "D"
    'ß' => "SS"
    'ı' => "I"
    '’' => "'"

    // These are accents that come as separate characters.
    '\u{300}'..='\u{36f}' => ""

    // In this range, a character is either a plain letter and an accent, or doesn't decompose.
    '\u{c0}'..='\u{17f}' => "{unicode.nfd("{character}").char_list()[0]}"
    else => "{character}"
  }
}

pub fn glyph(character: Char) -> Glyph? {
  byte = try u8.of(Int(character))
  var shape = shapes[try characters.bytes.find(byte.lower_ascii())], rows = [u8(0); height]
  for y in reverse 0..height { (rows[y], shape) = (u8(shape % 10), shape / 10) }
  Glyph { rows }
}

// Any pixel outside the glyph is blank.
pub fn Glyph.has_ink(self, x: Int, y: Int) -> Bool {
  if not (0 <= x < width and 0 <= y < height) { return false }
  (@rows[y] >> (width - 1 - x)) & 1 == 1
}
