// Pictures for signposts.

import cpu/simd
import ./color { Color }
import ./fan { Lanes, lanes }
import ./font
import ./strip { is_sprite }
import ./view { ScreenSide, max_screen_side }

const wood: Color = 0x5a_3a1e
const post_height = 8

// The letters are a pixel apart, inside a margin of one pixel and a wooden rim of another.
const spacing = font.width + 1
const board_height = font.height + 4

pub type BadSprite = bad_side(Int) | ragged | unknown_character(Char)

BadSprite is Shown {
  fn text(self) -> Text {
    match self {
      :bad_side(size) =>
        "a side of the sprite has {size} pixels, and must have 1 to {max_screen_side}"
      :ragged => "the sprite's last row is incomplete"
      :unknown_character(character) => "the console's font has no \"{character}\""
    }
  }
}

// A texel is a color with the `is_sprite` flag, or 0 if it's transparent. A sprite with a palette
// keeps 16 of its 2-bit shades in each word, and any other keeps a texel in each.
pub type Sprite {
  pub readonly width: ScreenSide,
  pub readonly height: ScreenSide,
  palette: [u32; 4]?,
  words: List<u32>,
} where words.size == if palette is none { width * height } else { (width * height).ceil_div(16) }
  claim if @palette is some(texels) {
    every texel in texels { is_texel(texel) }
  } else {
    every texel in @words { is_texel(texel) }
  }

spec fn is_texel(texel: u32) -> Bool { texel == 0 or is_sprite <= texel <= is_sprite + 0xff_ffff }

// A signboard's palette has these, in this order.
type Shade = clear | wooden | painted | inked

// The pixels go row by row from the top left. One that's none is transparent.
pub fn Sprite.new(width: Int, take pixels: List<Color?>) -> Sprite fails BadSprite {
  columns = ScreenSide.of(width) else fail :bad_side(width)
  if pixels.size % columns != 0 { fail :ragged }
  rows = ScreenSide.of(pixels.size / columns) else fail :bad_side(pixels.size / columns)
  words = pixels.map(pixel => pixel.map(color => color | is_sprite) else 0)
  Sprite { width: columns, height: rows, palette: none, words }
}

// Makes a lettered board on a post. The font has capitals, which it also uses for small letters,
// digits, the space and - . , ' / ( ) < >. README.md lists the others that are accepted, such as
// accented letters, which are drawn as plain ones.
pub fn Sprite.signboard(label: Str, board: Color = 0xff_d23c, ink: Color = 0x20_1810) -> Sprite
    fails BadSprite {
  var glyphs = List<font.Glyph>()
  for character in label.chars {
    for letter in font.spelling(character).chars {
      glyphs.push(font.glyph(letter) else fail :unknown_character(character))
    }
  }

  needed = glyphs.size * spacing + 3
  width = ScreenSide.of(needed) else fail :bad_side(needed)
  var words = List.filled((width * (board_height + post_height)).ceil_div(16), u32(0))
  for y in 0..board_height + post_height {
    (first, end) = if y < board_height { (0, width) } else { (width / 2 - 1, width / 2 + 2) }
    for x in first..end {
      at = y * width + x
      words[at / 16] |= u32(Int(shade_at(glyphs, width, x, y))) << (at % 16 * 2)
    }
  }

  palette = [0, wood | is_sprite, board | is_sprite, ink | is_sprite]
  Sprite { width, height: board_height + post_height, palette, words }
}

// Returns the shade of a pixel that's on the board or its post.
fn shade_at(glyphs: [font.Glyph], width: Size, x: Size, y: Size) -> Shade {
  if x == 0 or x == width - 1 or y == 0 or y >= board_height - 1 { return :wooden }
  is_inked = x >= 2 and glyphs[(x - 2) / spacing].has_ink((x - 2) % spacing, y - 2)
  if is_inked { :inked } else { :painted }
}

// What claims call a pixel's texel.
pub spec fn Sprite.texel(self, x: Int, y: Int) -> u32 {
  opaque

  claim result == 0 or is_sprite <= result <= is_sprite + 0xff_ffff

  at = y * @width + x
  if at < 0 { return 0 }
  if @palette is some(palette) {
    palette[((@words.get(at / 16) else 0) >> (at % 16 * 2)) & 3]
  } else {
    @words.get(at) else 0
  }
}

pub fn Sprite.pixel(self, x: Size, y: Size) -> Color? {
  require x < @width, y < @height
  claim (result is none) == (@texel(x, y) == 0) and (result else 0) == @texel(x, y) & 0xff_ffff

  at = y * @width + x
  texel = match @palette {
    some(palette) => palette[(@words[at / 16] >> (at % 16 * 2)) & 3]
    none => @words[at]
  }

  if texel == 0 { none } else { texel & 0xff_ffff }
}

// Returns the texels at some columns of a row.
internal inline fn Sprite.texels(self, columns: Lanes, y: Size) -> Lanes {
  claim every k in 0..lanes {
    if columns[k] < @width and y < @height { result[k] == @texel(columns[k], y) }
  }

  simd.enable_gathers()
  var places = columns, texels = columns
  for k in 0..lanes { places[k] +%= u32(y * @width) }
  palette = @palette else {
    for k in 0..lanes { texels[k] = @words[places[k]] }
    return texels
  }

  for k in 0..lanes { texels[k] = @words[places[k] / 16] }
  for k in 0..lanes { texels[k] = (texels[k] >> (places[k] % 16 * 2)) & 3 }
  for k in 0..lanes { texels[k] = palette[texels[k] & 3] }
  texels
}
