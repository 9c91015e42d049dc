// Pictures for signposts.

import ./color { Color }
import ./font
import ./view { ScreenSide, max_screen_side }

const wood: Color = 0x5a_3a1e
const post_height = 8

pub type BadSprite = bad_side(Int) | ragged | unknown_character(Char)

BadSprite is Shown {
  fn text(self) -> Text {
    match self {
      :bad_side(size) =>
        "a side of the sprite has {size} pixels, and must have 1 to {max_screen_side}"
      :ragged => "the sprite's last row is incomplete"
      :unknown_character(character) => "the console's font has no \"{character}\""
    }
  }
}

pub type Sprite {
  pub readonly width: ScreenSide,
  pub readonly height: ScreenSide,
  pixels: List<Color?>,
} where pixels.size == width * height

// The pixels go row by row from the top left. One that's none is transparent.
pub fn Sprite.new(width: Int, take pixels: List<Color?>) -> Sprite fails BadSprite {
  columns = ScreenSide.of(width) else fail :bad_side(width)
  if pixels.size % columns != 0 { fail :ragged }
  rows = ScreenSide.of(pixels.size / columns) else fail :bad_side(pixels.size / columns)
  Sprite { width: columns, height: rows, pixels }
}

// Makes a lettered board on a post. The font has capitals, which it also uses for small letters,
// digits, the space and - . ' < >
pub fn Sprite.signboard(label: Str, board: Color = 0xff_d23c, ink: Color = 0x20_1810) -> Sprite
    fails BadSprite {
  var glyphs = List<font.Glyph>()
  for character in label.chars {
    glyphs.push(font.glyph(character) else fail :unknown_character(character))
  }

  // The letters are a pixel apart, inside a margin of one pixel and a wooden rim of another.
  spacing = font.width + 1
  (width, height) = (glyphs.size * spacing + 3, font.height + 4)
  var pixels = List<Color?>()
  for y in 0..height + post_height {
    for x in 0..width {
      pixels.push(
        if y >= height {
          if (x - width / 2).abs() <= 1 { wood } else { none }
        } else if x == 0 or x == width - 1 or y == 0 or y == height - 1 {
          wood
        } else if 2 <= x < width - 1
            and glyphs[(x - 2) / spacing].has_ink((x - 2) % spacing, y - 2) {
          ink
        } else {
          board
        }
      )
    }
  }

  Sprite.new(width, pixels)
}

pub fn Sprite.pixel(self, x: Size, y: Size) -> Color? {
  require x < @width, y < @height

  @pixels[y * @width + x]
}
