// Colors, and the arithmetic that the chip does on them.

// A color as 0xRRGGBB.
pub type Color = u32 where it <= 0xff_ffff

// A part of a whole, in 256ths.
pub type Share = Int where 0 <= it <= 256

// Mixes a share of `to` into `from`. Red and blue are far enough apart to use one multiplication.
pub inline fn blend(from: Color, to: Color, share: Share) -> Color {
  red_blue = Int(from & 0xff_00ff) * (256 - share) + Int(to & 0xff_00ff) * share
  green = Int(from & 0xff00) * (256 - share) + Int(to & 0xff00) * share
  u32(((red_blue >> 8) & 0xff_00ff) | ((green >> 8) & 0xff00))
}

// Adds up colors, to find their mean.
pub type Mixture { red: Size = 0, green: Size = 0, blue: Size = 0, count: Size = 0 }

pub fn Mixture.new() -> Mixture { Mixture {} }

pub fn Mixture.add(edit self, color: Color) {
  @red += color >> 16
  @green += (color >> 8) & 0xff
  @blue += color & 0xff
  @count += 1
}

pub fn Mixture.mean(self) -> Color {
  require @count > 0

  u32(((@red / @count) << 16) | ((@green / @count) << 8) | (@blue / @count))
}
