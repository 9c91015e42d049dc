// Colors, and the arithmetic that the chip does on them.

part proofs/color

import ./ground { between, stays_between }

// A color as 0xRRGGBB.
pub type Color = u32 where it <= 0xff_ffff

// A part of a whole, in 256ths.
pub type Share = Int where 0 <= it <= 256

// Red and blue are far enough apart to be added or multiplied as one number.
pub const red_blue: u32 = 0xff_00ff
pub const green: u32 = 0x00_ff00

// Mixes a share of `to` into `from`.
pub inline fn blend(from: Color, to: Color, share: Share) -> Color {
  outer = Int(from & red_blue) * (256 - share) + Int(to & red_blue) * share
  middle = Int(from & green) * (256 - share) + Int(to & green) * share
  (u32(outer >> 8) & red_blue) | (u32(middle >> 8) & green)
}

// A share of a color, ready to be mixed into others.
pub type Tint { kept: u32, outer: u32, middle: u32 }

// What claims call a blend, which works on each channel by itself.
pub spec fn blended(from: Int, to: Int, share: Int) -> Int {
  opaque

  claim if 0 <= from <= 0xff_ffff and 0 <= to <= 0xff_ffff and 0 <= share <= 256 {
    0 <= result <= 0xff_ffff
  } by {
    stays_between(from / 0x1_0000, to / 0x1_0000, share, 0, 255)
    stays_between(from / 0x100 % 0x100, to / 0x100 % 0x100, share, 0, 255)
    stays_between(from % 0x100, to % 0x100, share, 0, 255)
  }

  mixed_channel(from / 0x1_0000, to / 0x1_0000, share) * 0x1_0000
    + mixed_channel(from / 0x100 % 0x100, to / 0x100 % 0x100, share) * 0x100
    + mixed_channel(from % 0x100, to % 0x100, share)
}

spec fn mixed_channel(from: Int, to: Int, share: Int) -> Int { between(from, to, share) / 256 }

pub spec fn Tint.is_of(self, color: Color, share: Int) -> Bool {
  0 <= share <= 256
    and @kept == 256 - share
    and @outer == (color & red_blue) * share
    and @middle == (color & green) * share
}

pub fn Tint.new(color: Color, share: Share) -> Tint {
  claim result.is_of(color, share)

  Tint {
    kept: u32(256 - share),
    outer: (color & red_blue) * u32(share),
    middle: (color & green) * u32(share),
  }
}

// Blends several colors at once, and ignores any bits above their 24. No channel's sum passes 16
// bits, so the wrapping operators are exact.
pub inline fn Tint.over<n>(self, colors: [u32; n]) -> [u32; n] {
  claim every k in 0..n { result[k] == @mix(colors[k]) and result[k] <= 0xff_ffff }

  var mixed = colors
  for k in 0..n { mixed[k] = @mix(colors[k]) }
  mixed
}

pub inline fn Tint.mix(self, color: u32) -> u32 {
  claim result <= 0xff_ffff

  outer = (color & red_blue) *% @kept +% @outer
  middle = (color & green) *% @kept +% @middle
  ((outer & (red_blue << 8)) | (middle & (green << 8))) >> 8
}

// Returns the mean of 16 colors, given the sums of their `red_blue` and of their `green` bits.
pub inline fn mean_of_16(red_blue_sum: u32, green_sum: u32) -> Color {
  spec red = red_blue_sum / 0x1_0000
  spec blue = red_blue_sum % 0x1_0000
  claim if red < 4096 and blue < 4096 and green_sum < 4096 * 0x100 {
    result == red / 16 * 0x1_0000 + green_sum / 0x100 / 16 * 0x100 + blue / 16
  }

  ((red_blue_sum >> 4) & red_blue) | ((green_sum >> 4) & green)
}
