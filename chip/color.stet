// Colors, and the arithmetic that the chip does on them.

// A color as 0xRRGGBB.
pub type Color = u32 where it <= 0xff_ffff

// A part of a whole, in 256ths.
pub type Share = Int where 0 <= it <= 256

// Red and blue are far enough apart to be added or multiplied as one number.
pub const red_blue: u32 = 0xff_00ff
pub const green: u32 = 0x00_ff00

// Mixes a share of `to` into `from`.
pub inline fn blend(from: Color, to: Color, share: Share) -> Color {
  outer = Int(from & red_blue) * (256 - share) + Int(to & red_blue) * share
  middle = Int(from & green) * (256 - share) + Int(to & green) * share
  (u32(outer >> 8) & red_blue) | (u32(middle >> 8) & green)
}

// Does the same to several colors at once, and ignores any bits above their 24. No channel's sum
// passes 16 bits, so the wrapping operators are exact.
pub inline fn blend_lanes<n>(from: [u32; n], to: Color, share: Share) -> [u32; n] {
  (kept, added) = (u32(256 - share), u32(share))
  (outer_added, middle_added) = ((to & red_blue) * added, (to & green) * added)
  var mixed = from
  for k in 0..n {
    outer = (from[k] & red_blue) *% kept +% outer_added
    middle = (from[k] & green) *% kept +% middle_added
    mixed[k] = ((outer & (red_blue << 8)) | (middle & (green << 8))) >> 8
  }

  mixed
}

// Returns the mean of 16 colors, given the sums of their `red_blue` and of their `green` bits.
pub inline fn mean_of_16(red_blue_sum: u32, green_sum: u32) -> Color {
  ((red_blue_sum >> 4) & red_blue) | ((green_sum >> 4) & green)
}
