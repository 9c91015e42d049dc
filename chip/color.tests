test "blending treats each channel by itself" (from: Color, to: Color, share: Share) {
  for place in [1, 0x100, 0x1_0000] {
    expected = (Int(from) / place % 256 * (256 - share) + Int(to) / place % 256 * share) / 256
    expect Int(blend(from, to, share)) / place % 256 == expected
  }
}

test "a mean is taken for each channel" {
  colors = List<Color>.filled_by(16, i => if i < 8 { 0xff_0001 } else { 0x01_ff00 })
  (outer, middle) = (colors.sum(color => color & red_blue), colors.sum(color => color & green))
  expect mean_of_16(u32(outer), u32(middle)) == 0x80_7f00
}

test "blending in lanes gives the same colors as blending one at a time" (
  from: Color,
  to: Color,
  share: Share,
  junk: u8,
) {
  expect Tint.new(to, share).over([from | (u32(junk) << 24)]) == [blend(from, to, share)]
}
