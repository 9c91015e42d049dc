test "blending treats each channel by itself" (from: Color, to: Color, share: Share) {
  for place in [1, 0x100, 0x1_0000] {
    expected = (Int(from) / place % 256 * (256 - share) + Int(to) / place % 256 * share) / 256
    expect Int(blend(from, to, share)) / place % 256 == expected
  }
}

test "a mixture's mean is taken for each channel" {
  var mixture = Mixture.new()
  mixture.add(0xff_0001)
  mixture.add(0x01_ff00)
  expect mixture.mean() == 0x80_7f00
}
