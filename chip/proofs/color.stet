part of color

pub proof fn tint_blends(tint: Tint, from: u32, to: Color, share: Int) {
  require tint.is_of(to, share)
  claim tint.mix(from) == blended(from % 0x100_0000, to, share)

  channels_of(from)
  spec red = between((from >> 16) % 0x100, to >> 16, share)
  spec middle = between((from >> 8) % 0x100, (to >> 8) % 0x100, share)
  spec blue = between(from % 0x100, to % 0x100, share)
  stays_between((from >> 8) % 0x100, (to >> 8) % 0x100, share, 0, 255)
  stays_between(from % 0x100, to % 0x100, share, 0, 255)
  prove (from & red_blue) * tint.kept + tint.outer == red * 0x1_0000 + blue
  prove (from & green) * tint.kept + tint.middle == middle * 0x100
  high_bytes(u32(red * 0x1_0000 + blue), u32(middle * 0x100))
}

proof fn high_bytes(outer: u32, middle: u32) {
  claim ((outer & (red_blue << 8)) | (middle & (green << 8))) >> 8
    == (outer >> 24) * 0x1_0000 + (middle >> 16) % 0x100 * 0x100 + (outer >> 8) % 0x100
}

pub proof fn channels_of(color: u32) {
  claim color & red_blue == (color >> 16) % 256 * 0x1_0000 + color % 256
  claim color & green == (color >> 8) % 256 * 0x100
}
