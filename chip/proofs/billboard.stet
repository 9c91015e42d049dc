part of billboard

proof fn adds_quotients(
  extent: Extent,
  left: Int,
  k: Int,
  sprite_size: ScreenSide,
  first: Int,
  remainder: Int,
  further: Int,
) {
  spec divisor = 2 * extent.size

  require (2 * (left - extent.start) + 1) * sprite_size == first * divisor + remainder,
    0 <= remainder,
    0 <= k
  require further == (remainder + 2 * sprite_size * k) / divisor

  claim extent.middle(left + k, sprite_size) == first + further
}

proof fn flags_color(color: Color, texel: u32, mask: u32) {
  claim if mask == 0 or texel == 0 { color | (texel & mask & is_sprite) == color }
  claim if mask == u32.max_value() and is_sprite <= texel < starts_span {
    color | (texel & mask & is_sprite) == color + is_sprite
  }
}

spec fn Billboard.is_color(
  self,
  sprite: Sprite,
  air: Air,
  column: Int,
  sprite_row: Int,
  color: Int,
) -> Bool {
  texel = sprite.texel(@across.middle(column, sprite.width), sprite_row)
  if @across.first <= column < @across.end and texel != 0 {
    is_sprite <= color < starts_span
      and color == air.hazy(texel - is_sprite, @ahead / depth_step) + is_sprite
  } else {
    color < is_sprite
  }
}

spec fn Billboard.are_colors(
  self,
  sprite: Sprite,
  air: Air,
  left: Int,
  sprite_row: Int,
  colors: Lanes,
) -> Bool {
  every k in 0..lanes { @is_color(sprite, air, left + k, sprite_row, colors[k]) }
}

pub proof fn more_cost_more(billboards: [Billboard], fewer: Int, more: Int) {
  require 0 <= fewer <= more <= billboards.size
  decreases more - fewer
  claim cycles_for(billboards[..fewer]) <= cycles_for(billboards[..more])

  if fewer < more { more_cost_more(billboards, fewer, more - 1) }
}

spec fn is_key_in(billboards: [Billboard], key: Int) -> Bool {
  billboards.get(key % (1 << position_bits)) is some(billboard)
    and billboard.ahead == key >> position_bits
}
