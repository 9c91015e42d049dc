part of memory

spec fn tiles_across_of(land: Landscape) -> Int { (land.columns + tile_side - 1) / tile_side }

spec fn tile_count_of(land: Landscape) -> Int {
  tiles_across_of(land) * ((land.rows + tile_side - 1) / tile_side)
}

spec fn tile_west(tile: Int, land: Landscape) -> Int {
  opaque
  tile % tiles_across_of(land) * tile_side
}

spec fn tile_north(tile: Int, land: Landscape) -> Int {
  opaque
  tile / tiles_across_of(land) * tile_side
}

// The points in a row of coarse patches.
spec fn row_points_of(land: Landscape) -> Int { (land.columns + 127) / 128 * patch_points }

spec fn coarse_points(land: Landscape) -> Int {
  opaque

  claim 0 < result <= 1 << 27

  (land.rows + 127) / 128 * row_points_of(land)
}

spec fn points_of(slots: [Tile?], land: Landscape) -> Int {
  coarse_points(land) + slots.size * patch_points
}

spec fn coarse_address(tile: Int, tiles_across: Side) -> Int {
  opaque
  (row, column) = (tile / tiles_across, tile % tiles_across)
  (row / spacing * ((tiles_across + 3) / spacing) + column / spacing) * patch_points
    + (row % spacing * pitch + column % spacing) * coarse_side
}

proof fn coarse_address_is_coarse(tile: Int, land: Landscape) {
  require 0 <= tile < tile_count_of(land)

  about coarse_address(tile, tiles_across_of(land)), coarse_points(land)
  claim 0 <= coarse_address(tile, tiles_across_of(land)) < coarse_points(land)

  spec row = tile / tiles_across_of(land)
  prove 0 <= row < (land.rows + tile_side - 1) / tile_side
  mul_monotonic(row / spacing + 1, (land.rows + 127) / 128, (land.columns + 127) / 128)
  prove (tiles_across_of(land) + 3) / spacing == (land.columns + 127) / 128
  unfold coarse_address(tile, tiles_across_of(land))
  unfold coarse_points(land)
}

spec fn are_pages_right(pages: [u32], slots: [Tile?], land: Landscape) -> Bool {
  pages.size >= tile_count_of(land)
    and (every slot, held in slots {
      if held is some(tile) {
        tile < tile_count_of(land) and pages[tile] == coarse_points(land) + slot * patch_points
      }
    })
    and every tile in 0..tile_count_of(land) {
      if pages[tile] < coarse_points(land) {
        pages[tile] == coarse_address(tile, tiles_across_of(land))
      } else {
        slots.get((pages[tile] - coarse_points(land)) / patch_points) is some(some(held))
          and held == tile
      }
    }
}

spec fn patch_row_north(point: Int, land: Landscape) -> Int { point / row_points_of(land) * 128 }

spec fn has_coarse_height(heights: [u8], land: Landscape, point: Int) -> Bool {
  height_in(heights, point)
    == coarse_height(land, patch_row_north(point, land), point % row_points_of(land))
}

spec fn has_coarse_mean(colors: [u8], land: Landscape, point: Int) -> Bool {
  (north, in_row) = (patch_row_north(point, land), point % row_points_of(land))
  if has_coarse_color(land, north, in_row) {
    color_in(colors, point) == coarse_color(land, north, in_row)
  } else {
    true
  }
}

proof fn row_of_points(row: Int, size: Int) {
  require 0 <= row, 0 < size
  claim every point in row * size..row * size + size {
    point / size == row and point % size == point - row * size
  }
}

// The tile whose slot has a point, if any.
spec fn tile_holding(slots: [Tile?], land: Landscape, point: Int) -> Tile? {
  slots.get((point - coarse_points(land)) / patch_points) else none
}

spec fn has_height(heights: [u8], slots: [Tile?], land: Landscape, point: Int) -> Bool {
  if point < coarse_points(land) { return has_coarse_height(heights, land, point) }
  tile = tile_holding(slots, land, point) else return true
  height_in(heights, point) == full_height(
    land,
    tile_west(tile, land),
    tile_north(tile, land),
    (point - coarse_points(land)) % patch_points,
  )
}

spec fn has_own_color(colors: [u8], slots: [Tile?], land: Landscape, point: Int) -> Bool {
  if point < coarse_points(land) { return has_coarse_mean(colors, land, point) }
  tile = tile_holding(slots, land, point) else return true
  in_patch = (point - coarse_points(land)) % patch_points
  not has_color(in_patch)
    or color_in(colors, point)
      == full_color(land, tile_west(tile, land), tile_north(tile, land), in_patch)
}

spec fn are_heights_right(heights: [u8], slots: [Tile?], land: Landscape) -> Bool {
  opaque
  every point in 0..points_of(slots, land) { has_height(heights, slots, land, point) }
}

spec fn are_colors_right(colors: [u8], slots: [Tile?], land: Landscape) -> Bool {
  opaque
  every point in 0..points_of(slots, land) { has_own_color(colors, slots, land, point) }
}

// Says that the slots differ only by these arrivals, which are in the order of their slots.
spec fn have_arrived(arrivals: [Arrival], before: [Tile?], after: [Tile?]) -> Bool {
  before.size == after.size
    and (every arrival in arrivals {
      arrival.slot < after.size and after[arrival.slot] == arrival.tile
    })
    and (every j in 0..arrivals.size {
      every i in 0..j { arrivals[i].slot < arrivals[j].slot }
    })
    and every slot in 0..after.size {
      after[slot] == before[slot] or any arrival in arrivals { arrival.slot == slot }
    }
}

// Says that a point comes before the slot of this arrival.
spec fn is_before(arrivals: [Arrival], i: Int, coarse_end: Int, point: Int) -> Bool {
  not (0 <= i < arrivals.size) or point < coarse_end + arrivals[i].slot * patch_points
}
