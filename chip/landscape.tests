fn blank(columns: Int, cells: Size, cell_size: Int = 1) -> Landscape {
  Landscape.new(columns, List.filled(cells, u16(0)), List<Color>.filled(cells, 0), cell_size)
}

test "grids go row by row, and their edges continue" {
  land = Landscape.new(3, [1, 2, 3, 4, 5, 6], [10, 20, 30, 40, 50, 60], 10)
  expect land.columns == 3 and land.rows == 2
  expect land.height(2, 0) == 3 and land.height(0, 1) == 4 and land.color(1, 1) == 50
  expect land.height(9, 0) == 3 and land.color(0, 9) == 40
  expect land.height_row(0) == [1, 2, 3] and land.color_row(9) == [40, 50, 60]
}

test "grids that aren't one rectangle are refused" {
  expect blank(0, 4) fails :bad_side(0)
  expect blank(2, 0) fails :bad_side(0)
  expect blank(3, 4) fails :ragged
  expect blank(2, 4, cell_size: 0) fails :bad_cell_size(0)
  expect Landscape.new(1, [1, 2], [0], 1) fails :sizes_differ
}

test "a side may be as long as the chip's positions reach" {
  expect blank(32_768, 32_768).rows == 1 and blank(1, 32_768).rows == 32_768
  expect blank(32_769, 32_769) fails :bad_side(32_769)
  expect blank(1, 32_769) fails :bad_side(32_769)
}

// Sharing the grids through a Frozen would save a copy, but callers couldn't then write this.
const built_in = Landscape.new(1, [7], [9], 1) catch _ { panic("the grids are good") }

test "a landscape can be a constant" { expect built_in.height(0, 0) == 7 }
