// The caller's map: a grid of heights and a grid of colors.

import ./color { Color }

// The chip's positions are signed 16.16 fixed-point numbers, which reach this many cells.
pub const max_side = 32_768

pub type Side = Int where 1 <= it <= max_side

// The width of a cell, in the unit that heights are given in.
pub type CellSize = Int where 1 <= it <= 65_535

pub type BadGrid = bad_side(Int) | ragged | sizes_differ | bad_cell_size(Int)

BadGrid is Shown {
  fn text(self) -> Text {
    match self {
      :bad_side(cells) => "a side of the map has {cells} cells, and must have 1 to {max_side}"
      :ragged => "the grid's last row is incomplete"
      :sizes_differ => "the grids of heights and colors have different sizes"
      :bad_cell_size(size) => "the cell size is {size}, and must be 1 to 65535"
    }
  }
}

// A cell has one color. Its height is that of its northwest corner, and the ground slopes evenly
// from there to its neighbors.
pub type Landscape {
  pub readonly columns: Side,
  pub readonly rows: Side,
  pub readonly cell_size: CellSize,
  heights: List<u16>,
  colors: List<Color>,
} where heights.size == columns * rows and colors.size == heights.size

// Both grids go row by row from the northwest corner. cell_size is a cell's width in the unit of
// the heights, such as 10 for heights in meters on a 10 m grid.
pub fn Landscape.new(
  columns: Int,
  take heights: List<u16>,
  take colors: List<Color>,
  cell_size: Int,
) -> Landscape fails BadGrid {
  claim if succeeds {
    result.columns == columns
      and result.cell_size == cell_size
      and result.heights == old heights
      and result.colors == old colors
  }

  width = Side.of(columns) else fail :bad_side(columns)
  if heights.size != colors.size { fail :sizes_differ }
  if heights.size % width != 0 { fail :ragged }
  rows = Side.of(heights.size / width) else fail :bad_side(heights.size / width)
  size = CellSize.of(cell_size) else fail :bad_cell_size(cell_size)
  Landscape { columns: width, rows, cell_size: size, heights, colors }
}

// Returns a cell's height. The last row and column continue past the edge, so that they have
// neighbors to slope toward.
pub fn Landscape.height(self, x: Size, y: Size) -> u16 {
  claim result == @cell_height(x, y)

  @heights[@index(x, y)]
}

// Returns a cell's color. The last row and column continue past the edge.
pub fn Landscape.color(self, x: Size, y: Size) -> Color {
  claim result == @cell_color(x, y)

  @colors[@index(x, y)]
}

// Returns a row's heights, from west to east. The last row continues past the edge.
internal fn Landscape.height_row(self, y: Size) -> [u16] {
  claim result.size == @columns
  claim every x: Size { result[min(x, @columns - 1)] == @cell_height(x, y) }

  @heights.chunk(min(y, @rows - 1), @columns)
}

internal fn Landscape.color_row(self, y: Size) -> [Color] {
  claim result.size == @columns
  claim every x: Size { result[min(x, @columns - 1)] == @cell_color(x, y) }

  @colors.chunk(min(y, @rows - 1), @columns)
}

// These are what claims call a cell's height and color.
pub spec fn Landscape.cell_height(self, x: Int, y: Int) -> u16 {
  opaque
  @heights[y.clamp(0, @rows - 1) * @columns + x.clamp(0, @columns - 1)]
}

pub spec fn Landscape.cell_color(self, x: Int, y: Int) -> Color {
  opaque
  @colors[y.clamp(0, @rows - 1) * @columns + x.clamp(0, @columns - 1)]
}

fn Landscape.index(self, x: Size, y: Size) -> Size {
  min(y, @rows - 1) * @columns + min(x, @columns - 1)
}
