// Makes up a map, in place of a cartographer's survey: a mountain valley with lakes and a trail.

import hillfly { Color, Landscape, Point, Trail }
import parallel
import shading
import vectors { Vec2 }

// The heights are in meters, on a 10 m grid.
const cell_size = 10
const water_level = 95.0

// The map is made a band at a time, so that its exact heights are never all in memory.
const band_rows = 16

// The trail winds from south to north. This returns its x on a row of the map.
pub fn trail_x(side: Size, y: F64) -> F64 {
  F64(side) / 2.0 + 70.0 * (y / 90.0).sin() + 14.0 * (y / 31.0).sin()
}

// The trail as a surveyor would hand it over, with a point on every fourth row.
pub fn trail(side: Size) -> Trail {
  points = List.filled_by(side * 9 / 50 + 1, i => {
    y = 0.96 * F64(side) - 4.0 * F64(i)
    Point { x: trail_x(side, y), y }
  })

  Trail { points, color: 0xe8_3a24 }
}

pub fn survey(side: Size) -> Landscape {
  var heights = List.filled(side * side, u16(0)), colors = List<Color>.filled(side * side, 0)
  size = band_rows * side
  parallel.each_index(side.ceil_div(band_rows), band => {
    survey_band(
      side,
      band,
      edit heights.chunk_up_to(band, size),
      edit colors.chunk_up_to(band, size),
    )
  })

  Landscape.new(side, heights, colors, cell_size)
}

fn survey_band(side: Size, band: Size, edit heights: [u16], edit colors: [Color]) {
  north = band * band_rows
  exact = List.filled_by(heights.size + side, i => {
    height_at(side, F64(i % side), F64(min(north + i / side, side - 1)))
  })

  for i in 0..heights.size {
    (x, y) = (i % side, north + i / side)
    east = exact[if x + 1 < side { i + 1 } else { i }] - exact[i]
    south = exact[i + side] - exact[i]
    slope = (east * east + south * south).sqrt() / F64(cell_size)

    // The sun is in the southwest.
    facing = (0.6 + (0.7 * east - 0.4 * south) / F64(cell_size)) / (1.0 + slope * slope).sqrt()
    light = 0.5 + 0.75 * max(facing, -0.2)
    colors[i] = shade(cover(F64(x), F64(y), exact[i], slope), light)
    heights[i] = u16(exact[i].to_int_clamped(0, 65_535))
  }
}

fn noise(x: F64, y: F64, size: F64) -> F64 {
  shading.noise(Vec2 { x: F32(x / size), y: F32(y / size) })
}

fn height_at(side: Size, x: F64, y: F64) -> F64 {
  var crags = 0.0, size = 170.0, weight = 0.5
  for _ in 0..6 {
    ridge = 1.0 - (2.0 * noise(x + 0.4 * y + size, y - 0.4 * x + 900.0, size) - 1.0).abs()
    crags += weight * ridge * ridge
    size *= 0.47
    weight *= 0.45
  }

  from_trail = x - trail_x(side, y)
  walls = 1.0 - (-(from_trail / 125.0).powi(2)).exp()
  knolls = 150.0 * noise(x, y, 60.0) + 25.0 * noise(x, y, 14.0)
  causeway = 45.0 * (-(from_trail / 14.0).powi(2)).exp()
  max(30.0 + knolls + causeway + 1700.0 * walls * crags, water_level)
}

fn cover(x: F64, y: F64, height: F64, slope: F64) -> Color {
  patchy_height = height + 220.0 * noise(x, y, 7.0)
  if height <= water_level { return 0x2f_74b5 }
  if height < water_level + 3.0 { return 0xb8_b284 }
  if patchy_height > 1150.0 and slope < 1.6 { return 0xe6_ecf4 }
  if patchy_height > 800.0 or slope > 1.2 { return 0x80_786e }
  is_forest = noise(x, y, 25.0) + 0.35 * noise(x, y, 1.5) + height / 1500.0 > 0.85
  if is_forest { shade(0x2c_5e2e, 0.75 + 0.5 * noise(x, y, 1.1)) } else { 0x74_a544 }
}

fn shade(color: Color, light: F64) -> Color {
  u32(
    [0, 8, 16].sum(shift => (F64((color >> shift) & 0xff) * light).to_int_clamped(0, 255) << shift)
  )
}
