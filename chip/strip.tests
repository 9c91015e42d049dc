const backdrop: List<u32> = [1, 2, 3, 4, 5]

// Returns a column's pixels, from the bottom up.
fn Strip.column(self, lane: Size) -> List<u32> {
  List.filled_by(5, level => @pixels(level, backdrop[level])[lane] & 0xff_ffff)
}

// Draws a step of the march for each level that the first column reaches, with its color. The other
// columns never rise.
fn Strip.draw(edit self, floor: u32, steps: [(u32, u32)]) {
  var skyline = [floor; lanes]
  for (level, color) in steps {
    @start_spans(skyline, [color; lanes])
    skyline[0] = max(skyline[0], level)
  }

  @sweep([floor; lanes], skyline, backdrop)
}

test "farther ground shows only above nearer ground" {
  var strip = Strip.new(5)

  // The first step is below the screen, and the third is in a valley.
  strip.draw(0, [(0, 0xa), (2, 0xb), (1, 0xc), (3, 0xd), (3, 0xe)])
  expect strip.column(0) == [0xb, 0xb, 0xd, 4, 5] and strip.column(1) == backdrop
}

test "ground that's taller than the screen fills the column until the next frame" {
  var strip = Strip.new(5)
  strip.draw(0, [(5, 0xa), (5, 0xb)])
  expect strip.column(0) == [0xa, 0xa, 0xa, 0xa, 0xa]

  strip.draw(0, [])
  expect strip.column(0) == backdrop
}

test "no span start is left over for the next frame" {
  var strip = Strip.new(5)
  strip.draw(0, [(2, 0xa), (2, 0xb)])
  strip.draw(1, [(4, 0xc)])
  expect strip.column(0) == [1, 0xc, 0xc, 0xc, 5]
}

test "a sprite shows only where neither its cover nor an earlier sprite is" {
  var strip = Strip.new(5)
  strip.draw(1, [(2, 0xa), (3, 0xb)])
  strip.extend(5, backdrop)
  cover = [u32(2); lanes]
  expect strip.draw_sprite_row(3, [0xc | is_sprite; lanes], cover)
  expect not strip.draw_sprite_row(4, [0xc; lanes], cover)

  shows = List.filled_by(4, level => strip.draw_sprite_row(level, [0xd | is_sprite; lanes], cover))
  expect shows == [true, false, true, false] and strip.column(0) == [0xd, 0xa, 0xd, 0xc, 5]
}
