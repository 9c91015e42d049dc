test "farther ground shows only above nearer ground" {
  var column = Column.new(5)
  column.draw_ground(7, 0xa, 1)  // This is below the screen.
  column.draw_ground(3, 0xb, 2)
  column.draw_ground(4, 0xc, 3)  // This is in a valley.
  column.draw_ground(2, 0xd, 4)
  column.draw_backdrop(0, [1, 2, 3, 4, 5])
  expect column.colors == [1, 2, 0xd, 0xb, 0xb]
  expect column.depths == [65_535, 65_535, 4, 2, 2]
}

test "ground that's taller than the screen fills the column until the next frame" {
  var column = Column.new(2)
  column.draw_ground(-50, 0xa, 1)
  column.draw_ground(-60, 0xb, 2)
  column.draw_backdrop(0, [1, 2])
  expect column.colors == [0xa, 0xa]

  column.restart()
  column.draw_backdrop(0, [1, 2])
  expect column.colors == [1, 2]
}
