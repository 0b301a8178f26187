import ./helpers { body_centered_cell, box, cube_cell, point, strut }

test "a body-centered block is ready if the printer manages its diagonals" {
  expect Block(body_centered_cell(4), box(8, 8, 8), :cut, Slope(35)).is_ready()

  too_flat = Block(body_centered_cell(4), box(8, 8, 8), :cut, Slope(45))
  expect not too_flat.is_ready() and too_flat.obstacles() == [:struts_too_flat(64)]
}

test "cutting through a cell can leave stubs in midair, and dropping them mends it" {
  cut = Block(body_centered_cell(4), box(5, 4, 4), :cut, Slope(35))
  expect not cut.is_ready()
  expect cut.faults.midair_points == [point(5, 1, 3), point(5, 3, 3)]
  expect Block(body_centered_cell(4), box(5, 4, 4), :drop, Slope(35)).is_ready()
}

test "a fragment that was removed doesn't count against a block" {
  cell = cube_cell(4, [strut((1, 1, 0), (1, 1, 4)), strut((2, 2, 1), (3, 2, 1))])
  block = Block(cell, box(4, 4, 8), :cut, Slope(45))
  expect block.loose_struts_removed == 2 and block.is_ready()
}

test "a finer grid joins struts that cross between grid points" {
  expect Block(body_centered_cell(5), box(4, 4, 15), :cut, Slope(35)).loose_struts_removed == 11
  expect Block(body_centered_cell(10), box(8, 8, 30), :cut, Slope(35)).loose_struts_removed == 0
}

test "an empty block isn't ready" {
  block = Block(cube_cell(4, [strut((1, 1, 1), (1, 1, 3))]), box(4, 4, 4), :cut, Slope(45))
  expect block.lattice.struts.is_empty() and not block.is_ready()
}
