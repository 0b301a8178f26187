import ./helpers { lattice_of, point, strut }

test "a fragment that doesn't reach the base is removed, with its points" {
  post = strut((0, 0, 0), (0, 0, 2))
  lattice = lattice_of([strut((5, 0, 1), (5, 0, 2)), strut((5, 0, 2), (6, 0, 3)), post])
  expect lattice.struts == [post]
  expect lattice.points == [point(0, 0, 0), point(0, 0, 2)]
}

test "a strut that hangs from above still connects to the base" {
  post = strut((0, 0, 0), (0, 0, 3))
  arm = strut((0, 0, 3), (2, 0, 3))
  hanging = strut((2, 0, 3), (2, 0, 1))
  lattice = lattice_of([hanging, arm, post])
  expect lattice.struts == [post, arm, hanging]
  expect lattice.points == [point(0, 0, 0), point(2, 0, 1), point(0, 0, 3), point(2, 0, 3)]
}

test "separate pieces are all kept if each stands on the base" {
  expect lattice_of([strut((0, 0, 0), (0, 0, 1)), strut((3, 0, 0), (4, 0, 0))]).struts.size == 2
}

test "nothing is left if nothing reaches the base" {
  lattice = lattice_of([strut((0, 0, 1), (0, 0, 2))])
  expect lattice.struts.is_empty() and lattice.points.is_empty()
}
