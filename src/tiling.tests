import ./helpers { body_centered_cell, box, cube_cell, strut }

fn cube_edges() -> List<Strut> {
  [(0, 0), (1, 0), (0, 1), (1, 1)].flat_map(((a, b)) => [
    strut((0, a, b), (1, a, b)),
    strut((a, 0, b), (a, 1, b)),
    strut((a, b, 0), (a, b, 1)),
  ])
}

test "eight cubes have 54 edges between them, and not 96" {
  expect tile(cube_cell(1, cube_edges()), box(2, 2, 2), :drop).size == 54
}

test "an edge needs to be described on only one side of the cell" {
  corner = each(0, 1)
  three_edges = cube_edges().filter(edge => edge.ends_at(helpers.point(corner, corner, corner)))
  expect tile(cube_cell(1, three_edges), box(2, 3, 1), :drop)
    == tile(cube_cell(1, cube_edges()), box(2, 3, 1), :drop)
}

test "a whole edge and its neighbor's two halves are the same strut" {
  edges = [strut((0, 0, 0), (0, 0, 2)), strut((2, 0, 0), (2, 0, 1)), strut((2, 0, 1), (2, 0, 2))]
  expect tile(cube_cell(2, edges), box(1, 1, 2), :drop).keys()
    == [strut((0, 0, 0), (0, 0, 1)), strut((0, 0, 1), (0, 0, 2))]
}

test "a strut that crosses the boundary is cut or dropped" {
  cell = cube_cell(4, [strut((0, 0, 0), (0, 0, 4))])
  whole = strut((0, 0, 0), (0, 0, 4))
  expect tile(cell, box(1, 1, 7), :cut).keys() == [whole, strut((0, 0, 4), (0, 0, 7))]
  expect tile(cell, box(1, 1, 7), :drop).keys() == [whole]
}

test "a strut that only passes through the shape is cut at both ends" {
  cell = cube_cell(10, [strut((0, 1, 1), (10, 1, 1))])
  cylinder = Shape.cylinder(shape.Cylinder { diameter: 10, height: 1 })
  expect tile(cell, cylinder, :cut).keys() == [strut((2, 1, 1), (8, 1, 1))]
}

test "a strut that only touches the shape leaves nothing" {
  expect tile(body_centered_cell(4), box(4, 4, 4), :cut).size == 8
}

test "the largest cell tiles the largest shape" {
  side = grid.max_length
  expect tile(
    cube_cell(side, [strut((0, 0, 0), (side, side - 1, side))]),
    box(side, side, side),
    :cut,
  ).size == 1
}
