import ./helpers { strut }

fn pieces(struts: [Strut]) -> Set<Strut> {
  Set.of(Cell(Cuboid { width: 4, depth: 4, height: 4 }, struts).struts)
}

test "a strut that meets nothing stays whole, and is kept once" {
  diagonal = strut((0, 0, 0), (4, 4, 4))
  expect Cell(Cuboid { width: 4, depth: 4, height: 4 }, [diagonal, diagonal]).struts == [diagonal]
}

test "struts that cross at a grid point are joined there" {
  expect pieces([strut((0, 0, 0), (4, 0, 4)), strut((4, 0, 0), (0, 0, 4))]) == Set.of([
    strut((0, 0, 0), (2, 0, 2)),
    strut((2, 0, 2), (4, 0, 4)),
    strut((4, 0, 0), (2, 0, 2)),
    strut((2, 0, 2), (0, 0, 4)),
  ])
}

test "struts that cross between grid points aren't joined" {
  struts = [strut((0, 0, 0), (1, 0, 1)), strut((1, 0, 0), (0, 0, 1))]
  expect pieces(struts) == Set.of(struts)
}

test "a strut is split where one from the next cell ends on it" {
  branch = strut((3, 0, 0), (4, 0, 1))
  expect pieces([strut((0, 0, 0), (0, 0, 4)), branch])
    == Set.of([strut((0, 0, 0), (0, 0, 1)), strut((0, 0, 1), (0, 0, 4)), branch])
}

test "struts that partly overlap share a piece" {
  expect pieces([strut((1, 1, 0), (1, 1, 3)), strut((1, 1, 2), (1, 1, 4))]) == Set.of([
    strut((1, 1, 0), (1, 1, 2)),
    strut((1, 1, 2), (1, 1, 3)),
    strut((1, 1, 3), (1, 1, 4)),
  ])
}
