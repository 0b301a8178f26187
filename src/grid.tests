import ./helpers { point, strut }

test "a strut is the same from either end" (a: Point, b: Point) {
  expect Strut.between(a, b) == Strut.between(b, a)
}

test "a strut's steps visit the grid points along it" {
  expect strut((4, 0, 0), (0, 2, 6)).steps()
    == Steps { step: Offset { x: -2, y: 1, z: 3 }, count: 2 }
  expect strut((0, 0, 0), (0, 0, 5)).steps()
    == Steps { step: Offset { x: 0, y: 0, z: 1 }, count: 5 }
  expect strut((0, 0, 0), (2, 3, 0)).steps().count == 1
}

test "the steps lead from one end to the other" (any_strut: Strut) {
  steps = any_strut.steps()
  expect any_strut.low.moved(steps.step, steps.count) == any_strut.high
}

expect "{point(1, 2, 3)}" == "(1, 2, 3)"
