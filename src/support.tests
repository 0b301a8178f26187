import ./helpers { lattice_of, point, strut }

test "a strut exactly at the limit can be printed" {
  diagonal = each(
    strut((0, 0, 1), (1, 0, 2)),
    strut((0, 0, 0), (3, 4, 5)),
    strut((0, 0, 0), (0, 999_999, 999_999)),
  )
  expect not is_too_flat(diagonal, Slope(45))
  expect is_too_flat(diagonal, Slope(45.01))
}

test "a strut one step short of the limit can't be" {
  expect is_too_flat(strut((0, 0, 0), (1_000_000, 0, 999_999)), Slope(45))
}

test "a cube's diagonal rises at 35.26 degrees" {
  expect not is_too_flat(strut((0, 0, 0), (1, 1, 1)), Slope(35.26))
  expect is_too_flat(strut((0, 0, 0), (1, 1, 1)), Slope(35.27))
}

test "a level strut needs the build plate, or a limit of 0" {
  expect is_too_flat(strut((0, 0, 1), (1, 0, 1)), Slope(0.01))
  expect not is_too_flat(strut((0, 0, 1), (1, 0, 1)), Slope(0))
  expect not is_too_flat(strut((0, 0, 0), (1, 0, 0)), Slope(90))
}

test "the limit agrees with the angle as a protractor gives it" (
  x: u8,
  y: u8,
  z: u8,
  limit: Degrees,
) {
  angle = F64(z).atan2(F64(x).hypot(F64(y))).to_degrees()
  margin = angle - F64(limit.units) / 100.0
  if Strut.between(point(0, 0, 1), point(x, y, Int(z) + 1)) is some(leaning)
      and margin.abs() > 1e-6 {
    expect is_too_flat(leaning, Slope(limit)) == (margin < 0.0)
  }
}

test "the tip of a hanging strut begins in midair, however steep it is" {
  lattice = lattice_of([strut((0, 0, 0), (0, 0, 9)), strut((0, 0, 9), (1, 0, 2))])
  expect find_faults(lattice, Slope(45))
    == Faults { midair_points: [point(1, 0, 2)], flat_struts: [] }
}

test "a level strut doesn't hold up its end" {
  tip = point(each(0, 2), 0, 1)
  arm = strut((1, 0, 1), (tip.x, 0, 1))
  lattice = lattice_of([strut((1, 0, 0), (1, 0, 1)), arm])
  expect find_faults(lattice, Slope(45)) == Faults { midair_points: [tip], flat_struts: [arm] }
  expect find_faults(lattice, Slope(0)) == Faults { midair_points: [tip], flat_struts: [] }
}
