import ./helpers { point }

test "a box includes its faces, and nothing beyond them" {
  box = Shape.box(Cuboid { width: 2, depth: 3, height: 4 })
  expect box.contains(point(0, 0, 0)) and box.contains(point(2, 3, 4))
  expect not box.contains(each(point(3, 0, 0), point(0, 4, 0), point(0, 0, 5)))
  expect not box.contains(each(point(-1, 0, 0), point(0, -1, 0), point(0, 0, -1)))
}

test "a cylinder includes the points exactly on its rim" {
  cylinder = Shape.cylinder(Cylinder { diameter: 10, height: 3 })
  z = each(0, 3)
  expect cylinder.contains(point(8, 9, z)) and cylinder.contains(point(0, 5, z))
  expect not cylinder.contains(point(9, 9, z)) and not cylinder.contains(point(0, 4, z))
}

test "a cone narrows to its tip" {
  cone = Shape.cone(Cone { bottom_diameter: 8, top_diameter: 0, height: 4 })
  expect cone.contains(each(point(0, 4, 0), point(2, 4, 2), point(4, 4, 4)))
  expect not cone.contains(each(point(1, 4, 2), point(4, 5, 4), point(4, 4, 5)))
}

test "a cone that widens is centered under its top" {
  funnel = Shape.cone(Cone { bottom_diameter: 2, top_diameter: 8, height: 3 })
  expect funnel.contains(each(point(3, 4, 0), point(5, 4, 0), point(0, 4, 3)))
  expect not funnel.contains(point(2, 4, 0))
}

test "the largest cylinder is still exact" {
  cylinder = Shape.cylinder(Cylinder { diameter: 1_000_000, height: 1_000_000 })
  expect cylinder.contains(point(800_000, 900_000, 1_000_000))
  expect not cylinder.contains(point(800_001, 900_000, 1_000_000))
}
