import math { pi }
import ./mesh { Facet }
import ./solid { Joint, ball, rod }

fn facets(shape: Solid) -> List<Facet> {
  var found = List<Facet>()
  for_each_triangle(shape, ([a, b, c]) => found.push([a.to_f64(), b.to_f64(), c.to_f64()]))
  found
}

// Checks that the surface is closed, faces outward and isn't below the plate.
fn checked_volume(shape: Solid) -> F64 {
  found = facets(shape)
  expect mesh.is_closed(found)
  expect mesh.faces_outward(found)
  expect mesh.has_no_fold(found)
  expect mesh.corners(found).all(corner => corner.z >= 0.0)
  mesh.volume(found)
}

fn joint(x: F64, y: F64, z: F64, radius: F64 = 1.0) -> Joint {
  Joint { center: vec3(x, y, z), radius }
}

test "an upright rod is whole, whether or not it stands on the plate" {
  z = each(0.0, 5.0)
  post = rod(joint(3.0, 3.0, z, radius: 2.0), joint(3.0, 3.0, z + 3.0), turn: 0.0)
  expect checked_volume(post).is_near(7.0 * pi, 1e-4)
}

test "a rod that lies on the plate loses its lower half" {
  lying = rod(joint(3.0, 3.0, 0.0), joint(6.0, 7.0, 0.0), turn: each(0.0, 0.3, 0.5))
  expect checked_volume(lying).is_near(5.0 * pi / 2.0, 1e-4)
}

// At 45 degrees, a round rod would lose a wedge of 2/3 of its radius cubed.
test "a leaning rod loses the heel that's below the plate" {
  leaning = rod(joint(3.0, 3.0, 0.0), joint(6.0, 7.0, 5.0), turn: each(0.0, 0.3, 0.5))
  expect checked_volume(leaning).is_near(50.0.sqrt() * pi - 2.0 / 3.0, 0.005)
}

test "a ball on the plate loses its lower half" {
  radius = each(0.001, 1.0)
  whole = checked_volume(ball(joint(0.0, 0.0, 2.0 * radius, radius)))
  expect (checked_volume(ball(joint(0.0, 0.0, 0.0, radius))) / whole).is_near(0.5, 1e-5)
}

fn lowered(shape: Solid, by: F64) -> Solid {
  Solid { ..shape, corners: shape.corners.map(corner => corner - vec3(0.0, 0.0, by)) }
}

test "a solid is sound when a corner is on the plate, or a hair from it" {
  start = joint(990.0, 990.0, 0.0)
  hair = each(0.0, 1e-12, -1e-12, 1e-5, -1e-5, 3e-4, -3e-4)
  for shape in [
    ball(start),
    rod(start, joint(993.0, 990.0, 0.0), turn: 0.0),
    rod(start, joint(993.0, 990.0, 0.0), turn: 0.5),
    rod(start, joint(993.0, 992.0, 4.0), turn: 0.2),
  ] {
    for corner in shape.corners.filter(corner => corner.z <= 0.0) {
      expect checked_volume(lowered(shape, by: corner.z + hair)) > 0.0
    }
  }
}

test "the thinnest rod is sound where it's cut" {
  (start, end) = (joint(1.0, 0.0, 0.0, radius: 0.0005), joint(0.0, 3.0, 0.5, radius: 0.0005))
  expect checked_volume(rod(start, end, turn: 0.0)) > 0.0
}

test "a disk is closed and right side out, though its cut face has a sliver 3 nanometers wide" {
  start = joint(78.903, 78.906, 0.001, radius: 26.3025)
  end = joint(78.904, 78.907, 0.003, radius: 0.005)
  for turn in 0..100 {
    found = facets(rod(start, end, F64(turn) / 100.0))
    expect mesh.is_closed(found) and mesh.volume(found).is_near(0.888, 0.005)
  }
}

type Step = Int where 0 <= it <= 6
type Micrometers = Int where 1 <= it <= 5000

test "any rod or ball near the plate is sound" (
  from: (Step, Step, Step),
  to: (Step, Step, Step),
  diameters: (Micrometers, Micrometers),
  turn: u8,
) {
  if from == to { return }
  start = joint(F64(from.0), F64(from.1), F64(from.2) / 4.0, F64(diameters.0) / 2000.0)
  end = joint(F64(to.0), F64(to.1), F64(to.2) / 4.0, F64(diameters.1) / 2000.0)
  expect checked_volume(ball(start)) > 0.0
  expect checked_volume(rod(start, end, F64(turn) / 16.0)) > 0.0
}

type Position = Int where 10_000 <= it <= 990_000
type Thin = Int where 1 <= it <= 20

test "a thin rod is closed and faces outward, anywhere on the largest plate" (
  at: (Position, Position),
  lean: (Step, Step, Step),
  diameter: Thin,
  turn: u16,
) {
  if lean == (3, 3, 0) { return }
  start = joint(F64(at.0) / 1000.0, F64(at.1) / 1000.0, 0.0, F64(diameter) / 2000.0)
  end = Joint {
    ..start,
    center: start.center + vec3(F64(lean.0 - 3), F64(lean.1 - 3), F64(lean.2)),
  }

  // The thinnest is only 17 rounding steps wide, so it doesn't stay quite convex.
  found = facets(rod(start, end, F64(turn) / 997.0))
  expect mesh.is_closed(found)
  expect mesh.faces_outward(found)
}
