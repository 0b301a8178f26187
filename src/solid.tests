type Step = Int where -5 <= it <= 5
type Micrometers = Int where 1 <= it <= 100_000

fn joint(at: (Step, Step, Step), diameter: Micrometers) -> Joint {
  Joint { center: vec3(F64(at.0), F64(at.1), F64(at.2)), radius: F64(diameter) / 2000.0 }
}

// It points the way that the face does, and its length is the face's area.
fn area_vector(solid: Solid, face: Face) -> Vec3<F64> {
  spokes = face.map(index => solid.corners[index] - solid.corners[face[0]])
  var total = vec3(0.0, 0.0, 0.0)
  for at in 1..spokes.size { total += spokes[at - 1].cross(spokes[at]) / 2.0 }
  total
}

test "a rod has eight flat sides, and square ends with the areas of their circles" (
  from: (Step, Step, Step),
  to: (Step, Step, Step),
  diameters: (Micrometers, Micrometers),
  turn: u8,
) {
  if from == to { return }
  (start, end) = (joint(from, diameters.0), joint(to, diameters.1))
  solid = rod(start, end, F64(turn) / 10.0)
  along = (end.center - start.center).normalize_or_zero()
  expect solid.faces.map(face => face.size) == [8, 8, 4, 4, 4, 4, 4, 4, 4, 4]
  for index, (tip, outward) in [(start, along * -1.0), (end, along)] {
    face = solid.faces[index]
    expect (area_vector(solid, face) / (pi * tip.radius.powi(2)) - outward).length() < 1e-9
    expect ((solid.corners[face[0]] + solid.corners[face[4]]) / 2.0 - tip.center).length() < 1e-9
  }

  for face in solid.faces[2..] {
    normal = area_vector(solid, face).normalize_or_zero()
    heights = face.map(index => (solid.corners[index] - start.center).dot(normal))
    expect heights.all(height => height > 0.0 and (height - heights[0]).abs() < 1e-9)
  }
}

test "a ball's corners and faces are all near its radius" {
  (diameter, faces, stray) = each((1, 80, 0.035), (9, 80, 0.035), (10, 20, 0.115), (800, 20, 0.115))
  middle = joint((1, 2, 3), diameter)
  solid = ball(middle)
  expect solid.faces.size == faces
  expect solid.corners.all(
    corner => (corner - middle.center).length() < middle.radius * (1.0 + stray)
  )
  for face in solid.faces {
    normal = area_vector(solid, face).normalize_or_zero()
    expect (solid.corners[face[0]] - middle.center).dot(normal) > middle.radius * (1.0 - stray)
  }
}
