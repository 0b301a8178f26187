// Turns a solid into triangles, and cuts off what's below the plate.
import vectors { Vec3, vec3 }
import ./solid { Solid }

// The corners have an STL file's precision, and run counterclockwise as seen from outside.
pub type Triangle = [Vec3<F32>; 3]

type Polygon = List<Vec3<F64>>

pub fn for_each_triangle<E>(solid: Solid, visit: fn(Triangle) fails E) {
  if solid.corners.all(corner => corner.z > 0.0) {
    for face in solid.faces { fan(face.size, at => solid.corners[face[at]], visit) }
  } else {
    for polygon in cut_at_plate(solid) { fan(polygon.size, at => polygon[at], visit) }
  }
}

// Splits a convex polygon into triangles. If rounding merges two corners of one, it's left out, and
// its neighbors meet each other.
fn fan<E>(size: Int, corner: fn(Int) -> Vec3<F64>, visit: fn(Triangle) fails E) {
  for at in 2..size {
    (a, b, c) = (corner(0).to_f32(), corner(at - 1).to_f32(), corner(at).to_f32())
    if a != b and b != c and c != a { visit([a, b, c]) }
  }
}

fn cut_at_plate(solid: Solid) -> List<Polygon> {
  // Cutting very near a corner would leave slivers that rounding turns inside out, so such a corner
  // is moved onto the plate. Rounding is coarser away from the origin.
  farthest = solid.corners.map(corner => corner.xy().max_abs_component()).max_by(far => far)
    else panic("a solid has a corner")
  snap = farthest * F64(F32.epsilon())
  corners =
    solid.corners.map(corner => if corner.z.abs() < snap { on_plate(corner) } else { corner })
  kept = solid.faces.filter_map(face => part_above(face.map(index => corners[index])))
  kept + bottom(kept)
}

fn on_plate(spot: Vec3<F64>) -> Vec3<F64> { vec3(spot.x, spot.y, 0.0) }

fn edges(polygon: Polygon) -> List<(Vec3<F64>, Vec3<F64>)> {
  List.filled_by(polygon.size, at => (polygon[at], polygon[(at + 1) % polygon.size]))
}

fn part_above(face: Polygon) -> Polygon? {
  if face.all(corner => corner.z <= 0.0) { return none }
  var kept: Polygon = []
  for (from, to) in edges(face) {
    if from.z >= 0.0 { kept.push(from) }

    // The two faces along an edge have to get the very same crossing, so its ends are put in order.
    (low, high) = if from.z < to.z { (from, to) } else { (to, from) }
    if low.z < 0.0 < high.z { kept.push(on_plate(low.mix(high, low.z / (low.z - high.z)))) }
  }

  kept
}

// Closes the hole that cutting left. An edge that two faces still share only rests on the plate.
fn bottom(kept: [Polygon]) -> List<Polygon> {
  level = kept.flat_map(face => edges(face)).filter(((from, to)) => from.z == 0.0 and to.z == 0.0)
  rim = level.filter(((from, to)) => not level.has((to, from)))
  var middle = vec3(0.0, 0.0, 0.0)
  for (from, _) in rim { middle += from / F64(rim.size) }

  var wedges = List<Polygon>()
  for (from, to) in rim { wedges.push([middle, to, from]) }
  wedges
}
