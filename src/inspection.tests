// Checks a sample's STL file against its CSV files, and shares no code with the program.
import math { pi }
import vectors { Vec3, vec3 }
import ./mesh { Facet }
import ./model { rows }

data Node { center: Vec3<F64>, radius: F64 }

// `origin` is where the corner of the box around the shape should be. Returns the metal's corners.
pub fn inspect(stl: [u8], points_csv: Str, struts_csv: Str, origin: Vec3<F64>) -> List<Vec3<F64>> {
  nodes = Map.of(rows(points_csv), row => {
    center = origin + vec3(number(row[4]), number(row[5]), number(row[6]))
    (row[0], Node { center, radius: number(row[7]) / 2.0 })
  })

  struts = rows(struts_csv)
  facets = mesh.read_stl(stl)
  solids = mesh.split_solids(facets)
  expect solids.size == struts.size + nodes.size
  expect solids.all(solid => mesh.is_closed(solid))
  for index, row in struts { inspect_rod(solids[index], nodes[row[1]], nodes[row[2]]) }
  for index, node in nodes.values() { inspect_ball(solids[struts.size + index], node) }

  corners = mesh.corners(facets)
  expect corners.all(corner => corner.z >= 0.0)
  corners
}

fn number(cell: Str) -> F64 { cell.to_float() else panic("a number") }

// How far a corner near the node can move when it's rounded to 24 bits.
fn Node.rounding(self) -> F64 { (@center.length() + 2.0 * @radius) * 6e-8 }

fn inspect_rod(facets: [Facet], start: Node, end: Node) {
  length = (end.center - start.center).length()
  along = (end.center - start.center) / length
  slack = max(start.rounding(), end.rounding())
  corners = mesh.corners(facets)

  // A rod that's really a disk can have a knife edge, so there a facet is judged by its normal.
  if max(start.radius, end.radius) > 10.0 * length {
    expect facets.all(facet => mesh.encloses(facet, facets) or points_away(facet, start, end))
  } else {
    expect mesh.faces_outward(facets)
  }

  // An octagon's area is 2 sqrt(2) times the square of the distance to its corners.
  reach = (pi / 8.0.sqrt()).sqrt()
  for corner in corners {
    distance = (corner - start.center).dot(along)
    out = (corner - start.center - along * distance).length()
    if corner.z > 0.0 {
      (tip, at) = if distance < length / 2.0 { (start, 0.0) } else { (end, length) }
      expect distance.is_near(at, slack) and out.is_near(tip.radius * reach, slack)
    } else {
      moved = slack + 0.00012  // It may have been moved onto the plate.
      expect -moved <= distance <= length + moved
      expect out <= max(start.radius, end.radius) * reach + moved
    }
  }

  // The center line is never below the plate, so at least half of the rod is left.
  (a, b) = (start.radius, end.radius)
  share = mesh.volume(facets) / (pi * length * (a * a + a * b + b * b) / 3.0)
  error = 4.0 * slack / min(max(a, b), length)
  if corners.all(corner => corner.z > 0.0) {
    expect share.is_near(1.0, error)
  } else {
    expect 0.49 - error <= share <= 1.01 + error
  }
}

// Whether the facet points the way that a perfect cone's surface would.
fn points_away(facet: Facet, start: Node, end: Node) -> Bool {
  // One that's narrower than the rounding has no direction but its neighbors', which it shares if
  // the solid is closed.
  [a, b, c] = facet
  longest = max((b - a).length(), max((c - b).length(), (a - c).length()))
  if (b - a).cross(c - a).length() / longest < max(start.rounding(), end.rounding()) { return true }

  axis = end.center - start.center
  along = axis / axis.length()
  normal = mesh.normal(facet)
  if facet.all(corner => corner.z == 0.0) { return normal.z < 0.0 }
  for (tip, outward) in [(start, along * -1.0), (end, along)] {
    if facet.all(corner => (corner - tip.center).dot(along).abs() <= tip.rounding()) {
      return normal.dot(outward) > 0.0
    }
  }

  middle = (a + b + c) / 3.0 - start.center
  sideways = (middle - along * middle.dot(along)).normalize_or_zero()
  normal.dot(sideways * axis.length() + along * (start.radius - end.radius)) > 0.0
}

fn inspect_ball(facets: [Facet], node: Node) {
  expect mesh.faces_outward(facets)
  for [a, b, c] in facets {
    is_cut_face = a.z == 0.0 and b.z == 0.0 and c.z == 0.0
    for spot in [a, b, c, (a + b + c) / 3.0] {
      share = (spot - node.center).length() / node.radius
      expect share <= 1.15 and (is_cut_face or share >= 0.85)
    }
  }
}
