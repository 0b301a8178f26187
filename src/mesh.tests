// Measures triangles as a slicer would, and shares no code with the program.
import math { tau }
import vectors { Vec3 }

pub type Facet = [Vec3<F64>; 3]

type Bits = (u64, u64, u64)

fn bits(corner: Vec3<F64>) -> Bits { (corner.x.bits(), corner.y.bits(), corner.z.bits()) }

fn edges(facet: Facet) -> List<(Bits, Bits)> {
  List.filled_by(3, at => (bits(facet[at]), bits(facet[(at + 1) % 3])))
}

// Every edge is used just once in each direction.
pub fn is_closed(facets: [Facet]) -> Bool {
  used = Set.of(facets.flat_map(facet => edges(facet)))
  used.size == 3 * facets.size and used.all(((from, to)) => from != to and used.has((to, from)))
}

pub fn normal(facet: Facet) -> Vec3<F64> {
  (facet[1] - facet[0]).cross(facet[2] - facet[0]).normalize_or_zero()
}

pub fn faces_outward(facets: [Facet]) -> Bool { facets.all(facet => encloses(facet, facets)) }

// Seen from the middle of a facet that faces outward, the backs of the others fill half of the sky.
// That fails at a knife edge that's thinner than the rounding, where its two faces can cross.
pub fn encloses(facet: Facet, facets: [Facet]) -> Bool {
  eye = (facet[0] + facet[1] + facet[2]) / 3.0
  facets.sum(other => if other == facet { 0.0 } else { solid_angle(other, eye) }).is_near(tau, 0.01)
}

// This is Van Oosterom and Strackee's formula.
fn solid_angle(facet: Facet, eye: Vec3<F64>) -> F64 {
  toward = facet.map(corner => (corner - eye).normalize_or_zero())
  (a, b, c) = (toward[0], toward[1], toward[2])
  2.0 * a.dot(b.cross(c)).atan2(1.0 + a.dot(b) + b.dot(c) + c.dot(a))
}

pub fn has_no_fold(facets: [Facet]) -> Bool { facets.all(facet => has_behind(facet, facets)) }

// A convex solid lies behind a facet that faces outward. That's judged by the steepest direction to
// a corner, which fails if the facet's rounding tilts it by more than a very flat solid slopes.
fn has_behind(facet: Facet, facets: [Facet]) -> Bool {
  front = normal(facet)
  slopes = corners(facets).map(corner => (corner - facet[0]).normalize_or_zero().dot(front))
  slopes.max_by(slope => slope.abs()) is some(steepest) and steepest < 0.0
}

pub fn volume(facets: [Facet]) -> F64 {
  apex = facets[0][0]
  facets.sum(facet => (facet[0] - apex).dot((facet[1] - apex).cross(facet[2] - apex))) / 6.0
}

pub fn corners(facets: [Facet]) -> List<Vec3<F64>> {
  facets.flat_map(facet => [facet[0], facet[1], facet[2]])
}

// Also checks the file's header, count and normals.
pub fn read_stl(stl: [u8]) -> List<Facet> {
  expect not stl.starts_with("solid")
  expect stl.le32(80) is some(count) and stl.size == 84 + 50 * Int(count)
  var facets = List<Facet>()
  for record in stl[84..].chunks(50) {
    facet = [vector_at(record, 12), vector_at(record, 24), vector_at(record, 36)]
    expect (vector_at(record, 0) - normal(facet)).length() < 1e-6 and record.le16(48) == 0
    facets.push(facet)
  }

  facets
}

fn vector_at(record: [u8], at: Int) -> Vec3<F64> {
  vectors.vec3(float_at(record, at), float_at(record, at + 4), float_at(record, at + 8))
}

fn float_at(record: [u8], at: Int) -> F64 {
  F32.from_bits(record.le32(at) else panic("a record has 50 bytes"))
}

// A solid ends as soon as each of its edges has been used in both directions.
pub fn split_solids(facets: [Facet]) -> List<List<Facet>> {
  var solids = List<List<Facet>>(), current = List<Facet>(), open = Set<(Bits, Bits)>()
  for facet in facets {
    current.push(facet)
    for (from, to) in edges(facet) {
      if open.has((to, from)) { open.swap_remove((to, from)) } else { open.add((from, to)) }
    }

    if open.is_empty() { solids.push(replace(edit current, [])) }
  }

  expect current.is_empty()
  solids
}
