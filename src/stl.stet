// Writes a sample as binary STL, where it stands on its plate.
import vectors { Vec3, vec3 }
import ./grid { Point }
import ./layout { Placement }
import ./millimeters { Millimeters, to_float }
import ./sample { Sample }
import ./solid { Joint }
import ./surface { Triangle }

// A header mustn't begin with "solid", which marks an STL file as text.
const header = "lattice sample, in millimeters".pad_end(80)

// A file can be gigabytes long, so it's written in pieces of about this many bytes.
const piece_size = 1 << 20

// STL doesn't say which triangles make a solid, so a slicer goes by shared edges. Two rods that
// meet would share some if they were turned alike. Multiples of this never repeat.
const turn_per_rod = (5.0.sqrt() - 1.0) / 2.0

pub fn write<E>(sample: Sample, placement: Placement, add: fn([u8]) fails E) {
  // The count comes first in the file, and depends on what's cut off.
  var count: u32 = 0
  for_each_triangle(sample, placement, _ => count += 1)

  var piece = copy header.bytes
  piece.put_le32(count)
  for_each_triangle(sample, placement, triangle => {
    put_triangle(edit piece, triangle)
    if piece.size >= piece_size {
      add(piece)
      piece.clear()
    }
  })

  add(piece)
}

fn for_each_triangle<E>(sample: Sample, placement: Placement, visit: fn(Triangle) fails E) {
  for index, strut in sample.block.lattice.struts {
    (start, end) = (joint(sample, placement, strut.low), joint(sample, placement, strut.high))
    surface.for_each_triangle(solid.rod(start, end, F64(index) * turn_per_rod), visit)
  }

  for point in sample.block.lattice.points {
    surface.for_each_triangle(solid.ball(joint(sample, placement, point)), visit)
  }
}

fn joint(sample: Sample, placement: Placement, point: Point) -> Joint {
  (x, y, z) = locate(sample, placement, point)
  Joint {
    center: vec3(to_float(x), to_float(y), to_float(z)),
    radius: to_float(sample.diameter_at(point)) / 2.0,
  }
}

// Where a point is in the plate's coordinates.
fn locate(
  sample: Sample,
  placement: Placement,
  point: Point,
) -> (Millimeters, Millimeters, Millimeters) {
  // The footprint has room for a whole diameter around each point, and so does the height.
  claim if placement.envelope == sample.envelope() and sample.block.lattice.points.has(point) {
    spec reach = sample.diameter_at(point)
    placement.x + reach <= result.0 <= placement.x + placement.envelope.width - reach
      and placement.y + reach <= result.1 <= placement.y + placement.envelope.depth - reach
      and 0 <= result.2 <= placement.envelope.height - reach
  }

  margin = placement.envelope.margin
  (
    placement.x + margin + sample.millimeters(point.x),
    placement.y + margin + sample.millimeters(point.y),
    sample.millimeters(point.z),
  )
}

fn put_triangle(edit bytes: List<u8>, triangle: Triangle) {
  (a, b, c) = (triangle[0].to_f64(), triangle[1].to_f64(), triangle[2].to_f64())
  put_vector(edit bytes, (b - a).cross(c - a).normalize_or_zero().to_f32())
  for corner in triangle { put_vector(edit bytes, corner) }
  bytes.put_le16(0)  // It has no attributes.
}

fn put_vector(edit bytes: List<u8>, vector: Vec3<F32>) {
  for number in [vector.x, vector.y, vector.z] { bytes.put_le32(number.bits()) }
}
