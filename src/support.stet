// Decides whether a printer, which builds from the base up, can support a lattice.
import ./grid { Point, Strut }
import ./lattice { Lattice }

pub type Degrees = Decimal(2) where 0 <= it <= 90

const sine_scale = 1_000_000_000_000

// The flattest slope that the printer can build, as its sine squared times `sine_scale`. Comparing
// whole numbers lets a strut at exactly 45 degrees meet a limit of 45, where floats might not.
pub type Slope { sine_squared: Int } where 0 <= sine_squared <= sine_scale

pub fn Slope.new(angle: Degrees) -> Slope {
  sine = (F64(angle.units) / 100.0).to_radians().sin()
  scaled = (sine * sine * F64(sine_scale)).round()
  Slope { sine_squared: scaled.to_int(0, sine_scale) else panic("a sine is at most 1") }
}

// A strut that lies on the base rests on the build plate, so it's never too flat.
pub fn is_too_flat(strut: Strut, limit: Slope) -> Bool {
  // An upright strut is never flagged, and a level one in the air always is, unless the limit is 0.
  claim if strut.low.x == strut.high.x and strut.low.y == strut.high.y { not result }
  claim if strut.low.z == strut.high.z and strut.low.z != 0 and limit.sine_squared > 0 { result }

  if strut.low.is_on_base() and strut.high.is_on_base() { return false }
  span = strut.span()
  rise_squared = i128(span.z * span.z)
  length_squared = i128(span.x * span.x + span.y * span.y + span.z * span.z)
  rise_squared * sine_scale < length_squared * limit.sine_squared
}

pub data Faults { midair_points: List<Point>, flat_struts: List<Strut> }

pub fn find_faults(lattice: Lattice, limit: Slope) -> Faults {
  claim lists_faults(result, lattice, limit)

  Faults {
    midair_points: find_midair_points(lattice),
    flat_struts: lattice.struts.filter(strut => is_too_flat(strut, limit)),
  }
}

// Every fault is listed, and nothing else is.
pub spec fn lists_faults(faults: Faults, lattice: Lattice, limit: Slope) -> Bool {
  (every point: Point {
    faults.midair_points.has(point)
      == (lattice.points.has(point) and not is_supported(point, lattice.struts))
  })
    and (every strut: Strut {
      faults.flat_struts.has(strut) == (lattice.struts.has(strut) and is_too_flat(strut, limit))
    })
}

// The point is on the base, or a strut comes up to it from a lower point.
pub spec fn is_supported(point: Point, struts: [Strut]) -> Bool {
  point.z == 0 or any strut in struts {
    strut.ends_at(point) and min(strut.low.z, strut.high.z) < point.z
  }
}

fn find_midair_points(lattice: Lattice) -> List<Point> {
  claim every point: Point {
    result.has(point) == (lattice.points.has(point) and not is_supported(point, lattice.struts))
  }

  var upper_ends = Set<Point>()
  for at, strut in lattice.struts {
    invariant every point: Point {
      upper_ends.has(point)
        == any done in lattice.struts[..at] { done.high == point and done.low.z < point.z }
    }

    if strut.low.z < strut.high.z { upper_ends.add(strut.high) }
  }

  lattice.points.filter(point => not point.is_on_base() and not upper_ends.has(point))
}
