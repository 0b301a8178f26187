// A strut as it's weighed: a round rod that tapers from one end's diameter to the other's.
import math { pi, tau }
import vectors { Vec3 }
import ../grid { Point, Strut }
import ../millimeters { to_float }
import ../sample { Sample }
import ./bounds { Bounds }

// These are in millimeters.
pub type Rod { start: Vec3<F64>, axis: Vec3<F64>, start_radius: F64, end_radius: F64 }

pub fn Rod.new(sample: Sample, strut: Strut) -> Rod {
  start = position(sample, strut.low)
  Rod {
    start,
    axis: position(sample, strut.high) - start,
    start_radius: to_float(sample.diameter_at(strut.low)) / 2.0,
    end_radius: to_float(sample.diameter_at(strut.high)) / 2.0,
  }
}

fn position(sample: Sample, point: Point) -> Vec3<F64> {
  vectors.vec3(F64(point.x), F64(point.y), F64(point.z)) * to_float(sample.design.grid_mm)
}

pub fn Rod.volume(self) -> F64 {
  (a, b) = (@start_radius, @end_radius)
  pi * @axis.length() * (a * a + a * b + b * b) / 3.0
}

// `along` is 0 at the rod's start and 1 at its end.
fn Rod.radius(self, along: F64) -> F64 { @start_radius + (@end_radius - @start_radius) * along }

pub fn Rod.contains(self, spot: Vec3<F64>) -> Bool {
  along = (spot - @start).dot(@axis) / @axis.length_squared()

  // The distance from the axis rules out most rods, so it's quicker to test that first.
  (spot - @start - @axis * along).length_squared() <= @radius(along).powi(2) and 0.0 <= along <= 1.0
}

// Maps the unit cube onto the rod, so that equal volumes of one go to equal volumes of the other.
pub fn Rod.spot_at(self, in_cube: Vec3<F64>) -> Vec3<F64> {
  fraction = in_cube.x  // This much of the rod's volume is before the spot's cross section.

  // The volume so far grows with the cube of the radius.
  (a, b) = (@start_radius, @end_radius)
  radius = (a.powi(3) + (b.powi(3) - a.powi(3)) * fraction).cbrt()
  along = fraction * (a * a + a * b + b * b) / (a * a + a * radius + radius * radius)

  across = @axis.unit_perpendicular() else panic("a strut's ends differ")
  other_way = across.cross(@axis) / @axis.length()
  turn = tau * in_cube.y
  outward = (across * turn.cos() + other_way * turn.sin()) * (radius * in_cube.z.sqrt())
  @start + @axis * along + outward
}

pub fn Rod.bounds(self) -> Bounds {
  end = @start + @axis
  margin = vectors.vec3(1.0, 1.0, 1.0) * max(@start_radius, @end_radius)
  Bounds { low: @start.min(end) - margin, high: @start.max(end) + margin }
}

// A box around as much of the rods as is above the base.
pub fn bounds_above_base(rods: [Rod]) -> Bounds {
  var around = rods[0].bounds()
  for rod in rods {
    Bounds { low, high } = rod.bounds()
    around = Bounds { low: around.low.min(low), high: around.high.max(high) }
  }

  around.low.z = 0.0
  around
}
