// Estimates how much metal a sample takes.
//
// Each strut is a rod that tapers from one end's diameter to the other's. Adding up the rods would
// count the metal where they overlap several times, which is a fifth too much for a typical cell.
// So the sample is probed at many spots, until the answer has settled.
import math { pi, tau }
import vectors { Vec3 }
import ./grid { Point, Strut }
import ./millimeters { to_float }
import ./probing { settled_mean }
import ./sample { Sample }

// Where thousands of rods crowd together, a probe may have to check them all, so there are fewer.
const max_checks = 1_000_000_000

// Rods that would fill the box around them this many times over leave little air in it.
const packed_ratio = 4.0

pub data Estimate { volume_mm3: F64, grams: F64 }

pub fn estimate(sample: Sample) -> Estimate {
  volume_mm3 = filled_volume(sample.block.lattice.struts.map(strut => Rod(sample, strut)))
  grams_per_cm3 = F64(sample.design.material.density_g_cm3.units) / 1000.0
  Estimate { volume_mm3, grams: volume_mm3 / 1000.0 * grams_per_cm3 }
}

// What's below the base is build plate, and doesn't count.
fn filled_volume(rods: [Rod]) -> F64 {
  if rods.is_empty() { return 0.0 }
  bounds = Bounds.around(rods)
  bins = Bins(rods, bounds)
  max_probes = max_checks / bins.fullest()

  // With the rods laid end to end, this is how much metal there is up to the end of each.
  var total = 0.0
  ends = rods.map(rod => {
    total += rod.volume()
    total
  })

  // In a packed block, most probes of the rods would count for next to nothing. It's quicker to ask
  // how much of its box is metal.
  if total > packed_ratio * bounds.volume() {
    return bounds.volume() * settled_mean(max_probes, draw => {
      spot = bounds.low + bounds.size().times(draw.in_cube)
      if bins.near(spot).any(index => rods[index].contains(spot)) { 1.0 } else { 0.0 }
    })
  }

  // Otherwise the rods themselves are probed, and a spot counts as 1/n if n of them contain it.
  total * settled_mean(max_probes, draw => {
    index = ends.partition_point(end => end < total * draw.on_line)
    spot = rods[index].spot_at(draw.in_cube)
    if spot.z < 0.0 { return 0.0 }
    1.0 / F64(1 + bins.near(spot).count(other => other != index and rods[other].contains(spot)))
  })
}

// These are in millimeters.
type Rod { start: Vec3<F64>, axis: Vec3<F64>, start_radius: F64, end_radius: F64 }

fn Rod.new(sample: Sample, strut: Strut) -> Rod {
  start = position(sample, strut.low)
  Rod {
    start,
    axis: position(sample, strut.high) - start,
    start_radius: to_float(sample.diameter_at(strut.low)) / 2.0,
    end_radius: to_float(sample.diameter_at(strut.high)) / 2.0,
  }
}

fn position(sample: Sample, point: Point) -> Vec3<F64> {
  vectors.vec3(F64(point.x), F64(point.y), F64(point.z)) * to_float(sample.design.grid_mm)
}

fn Rod.volume(self) -> F64 {
  (a, b) = (@start_radius, @end_radius)
  pi * @axis.length() * (a * a + a * b + b * b) / 3.0
}

// `along` is 0 at the rod's start and 1 at its end.
fn Rod.radius(self, along: F64) -> F64 { @start_radius + (@end_radius - @start_radius) * along }

fn Rod.contains(self, spot: Vec3<F64>) -> Bool {
  along = (spot - @start).dot(@axis) / @axis.length_squared()

  // The distance from the axis rules out most rods, so it's quicker to test that first.
  (spot - @start - @axis * along).length_squared() <= @radius(along).powi(2) and 0.0 <= along <= 1.0
}

// Maps the unit cube onto the rod, so that equal volumes of one go to equal volumes of the other.
fn Rod.spot_at(self, in_cube: Vec3<F64>) -> Vec3<F64> {
  fraction = in_cube.x  // This much of the rod's volume is before the spot's cross section.

  // The volume so far grows with the cube of the radius.
  (a, b) = (@start_radius, @end_radius)
  radius = (a.powi(3) + (b.powi(3) - a.powi(3)) * fraction).cbrt()
  along = fraction * (a * a + a * b + b * b) / (a * a + a * radius + radius * radius)

  across = @axis.unit_perpendicular() else panic("a strut's ends differ")
  other_way = across.cross(@axis) / @axis.length()
  turn = tau * in_cube.y
  outward = (across * turn.cos() + other_way * turn.sin()) * (radius * in_cube.z.sqrt())
  @start + @axis * along + outward
}

fn Rod.bounds(self) -> Bounds {
  end = @start + @axis
  margin = vectors.vec3(1.0, 1.0, 1.0) * max(@start_radius, @end_radius)
  Bounds { low: @start.min(end) - margin, high: @start.max(end) + margin }
}

// The lowest and highest corners of a box.
type Bounds { low: Vec3<F64>, high: Vec3<F64> }

// A box around as much of the rods as is above the base.
fn Bounds.around(rods: [Rod]) -> Bounds {
  var around = rods[0].bounds()
  for rod in rods {
    Bounds { low, high } = rod.bounds()
    around = Bounds { low: around.low.min(low), high: around.high.max(high) }
  }

  around.low.z = 0.0
  around
}

fn Bounds.size(self) -> Vec3<F64> { @high - @low }

fn Bounds.volume(self) -> F64 { product(@size()) }

fn product(sides: Vec3<F64>) -> F64 { sides.x * sides.y * sides.z }

// Divides space into boxes, and lists the positions of the rods that may reach into each.
type Bins { size: Vec3<F64>, rods: Map<(Int, Int, Int), List<Int>> = Map() }

fn Bins.new(rods: [Rod], bounds: Bounds) -> Bins {
  // A bin is the box around a typical rod, so tall rods get tall bins, and share them only with
  // their neighbors. Taking the mean of each side's cube puts a rod in just a few, on average.
  var cubes = Vec3.zero<F64>()
  for rod in rods { cubes += rod.bounds().size().map(side => side.powi(3)) }
  typical = (cubes / F64(rods.size)).map(cube => cube.cbrt())

  // Rods that are far apart would each have several bins to themselves, so the two shorter sides
  // grow until a bin is about as large as the room that a rod has.
  room_per_rod = bounds.volume() / F64(rods.size)
  growth = max((room_per_rod / product(typical)).sqrt(), 1.0)
  var bins = Bins { size: typical.map(side => min(side * growth, typical.max_abs_component())) }
  for index, rod in rods {
    Bounds { low, high } = rod.bounds()
    (first, last) = (bins.key(low), bins.key(high))
    for x in first.0..=last.0 {
      for y in first.1..=last.1 {
        for z in first.2..=last.2 { bins.rods.get_or_insert((x, y, z), []).push(index) }
      }
    }
  }

  bins
}

fn Bins.key(self, spot: Vec3<F64>) -> (Int, Int, Int) {
  in_bins = spot.over(@size)
  (bin_number(in_bins.x), bin_number(in_bins.y), bin_number(in_bins.z))
}

fn bin_number(in_bins: F64) -> Int {
  in_bins.floor().to_int() else panic("a bin is at least a micrometer wide")
}

// Includes every rod that contains the spot.
fn Bins.near(self, spot: Vec3<F64>) -> [Int] {
  listed = @rods.get(@key(spot)) else return []
  listed
}

fn Bins.fullest(self) -> Int {
  @rods.map((_, listed) => listed.size).max() else panic("there's a rod")
}
