// Estimates how much metal a sample takes.
//
// Each strut is a rod that tapers from one end's diameter to the other's. Adding up the rods would
// count the metal where they overlap several times, which is a fifth too much for a typical cell.
// So the rods are probed at random spots, and a spot counts as 1/n if n rods contain it.
import math { pi, tau }
import random
import vectors { Vec3 }
import ./grid { Point, Strut }
import ./sample { Sample }
import ./thickness { to_float }

// This many probes keep the noise to about 0.2%.
const max_probes = 100_000

// Where hundreds of rods crowd together, each probe has to check them all, so there are fewer.
const max_checks = 20_000_000
const min_probes = 2000

pub data Estimate { volume_mm3: F64, grams: F64 }

pub fn estimate(sample: Sample) -> Estimate {
  volume_mm3 = filled_volume(sample.block.lattice.struts.map(strut => Rod(sample, strut)))
  grams_per_cm3 = F64(sample.design.material.density_g_cm3.units) / 1000.0
  Estimate { volume_mm3, grams: volume_mm3 / 1000.0 * grams_per_cm3 }
}

// What's below the base is build plate, and doesn't count.
fn filled_volume(rods: [Rod]) -> F64 {
  if rods.is_empty() { return 0.0 }
  bins = Bins(rods)
  probes = (max_checks / bins.fullest()).clamp(min_probes, max_probes)

  // With the rods laid end to end, each equal slice of their volume gets one probe.
  slice = rods.sum(rod => rod.volume()) / F64(probes)
  var rng = random.new(1)  // The seed is fixed, so that a design always gives the same sheet.
  var probed = 0, next = slice * rng.float(), passed = 0.0, counted = 0.0
  for index, rod in rods {
    volume = rod.volume()
    while probed < probes and next < passed + volume {
      spot = rod.random_spot((next - passed) / volume, edit rng)
      if spot.z >= 0.0 {
        others = bins.near(spot).count(other => other != index and rods[other].contains(spot))
        counted += 1.0 / F64(1 + others)
      }

      probed += 1
      next = slice * (F64(probed) + rng.float())
    }

    passed += volume
  }

  counted * slice
}

// These are in millimeters.
type Rod { start: Vec3<F64>, axis: Vec3<F64>, start_radius: F64, end_radius: F64 }

fn Rod.new(sample: Sample, strut: Strut) -> Rod {
  start = position(sample, strut.low)
  Rod {
    start,
    axis: position(sample, strut.high) - start,
    start_radius: to_float(sample.diameter_at(strut.low)) / 2.0,
    end_radius: to_float(sample.diameter_at(strut.high)) / 2.0,
  }
}

fn position(sample: Sample, point: Point) -> Vec3<F64> {
  vectors.vec3(F64(point.x), F64(point.y), F64(point.z)) * to_float(sample.design.grid_mm)
}

fn Rod.volume(self) -> F64 {
  (a, b) = (@start_radius, @end_radius)
  pi * @axis.length() * (a * a + a * b + b * b) / 3.0
}

// `along` is 0 at the rod's start and 1 at its end.
fn Rod.radius(self, along: F64) -> F64 { @start_radius + (@end_radius - @start_radius) * along }

fn Rod.contains(self, spot: Vec3<F64>) -> Bool {
  along = (spot - @start).dot(@axis) / @axis.length_squared()
  0.0 <= along <= 1.0 and (spot - @start - @axis * along).length_squared() <= @radius(along).powi(2)
}

// Picks a spot on the cross section that has this fraction of the rod's volume before it.
fn Rod.random_spot(self, fraction: F64, edit rng: random.Rng) -> Vec3<F64> {
  // The volume so far grows with the cube of the radius.
  (a, b) = (@start_radius, @end_radius)
  radius = (a.powi(3) + (b.powi(3) - a.powi(3)) * fraction).cbrt()
  along = fraction * (a * a + a * b + b * b) / (a * a + a * radius + radius * radius)

  across = @axis.unit_perpendicular() else panic("a strut's ends differ")
  other_way = across.cross(@axis) / @axis.length()
  turn = tau * rng.float()
  outward = (across * turn.cos() + other_way * turn.sin()) * (radius * rng.float().sqrt())
  @start + @axis * along + outward
}

// The lowest and highest corners of a box around the rod.
fn Rod.bounds(self) -> (Vec3<F64>, Vec3<F64>) {
  end = @start + @axis
  margin = vectors.vec3(1.0, 1.0, 1.0) * max(@start_radius, @end_radius)
  (@start.min(end) - margin, @start.max(end) + margin)
}

// Divides space into cubes, and lists the positions of the rods that may reach into each.
type Bins { side: F64, rods: Map<(Int, Int, Int), List<Int>> = Map() }

fn Bins.new(rods: [Rod]) -> Bins {
  // A bin has the mean volume of a cube around a rod, so on average a rod is in just a few.
  cubes = rods.sum(rod => {
    (low, high) = rod.bounds()
    (high - low).max_abs_component().powi(3)
  })

  var bins = Bins { side: (cubes / F64(rods.size)).cbrt() }
  for index, rod in rods {
    (low, high) = rod.bounds()
    (first, last) = (bins.key(low), bins.key(high))
    for x in first.0..=last.0 {
      for y in first.1..=last.1 {
        for z in first.2..=last.2 { bins.rods.get_or_insert((x, y, z), []).push(index) }
      }
    }
  }

  bins
}

fn Bins.key(self, spot: Vec3<F64>) -> (Int, Int, Int) {
  (@number(spot.x), @number(spot.y), @number(spot.z))
}

fn Bins.number(self, millimeters: F64) -> Int {
  (millimeters / @side).floor().to_int() else panic("a bin is at least a grid step wide")
}

// Includes every rod that contains the spot.
fn Bins.near(self, spot: Vec3<F64>) -> [Int] {
  listed = @rods.get(@key(spot)) else return []
  listed
}

fn Bins.fullest(self) -> Int {
  @rods.map((_, listed) => listed.size).max() else panic("there's a rod")
}
